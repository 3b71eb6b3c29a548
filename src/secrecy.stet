// Proofs that the calls below give away nobody else's answer or award. Nothing calls this code.
//
// Each makes the same call on two States that look alike to the caller, and finds the same reply,
// or the same refusal. Add one for each new export that reads an answer or an award.
part proofs/secrecy

import calls { Edit, Seen }
import time
import server/backend { Staff, Tx, User }
import server/members { Members }
import server/private_rows { Private }
import ../share/answer { Answer }
import ../share/payment { Award }
import ../share/role { Role }
import ../share/terms { Pool, Terms }
import ./access
import ./closing { Round }
import ./correction
import ./deal { Deal }
import ./deal_page
import ./deal_sheet
import ./deals { ListedDeal }
import ./pair_history { HeadedDeal }
import ./pay_runs { RunPage }
import ./payments
import ./points { Sheet }
import ./review { Review }
import ./roles
import ./rounds
import ./run { Picks }
import ./state { State }
import ./stranded
import ./waiting { Amounts, Choice, Preview }

// Whether two States differ only in what's secret from this user. On a deal that they don't head,
// or have been demoted from, that's whether and what everyone else has answered. It's their awards
// and payments too, except that payroll knows a closed deal's.
spec fn look_alike(one: State, other: State, user: User) -> Bool {
  identical(one.names, other.names)
    and identical(one.deals, other.deals)
    and every deal_id: Text {
      every author_id: Text {
        if author_id == user.id or access.is_head_of(one, user, deal_id) {
          identical(one.saved_answer(deal_id, author_id), other.saved_answer(deal_id, author_id))
        }
      }
    }
    and every deal_id: Text {
      if access.sees_all_awards(one, user, deal_id) {
        identical(one.saved_awards(deal_id), other.saved_awards(deal_id)) and every place: Size {
          payments.saved_payment(one.picks, one.runs, deal_id, place)
            == payments.saved_payment(other.picks, other.runs, deal_id, place)
        }
      } else {
        own_award(one, user, deal_id) == own_award(other, user, deal_id)
      }
    }
}

spec fn own_award(db: State, user: User, deal_id: Text) -> Award? {
  place = try (try db.deals.row(deal_id)).terms.team.find_where(seat => seat.person_id == user.id)
  payments.saved_award(db, deal_id, place)
}

// If `look_alike` asked too much, the proofs below would say too little. These two show that it
// lets each kind of secret change freely.
pub fn answer_stays_secret(
  edit db: State,
  user: User,
  deal_id: Text,
  author_id: Text,
  replacement: Answer?,
) -> ProofOnly<Bool> fails nothing {
  claim result

  is_head = db.deals.get(deal_id)?.head_id == user.id and roles.may_head(user.role)
  if user.id == author_id or is_head { return proof_only(true) }
  match replacement {
    some(sent) => db.answers.put((deal_id, author_id), Private(author_id, sent))
    none => db.answers.remove((deal_id, author_id))
  }

  proof_only(look_alike(old db, db, user))
}

pub fn awards_stay_secret(
  edit db: State,
  user: User,
  deal_id: Text,
  replacement: List<Int>,
) -> ProofOnly<Bool> fails nothing {
  claim result

  deal = db.deals.get(deal_id) else return proof_only(true)
  if access.heads(user, deal) or access.pays(user, deal) { return proof_only(true) }
  spec keeps_own = every place, seat in deal.terms.team {
    seat.person_id != user.id or replacement.get(place) == db.saved_awards(deal_id)?.get(place)
  }

  db.awards.put(deal_id, Private(deal.head_id, replacement))
  proof_only(not keeps_own or look_alike(old db, db, user))
}

// ## Queries

pub fn deal_page_keeps_secrets(one: State, other: State, user: User, id: Text) -> ProofOnly<Bool>
    fails nothing {
  proved require look_alike(one, other, user)
  claim result

  same(outcome(() => deal_page.get(user, one, id)), outcome(() => deal_page.get(user, other, id)))
}

pub fn deal_list_keeps_secrets(one: State, other: State, user: User) -> ProofOnly<Bool>
    fails nothing {
  proved require look_alike(one, other, user)
  claim result

  first = deals.list(user, one) catch _ { return proof_only(false) }
  second = deals.list(user, other) catch _ { return proof_only(false) }
  spec theirs = access.deals(one, user)
  prove identical(theirs, access.deals(other, user))
  prove every i, listed in theirs { identical(first[i], second[i]) } by {
    listed_deals_agree(one, other, user, listed.0, listed.1)
  }

  same(first, second)
}

pub fn pair_history_keeps_secrets(one: State, other: State, staff: Staff) -> ProofOnly<Bool>
    fails nothing {
  proved require look_alike(one, other, User.of_staff(staff))
  claim result

  user = User.of_staff(staff)
  spec theirs = access.headed_deals(one, user)
  from_one = pair_history.read_deals(one, user) catch _ { return proof_only(false) }
  from_other = pair_history.read_deals(other, user) catch _ { return proof_only(false) }
  prove every i, listed in theirs { identical(from_one[i], from_other[i]) } by {
    headed_deals_agree(one, other, user, listed.0, listed.1)
  }

  same(outcome(() => pair_history.list(staff, one)), outcome(() => pair_history.list(staff, other)))
}

pub fn deal_sheet_keeps_secrets(
  one: State,
  other: State,
  accounts: Members,
  user: User,
  id: Text,
) -> ProofOnly<Bool> fails nothing {
  proved require look_alike(one, other, user)
  claim result

  first = outcome(() => deal_sheet.Payout(one, user, id))
  second = outcome(() => deal_sheet.Payout(other, user, id))
  prove identical(first, second)
  same(
    outcome(() => deal_sheet.sheet_for(one, accounts, user, id)),
    outcome(() => deal_sheet.sheet_for(other, accounts, user, id)),
  )
}

pub fn terms_to_edit_keep_secrets(one: State, other: State, user: User, id: Text) -> ProofOnly<Bool>
    fails nothing {
  proved require look_alike(one, other, user)
  claim result

  same(
    outcome(() => rounds.terms_to_edit(user, one, id)),
    outcome(() => rounds.terms_to_edit(user, other, id)),
  )
}

// ## Mutations
// The two States also still look alike afterward, so a later query can't tell them apart either.

pub fn sending_keeps_secrets(
  edit one: State,
  edit other: State,
  user: User,
  id: Text,
  change: Edit<Sheet>,
) -> ProofOnly<Bool> fails nothing {
  proved require look_alike(one, other, user)
  claim result

  first = outcome(() => points.send(user, edit one, id, change))
  second = outcome(() => points.send(user, edit other, id, change))
  proof_only(identical(first, second) and look_alike(one, other, user))
}

pub fn withdrawing_keeps_secrets(
  edit one: State,
  edit other: State,
  user: User,
  id: Text,
  seen: Seen<Sheet>,
) -> ProofOnly<Bool> fails nothing {
  proved require look_alike(one, other, user)
  claim result

  first = outcome(() => points.withdraw(user, edit one, id, seen))
  second = outcome(() => points.withdraw(user, edit other, id, seen))
  proof_only(identical(first, second) and look_alike(one, other, user))
}

pub fn closing_keeps_secrets(
  edit one: State,
  edit other: State,
  edit tx: Tx,
  edit other_tx: Tx,
  user: User,
  id: Text,
  seen: Seen<Round>,
) -> ProofOnly<Bool> fails nothing {
  proved require look_alike(one, other, user) and identical(tx, other_tx)
  claim result

  if one.deals.get(id) is some(deal) {
    proof reviews_agree(one, other, user, id, deal)
  }

  first = outcome(() => closing.close(user, edit one, edit tx, id, seen))
  second = outcome(() => closing.close(user, edit other, edit other_tx, id, seen))
  prove identical(first, second)
  prove identical(one.deals, other.deals)
  prove first is :refused(_) or identical(one.saved_awards(id), other.saved_awards(id))
  proof_only(identical(first, second) and look_alike(one, other, user))
}

pub fn correcting_keeps_secrets(
  edit one: State,
  edit other: State,
  edit tx: Tx,
  edit other_tx: Tx,
  user: User,
  id: Text,
  seen: Seen<Pool>,
  pool: Pool,
) -> ProofOnly<Bool> fails nothing {
  proved require look_alike(one, other, user) and identical(tx, other_tx)
  claim result

  proof answers_agree(one, other, user, id)
  if one.deals.get(id) is some(deal) {
    proof awards_agree(one, other, user, id, deal)
  }

  from_one = outcome(() => correction.work_out(one, user, id, seen, pool, tx.now))
  from_other = outcome(() => correction.work_out(other, user, id, seen, pool, tx.now))
  prove identical(from_one, from_other)
  first = outcome(() => correction.correct(user, edit one, edit tx, id, seen, pool))
  second = outcome(() => correction.correct(user, edit other, edit other_tx, id, seen, pool))
  prove identical(first, second)
  prove identical(one.deals, other.deals)
  prove first is :refused(_) or identical(one.saved_awards(id), other.saved_awards(id))
  proof_only(identical(first, second) and look_alike(one, other, user))
}

pub fn editing_keeps_secrets(
  edit one: State,
  edit other: State,
  edit tx: Tx,
  edit other_tx: Tx,
  user: User,
  id: Text,
  change: Edit<Terms>,
) -> ProofOnly<Bool> fails nothing {
  proved require look_alike(one, other, user) and identical(tx, other_tx)
  claim result

  first = outcome(() => rounds.update(user, edit one, edit tx, id, change))
  second = outcome(() => rounds.update(user, edit other, edit other_tx, id, change))
  prove identical(first, second)
  prove identical(one.deals, other.deals)
  proof_only(identical(first, second) and look_alike(one, other, user))
}

pub fn reminding_keeps_secrets(
  edit one: State,
  edit other: State,
  edit tx: Tx,
  edit other_tx: Tx,
  user: User,
  id: Text,
) -> ProofOnly<Bool> fails nothing {
  proved require look_alike(one, other, user) and identical(tx, other_tx)
  claim result

  proof answers_agree(one, other, user, id)
  first = outcome(() => rounds.remind(user, edit one, edit tx, id))
  second = outcome(() => rounds.remind(user, edit other, edit other_tx, id))
  proof_only(identical(first, second) and look_alike(one, other, user))
}

pub fn deleting_keeps_secrets(
  edit one: State,
  edit other: State,
  user: User,
  id: Text,
  seen: Seen<Terms>,
) -> ProofOnly<Bool> fails nothing {
  proved require look_alike(one, other, user)
  claim result

  first = outcome(() => rounds.delete(user, edit one, id, seen))
  second = outcome(() => rounds.delete(user, edit other, id, seen))
  proof_only(identical(first, second) and look_alike(one, other, user))
}

pub fn clearing_up_keeps_secrets(
  edit one: State,
  edit other: State,
  edit tx: Tx,
  edit other_tx: Tx,
  staff: Staff,
  id: Text,
) -> ProofOnly<Bool> fails nothing {
  proved require look_alike(one, other, User.of_staff(staff)) and identical(tx, other_tx)
  claim result

  first = outcome(() => stranded.delete(staff, edit one, edit tx, id))
  second = outcome(() => stranded.delete(staff, edit other, edit other_tx, id))
  proof_only(identical(first, second) and look_alike(one, other, User.of_staff(staff)))
}

// ## Pay runs
// Anyone but payroll gets the same refusal whatever is saved, and changes nothing. For payroll,
// each of these calls claims that it never reads an answer.

pub fn reading_runs_keeps_secrets(
  one: State,
  other: State,
  accounts: Members,
  user: User,
  choice: Choice,
  number: Int,
) -> ProofOnly<Bool> fails nothing {
  proved require user.role != Role.payroll.rank()
  claim result

  unpaid = (
    outcome(() => waiting.all_waiting(one, accounts, user)),
    outcome(() => waiting.all_waiting(other, accounts, user)),
  )
  previews = (
    outcome(() => Preview(one, accounts, user, choice)),
    outcome(() => Preview(other, accounts, user, choice)),
  )
  lists = (outcome(() => pay_runs.list(user, one)), outcome(() => pay_runs.list(user, other)))
  pages = (
    outcome(() => RunPage(one, accounts, user, number)),
    outcome(() => RunPage(other, accounts, user, number)),
  )
  same((unpaid.0, previews.0, lists.0, pages.0), (unpaid.1, previews.1, lists.1, pages.1))
}

pub fn changing_runs_keeps_secrets(
  edit one: State,
  edit other: State,
  edit tx: Tx,
  user: User,
  pay_date: time.Date,
  picks: Picks,
  amounts: Amounts,
  number: Int,
  reason: Text,
) -> ProofOnly<Bool> fails nothing {
  proved require user.role != Role.payroll.rank()
  claim result

  first = (
    outcome(() => pay_runs.confirm(user, edit one, edit tx, pay_date, picks, amounts)),
    outcome(() => pay_runs.mark_paid(user, edit one, edit tx, number)),
    outcome(() => pay_runs.cancel(user, edit one, edit tx, number, reason)),
  )
  second = (
    outcome(() => pay_runs.confirm(user, edit other, edit tx, pay_date, picks, amounts)),
    outcome(() => pay_runs.mark_paid(user, edit other, edit tx, number)),
    outcome(() => pay_runs.cancel(user, edit other, edit tx, number, reason)),
  )
  proof_only(identical(first, second) and identical(one, old one) and identical(other, old other))
}

type Outcome<T, E> = replied(T) | refused(E)

fn outcome<T, E>(ask: fn() -> T fails E) -> Outcome<T, E> {
  :replied(ask() catch refusal { return :refused(refusal) })
}

fn same<T>(one: T, other: T) -> ProofOnly<Bool> { proof_only(identical(one, other)) }
