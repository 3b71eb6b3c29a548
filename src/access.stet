// Who may see and do what. Queries and mutations get their rows from these functions, and don't
// test the user themselves.
import calls
import server/backend { User }
import server/private_rows
import ../share/answer { Answer }
import ../share/payment { Award }
import ../share/role { Role }
import ./deal { Deal }
import ./payments
import ./roles
import ./run { Picks, Run }
import ./state { payroll_owner, State }

// Someone who is no longer a team head loses the deals that they opened.
pub fn heads(user: User, deal: Deal) -> Bool {
  deal.head_id == user.id and roles.may_head(user.role)
}

// Payroll sees every closed deal, whatever has become of its head.
pub fn pays(user: User, deal: Deal) -> Bool {
  roles.is_payroll(user.role) and deal.closed_at is not none
}

fn may_see(user: User, deal: Deal) -> Bool {
  heads(user, deal) or deal.terms.names(user.id) or pays(user, deal)
}

// The deals that the user heads, is named on or pays, with their ids, newest first.
pub fn deals(db: State, user: User) -> List<(Text, Deal)> {
  claim every listed in result { db.has_deal(listed.0, listed.1) and may_see(user, listed.1) }

  // No closed deal is kept from payroll.
  claim every id: Text {
    if is_payer_of(db, user, id) {
      any listed in result { listed.0 == id }
    }
  }

  theirs = if roles.is_payroll(user.role) {
    db.deals.all().reversed().to_list()
  } else {
    db.deals.all_with_key(it => it.person, user.id).reversed().to_list()
  }

  theirs.filter(((_, deal)) => may_see(user, deal))
}

pub fn headed_deals(db: State, user: User) -> List<(Text, Deal)> {
  claim every listed in result { db.has_deal(listed.0, listed.1) and heads(user, listed.1) }

  deals(db, user).filter(((_, deal)) => heads(user, deal))
}

// An outsider can't tell whether the deal exists.
pub fn deal(db: State, user: User, id: Str) -> Deal {
  if db.deals.get(id) is some(found) and may_see(user, found) { return found }
  fail calls.not_found("That deal has been deleted, or you aren't on it.")
}

// Whether the first person is on the team of an open round that the second heads.
pub spec fn is_headed_by(db: State, member_id: Str, head_id: Str) -> Bool {
  any id: Text {
    db.deals.row(id) is some(saved)
      and saved.closed_at is none
      and saved.terms.names(member_id)
      and saved.head_id == head_id
  }
}

// Whether two people are on the team of the same open round.
pub spec fn are_teammates(db: State, one_id: Str, other_id: Str) -> Bool {
  one_id != other_id and any id: Text {
    db.deals.row(id) is some(saved)
      and saved.closed_at is none
      and saved.terms.names(one_id)
      and saved.terms.names(other_id)
  }
}

pub fn check_may_disable(db: State, user_id: Str, person_id: Str) {
  claim fails == (are_teammates(db, user_id, person_id) or is_headed_by(db, user_id, person_id))

  if person_id == user_id { return }  // The library refuses that, on a deal or not.
  for round in open_rounds(db, person_id) { check_off_team(user_id, round) }
}

pub fn check_may_make_member(db: State, user_id: Str, person_id: Str) {
  claim fails == is_headed_by(db, user_id, person_id)

  for round in open_rounds(db, person_id) {
    if round.head_id == person_id { check_off_team(user_id, round) }
  }
}

// The refusal doesn't say which deal, since an admin may not see it.
pub fn check_may_make_payroll(db: State, user_id: Str, person_id: Str) {
  claim fails
    == (is_headed_by(db, user_id, person_id)
      or any id: Text { db.deals.row(id)?.terms.names(person_id) == true })

  check_may_make_member(db, user_id, person_id)
  if db.is_on_a_team(person_id) {
    fail calls.invalid("They're named on a deal, so they can't be in payroll.")
  }
}

// The open rounds that someone heads or is named on.
fn open_rounds(db: State, person_id: Str) -> List<Deal> {
  db.deals.all_with_key(it => it.person, person_id).values().filter(it => it.closed_at is none)
}

// Someone on a team has a stake in its round, so they can't use their role against it.
pub fn check_off_team(user_id: Str, round: Deal) {
  if round.terms.names(user_id) {
    fail calls.forbidden(
      "You're on the team for {round.terms.lessee}, whose round is open. Ask an admin who isn't on that deal."
    )
  }
}

// Whether the user is on this deal's team, and its round is open.
pub spec fn is_asked(db: State, user: User, deal_id: Str) -> Bool {
  saved = db.deals.row(deal_id) else return false
  saved.closed_at is none and any seat in saved.terms.team { seat.person_id == user.id }
}

pub fn deal_to_answer(db: State, user: User, id: Str) -> Deal {
  claim succeeds == is_asked(db, user, id)
  claim if succeeds { db.has_deal(id, result) }

  found = deal(db, user, id)
  if not found.terms.names(user.id) { fail calls.forbidden("Only the deal's team gives points.") }
  check_open(found)
  found
}

pub fn deal_to_manage(db: State, user: User, id: Str) -> Deal {
  found = deal(db, user, id)
  check_heads(user, found)
  check_open(found)
  found
}

pub fn deal_to_correct(db: State, user: User, id: Str) -> Deal {
  found = deal(db, user, id)
  check_heads(user, found)
  if found.closed_at is none {
    fail calls.invalid("This round is still open, so change its pool by editing the deal.")
  }

  found
}

fn check_heads(user: User, found: Deal) {
  if not heads(user, found) { fail calls.forbidden("Only this deal's head can do that.") }
}

fn check_open(found: Deal) {
  if found.closed_at is not none {
    fail calls.invalid("This round has closed, so nothing but its pool can change.")
  }
}

// This doesn't call `heads`, or a slip there would change the claims along with the code.
pub spec fn is_head_of(db: State, user: User, deal_id: Str) -> Bool {
  db.deals.row(deal_id)?.head_id == user.id
    and user.role >= Role.head.rank()
    and user.role != Role.payroll.rank()
}

// Nor does this call `pays`.
pub spec fn is_payer_of(db: State, user: User, deal_id: Str) -> Bool {
  user.role == Role.payroll.rank() and db.deals.row(deal_id)?.closed_at is not none
}

pub spec fn sees_all_awards(db: State, user: User, deal_id: Str) -> Bool {
  is_head_of(db, user, deal_id) or is_payer_of(db, user, deal_id)
}

// Whether the user may read what's private to one member of a deal.
spec fn is_self_or_head(db: State, user: User, deal_id: Str, person_id: Str) -> Bool {
  person_id == user.id or is_head_of(db, user, deal_id)
}

// This is the only way to a set of points. Returns none if the author hasn't sent any.
pub fn answer(db: State, user: User, deal_id: Str, author_id: Str) -> Answer? {
  claim succeeds == is_self_or_head(db, user, deal_id, author_id)
  claim if succeeds { identical(result, db.saved_answer(deal_id, author_id)) }

  if author_id != user.id and not heads(user, deal(db, user, deal_id)) {
    fail calls.forbidden("Only its author and the team head can read a set of points.")
  }

  stored = try db.answers.get((deal_id, author_id))
  sent = stored.read(private_rows.read_as(author_id)) else panic("its author owns an answer")
  copy sent
}

// Each member's answer, in the team's order. This fails for anyone but the head.
pub fn all_answers(db: State, user: User, deal_id: Str, headed: Deal) -> List<Answer?> {
  proved require db.has_deal(deal_id, headed)
  claim succeeds == heads(user, headed)
  claim if succeeds {
    identical(result, headed.terms.team.map(seat => db.saved_answer(deal_id, seat.person_id)))
  }

  check_heads(user, headed)
  headed.terms.team.map(seat => answer(db, user, deal_id, seat.person_id))
}

// This and `all_awards` are the only ways to a current award and its payment. Returns none while
// the round is open.
pub fn own_award(db: State, user: User, deal_id: Str) -> Award? {
  // A member is given the award that's saved at their own place.
  claim if db.deals.row(deal_id) is some(saved) {
    every place, seat in saved.terms.team {
      if seat.person_id == user.id {
        succeeds and result == payments.saved_award(db, deal_id, place)
      }
    }
  }

  // Nobody who is off the team has one.
  claim if succeeds and result is not none { db.deals.row(deal_id)?.terms.names(user.id) == true }

  found = deal(db, user, deal_id)
  place = try found.terms.team.find_where(seat => seat.person_id == user.id)
  stored = try db.awards.get(deal_id)
  paid =
    stored.read(private_rows.read_as(found.head_id)) else panic("its head owns a deal's awards")
  held = payments.holdings(db.picks, db.runs, deal_id, private_rows.read_as(payroll_owner))
  payments.award_at(held, place, try paid.get(place))
}

// Each member's award, in the team's order. This fails for anyone but the head and payroll.
pub fn all_awards(db: State, user: User, deal_id: Str, found: Deal) -> List<Award>? {
  spec size = found.terms.team.size
  proved require db.has_deal(deal_id, found)
  claim succeeds == sees_all_awards(db, user, deal_id)
  claim if succeeds {
    if result is some(listed) {
      listed.size == size
        and every place, award in listed { award == payments.saved_award(db, deal_id, place) }
    } else {
      (db.saved_awards(deal_id) else []).size < size
    }
  }

  claim if succeeds and result is some(listed) {
    size <= (db.saved_awards(deal_id) else []).size and every place, award in listed {
      (award.payment is :waiting) == db.is_waiting(deal_id, place)
    }
  }

  if not pays(user, found) { check_heads(user, found) }
  stored = try db.awards.get(deal_id)
  paid =
    stored.read(private_rows.read_as(found.head_id)) else panic("its head owns a deal's awards")
  if paid.size < found.terms.team.size { return none }
  held = payments.holdings(db.picks, db.runs, deal_id, private_rows.read_as(payroll_owner))
  List.filled_by(found.terms.team.size, place => payments.award_at(held, place, paid[place]))
}

pub fn check_payroll(user: User) {
  claim succeeds == (user.role == Role.payroll.rank())

  if not roles.is_payroll(user.role) { fail calls.forbidden("Only payroll can do that.") }
}

// This and the functions below are the only ways to a run. Anyone but payroll can't tell whether it
// exists.
pub fn run(db: State, user: User, number: Int) -> Run {
  claim succeeds == (user.role == Role.payroll.rank() and db.saved_run(number) is not none)
  claim if succeeds { db.saved_run(number) == result }

  check_payroll(user)
  stored = db.runs.get(number) else fail calls.not_found("There's no run with that number.")
  copy payments.opened(stored, private_rows.read_as(payroll_owner))
}

pub fn run_to_settle(db: State, user: User, number: Int) -> Run {
  found = run(db, user, number)
  match found.status {
    :prepared => found
    :paid(_) => fail calls.invalid("This run has already been paid, and that's final.")
    :canceled(_, _) => fail calls.invalid("This run has already been canceled, and that's final.")
  }
}

// What a run takes, with the oldest deal first.
pub fn picks(db: State, user: User, number: Int) -> Picks {
  claim succeeds == (user.role == Role.payroll.rank())
  claim if succeeds {
    every id: Text { result.get(id) == db.saved_picks(id, number) }
  }

  check_payroll(user)
  reader = private_rows.read_as(payroll_owner)
  rows = db.picks.all_with_key(it => it.run, number).to_list()
  Map.of(rows, ((key, stored)) => (copy key.0, copy payments.opened(stored, reader)))
}

// A deal's awards as they were when this run was made, in cents and in the team's order.
pub fn awards_in_run(db: State, user: User, deal_id: Text, number: Int) -> List<Int> {
  claim succeeds == (user.role == Role.payroll.rank())
  claim if succeeds { db.saved_awards_in_run(deal_id, number) == result }

  check_payroll(user)
  stored = db.former_awards.get((deal_id, number))
    else (db.awards.get(deal_id) else panic("a run picks from closed deals"))
  copy stored.read(private_rows.read_as(stored.owner)) else panic("its owner can read it")
}
