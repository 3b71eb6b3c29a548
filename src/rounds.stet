// What a team head does to a deal's round.
import calls { Edit, Seen }
import time
import server/backend { Staff, Tx, User }
import ../share/answer { Answer, AnswerStatus }
import ../share/terms { Seat, Terms }
import ./access
import ./account { Names }
import ./deal { Deal }
import ./notices
import ./roles
import ./state { State }

// The deal is saved as it was entered, and nothing else changes. So no answer or award is copied to
// where others can read it.
spec fn saves_only_terms(before: State, after: State, id: Text, entered: Terms) -> Bool {
  after.deals.row(id)?.terms == entered
    and identical(after, State { ..before, deals: after.deals })
    and after.deals.differs_only_at(before.deals, id)
}

// Returns the new deal's id.
export mutation open(_: Staff, edit db: State, edit tx: Tx, entered: Terms) -> Text {
  claim if succeeds { saves_only_terms(old db, db, result, entered) }

  roles.check_may_head(tx.role)
  check_signing(entered.signed_on, tx.now)
  check_due_date(entered.due_on, tx.now)
  check_newcomers(db.names, tx, entered.team)
  id = tx.new_id()
  db.deals.insert(id, open_deal(tx.user_id, entered))
  notices.tell(edit tx, id, entered.team, :asked)
  id
}

export query terms_to_edit(user: User, db: State, id: Text) -> Terms {
  access.deal_to_manage(db, user, id).terms
}

// Only what has changed is checked, so that a due date that has passed, or a teammate who has left,
// doesn't stop an edit of something else.
export mutation update(
  user: User,
  edit db: State,
  edit tx: Tx,
  id: Text,
  change: Edit<Terms>,
) -> Terms {
  // The answers are kept as they were written, so changing the team back restores them.
  claim identical(db.answers, old db.answers)
  claim if succeeds {
    (old db).deals.row(id) is some(saved)
      and change.over(saved.terms) returns typed
      and saves_only_terms(old db, db, id, typed)
  }

  deal = access.deal_to_manage(db, user, id)
  entered = change.over(deal.terms)
  if entered.signed_on != deal.terms.signed_on { check_signing(entered.signed_on, tx.now) }
  if entered.due_on != deal.terms.due_on { check_due_date(entered.due_on, tx.now) }
  check_newcomers(db.names, tx, newcomers(deal.terms, entered))
  db.deals.put(id, open_deal(deal.head_id, entered))
  tell_of_new_team(edit tx, id, deal.terms, entered)
  entered
}

fn newcomers(before: Terms, after: Terms) -> List<Seat> {
  after.team.filter(seat => not before.names(seat.person_id))
}

fn tell_of_new_team(edit tx: Tx, id: Str, before: Terms, after: Terms) {
  stayed = after.team.filter(seat => before.names(seat.person_id))
  if stayed.size == before.team.size and stayed.size == after.team.size { return }
  notices.tell(edit tx, id, newcomers(before, after), :asked)
  notices.tell(edit tx, id, stayed, :team_changed)
}

export mutation remind(user: User, edit db: State, edit tx: Tx, id: Text) {
  claim identical(db, old db)

  deal = access.deal_to_manage(db, user, id)
  answers = access.all_answers(db, user, id, deal)
  to_answer = seats_with(:missing, deal, answers)
  to_update = seats_with(:carried_over, deal, answers)
  waiting = to_answer + to_update
  if waiting.is_empty() { fail calls.invalid("Everyone has answered.") }
  if waiting.all(seat => tx.members.get(seat.person_id)?.disabled == true) {
    done = if to_update.is_empty() { "answered" } else { "sent or updated their points" }
    fail calls.invalid("Those who haven't {done} have had their accounts disabled.")
  }

  notices.tell(edit tx, id, to_answer, :reminded)
  notices.tell(edit tx, id, to_update, :reminded_to_update)
}

fn seats_with(status: AnswerStatus, deal: Deal, answers: [Answer?]) -> List<Seat> {
  var seats = List<Seat>()
  for place, seat in deal.terms.team {
    if deal.status_of(seat.person_id, answers[place]) == status { seats.push(seat) }
  }

  seats
}

export mutation delete(user: User, edit db: State, id: Text, seen: Seen<Terms>) {
  seen.check_unchanged(access.deal_to_manage(db, user, id).terms)
  db.remove_deal(id)
}

fn open_deal(head_id: Str, entered: Terms) -> Deal {
  if entered.names(head_id) {
    fail calls.invalid("You read everyone's points, so you can't be on the team.", field: "team")
  }

  Deal { head_id, terms: entered }
}

// A leasing team spans time zones, so these two only refuse a date that's wrong in all of them.
fn check_signing(signed_on: time.Date, now: Moment) {
  if signed_on > time.date(now + 14h) {
    fail calls.invalid("A round opens once the lease is signed.", field: "signed_on")
  }
}

fn check_due_date(due_on: time.Date, now: Moment) {
  if due_on < time.date(now - 12h) {
    fail calls.invalid("That date has already passed.", field: "due_on")
  }
}

fn check_newcomers(names: Names, tx: Tx, seats: [Seat]) {
  for seat in seats {
    member = tx.members.get(seat.person_id)
      else fail calls.invalid("Someone you named has no account.", field: "team")
    name = account.name_of(names, seat.person_id)
    if member.disabled {
      fail calls.invalid("{name}'s account has been disabled.", field: "team")
    }

    if roles.is_payroll(member.role) {
      fail calls.invalid("{name} is in payroll, so they can't be on a team.", field: "team")
    }
  }
}
