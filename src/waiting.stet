// The awards that are in no run, and payroll's preview of a run of them.
import calls
import server/backend { User }
import server/members { Members }
import ../share/role { Role }
import ./access
import ./deal { Deal }
import ./items
import ./run { Picks, Places }
import ./state { database, State }
import ./statement { Statement }

export query list(user: User) -> Statement {
  all_waiting(database.state(), database.members(), user)
}

pub fn all_waiting(db: State, accounts: Members, user: User) -> Statement {
  claim never uses access.answer

  access.check_payroll(user)
  picks = waiting_picks(db, user, :everything)
  Statement(items.current(db, user, picks), db.names, accounts)
}

// What payroll has left in. An award is taken if both its deal and its owner are.
pub data Choice { deal_ids: Set<Text>, person_ids: Set<Text> }

// The cents of each award that's picked, by its deal's id, in the order of its places.
pub type Amounts = Map<Text, List<Int>>

// Confirming sends `picks` and `amounts` back, so a deal that closes meanwhile stays out, and an
// award that's corrected meanwhile isn't paid unseen.
pub data Preview { picks: Picks, amounts: Amounts, shown: Statement }

export query preview(user: User, choice: Choice) -> Preview {
  Preview(database.state(), database.members(), user, choice)
}

pub fn Preview.new(db: State, accounts: Members, user: User, choice: Choice) -> Preview {
  claim never uses access.answer

  // It has just the waiting awards that were left in.
  claim if succeeds {
    every id: Text {
      every place: Size {
        (result.picks.get(id)?.has(place) == true) == is_picked(db, id, place, :only(choice))
      }
    }
  }

  claim if succeeds { are_current(db, result.picks, result.amounts) }

  access.check_payroll(user)
  picks = waiting_picks(db, user, :only(choice))
  check_not_empty(picks)
  amounts = amounts_of(db, user, picks)
  Preview { picks, amounts, shown: Statement(items.current(db, user, picks), db.names, accounts) }
}

// Whether each award that's picked is now for its amount.
pub spec fn are_current(db: State, picks: Picks, amounts: Amounts) -> Bool {
  every id, places in picks {
    amounts.get(id) is some(cents) and are_amounts_at(db, id, places, cents)
  }
}

spec fn are_amounts_at(db: State, id: Text, places: Places, cents: [Int]) -> Bool {
  cents.size == places.size and every i, place in places { db.saved_cents(id, place) == cents[i] }
}

fn amounts_of(db: State, user: User, picks: Picks) -> Amounts {
  claim if succeeds { are_current(db, picks, result) }

  var amounts = Amounts()
  for id, places in picks {
    invariant every done, theirs in picks {
      _rest.has(done)
        or (amounts.get(done) is some(cents) and are_amounts_at(db, done, theirs, cents))
    }

    amounts[id] = amounts_at(db, user, id, places)
  }

  amounts
}

fn amounts_at(db: State, user: User, id: Text, places: Places) -> List<Int> {
  claim if succeeds { are_amounts_at(db, id, places, result) }

  awards = items.current_awards(db, user, id)
  places.map(place => awards[place])
}

pub fn check_not_empty(picks: Picks) {
  if picks.size == 0 {
    fail calls.invalid("A run needs at least one waiting award.")
  }
}

// Whether this is a waiting award of a closed deal. Each of those has an award for all of its team.
pub spec fn can_take(db: State, deal_id: Text, place: Size) -> Bool {
  db.deals.row(deal_id) is some(saved)
    and saved.closed_at is not none
    and place < saved.terms.team.size <= (db.saved_awards(deal_id) else []).size
    and db.is_waiting(deal_id, place)
}

// Which of the waiting awards to pick.
type Scope = everything | only(Choice)

fn Scope.leaves_out_deal(self, id: Str) -> Bool {
  self is :only(kept) and not kept.deal_ids.has(id)
}

fn Scope.leaves_out_person(self, id: Str) -> Bool {
  self is :only(kept) and not kept.person_ids.has(id)
}

spec fn is_picked(db: State, deal_id: Text, place: Size, scope: Scope) -> Bool {
  can_take(db, deal_id, place)
    and if scope is :only(kept) and db.deals.row(deal_id) is some(saved) {
      kept.deal_ids.has(deal_id) and kept.person_ids.has(saved.terms.team[place].person_id)
    }
}

// The oldest deal comes first.
fn waiting_picks(db: State, user: User, scope: Scope) -> Picks {
  proved require user.role == Role.payroll.rank()
  claim succeeds and every id: Text {
    every place: Size {
      (result.get(id)?.has(place) == true) == is_picked(db, id, place, scope)
    }
  }

  var picks = Picks()
  closed = access.deals(db, user).reversed()
  for done, (id, deal) in closed {
    invariant every seen: Text {
      every place: Size {
        (picks.get(seen)?.has(place) == true)
          == (is_picked(db, seen, place, scope) and any i in 0..done { closed[i].0 == seen })
      }
    }

    if waiting_places(db, user, id, deal, scope) is some(places) { picks[id] = places }
  }

  picks
}

fn waiting_places(db: State, user: User, id: Text, deal: Deal, scope: Scope) -> Places? {
  proved require user.role == Role.payroll.rank(), db.has_deal(id, deal)
  claim succeeds and every place: Size {
    (result?.has(place) == true) == is_picked(db, id, place, scope)
  }

  if deal.closed_at is none or scope.leaves_out_deal(id) { return none }
  awards = try access.all_awards(db, user, id, deal)
  var places = List<Size>()
  for place, seat in deal.terms.team {
    invariant every i in 1..places.size { places[i - 1] < places[i] }
    invariant every earlier: Size {
      places.has(earlier) == (earlier < place and is_picked(db, id, earlier, scope))
    }

    is_left_out = scope.leaves_out_person(seat.person_id)
    if awards[place].payment is :waiting and not is_left_out { places.push(place) }
  }

  Places.of(places)
}
