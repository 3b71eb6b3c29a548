// The awards that are in no run, and payroll's preview of a run of them.
import calls
import server/backend { User }
import server/members { Members }
import ./access
import ./deal { Deal }
import ./roles { Role }
import ./run { Picks, Places }
import ./state { database, State }
import ./statement { Item, Source, Statement }

export query list(user: User) -> Statement {
  all_waiting(database.state(), database.members(), user)
}

pub fn all_waiting(db: State, accounts: Members, user: User) -> Statement {
  claim never uses access.answer

  access.check_payroll(user)
  statement_of(db, accounts, user, waiting_picks(db, user, none), run: none)
}

// What payroll has left in. An award is taken if both its deal and its owner are.
pub data Choice { deal_ids: Set<Text>, person_ids: Set<Text> }

// The cents of each award that's picked, by its deal's id, in the order of its places.
pub type Amounts = Map<Text, List<Int>>

// Confirming sends `picks` and `amounts` back, so a deal that closes meanwhile stays out, and an
// award that's corrected meanwhile isn't paid unseen.
pub data Preview { picks: Picks, amounts: Amounts, shown: Statement }

export query preview(user: User, choice: Choice) -> Preview {
  Preview(database.state(), database.members(), user, choice)
}

pub fn Preview.new(db: State, accounts: Members, user: User, choice: Choice) -> Preview {
  claim never uses access.answer

  // It has just the waiting awards that were left in.
  claim if succeeds {
    every id: Text {
      every place: Size {
        (result.picks.get(id)?.has(place) == true) == is_chosen(db, id, place, choice)
      }
    }
  }

  claim if succeeds { are_current(db, result.picks, result.amounts) }

  access.check_payroll(user)
  picks = waiting_picks(db, user, choice)
  check_not_empty(picks)
  amounts = amounts_of(db, user, picks)
  Preview { picks, amounts, shown: statement_of(db, accounts, user, picks, run: none) }
}

// Whether each award that's picked is now for its amount.
pub spec fn are_current(db: State, picks: Picks, amounts: Amounts) -> Bool {
  every id, places in picks {
    amounts.get(id) is some(cents) and are_amounts_at(db, id, places, cents)
  }
}

spec fn are_amounts_at(db: State, id: Text, places: Places, cents: [Int]) -> Bool {
  cents.size == places.size and every i, place in places { db.saved_cents(id, place) == cents[i] }
}

fn amounts_of(db: State, user: User, picks: Picks) -> Amounts {
  claim if succeeds { are_current(db, picks, result) }

  var amounts = Amounts()
  for id, places in picks {
    invariant every done, theirs in picks {
      _rest.has(done)
        or (amounts.get(done) is some(cents) and are_amounts_at(db, done, theirs, cents))
    }

    amounts[id] = amounts_at(db, user, id, places)
  }

  amounts
}

fn amounts_at(db: State, user: User, id: Text, places: Places) -> List<Int> {
  claim if succeeds { are_amounts_at(db, id, places, result) }

  awards = current_awards(db, user, id)
  places.map(place => awards[place])
}

fn current_awards(db: State, user: User, id: Text) -> List<Int> {
  awards = access.all_awards(db, user, id, access.deal(db, user, id))
    else panic("a closed deal has awards")
  awards.map(award => award.cents)
}

pub fn check_not_empty(picks: Picks) {
  if picks.size == 0 {
    fail calls.invalid("A run needs at least one waiting award.")
  }
}

// Whether this is a waiting award of a closed deal. Each of those has an award for all of its team.
pub spec fn can_take(db: State, deal_id: Text, place: Size) -> Bool {
  db.deals.row(deal_id) is some(saved)
    and saved.closed_at is not none
    and place < saved.terms.team.size <= (db.saved_awards(deal_id) else []).size
    and db.is_waiting(deal_id, place)
}

spec fn is_chosen(db: State, deal_id: Text, place: Size, choice: Choice?) -> Bool {
  can_take(db, deal_id, place)
    and if choice is some(kept) and db.deals.row(deal_id) is some(saved) {
      kept.deal_ids.has(deal_id) and kept.person_ids.has(saved.terms.team[place].person_id)
    }
}

// With no choice, this picks every waiting award. The oldest deal comes first.
fn waiting_picks(db: State, user: User, choice: Choice?) -> Picks {
  proved require user.role == Role.payroll.rank()
  claim succeeds and every id: Text {
    every place: Size {
      (result.get(id)?.has(place) == true) == is_chosen(db, id, place, choice)
    }
  }

  var picks = Picks()
  closed = access.deals(db, user).reversed()
  for done, (id, deal) in closed {
    invariant every seen: Text {
      every place: Size {
        (picks.get(seen)?.has(place) == true)
          == (is_chosen(db, seen, place, choice) and any i in 0..done { closed[i].0 == seen })
      }
    }

    if waiting_places(db, user, id, deal, choice) is some(places) { picks[id] = places }
  }

  picks
}

fn waiting_places(db: State, user: User, id: Text, deal: Deal, choice: Choice?) -> Places? {
  proved require user.role == Role.payroll.rank(), db.has_deal(id, deal)
  claim succeeds and every place: Size {
    (result?.has(place) == true) == is_chosen(db, id, place, choice)
  }

  if deal.closed_at is none or choice?.deal_ids.has(id) == false { return none }
  awards = try access.all_awards(db, user, id, deal)
  var places = List<Size>()
  for place, seat in deal.terms.team {
    invariant every i in 1..places.size { places[i - 1] < places[i] }
    invariant every earlier: Size {
      places.has(earlier) == (earlier < place and is_chosen(db, id, earlier, choice))
    }

    is_left_out = choice?.person_ids.has(seat.person_id) == false
    if awards[place].payment is :waiting and not is_left_out { places.push(place) }
  }

  Places.of(places)
}

// A preview, a run's screen and its spreadsheet all get their lines from here. `run` is the
// number of the run that made these picks, if one did.
pub fn statement_of(
  db: State,
  accounts: Members,
  user: User,
  picks: Picks,
  run: Int?,
) -> Statement {
  Statement(items_of(db, user, picks, run), db.names, accounts)
}

pub fn items_of(db: State, user: User, picks: Picks, run: Int?) -> List<Item> {
  picks.keys().flat_map(id => items_from(db, user, id, picks[id], run))
}

fn items_from(db: State, user: User, id: Text, places: Places, run: Int?) -> List<Item> {
  // Each place gives its own award, to the person at that place, in the deal's currency. In a run,
  // that's the award as it was when the run was made.
  claim if succeeds {
    result.size == places.size and db.deals.row(id) is some(saved) and every i, item in result {
      saved.terms.team.get(places[i])?.person_id == item.person_id
        and item.currency == saved.terms.currency
        and if run is some(number) {
          db.saved_awards_in_run(id, number)?.get(places[i]) == item.source.cents
        } else {
          db.saved_cents(id, places[i]) == item.source.cents
        }
    }
  }

  deal = access.deal(db, user, id)
  awards = match run {
    some(number) => access.awards_in_run(db, user, id, number)
    none => current_awards(db, user, id)
  }

  places.map(place => Item {
    person_id: deal.terms.team[place].person_id,
    currency: deal.terms.currency,
    source: Source { deal_id: id, lessee: deal.terms.lessee, cents: awards[place] },
  })
}
