// The awards that are in no run, and payroll's preview of a run of them.
import calls
import server/backend { User }
import server/members { Members }
import ./access
import ./run { Picks, Places }
import ./state { database, Deal, State }
import ./statement { Item, Source, Statement }

export query list(user: User) -> Statement {
  all_waiting(database.state(), database.members(), user)
}

pub fn all_waiting(db: State, accounts: Members, user: User) -> Statement {
  access.check_payroll(user)
  statement_of(db, accounts, user, waiting_picks(db, user, none))
}

// What payroll has left in. An award is taken if both its deal and its owner are.
pub data Choice { deal_ids: Set<Text>, person_ids: Set<Text> }

// Confirming sends `picks` back, so a deal that closes meanwhile stays out.
pub data Preview { picks: Picks, shown: Statement }

export query preview(user: User, choice: Choice) -> Preview {
  Preview(database.state(), database.members(), user, choice)
}

pub fn Preview.new(db: State, accounts: Members, user: User, choice: Choice) -> Preview {
  access.check_payroll(user)
  picks = waiting_picks(db, user, choice)
  check_not_empty(picks)
  Preview { picks, shown: statement_of(db, accounts, user, picks) }
}

pub fn check_not_empty(picks: Picks) {
  if picks.size == 0 {
    fail calls.invalid("A run needs at least one waiting award.")
  }
}

// Whether this is a waiting award of a closed deal. Each of those has an award for all of its team.
pub spec fn can_take(db: State, deal_id: Text, place: Size) -> Bool {
  db.deals.row(deal_id) is some(saved)
    and saved.closed_at is not none
    and place < saved.terms.team.size <= (db.saved_awards(deal_id) else []).size
    and db.is_waiting(deal_id, place)
}

// With no choice, this picks every waiting award. The oldest deal comes first.
fn waiting_picks(db: State, user: User, choice: Choice?) -> Picks {
  var picks = Picks()
  for (id, deal) in access.deals(db, user).reversed() {
    if choice?.deal_ids.has(id) == false { continue }
    if waiting_places(db, user, id, deal, choice) is some(places) { picks[id] = places }
  }

  picks
}

fn waiting_places(db: State, user: User, id: Text, deal: Deal, choice: Choice?) -> Places? {
  proved require db.has_deal(id, deal)

  awards = try access.all_awards(db, user, id, deal)
  var places = List<Size>()
  for place, seat in deal.terms.team {
    is_left_out = choice?.person_ids.has(seat.person_id) == false
    if awards[place].payment is :waiting and not is_left_out { places.push(place) }
  }

  Places.of(places)
}

// A preview, a run's screen and its spreadsheet all get their lines from here.
pub fn statement_of(db: State, accounts: Members, user: User, picks: Picks) -> Statement {
  Statement(items_of(db, user, picks), db.names, accounts)
}

pub fn items_of(db: State, user: User, picks: Picks) -> List<Item> {
  var items = List<Item>()
  for id, places in picks {
    deal = access.deal(db, user, id)
    awards = access.all_awards(db, user, id, deal) else panic("a closed deal has awards")
    items.append(places.map(place => Item {
      person_id: deal.terms.team[place].person_id,
      currency: deal.terms.currency,
      source: Source { deal_id: id, lessee: deal.terms.lessee, cents: awards[place].cents },
    }))
  }

  items
}
