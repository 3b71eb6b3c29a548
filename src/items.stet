// Looks up the awards that have been picked, as the items that a Statement adds up into lines.
import server/backend { User }
import ../share/terms { Terms }
import ./access
import ./run { Picks, Places }
import ./state { State }
import ./statement { Item, Source }

// For the waiting list and a preview, which have each award as it is now.
pub fn current(db: State, user: User, picks: Picks) -> List<Item> {
  picks.keys().flat_map(id => current_from(db, user, id, picks[id]))
}

// For a saved run, which has each award as it was when the run was made.
pub fn of_run(db: State, user: User, number: Int) -> List<Item> {
  picks = access.picks(db, user, number)
  picks.keys().flat_map(id => of_run_from(db, user, id, picks[id], number))
}

fn current_from(db: State, user: User, id: Text, places: Places) -> List<Item> {
  claim if succeeds {
    go_to_owners(db, id, places, result)
      and every i, item in result { db.saved_cents(id, places[i]) == item.source.cents }
  }

  deal = access.deal(db, user, id)
  at_places(id, deal.terms, places, current_awards(db, user, id))
}

fn of_run_from(db: State, user: User, id: Text, places: Places, number: Int) -> List<Item> {
  claim if succeeds {
    go_to_owners(db, id, places, result) and every i, item in result {
      db.saved_awards_in_run(id, number)?.get(places[i]) == item.source.cents
    }
  }

  deal = access.deal(db, user, id)
  at_places(id, deal.terms, places, access.awards_in_run(db, user, id, number))
}

// Each place gives one item, to the person at that place, in the deal's currency.
spec fn go_to_owners(db: State, id: Text, places: Places, found: [Item]) -> Bool {
  found.size == places.size and db.deals.row(id) is some(saved) and every i, item in found {
    saved.terms.team.get(places[i])?.person_id == item.person_id
      and item.currency == saved.terms.currency
  }
}

// `awards` has the whole team's, in cents.
fn at_places(id: Text, deal: Terms, places: Places, awards: [Int]) -> List<Item> {
  places.map(place => Item {
    person_id: deal.team[place].person_id,
    currency: deal.currency,
    source: Source { deal_id: id, lessee: deal.lessee, cents: awards[place] },
  })
}

// A closed deal's awards, in cents and in the team's order.
pub fn current_awards(db: State, user: User, id: Text) -> List<Int> {
  awards = access.all_awards(db, user, id, access.deal(db, user, id))
    else panic("a closed deal has awards")
  awards.map(award => award.cents)
}
