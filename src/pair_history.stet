// The pairs who gave each other unusually much, across all of one head's deals. Once may be chance,
// but on every deal it's a pattern.
import server/backend { Staff, User }
import ./access
import ./account
import ./review { Review }
import ./state { Deal, State }

pub data DealLink { key id: Text, lessee: Text }

// `both_answered` counts the deals on which they could have been flagged.
pub data PairRecord { names: List<Text>, flagged_on: List<DealLink> = [], both_answered: Int = 0 }

// The pair who were flagged most often come first.
export query list(staff: Staff, db: State) -> List<PairRecord> {
  user = User.of_staff(staff)
  var records = Map<List<Text>, PairRecord>()
  for (id, deal) in access.deals(db, user) {
    if access.heads(user, deal) {
      add_deal(edit records, db, id, deal, Review(db, user, id, deal))
    }
  }

  flagged = records.values().filter(record => not record.flagged_on.is_empty())
  flagged.sorted_by(record => -record.flagged_on.size)
}

// `records` is by the pair's sorted ids.
fn add_deal(
  edit records: Map<List<Text>, PairRecord>,
  db: State,
  id: Str,
  deal: Deal,
  round: Review,
) {
  team = deal.terms.team
  for second in 0..team.size {
    for first in 0..second {
      if [first, second].any(place => round.responses[place].status is not :sent) { continue }
      ids = [copy team[first].person_id, copy team[second].person_id].sorted()
      names = ids.map(person_id => account.name_of(db, person_id))
      edit record = records.get_or_insert(ids, PairRecord { names })
      record.both_answered += 1
      if round.pairs.any(pair => pair.joins(first, second)) {
        record.flagged_on.push(DealLink { id, lessee: deal.terms.lessee })
      }
    }
  }
}
