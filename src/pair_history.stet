// The pairs who gave each other unusually much, across all of one head's deals. Once may be chance,
// but on every deal it's a pattern.
import server/backend { Staff, User }
import ../share/terms { Seat }
import ./access
import ./account
import ./deal { Deal }
import ./review { Review }
import ./roles
import ./state { State }

pub data DealLink { key id: Text, lessee: Text }

// `both_answered` counts the deals on which they could have been flagged.
pub data PairRecord { names: List<Text>, flagged_on: List<DealLink> = [], both_answered: Int = 0 }

// All that's read from the store about one deal. `names` are in the team's order.
pub type HeadedDeal { link: DealLink, team: List<Seat>, names: List<Text>, round: Review }

// The pair who were flagged most often come first.
export query list(staff: Staff, db: State) -> List<PairRecord> {
  claim succeeds == roles.may_head(staff.role)

  roles.check_may_head(staff.role)
  flagged_pairs(read_deals(db, User.of_staff(staff)))
}

pub fn read_deals(db: State, user: User) -> List<HeadedDeal> {
  spec theirs = access.headed_deals(db, user)
  claim succeeds and result.size == theirs.size and every i, found in theirs {
    HeadedDeal(db, user, found.0, found.1) returns headed and identical(result[i], headed)
  }

  access.headed_deals(db, user).map(((id, deal)) => HeadedDeal(db, user, id, deal))
}

pub fn HeadedDeal.new(db: State, user: User, id: Str, deal: Deal) -> HeadedDeal {
  proved require db.has_deal(id, deal)
  claim succeeds == access.heads(user, deal)

  HeadedDeal {
    link: DealLink { id, lessee: deal.terms.lessee },
    team: deal.terms.team,
    names: account.team_names(db.names, deal.terms),
    round: Review(db, user, id, deal),
  }
}

fn flagged_pairs(deals: [HeadedDeal]) -> List<PairRecord> {
  var records = Map<List<Text>, PairRecord>()
  for deal in deals { add_deal(edit records, deal) }
  flagged = records.values().filter(record => not record.flagged_on.is_empty())
  flagged.sorted_by(record => -record.flagged_on.size)
}

// `records` is by the pair's sorted ids.
fn add_deal(edit records: Map<List<Text>, PairRecord>, deal: HeadedDeal) {
  HeadedDeal { link, team, round, .. } = deal
  for second in 0..team.size {
    for first in 0..second {
      if [first, second].any(place => not round.responses[place].status.counts()) { continue }
      places = [first, second].sorted_by(place => team[place].person_id[..])
      ids = places.map(place => copy team[place].person_id)
      names = places.map(place => copy deal.names[place])
      edit record = records.get_or_insert(ids, PairRecord { names })
      record.both_answered += 1
      if round.pairs.any(pair => pair.joins(first, second)) { record.flagged_on.push(link) }
    }
  }
}
