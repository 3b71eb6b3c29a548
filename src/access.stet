// Who may see and do what. Queries and mutations get their rows from these functions, and don't
// test the user themselves.
import calls
import server/backend { User }
import ./roles { Role }
import ./state { Deal, State }

// Someone who is no longer a team head loses the deals that they opened.
pub fn heads(user: User, deal: Deal) -> Bool {
  deal.head_id == user.id and user.role >= Role.head.rank()
}

fn may_see(user: User, deal: Deal) -> Bool { heads(user, deal) or deal.terms.names(user.id) }

// The deals that the user heads or is named on, with their ids, newest first.
pub fn deals(db: State, user: User) -> List<(Text, Deal)> {
  theirs = db.deals.all_with_key(it => it.person, user.id).reversed().to_list()
  theirs.filter(((_, deal)) => may_see(user, deal))
}

// An outsider can't tell whether the deal exists.
pub fn deal(db: State, user: User, id: Str) -> Deal {
  if db.deals.get(id) is some(found) and may_see(user, found) { return found }
  fail calls.not_found("That deal has been deleted, or you aren't on it.")
}
