// All that one deal's screen shows.
import server/backend { User }
import ../share/terms { Discipline, Terms }
import ./access
import ./account
import ./state { State }

pub data Teammate { key id: Text, name: Text, discipline: Discipline }

pub data DealPage { id: Text, terms: Terms, head_name: Text, team: List<Teammate> }

export query get(user: User, db: State, id: Text) -> DealPage {
  deal = access.deal(db, user, id)
  DealPage {
    id,
    terms: deal.terms,
    head_name: account.name_of(db, deal.head_id),
    team: deal.terms.team.map(seat => Teammate {
      id: seat.person_id,
      name: account.name_of(db, seat.person_id),
      discipline: seat.discipline,
    }),
  }
}
