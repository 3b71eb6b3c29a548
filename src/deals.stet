// The deals that a user can see.
import server/backend { User }
import ../share/terms { Currency, Money }
import ./access
import ./state { State }

pub data ListedDeal { key id: Text, lessee: Text, aircraft: Text, pool: Money, currency: Currency }

export query list(user: User, db: State) -> List<ListedDeal> {
  access.deals(db, user).map(((id, deal)) => ListedDeal {
    id,
    lessee: deal.terms.lessee,
    aircraft: deal.terms.aircraft,
    pool: deal.terms.pool,
    currency: deal.terms.currency,
  })
}
