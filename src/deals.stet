// The deals that a user can see.
import time
import server/backend { User }
import ../share/answer { AnswerStatus }
import ../share/payment { Award }
import ../share/terms { Currency, Money }
import ./access
import ./deal { Deal }
import ./deal_page
import ./payments
import ./review { Review }
import ./state { State }

// Where a deal stands for the user. The first two are for a member, and the rest for its head.
// For payroll it's always closed.
pub type Standing = asked(AnswerStatus) | awarded(Award) | collecting(answered: Int) | closed

pub data ListedDeal {
  key id: Text,
  lessee: Text,
  aircraft: Text,
  signed_on: time.Date,
  due_on: time.Date,
  pool: Money,
  currency: Currency,
  team_size: Int,
  standing: Standing,
}

export query list(user: User, db: State) -> List<ListedDeal> {
  spec theirs = access.deals(db, user)
  claim succeeds and result.size == theirs.size and every i, found in theirs {
    ListedDeal(db, user, found.0, found.1) returns listed and identical(result[i], listed)
  }

  access.deals(db, user).map(((id, deal)) => ListedDeal(db, user, id, deal))
}

pub fn ListedDeal.new(db: State, user: User, id: Str, deal: Deal) -> ListedDeal {
  proved require db.has_deal(id, deal)
  claim if access.sees_all_awards(db, user, id) or deal.terms.names(user.id) { succeeds }

  // Each of the team is shown the award at their own place.
  claim every place, seat in deal.terms.team {
    if seat.person_id == user.id and payments.saved_award(db, id, place) is some(award) {
      succeeds and result.standing == :awarded(award)
    }
  }

  // Nobody is shown one before the awards are saved.
  claim if succeeds and db.saved_awards(id) is none { result.standing is not :awarded(_) }

  ListedDeal {
    id,
    lessee: deal.terms.lessee,
    aircraft: deal.terms.aircraft,
    signed_on: deal.terms.signed_on,
    due_on: deal.terms.due_on,
    pool: deal.terms.pool,
    currency: deal.terms.currency,
    team_size: deal.terms.team.size,
    standing: standing_of(db, user, id, deal),
  }
}

fn standing_of(db: State, user: User, id: Str, deal: Deal) -> Standing {
  proved require db.has_deal(id, deal)

  if deal.terms.names(user.id) {
    part = deal_page.own_part(db, user, id, deal)
    return if part.award is some(award) { :awarded(award) } else { :asked(part.status) }
  }

  if deal.closed_at is not none { return :closed }
  :collecting(Review(db, user, id, deal).responses.count(response => response.status.counts()))
}
