// All that one deal's screen shows.
import server/backend { User }
import ../share/answer { AnswerStatus }
import ../share/division { Row }
import ../share/payment { Award }
import ../share/terms { Discipline, Terms }
import ./access
import ./account
import ./deal { Correction, Deal }
import ./grid
import ./payments
import ./points { Sheet }
import ./review { Review }
import ./state { State }

pub data Teammate { key id: Text, name: Text, discipline: Discipline }

// `carried` is how their answer now counts, if it has been carried over. `award` is none while
// the round is open.
pub data OwnPart { status: AnswerStatus, sheet: Sheet, carried: Row, award: Award? }

// Payroll gets just the awards, in the team's order.
pub type Side = head(Review) | member(OwnPart) | payroll(List<Award>)

pub data DealPage {
  id: Text,
  terms: Terms,
  closed_at: Moment?,
  correction: Correction?,
  head_name: Text,
  team: List<Teammate>,
  side: Side,
}

export query get(user: User, db: State, id: Text) -> DealPage {
  // Each of the team is shown the award at their own place.
  claim if db.deals.row(id) is some(saved) {
    every place, seat in saved.terms.team {
      if seat.person_id == user.id {
        succeeds
          and result.side is :member(part)
          and part.award == payments.saved_award(db, id, place)
      }
    }
  }

  // An answer that's shown as carried over has the weights that it's paid by.
  claim if succeeds and result.side is :member(part) and part.status is :carried_over {
    every place, seat in result.terms.team {
      if seat.person_id == user.id {
        identical(part.carried, grid.row_of(result.terms, place, db.saved_answer(id, user.id)))
      }
    }
  }

  // Its head is shown the deal too, and so is payroll once it has closed. Nobody else is.
  claim succeeds
    == (access.sees_all_awards(db, user, id) or db.deals.row(id)?.terms.names(user.id) == true)

  deal = access.deal(db, user, id)
  DealPage {
    id,
    terms: deal.terms,
    closed_at: deal.closed_at,
    correction: deal.correction,
    head_name: account.name_of(db.names, deal.head_id),
    team: deal.terms.team.map(seat => Teammate {
      id: seat.person_id,
      name: account.name_of(db.names, seat.person_id),
      discipline: seat.discipline,
    }),
    side: if access.heads(user, deal) {
      :head(Review(db, user, id, deal))
    } else if deal.terms.names(user.id) {
      :member(own_part(db, user, id, deal))
    } else {
      :payroll(access.all_awards(db, user, id, deal) else panic("a closed deal has awards"))
    },
  }
}

pub fn own_part(db: State, user: User, id: Str, deal: Deal) -> OwnPart {
  (saved, others) = (access.answer(db, user, id, user.id), deal.terms.others(user.id))
  status = deal.status_of(user.id, saved)
  place = deal.terms.team.find_where(seat => seat.person_id == user.id)
  OwnPart {
    status,
    sheet: points.sheet_for(saved, others),
    carried: if status is :carried_over and place is some(giver) {
      grid.row_of(deal.terms, giver, saved)
    } else {
      none
    },
    award: access.own_award(db, user, id),
  }
}
