// Closing a round, which turns its points into money.
import calls { Seen }
import server/backend { Tx, User }
import server/private_rows { Private }
import ../share/terms { Terms }
import ./access
import ./deal { Deal }
import ./grid
import ./notices
import ./review { Response, Review }
import ./state { State }

// All that the awards depend on. The head passes it back as they saw it, so that a late answer or
// an edit from another tab can't be paid out unseen.
pub data Round { terms: Terms, responses: List<Response> }

spec fn may_close(db: State, user: User, id: Text, seen: Round) -> Bool {
  deal = db.deals.row(id) else return false
  access.is_head_of(db, user, id)
    and deal.closed_at is none
    and seen.terms == deal.terms
    and Review(db, user, id, deal) returns shown
    and seen.responses == shown.responses
}

export mutation close(user: User, edit db: State, edit tx: Tx, id: Text, seen: Seen<Round>) {
  // Its head can always close an open round that they've seen as it is, and nobody else ever can.
  claim succeeds == may_close(old db, user, id, seen.value)

  // That closes it on the terms and answers that they saw. `State.rules` has what it then pays.
  claim if succeeds {
    db.deals.row(id) is some(closed)
      and closed.closed_at is not none
      and closed.terms == seen.value.terms
  }

  // It changes nothing but that deal and its awards.
  claim if fails {
    identical(db, old db)
  } else {
    identical(db, State { ..old db, deals: db.deals, awards: db.awards })
      and db.deals.differs_only_at((old db).deals, id)
      and db.awards.differs_only_at((old db).awards, id)
  }

  deal = access.deal_to_manage(db, user, id)
  seen.check_unchanged(
    Round { terms: deal.terms, responses: Review(db, user, id, deal).responses },
    message: "The deal or an answer has just changed. Look it over, and then try again.",
  )

  awards = grid.awards(deal.terms, access.all_answers(db, user, id, deal))
  db.awards.put(id, Private(deal.head_id, awards))
  db.deals.put(id, Deal { ..deal, closed_at: tx.now, closed_with_carry_over: true })
  notices.tell(edit tx, id, deal.terms.team, :closed)
}
