// Closing a round, which turns its points into money for good.
import calls { Seen }
import server/backend { Tx, User }
import server/private_rows { Private }
import ../share/terms { Terms }
import ./access
import ./grid
import ./notices
import ./review { Response, Review }
import ./state { Deal, State }

// All that the awards depend on. The head passes it back as they saw it, so that a late answer or
// an edit from another tab can't be paid out unseen.
pub data Round { terms: Terms, responses: List<Response> }

export mutation close(user: User, edit db: State, edit tx: Tx, id: Text, seen: Seen<Round>) {
  deal = access.deal_to_manage(db, user, id)
  seen.check_unchanged(
    Round { terms: deal.terms, responses: Review(db, user, id, deal).responses },
    message: "The deal or an answer has just changed. Look it over, and then try again.",
  )

  awards = grid.awards(deal.terms, access.all_answers(db, user, id, deal))
  db.awards.put(id, Private(deal.head_id, awards))
  db.deals.put(id, Deal { ..deal, closed_at: tx.now })
  notices.tell(edit tx, id, deal.terms.team, :closed)
}
