// What only a deal's head sees of its round.
import server/backend { User }
import ../share/answer { Answer, AnswerStatus }
import ../share/division { Row }
import ../share/pairs { Pair }
import ../share/payment { Award }
import ./access
import ./deal { Deal }
import ./payments
import ./state { State }

pub data Response { status: AnswerStatus, weights: Row, reason: Text }

// The responses and awards are in the team's order. There are no awards while the round is open.
pub data Review { responses: List<Response>, awards: List<Award>?, pairs: List<Pair> }

spec fn shows(sent: Review, answers: [Answer?], rows: [Row]) -> Bool {
  sent.responses.size == answers.size
    and identical(sent.pairs, pairs.unusual(rows))
    and every member, response in sent.responses {
      identical(response.weights, rows[member])
        and response.reason == (answers[member]?.reason else "")
    }
}

pub fn Review.new(db: State, user: User, deal_id: Str, deal: Deal) -> Review {
  proved require db.has_deal(deal_id, deal)
  claim succeeds == access.is_head_of(db, user, deal_id)
  claim if succeeds
      and db.saved_awards(deal_id) is some(paid)
      and paid.size == deal.terms.team.size {
    result.awards is some(shown)
      and shown.size == paid.size
      and every place, award in shown { award == payments.saved_award(db, deal_id, place) }
  }

  // The head is sent each member's own reason, the points that will be paid out, and their pairs.
  claim if succeeds and access.all_answers(db, user, deal_id, deal) returns saved {
    shows(result, saved, deal.rows_as_paid(saved))
  }

  answers = access.all_answers(db, user, deal_id, deal)
  review_of(deal, answers, access.all_awards(db, user, deal_id, deal))
}

fn review_of(deal: Deal, answers: [Answer?], take awards: List<Award>?) -> Review {
  require answers.size == deal.terms.team.size

  // The head is told that an answer is in just when its points will count.
  claim every response in result.responses {
    response.status.counts() == (response.weights is not none)
  }

  // Closing makes a Review, so no answer may stop one from being made.
  claim never panics
  claim terminates

  rows = deal.rows_as_paid(answers)
  responses = List.filled_by(answers.size, member => Response {
    status: deal.status_of(deal.terms.team[member].person_id, answers[member]),
    weights: rows[member],
    reason: answers[member]?.reason else "",
  })

  Review { responses, awards, pairs: pairs.unusual(rows) }
}
