// Lays a deal's answers out as a grid, with a row and a column for each member in the team's order.
part proofs/grid

import ../share/answer { Answer, Gift, Points }
import ../share/division { Row }
import ../share/terms { max_team_size, Seat, Terms }

// These say what an answer means without calling Answer's methods, so that a slip in one of
// those breaks the proof.
spec fn points_to(gifts: [Gift], person_id: Str) -> Int {
  gifts.sum(gift => part_for(gift, person_id))
}

spec fn part_for(gift: Gift, person_id: Str) -> Int {
  if gift.person_id == person_id { gift.points } else { 0 }
}

// Whether it names each of its giver's teammates once, and nobody else.
spec fn is_for_team(sent: Answer, deal: Terms, giver_id: Str) -> Bool {
  sent.gifts.all_distinct(gift => gift.person_id)
    and every gift in sent.gifts {
      gift.person_id != giver_id and any seat in deal.team { seat.person_id == gift.person_id }
    }
    and every seat in deal.team {
      seat.person_id == giver_id or any gift in sent.gifts { gift.person_id == seat.person_id }
    }
}

spec fn is_named(gifts: [Gift], giver_id: Str, seat: Seat) -> Bool {
  seat.person_id != giver_id and any gift in gifts { gift.person_id == seat.person_id }
}

spec fn named_points(gifts: [Gift], giver_id: Str, seat: Seat) -> Int {
  if is_named(gifts, giver_id, seat) { points_to(gifts, seat.person_id) } else { 0 }
}

// A teammate whom the gifts don't name has an even share. Those whom they do name divide the rest
// in proportion to their points, or evenly if those are all 0.
spec fn has_shares_of(weights: [Size], gifts: [Gift], team: [Seat], giver_id: Str) -> Bool {
  named_count = team.count(seat => is_named(gifts, giver_id, seat))
  named_total = team.sum(seat => named_points(gifts, giver_id, seat))
  every receiver, seat in team {
    if is_named(gifts, giver_id, seat) and named_total > 0 {
      weights[receiver] * (team.size - 1) * named_total
        == weights.sum() * named_count * points_to(gifts, seat.person_id)
    } else {
      seat.person_id == giver_id or weights[receiver] * (team.size - 1) == weights.sum()
    }
  }
}

spec fn keeps_proportions(weights: [Size], gifts: [Gift], team: [Seat], giver_id: Str) -> Bool {
  every one, first in team {
    every other, second in team {
      if is_named(gifts, giver_id, first) and is_named(gifts, giver_id, second) {
        weights[one] * points_to(gifts, second.person_id)
          == weights[other] * points_to(gifts, first.person_id)
      }
    }
  }
}

// `answers` has each member's, in the team's order.
pub fn rows(deal: Terms, answers: [Answer?]) -> List<Row> {
  require answers.size == deal.team.size

  // Any answers at all give a grid that can be paid out, even those for another team.
  claim result.size == answers.size and division.is_grid(result)

  // If an answer is for the team as it is now, its weights are its points.
  claim every giver, row in result {
    if row is some(points)
        and answers[giver] is some(sent)
        and is_for_team(sent, deal, deal.team[giver].person_id) {
      every receiver, seat in deal.team {
        points[receiver] == points_to(sent.gifts, seat.person_id)
      }
    }
  }

  // However the team has changed, no answer is thrown away.
  claim every giver, row in result { (row is none) == (answers[giver] is none) }

  // Each gives the shares that it should, and the proportion between two people whom it names is
  // still the one that was written. `State.rules` keeps a saved answer from naming anyone twice.
  claim every giver, row in result {
    if row is some(weights)
        and answers[giver] is some(sent)
        and sent.gifts.all_distinct(gift => gift.person_id) {
      has_shares_of(weights, sent.gifts, deal.team, deal.team[giver].person_id)
        and keeps_proportions(weights, sent.gifts, deal.team, deal.team[giver].person_id)
    }
  }

  List.filled_by(answers.size, giver => row_of(deal, giver, answers[giver]))
}

// Returns each member's award, in cents.
pub fn awards(deal: Terms, answers: [Answer?]) -> List<Int> {
  require answers.size == deal.team.size
  claim result.size == deal.team.size and result.sum() == deal.pool.units
  claim every award in result { award >= 0 }

  // So division's claims hold of the saved answers, with no adjustment afterward.
  claim result == division.awards(deal.pool.units, rows(deal, answers))

  // No answer can stop a round from being paid out.
  claim never panics
  claim terminates

  division.awards(deal.pool.units, rows(deal, answers))
}

// This carries division's proof over to the answers as they're saved.
pub proof fn own_answer_never_changes_own_award(
  deal: Terms,
  one: [Answer?],
  other: [Answer?],
  member: Size,
) {
  require member < deal.team.size, one.size == deal.team.size, other.size == deal.team.size
  require every giver in 0..one.size { giver == member or identical(one[giver], other[giver]) }
  claim awards(deal, one)[member] == awards(deal, other)[member]

  division.own_points_never_change_own_award(
    deal.pool.units,
    rows(deal, one),
    rows(deal, other),
    member,
  )
}

pub fn row_of(deal: Terms, giver: Size, saved: Answer?) -> Row {
  require giver < deal.team.size
  claim (result is none) == (saved is none) and division.is_row(result, giver, deal.team.size)
  claim if result is some(points)
      and saved is some(sent)
      and is_for_team(sent, deal, deal.team[giver].person_id) {
    every receiver, seat in deal.team { points[receiver] == points_to(sent.gifts, seat.person_id) }
  }

  claim if result is some(weights)
      and saved is some(sent)
      and sent.gifts.all_distinct(gift => gift.person_id) {
    has_shares_of(weights, sent.gifts, deal.team, deal.team[giver].person_id)
      and keeps_proportions(weights, sent.gifts, deal.team, deal.team[giver].person_id)
  }

  sent = try saved
  giver_id = deal.team[giver].person_id
  proof dividing_among_the_others(sent, deal, giver)
  if not sent.divides_among(deal.others(giver_id)) { return carry_over(deal, giver, sent) }
  prove every seat in deal.team {
    sent.points_for(seat.person_id) == points_to(sent.gifts, seat.person_id)
  }

  proof no_point_is_lost(sent.gifts, deal.team)
  deal.team.map(seat => Size(sent.points_for(seat.person_id)))
}

// The weights of an answer that was written for another team.
fn carry_over(deal: Terms, giver: Size, sent: Answer) -> List<Size> {
  require giver < deal.team.size
  claim division.is_row(some(result), giver, deal.team.size)
  claim if sent.gifts.all_distinct(gift => gift.person_id) {
    has_shares_of(result, sent.gifts, deal.team, deal.team[giver].person_id)
      and keeps_proportions(result, sent.gifts, deal.team, deal.team[giver].person_id)
  }

  giver_id = deal.team[giver].person_id
  written: List<Points?> = deal.team.map(seat => if seat.person_id == giver_id {
    none
  } else {
    sent.written_for(seat.person_id)
  })

  proof written_is_as_named(written, sent, deal, giver)
  named_count = written.count(points => points is not none)
  named_total = written.sum(points => Int(points else 0))
  if named_total == 0 { return division.even_weights(giver, deal.team.size) }

  // An even share is the average of the named teammates' points. Multiplying every weight by their
  // count makes that a whole number.
  var weights = written.map(points => Size(weight_of(points, named_count, named_total)))
  proof weights_add_up(written, named_count, named_total)
  prove weights.sum() == written.size * named_total
  weights[giver] = 0
  proof scaled_points_give_the_shares(
    weights, sent.gifts, deal.team, giver_id, named_count, named_total,
  )
  weights
}

fn weight_of(written: Points?, named_count: Int, named_total: Int) -> Int {
  require 0 <= named_count <= max_team_size, named_total >= 0

  if written is some(points) { points * named_count } else { named_total }
}
