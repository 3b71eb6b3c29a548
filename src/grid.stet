// Lays a deal's answers out as a grid, with a row and a column for each member in the team's order.
import ../share/answer { Answer, status_of }
import ../share/division { Row }
import ../share/terms { Terms }

// `answers` has each member's, in the team's order.
pub fn rows(deal: Terms, answers: [Answer?]) -> List<Row> {
  require answers.size == deal.team.size

  List.filled_by(answers.size, giver => row_of(deal, deal.team[giver].person_id, answers[giver]))
}

// Returns each member's award, in cents.
pub fn awards(deal: Terms, answers: [Answer?]) -> List<Int> {
  require answers.size == deal.team.size
  claim result.size == deal.team.size and result.sum() == deal.pool.units
  claim every award in result { award >= 0 }

  division.awards(deal.pool.units, rows(deal, answers))
}

// This carries division's proof over to the answers as they're saved.
pub proof fn own_answer_never_changes_own_award(
  deal: Terms,
  one: [Answer?],
  other: [Answer?],
  member: Size,
) {
  require member < deal.team.size, one.size == deal.team.size, other.size == deal.team.size
  require division.is_grid(rows(deal, one)), division.is_grid(rows(deal, other))
  require every giver in 0..one.size { giver == member or identical(one[giver], other[giver]) }
  claim awards(deal, one)[member] == awards(deal, other)[member]

  division.own_points_never_change_own_award(
    deal.pool.units,
    rows(deal, one),
    rows(deal, other),
    member,
  )
}

fn row_of(deal: Terms, giver_id: Str, saved: Answer?) -> Row {
  claim (result is none) == (status_of(saved, deal.others(giver_id)) != :sent)

  sent = try saved
  if not sent.divides_among(deal.others(giver_id)) { return none }
  deal.team.map(seat => Size(sent.points_for(seat.person_id)))
}
