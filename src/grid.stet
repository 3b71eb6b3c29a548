// Lays a deal's answers out as a grid, with a row and a column for each member in the team's order.
import ../share/answer { Answer, status_of }
import ../share/division { Row }
import ../share/terms { Terms }

// `answers` has each member's, in the team's order.
pub fn rows(deal: Terms, answers: [Answer?]) -> List<Row> {
  require answers.size == deal.team.size

  List.filled_by(answers.size, giver => row_of(deal, deal.team[giver].person_id, answers[giver]))
}

fn row_of(deal: Terms, giver_id: Str, saved: Answer?) -> Row {
  claim (result is none) == (status_of(saved, deal.others(giver_id)) != :sent)

  sent = try saved
  if not sent.divides_among(deal.others(giver_id)) { return none }
  deal.team.map(seat => Size(sent.points_for(seat.person_id)))
}
