// The points that "Spread evenly" fills in. People are known by their place in the team.
import ./answer { all_points, Points }

// The first few each get one of the points that are left over.
pub fn points(giver: Size, receiver: Size, team_size: Size) -> Points {
  require giver < team_size, receiver < team_size, giver != receiver

  other_count = team_size - 1
  turn = if receiver < giver { receiver + 1 } else { receiver }
  all_points / other_count + Int(turn <= all_points % other_count)
}
