// The points that "Spread evenly" fills in. People are known by their place in the team.
import ./answer { all_points, Points }

// The leftover points go to those who follow the giver, wrapping round at the end. If they went to
// the same few from everyone, a place early in the team would be worth money.
pub fn points(giver: Size, receiver: Size, team_size: Size) -> Points {
  require giver < team_size, receiver < team_size, giver != receiver

  other_count = team_size - 1
  turn = (receiver - giver).floor_mod(team_size)
  all_points / other_count + Int(turn <= all_points % other_count)
}
