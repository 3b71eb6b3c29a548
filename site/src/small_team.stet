// The warning that the deal's form and the points form share.

pub view SmallTeamWarning(team_size: Int) {
  if team_size == 3 {
    <p class="alert warning">
      "In a team of only three, someone may be able to work out the others' points from their own award."
    </p>
  }
}
