import ./terms { max_team_size, min_team_size }

test "in a team of any size, everyone gives a hundred points evenly, and gets a hundred" {
  size = Size(each(min_team_size..=max_team_size))
  places = List.filled_by(size, place => Size(place))
  for member in places {
    others = places.filter(place => place != member)
    given = others.map(other => Int(points(member, other, size)))
    expect given.sum() == 100 and given.all(one => given.all(other => one - other <= 1))
    expect others.sum(other => Int(points(other, member, size))) == 100
  }
}
