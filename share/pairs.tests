expect [3, 4, 5, 6, 50].map(size => threshold(size)) == [75, 50, 38, 30, 4]

test "both of a pair have to reach the threshold" {
  back = each(49, 50)
  found = unusual([some([0, 100, 0, 0]), some([back, 0, 100 - back, 0]), none, none])
  expect found.size == (if back == 50 { 1 } else { 0 })
}

test "a missing answer is never one of a pair" {
  expect unusual([some([0, 100, 0]), none, none]).is_empty()
}

test "each pair is found once, and the most generous comes first" {
  rows: List<Row> = [
    some([0, 50, 0, 50]),
    some([55, 0, 45, 0]),
    some([0, 100, 0, 0]),
    some([90, 5, 5, 0]),
  ]
  expect unusual(rows) == [
    Pair { first: 0, second: 3, from_first: 50, from_second: 90 },
    Pair { first: 0, second: 1, from_first: 50, from_second: 55 },
  ]
}

test "the last two of a team can be a pair, with nobody to compare them to" {
  rows: List<Row> = [none, some([25, 0, 75]), some([0, 100, 0])]
  [pair] = unusual(rows) else panic("there should be one pair")
  expect pair.joins(2, 1) and pair.average_from_the_rest(rows, 1) is none
}

test "in the largest team, everyone can be in many pairs" {
  // Each gives 4 points, which is just enough, to all 25 at an odd distance from them.
  rows: List<Row> = List.filled_by(50, giver => {
    some(List.filled_by(50, receiver => Size((giver + receiver) % 2 * 4)))
  })

  found = unusual(rows)
  expect found.size == 25 * 25 and found.all(pair => (pair.second - pair.first) % 2 == 1)
}

test "a share that isn't a whole number of points isn't rounded to the threshold" {
  // In a team of five it's 37.5 points.
  back = each(1_499, 1_500)
  found = unusual([some([0, 3, 5, 0, 0]), some([back, 0, 4_000 - back, 0, 0]), none, none, none])
  expect found.size == (if back == 1_500 { 1 } else { 0 })
}
