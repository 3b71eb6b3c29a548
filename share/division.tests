test "awards follow the points, and a missing answer is an even division" {
  // Each slice is 9,000.00. The last member hasn't answered, so gives 3,000.00 to each.
  rows: List<Row> = [some([0, 50, 30, 20]), some([70, 0, 30, 0]), some([10, 25, 0, 65]), none]
  expect awards(36_000_00, rows) == [10_200_00, 9_750_00, 8_400_00, 7_650_00]
}

test "a missing answer is exactly even, and not 34, 33 and 33 points" {
  expect divide_slice(900_00, none, 1, 4) == [300_00, 0, 300_00, 300_00]
}

test "spare cents aren't lost, and don't go to someone who was given no points" {
  expect slices(100, 3) == [33, 33, 34]
  expect awards(100, [some([0, 100, 0]), some([100, 0, 0]), some([99, 1, 0])]) == [66, 34, 0]
}

test "the largest pool is divided among the largest team" {
  nobody_answered: List<Row> = List.filled(50, none)
  divided = awards(1_000_000_000_00, nobody_answered)
  expect divided.sum() == 1_000_000_000_00
  expect divided.all(award => (award - 20_000_000_00).abs() < 50)
}

test "a share is paid as it is, and only rounded where it's shown as points" {
  expect divide_slice(900_000_00, some([0, 2, 1]), 0, 3) == [0, 600_000_00, 300_000_00]
  expect shown_points([0, 2, 1], 1) == 66.67 and shown_points([0, 2, 1], 2) == 33.33
}
