// Finds the pairs who gave each other unusually much. People are known by their place in the team.
import ./division { is_grid, Row, shown_points, ShownPoints }
import ./terms { max_team_size }

pub data Pair { first: Size, second: Size, from_first: ShownPoints, from_second: ShownPoints }

// The fewest whole points that are one and a half times an even share.
pub fn threshold(team_size: Size) -> Int {
  require team_size > 1
  claim (result - 1) * (team_size - 1) < 150 <= result * (team_size - 1)

  150.ceil_div(team_size - 1)
}

spec fn gave_much(rows: [Row], giver: Int, receiver: Int) -> Bool {
  rows[giver] is some(weights) and 2 * weights[receiver] * (rows.size - 1) >= 3 * weights.sum()
}

spec fn both_gave_much(rows: [Row], one: Int, other: Int) -> Bool {
  gave_much(rows, one, other) and gave_much(rows, other, one)
}

spec fn times_listed(listed: [Pair], one: Int, other: Int) -> Int {
  listed.count(pair => pair.first == one and pair.second == other)
}

// Whether these two gave each other unusually much, and the points shown are the ones they gave.
spec fn is_unusual(rows: [Row], pair: Pair) -> Bool {
  pair.first < pair.second < rows.size
    and both_gave_much(rows, pair.first, pair.second)
    and rows[pair.first] is some(of_first)
    and rows[pair.second] is some(of_second)
    and shown_points(of_first, pair.second) == pair.from_first
    and shown_points(of_second, pair.first) == pair.from_second
}

// Lists every such pair once, and no other, with the most generous first.
pub fn unusual(rows: [Row]) -> List<Pair> {
  require is_grid(rows)
  claim every pair in result { is_unusual(rows, pair) }
  claim every one in 0..rows.size {
    every other in one + 1..rows.size {
      times_listed(result, one, other) == Int(both_gave_much(rows, one, other))
    }
  }

  claim every i in 1..result.size {
    result[i - 1].from_first + result[i - 1].from_second
      >= result[i].from_first + result[i].from_second
  }

  var found = List<Pair>()
  for first in 0..rows.size {
    invariant is_listed_up_to(found, rows, first, 0) and found.size <= max_team_size * first
    invariant every pair in found { is_unusual(rows, pair) }

    for second in first + 1..rows.size {
      invariant is_listed_up_to(found, rows, first, second)
        and found.size <= max_team_size * first + second
      invariant every pair in found { is_unusual(rows, pair) }

      if pair_of(rows, first, second) is some(pair) { found.push(pair) }
    }
  }

  found.sorted_by(pair => -(pair.from_first + pair.from_second))
}

spec fn is_listed_up_to(found: [Pair], rows: [Row], first: Int, second: Int) -> Bool {
  every one in 0..rows.size {
    every other in one + 1..rows.size {
      is_done = one < first or (one == first and other < second)
      times_listed(found, one, other) == Int(is_done and both_gave_much(rows, one, other))
    }
  }
}

fn pair_of(rows: [Row], first: Size, second: Size) -> Pair? {
  require is_grid(rows), first < second < rows.size
  claim (result is not none) == both_gave_much(rows, first, second)
  claim if result is some(pair) {
    pair.first == first and pair.second == second and is_unusual(rows, pair)
  }

  // Nobody is singled out for spreading their points as evenly as whole numbers allow.
  claim if result is some(pair) {
    min(pair.from_first.units, pair.from_second.units) > 100 * 100.ceil_div(rows.size - 1)
  }

  from_first = try points_if_much(rows, first, second)
  Pair { first, second, from_first, from_second: try points_if_much(rows, second, first) }
}

fn points_if_much(rows: [Row], giver: Size, receiver: Size) -> ShownPoints? {
  require is_grid(rows), giver < rows.size, receiver < rows.size
  claim if result is some(points) { (2 * points.units + 1) * (rows.size - 1) >= 2 * 150_00 }

  weights = try rows[giver]
  if weights[receiver] < (3 * weights.sum()).ceil_div(2 * (rows.size - 1)) { return none }
  shown_points(weights, receiver)
}

pub fn Pair.joins(self, one: Size, other: Size) -> Bool {
  (@first, @second) == (min(one, other), max(one, other))
}

// What the rest of those who answered gave `receiver` on average. If that's high too, the pair may
// just have done most of the work.
pub fn Pair.average_from_the_rest(self, rows: [Row], receiver: Size) -> F64? {
  var total = 0.0, count = 0
  for giver, row in rows {
    if giver != @first and giver != @second and row is some(weights) {
      total += 100.0 * F64(weights[receiver]) / F64(weights.sum())
      count += 1
    }
  }

  if count == 0 { none } else { total / F64(count) }
}
