// Finds the pairs who gave each other unusually much. People are known by their place in the team.
import ./division { is_grid, Row }

pub data Pair { first: Size, second: Size, from_first: Int, from_second: Int }

// The fewest points that are one and a half times an even share.
pub fn threshold(team_size: Size) -> Int {
  require team_size > 1

  150.ceil_div(team_size - 1)
}

spec fn gave_much(rows: [Row], giver: Int, receiver: Int) -> Bool {
  rows[giver] is some(points) and 2 * points[receiver] * (rows.size - 1) >= 3 * 100
}

pub fn unusual(rows: [Row]) -> List<Pair> {
  require is_grid(rows)

  var found = List<Pair>()
  for first in 0..rows.size {
    for second in first + 1..rows.size {
      if pair_of(rows, first, second) is some(pair) { found.push(pair) }
    }
  }

  found.sorted_by(pair => -(pair.from_first + pair.from_second))
}

fn pair_of(rows: [Row], first: Size, second: Size) -> Pair? {
  require is_grid(rows), first < second < rows.size
  claim (result is not none) == (gave_much(rows, first, second) and gave_much(rows, second, first))

  // Nobody is singled out for spreading their points as evenly as whole numbers allow.
  claim if result is some(pair) {
    min(pair.from_first, pair.from_second) > 100.ceil_div(rows.size - 1)
  }

  (from_first, from_second) = ((try rows[first])[second], (try rows[second])[first])
  if min(from_first, from_second) < threshold(rows.size) { return none }
  Pair { first, second, from_first, from_second }
}

pub fn Pair.joins(self, one: Size, other: Size) -> Bool {
  (@first, @second) == (min(one, other), max(one, other))
}

// What the rest of those who answered gave `receiver` on average. If that's high too, the pair may
// just have done most of the work.
pub fn Pair.average_from_the_rest(self, rows: [Row], receiver: Size) -> F64? {
  var given = List<Int>()
  for giver, row in rows {
    if giver != @first and giver != @second and row is some(points) { given.push(points[receiver]) }
  }

  if given.is_empty() { none } else { F64(given.sum()) / F64(given.size) }
}
