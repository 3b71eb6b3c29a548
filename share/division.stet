// How points become money. Amounts are in cents, and people are known by their place in the team.
//
// Each slice is rounded by itself. Rounding the awards together would be a little more even, but
// then someone's points could decide whether a spare cent came back to them.
import ./answer { all_points }
import ./terms { max_team_size, min_team_size }

pub type Cents = Int where 0 <= it <= 100_000_000_000

// The weight that one member's answer gives to each, or none if it's missing. Someone's share of
// the slice is their weight over the row's sum, so it needn't be a whole number of points.
pub type Row = List<Size>?

// The most that a row adds up to, which keeps its arithmetic from overflowing.
const max_row_sum = all_points * max_team_size * max_team_size

pub type ShownPoints = Decimal(2)

// Each row that's there gives its whole slice to the others.
pub fn is_grid(rows: [Row]) -> Bool {
  min_team_size <= rows.size <= max_team_size
    and every giver in 0..rows.size { is_row(rows[giver], giver, rows.size) }
}

pub fn is_row(row: Row, giver: Size, team_size: Size) -> Bool {
  weights = row else return true
  weights.size == team_size and weights.get(giver) == 0 and 0 < weights.sum() <= max_row_sum
}

// A share as points out of a hundred. It's rounded, so neither money nor who is a pair goes by it.
pub fn shown_points(weights: [Size], receiver: Size) -> ShownPoints {
  require receiver < weights.size, 0 < weights.sum() <= max_row_sum
  claim 2 * (result.units * weights.sum() - 100_00 * weights[receiver]).abs() <= weights.sum()

  whole = weights.sum()
  ShownPoints.units((100_00 * weights[receiver] + whole / 2) / whole)
}

// Returns each member's award, which is what they get from all the slices.
pub fn awards(pool: Cents, rows: [Row]) -> List<Int> {
  require is_grid(rows)
  claim result.size == rows.size and result.sum() == pool
  claim every award in result { award >= 0 }
  claim every member, award in result { award == all_gifts(pool, rows).sum(gifts => gifts[member]) }

  column_totals(all_gifts(pool, rows), rows.size)
}

// Returns what each giver's slice pays to each member.
fn all_gifts(pool: Cents, rows: [Row]) -> List<List<Cents>> {
  require is_grid(rows)
  claim result.size == rows.size and result.sum(gifts => gifts.sum()) == pool
  claim every giver, gifts in result {
    gifts == divide_slice(slices(pool, rows.size)[giver], rows[giver], giver, rows.size)
  }

  to_give = slices(pool, rows.size)
  List.filled_by(rows.size, giver => divide_slice(to_give[giver], rows[giver], giver, rows.size))
}

// Whatever a member answers, and whether or not they do, their own award is the same.
pub proof fn own_points_never_change_own_award(
  pool: Cents,
  one: [Row],
  other: [Row],
  member: Size,
) {
  require is_grid(one), is_grid(other), one.size == other.size, member < one.size
  require every giver in 0..one.size { giver == member or identical(one[giver], other[giver]) }
  claim awards(pool, one)[member] == awards(pool, other)[member]
}

// Returns what each member has to give away.
pub fn slices(pool: Cents, team_size: Size) -> List<Cents> {
  require min_team_size <= team_size <= max_team_size
  claim result.size == team_size and result.sum() == pool
  claim every slice in result { is_within_a_cent(slice, pool, 1, team_size) }

  split(pool, List.filled(team_size, Size(1)))
}

// Returns what each member gets from one giver's slice.
pub fn divide_slice(slice: Cents, row: Row, giver: Size, team_size: Size) -> List<Cents> {
  require min_team_size <= team_size <= max_team_size,
    giver < team_size,
    is_row(row, giver, team_size)
  claim result.size == team_size and result.sum() == slice and result[giver] == 0
  claim every member, gift in result {
    if row is some(weights) {
      is_within_a_cent(gift, slice, weights[member], weights.sum())
    } else {
      member == giver or is_within_a_cent(gift, slice, 1, team_size - 1)
    }
  }

  if row is some(weights) { return split(slice, weights) }
  split(slice, even_weights(giver, team_size))
}

pub fn even_weights(giver: Size, team_size: Size) -> List<Size> {
  require giver < team_size <= max_team_size

  var weights = List.filled(team_size, Size(1))
  weights[giver] = 0
  weights
}

// What's left over from each part is carried into the next, so no cent is lost.
fn split(amount: Cents, weights: [Size]) -> List<Cents> {
  require 0 < weights.sum() <= max_row_sum
  claim result.size == weights.size and result.sum() == amount
  claim every i, part in result { is_within_a_cent(part, amount, weights[i], weights.sum()) }

  whole = weights.sum()
  var parts = List<Cents>(), carry = 0
  for at, weight in weights {
    invariant 0 <= carry < whole and parts.sum() * whole + carry == amount * weights[..at].sum()

    due = amount * weight + carry
    parts.push(due / whole)
    carry = due % whole
  }

  parts
}

fn column_totals(rows: [List<Cents>], width: Size) -> List<Int> {
  require every row in rows { row.size == width }
  claim result.size == width and result.sum() == rows.sum(row => row.sum())
  claim every column, total in result { total == rows.sum(row => row[column]) }

  var totals = List.filled(width, 0)
  for done, row in rows {
    invariant totals.size == width and totals.sum() == rows[..done].sum(it => it.sum())
    invariant every column, total in totals { total == rows[..done].sum(it => it[column]) }

    add_to(edit totals, row)
  }

  totals
}

fn add_to(edit totals: List<Int>, row: [Cents]) {
  require row.size == totals.size
  claim totals.size == row.size and totals.sum() == (old totals).sum() + row.sum()
  claim every column, total in totals { total == (old totals)[column] + row[column] }

  for column, amount in row {
    invariant totals.sum() == (old totals).sum() + row[..column].sum()

    totals[column] += amount
  }
}

// Whether `part` is less than a cent away from `amount * weight / whole`.
spec fn is_within_a_cent(part: Int, amount: Int, weight: Int, whole: Int) -> Bool {
  -whole < part * whole - amount * weight < whole
}
