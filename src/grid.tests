import random
import ../share/answer { Gift }
import ../share/even_spread
import ../share/pairs
import ../share/terms { Pool, terms_for }

type TeamSize = Size where 3 <= it <= 50

// A third of these are missing. The rest are lopsided, and list their people in any order.
fn drawn_answers(deal: Terms, seed: u32) -> List<Answer?> {
  var rng = random.new(seed), answers = List<Answer?>()
  for seat in deal.team {
    var gifts = deal.others(seat.person_id).map(id => Gift { person_id: id, points: 0 })
    rng.shuffle(edit gifts)
    favorites = 1 + rng.below(gifts.size)
    for _ in 0..100 { gifts[rng.below(favorites)].points += 1 }
    answers.push(if rng.below(3) == 0 { none } else { some(Answer { gifts, reason: "Why." }) })
  }

  answers
}

// The brief's sum, with no rounding.
fn exact_award(deal: Terms, answers: [Answer?], member: Size) -> F64 {
  (id, size) = (deal.team[member].person_id, F64(deal.team.size))
  var slice_count = 0.0
  for giver, saved in answers {
    if saved is some(sent) {
      slice_count += F64(sent.gifts.filter(gift => gift.person_id == id).sum(gift => gift.points))
        / 100.0
    } else if giver != member {
      slice_count += 1.0 / (size - 1.0)
    }
  }

  F64(deal.pool.units) / size * slice_count
}

test "an award is the brief's sum, but for rounding" (pool: Pool, size: TeamSize, seed: u32) {
  deal = terms_for(List.filled_by(size, i => "{i}"), pool)
  answers = drawn_answers(deal, seed)
  for member, award in awards(deal, answers) {
    // Each of the others' slices is rounded once, and so is this member's part of it.
    expect (F64(award) - exact_award(deal, answers, member)).abs() < F64(2 * (size - 1))
  }
}

// The ticket's share of a slice, with no rounding.
fn exact_share(saved: Answer?, others: [Text], receiver_id: Str) -> F64 {
  even = 1.0 / F64(others.size)
  named = (saved else return even).gifts.filter(gift => others.has(gift.person_id))
  theirs = named.first_where(gift => gift.person_id == receiver_id) else return even
  (rest, total) = (1.0 - even * F64(others.size - named.size), named.sum(gift => gift.points))
  if total == 0 { rest / F64(named.size) } else { rest * F64(theirs.points) / F64(total) }
}

test "after any change of team, a slice follows its answer's shares to within a cent" (
  pool: Pool,
  size: TeamSize,
  new_size: TeamSize,
  seed: u32,
) {
  var ids: List<Text> = List.filled_by(max(size, new_size) + 2, i => "{i}"), rng = random.new(seed)
  before = terms_for(ids[..size])
  written = drawn_answers(before, seed)
  rng.shuffle(edit ids)
  deal = terms_for(ids[..new_size])
  answers = deal.team.map(
    seat => copy written[try before.team.find_where(it => it.person_id == seat.person_id)]
  )
  for giver, row in rows(deal, answers) {
    others = deal.others(ids[giver])
    for receiver, gift in division.divide_slice(pool.units, row, giver, new_size) {
      share = if receiver == giver {
        0.0
      } else {
        exact_share(answers[giver], others, ids[receiver])
      }

      expect (F64(gift) - F64(pool.units) * share).abs() < 1.0
    }
  }
}

test "an answer from before someone was swapped for another gives the newcomer an even share" {
  gifts: List<Gift> = [Gift { person_id: "bo", points: 100 }, Gift { person_id: "cy", points: 0 }]
  answers: List<Answer?> = [some(Answer { gifts, reason: "Why." }), none, none]
  expect awards(terms_for(["ann", "bo", "cy"], 6), answers) == [200, 300, 100]
  expect awards(terms_for(["ann", "bo", "di"], 6), answers) == [200, 200, 200]
}

test "no change of team makes a pair of two who spread their points evenly" (
  size: TeamSize,
  new_size: TeamSize,
  seed: u32,
) {
  var places = List.filled_by(max(size, new_size) + 2, i => Size(i)), rng = random.new(seed)
  rng.shuffle(edit places)
  team = places[..new_size]
  answers: List<Answer?> = team.map(giver => {
    if giver >= size { return none }
    gifts = places.filter(place => place < size and place != giver).map(receiver => {
      Gift { person_id: "{receiver}", points: even_spread.points(giver, receiver, size) }
    })

    some(Answer { gifts, reason: "Why." })
  })

  expect pairs.unusual(rows(terms_for(team.map(place => "{place}")), answers)).is_empty()
}
