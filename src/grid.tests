import random
import ../share/answer { Gift }
import ../share/terms { Pool, terms_for }

type TeamSize = Size where 3 <= it <= 50

// A third of these are missing. The rest are lopsided, and list their people in any order.
fn drawn_answers(deal: Terms, seed: u32) -> List<Answer?> {
  var rng = random.new(seed), answers = List<Answer?>()
  for seat in deal.team {
    var gifts = deal.others(seat.person_id).map(id => Gift { person_id: id, points: 0 })
    rng.shuffle(edit gifts)
    favorites = 1 + rng.below(gifts.size)
    for _ in 0..100 { gifts[rng.below(favorites)].points += 1 }
    answers.push(if rng.below(3) == 0 { none } else { some(Answer { gifts, reason: "Why." }) })
  }

  answers
}

// The brief's sum, with no rounding.
fn exact_award(deal: Terms, answers: [Answer?], member: Size) -> F64 {
  (id, size) = (deal.team[member].person_id, F64(deal.team.size))
  var slice_count = 0.0
  for giver, saved in answers {
    if saved is some(sent) {
      slice_count += F64(sent.gifts.filter(gift => gift.person_id == id).sum(gift => gift.points))
        / 100.0
    } else if giver != member {
      slice_count += 1.0 / (size - 1.0)
    }
  }

  F64(deal.pool.units) / size * slice_count
}

test "an award is the brief's sum, but for rounding" (pool: Pool, size: TeamSize, seed: u32) {
  deal = terms_for(List.filled_by(size, i => "{i}"), pool)
  answers = drawn_answers(deal, seed)
  for member, award in awards(deal, answers) {
    // Each of the others' slices is rounded once, and so is this member's part of it.
    expect (F64(award) - exact_award(deal, answers, member)).abs() < F64(2 * (size - 1))
  }
}

test "an answer from before someone was swapped for another counts as missing" {
  gifts: List<Gift> = [Gift { person_id: "bo", points: 100 }, Gift { person_id: "cy", points: 0 }]
  answers: List<Answer?> = [some(Answer { gifts, reason: "Why." }), none, none]
  expect awards(terms_for(["ann", "bo", "cy"], 6), answers) == [200, 300, 100]
  expect awards(terms_for(["ann", "bo", "di"], 6), answers) == [200, 200, 200]
}
