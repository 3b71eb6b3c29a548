import ../../share/answer { Gift }
import ../../share/terms { terms_for }

test "a closed deal isn't reopened or deleted, and its points and awards last" {
  var closed = open_round()
  force_closing(edit closed, even_awards)
  expect not is_allowed(closed, "hal", db => db.deals.put("deal", deal_of("hal")))
  expect not is_allowed(closed, "hal", db => db.deals.remove("deal"))
  expect not is_allowed(closed, "hal", db => db.awards.remove("deal"))
  expect not is_allowed(closed, "ann", db => force_answer(edit db, "ann", "bo", "cy"))
}

test "only its head corrects a deal, and only once it has closed" {
  user_id = each("hal", "ann", "ida", "pat", "admin")
  expect is_allowed(evenly_closed(), user_id, db => force_tenth(edit db)) == (user_id == "hal")
  expect not is_allowed(open_round(), "hal", db => {
    force_closing(edit db, even_awards)
    force_tenth(edit db)
  })
}

test "a correction has another pool, and the awards that the points give of it" {
  closed = evenly_closed()
  expect not is_allowed(closed, "hal", db => force_correction(edit db, 300, even_awards))
  expect not is_allowed(closed, "hal", db => force_correction(edit db, 30, even_awards))
  expect not is_allowed(closed, "hal", db => force_correction(edit db, 30, [10_01, 10_00, 9_99]))
}

type Slip = currency | lessee | team | closing_date | carry_over | no_record | date | closing_pool

test "a correction is recorded, and changes nothing else about its deal" {
  slip = each(Slip.all)
  later = Moment.epoch() + 1h
  expect not is_allowed(evenly_closed(), "hal", db => {
    force_tenth(edit db)
    force_edit(edit db, deal => match slip {
      :currency => deal.terms.currency = :eur
      :lessee => deal.terms.lessee = "Auk Air"
      :team => deal.terms = terms_for(["bo", "ann", "cy"], 30)
      :closing_date => deal.closed_at = later
      :carry_over => deal.closed_with_carry_over = false
      :no_record => deal.correction = none
      :date => deal.correction = Correction { at: later, closing_pool: 300 }
      :closing_pool => deal.correction = Correction { at: Moment.epoch(), closing_pool: 30 }
    })
  })
}

// Ann, Bo and Cy answered before Ed was added. No build since then closes a deal in this way.
test "a deal that closed before answers carried over is corrected by the points that it shows" {
  ids: List<Text> = ["ann", "bo", "cy", "di", "ed"]
  written: List<List<Int>> = [[50, 30, 20], [70, 30, 0], [10, 25, 65]]
  var closed = State {}
  closed.deals.put("deal", Deal {
    head_id: "hal",
    terms: terms_for(ids, 300),
    closed_at: Moment.epoch(),
  })

  closed.awards.put("deal", Private("hal", List.filled(5, 60_00)))
  for giver, points in written {
    others = ids[..4].filter(id => id != ids[giver])
    gifts = List.filled_by(3, i => Gift { person_id: others[i], points: points[i] })
    closed.answers.put(("deal", ids[giver]), Private(ids[giver], Answer {
      gifts,
      reason: "They led.",
    }))
  }

  carried_over: List<Int> = [8_800_00, 8_500_00, 7_600_00, 7_100_00, 8_000_00]
  expect is_allowed(
    closed,
    "hal",
    db => force_correction(edit db, 40_000, List.filled(5, 8_000_00)),
  )
  expect not is_allowed(closed, "hal", db => force_correction(edit db, 40_000, carried_over))
}
