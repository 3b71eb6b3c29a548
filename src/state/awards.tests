test "a deal closes with just the awards that its points give" {
  expect is_allowed(open_round(), "hal", db => force_closing(edit db, even_awards))
  expect not is_allowed(open_round(), "hal", db => force_closing(edit db, [100_00, 100_00, 99_99]))
  expect not is_allowed(open_round(), "hal", db => force_closing(edit db, [100_01, 100_00, 99_99]))
  expect not is_allowed(
    open_round(),
    "hal",
    db => db.awards.put("deal", Private("hal", even_awards)),
  )
  expect not is_allowed(open_round(), "hal", db => {
    force_closing(edit db, even_awards)
    db.awards.remove("deal")
  })
}

test "a deal can't close as if answers didn't carry over" {
  expect not is_allowed(open_round(), "hal", db => {
    force_closing(edit db, even_awards)
    db.deals.put("deal", Deal { ..deal_of("hal"), closed_at: Moment.epoch() })
  })
}

test "the awards follow the saved answers, are in the team's order, and belong to the head" {
  var answered = open_round()
  force_answer(edit answered, "ann", "cy", "bo")
  earned: List<Int> = [100_00, 80_00, 120_00]
  expect is_allowed(answered, "hal", db => force_closing(edit db, earned))
  expect not is_allowed(answered, "hal", db => force_closing(edit db, even_awards))
  expect not is_allowed(answered, "hal", db => force_closing(edit db, [100_00, 120_00, 80_00]))
  expect not is_allowed(answered, "hal", db => {
    force_closing(edit db, earned)
    db.awards.put("deal", Private("ann", earned))
  })
}
