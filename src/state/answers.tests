test "only its author can write or remove a set of points" {
  other = each("bo", "hal", "admin", "")
  expect is_allowed(open_round(), "ann", db => force_answer(edit db, "ann", "bo", "cy"))
  expect not is_allowed(open_round(), other, db => force_answer(edit db, "ann", "bo", "cy"))

  var answered = open_round()
  force_answer(edit answered, "ann", "bo", "cy")
  expect is_allowed(answered, "ann", db => db.answers.remove(("deal", "ann")))
  expect not is_allowed(answered, other, db => db.answers.remove(("deal", "ann")))
}

test "points go from one of the team to just the others" {
  expect not is_allowed(open_round(), "ann", db => force_answer(edit db, "ann", "ann", "cy"))
  expect not is_allowed(open_round(), "ann", db => force_answer(edit db, "ann", "bo", "di"))
  expect not is_allowed(open_round(), "di", db => force_answer(edit db, "di", "bo", "cy"))
}
