import ../run { RunStatus }

test "only payroll makes, pays or cancels a run, and only in their own name" {
  expect is_allowed(closed_deal(), "pat", db => force_run(edit db, 1, [1, 2]))
  expect not is_allowed(closed_deal(), "quin", db => force_run(edit db, 1, [1, 2]))
  user_id = each("quin", "ann", "hal", "admin")
  status = each(RunStatus.paid(by(user_id)), canceled_by(user_id))
  expect is_allowed(with_run(), user_id, db => force_status(edit db, 1, status))
    == (user_id == "quin")
  expect not is_allowed(with_run(), "pat", db => force_status(edit db, 1, status))
}

test "a new run is prepared, has the next number, and takes just awards that are above 0" {
  expect is_allowed(with_run(), "pat", db => force_run(edit db, 2, [2]))
  expect not is_allowed(with_run(), "pat", db => force_run(edit db, each(0, 3), [2]))
  expect not is_allowed(with_run(), "pat", db => force_run(edit db, 2, [2], :paid(by("pat"))))
  expect not is_allowed(with_run(), "pat", db => force_status(edit db, 2, :prepared))
  expect not is_allowed(with_run(), "pat", db => force_run(edit db, 2, [0, 2]))
  expect not is_allowed(with_run(), "pat", db => force_run(edit db, 2, [2, 3]))
  expect not is_allowed(open_round(), "pat", db => force_run(edit db, 1, [2]))
}

test "a run is never deleted, and its awards and pay date never change" {
  expect not is_allowed(with_run(), "pat", db => db.runs.remove(1))
  expect not is_allowed(with_run(), "pat", db => db.picks.remove(("deal", 1)))
  expect not is_allowed(with_run(), "pat", db => force_run(edit db, 1, [1, 2]))
  status = each(RunStatus.prepared, RunStatus.paid(by("pat")), canceled_by("pat"))
  expect not is_allowed(with_run(), "pat", db => force_status(edit db, 1, status, "1969-12-31"))
}

test "paying and canceling are final" {
  settled = each(RunStatus.paid(by("pat")), canceled_by("pat"))
  status = each(RunStatus.prepared, RunStatus.paid(by("quin")), canceled_by("quin"))
  expect not is_allowed(with_run(settled), "quin", db => force_status(edit db, 1, status))
}

test "a run isn't paid before its pay date" {
  var early = with_run()
  force_status(edit early, 1, :prepared, "1970-01-02")
  expect not is_allowed(
    early,
    "pat",
    db => force_status(edit db, 1, :paid(by("pat")), "1970-01-02"),
  )
}
