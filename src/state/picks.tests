import ../run { RunStatus }

test "an award is only taken again if its run was canceled" {
  status = each(RunStatus.prepared, RunStatus.paid(by("pat")), canceled_by("pat"))
  expect is_allowed(with_run(status), "pat", db => force_run(edit db, 2, [1, 2]))
    == (status is :canceled(_, _))
}

fn force_former(edit db: State, number: Int, awards: List<Int> = [0, 100_00, 200_00]) {
  db.former_awards.put(("deal", number), Private("hal", awards))
}

test "a correction doesn't change an award that's in a run, unless that was canceled" {
  status = each(RunStatus.prepared, RunStatus.paid(by("pat")), canceled_by("pat"))
  expect is_allowed(with_run(status), "hal", db => {
    force_tenth(edit db)
    force_former(edit db, 1)
  }) == (status is :canceled(_, _))

  // The spare cent goes to Bo, who isn't in this run.
  var without_bo = evenly_closed()
  force_run(edit without_bo, 1, [0, 2], status)
  expect is_allowed(without_bo, "hal", db => {
    force_correction(edit db, 300.01, [100_00, 100_01, 100_00])
    force_former(edit db, 1, even_awards)
  })
}

test "a run's amounts never change, even once it's canceled" {
  var canceled = with_run(canceled_by("pat"))
  expect not is_allowed(canceled, "hal", db => force_tenth(edit db))
  expect not is_allowed(canceled, "hal", db => force_former(edit db, 2))
  force_tenth(edit canceled)
  force_former(edit canceled, 1)
  expect not is_allowed(canceled, "hal", db => force_former(edit db, 1, even_awards))
  expect not is_allowed(canceled, "pat", db => db.former_awards.remove(("deal", 1)))
}
