// These tests break each rule in `State.rules` on purpose. The mutations never do, so nothing else
// would notice if a rule were weakened or removed.
import ../share/answer { Gift }
import ../share/terms { day, Pool, terms_for }
import ./run { RunStatus }

fn deal_of(head_id: Str) -> Deal { Deal { head_id, terms: terms_for(["ann", "bo", "cy"], 300) } }

// Hal heads a deal for Ann, Bo and Cy.
fn open_round() -> State {
  var sample = State {}
  sample.deals.insert("deal", deal_of("hal"))
  sample
}

fn role_of(user_id: Str) -> Role {
  match user_id {
    "admin" => :admin
    "hal" | "ida" => :head
    "pat" | "quin" => :payroll
    else => :member
  }
}

fn is_allowed(before: State, user_id: Str, make_edit: fn(edit State)) -> Bool {
  var after = copy before
  var tx = saved_state.fake_tx(user_id, Moment.epoch(), role_of(user_id).rank())
  make_edit(edit after)
  saved_state.run_rules(before, after, edit tx)
  tx.broken_rule is none
}

test "only a team head can set someone else's name" {
  expect is_allowed(open_round(), each("ann", "hal"), db => db.names.put("ann", "Anne"))
  expect not is_allowed(open_round(), "bo", db => db.names.put("ann", "Anne"))
}

test "a name never changes, and stays while it's on a deal" {
  var named = open_round()
  for id in ["hal", "ann", "di"] { named.names.put(id, "Sam") }
  user_id = each("ann", "hal", "ida", "admin")
  expect not is_allowed(named, user_id, db => db.names.put("ann", "Ida"))
  expect not is_allowed(named, user_id, db => db.names.remove("ann"))
  expect not is_allowed(named, user_id, db => db.names.remove("hal"))
  expect is_allowed(named, "hal", db => db.names.remove("di"))
}

test "nobody is given a name that someone else has" {
  var named = open_round()
  named.names.put("ann", "Ann Lée")
  alike = each("Ann Lée", "ANN LÉE", " ann  lée ", "Ann\u{a0}Le\u{301}e", "Ann\tLée\n")
  expect not is_allowed(named, each("bo", "hal", "admin"), db => db.names.put("bo", alike))
  expect is_allowed(named, "hal", db => db.names.put("bo", "Ann K Lée"))
  expect not is_allowed(open_round(), "hal", db => {
    for id in ["ann", "bo"] { db.names.put(id, "Sam") }
  })
}

test "only a team head can open a deal, and only in their own name" {
  expect is_allowed(open_round(), "ida", db => db.deals.put("new", deal_of("ida")))
  expect not is_allowed(open_round(), "ida", db => db.deals.put("new", deal_of("hal")))
  expect not is_allowed(open_round(), "di", db => db.deals.put("new", deal_of("di")))
}

test "only its head can change or remove a deal" {
  other = each("ann", "ida", "admin")
  expect is_allowed(open_round(), "hal", db => db.deals.remove("deal"))
  expect not is_allowed(open_round(), other, db => db.deals.remove("deal"))
  expect not is_allowed(open_round(), "ida", db => db.deals.put("deal", deal_of("ida")))
  expect not is_allowed(open_round(), "hal", db => db.deals.put("deal", deal_of("ida")))
}

// Saves 70 points for `first` and 30 for `second`, without any of the mutation's checks.
fn force_answer(edit db: State, author_id: Str, first: Str, second: Str) {
  gifts: List<Gift> = [
    Gift { person_id: first, points: 70 },
    Gift { person_id: second, points: 30 },
  ]
  db.answers.put(("deal", author_id), Private(author_id, Answer { gifts, reason: "They led." }))
}

test "only its author can write or remove a set of points" {
  other = each("bo", "hal", "admin", "")
  expect is_allowed(open_round(), "ann", db => force_answer(edit db, "ann", "bo", "cy"))
  expect not is_allowed(open_round(), other, db => force_answer(edit db, "ann", "bo", "cy"))

  var answered = open_round()
  force_answer(edit answered, "ann", "bo", "cy")
  expect is_allowed(answered, "ann", db => db.answers.remove(("deal", "ann")))
  expect not is_allowed(answered, other, db => db.answers.remove(("deal", "ann")))
}

test "points go from one of the team to just the others" {
  expect not is_allowed(open_round(), "ann", db => force_answer(edit db, "ann", "ann", "cy"))
  expect not is_allowed(open_round(), "ann", db => force_answer(edit db, "ann", "bo", "di"))
  expect not is_allowed(open_round(), "di", db => force_answer(edit db, "di", "bo", "cy"))
}

fn force_closing(edit db: State, awards: List<Int>) {
  db.deals.put("deal", Deal {
    ..deal_of("hal"),
    closed_at: Moment.epoch(),
    closed_with_carry_over: true,
  })

  db.awards.put("deal", Private("hal", awards))
}

const even_awards: List<Int> = [100_00, 100_00, 100_00]

test "a deal closes with just the awards that its points give" {
  expect is_allowed(open_round(), "hal", db => force_closing(edit db, even_awards))
  expect not is_allowed(open_round(), "hal", db => force_closing(edit db, [100_00, 100_00, 99_99]))
  expect not is_allowed(open_round(), "hal", db => force_closing(edit db, [100_01, 100_00, 99_99]))
  expect not is_allowed(
    open_round(),
    "hal",
    db => db.awards.put("deal", Private("hal", even_awards)),
  )
  expect not is_allowed(open_round(), "hal", db => {
    force_closing(edit db, even_awards)
    db.awards.remove("deal")
  })
}

test "a deal can't close as if answers didn't carry over" {
  expect not is_allowed(open_round(), "hal", db => {
    force_closing(edit db, even_awards)
    db.deals.put("deal", Deal { ..deal_of("hal"), closed_at: Moment.epoch() })
  })
}

test "the awards follow the saved answers, are in the team's order, and belong to the head" {
  var answered = open_round()
  force_answer(edit answered, "ann", "cy", "bo")
  earned: List<Int> = [100_00, 80_00, 120_00]
  expect is_allowed(answered, "hal", db => force_closing(edit db, earned))
  expect not is_allowed(answered, "hal", db => force_closing(edit db, even_awards))
  expect not is_allowed(answered, "hal", db => force_closing(edit db, [100_00, 120_00, 80_00]))
  expect not is_allowed(answered, "hal", db => {
    force_closing(edit db, earned)
    db.awards.put("deal", Private("ann", earned))
  })
}

test "a closed deal isn't reopened or deleted, and its points and awards last" {
  var closed = open_round()
  force_closing(edit closed, even_awards)
  expect not is_allowed(closed, "hal", db => db.deals.put("deal", deal_of("hal")))
  expect not is_allowed(closed, "hal", db => db.deals.remove("deal"))
  expect not is_allowed(closed, "hal", db => db.awards.remove("deal"))
  expect not is_allowed(closed, "ann", db => force_answer(edit db, "ann", "bo", "cy"))
}

// ## Corrections

fn evenly_closed() -> State {
  var closed = open_round()
  force_closing(edit closed, even_awards)
  closed
}

fn force_edit(edit db: State, make_edit: fn(edit Deal)) {
  var deal = db.deals.get("deal") else panic("it was deleted")
  make_edit(edit deal)
  db.deals.put("deal", deal)
}

fn force_correction(edit db: State, pool: Pool, awards: List<Int>) {
  force_edit(edit db, deal => {
    deal.terms.pool = pool
    deal.correction = Correction { at: Moment.epoch(), closing_pool: 300 }
  })

  db.awards.put("deal", Private("hal", awards))
}

fn force_tenth(edit db: State) { force_correction(edit db, 30, [10_00, 10_00, 10_00]) }

test "only its head corrects a deal, and only once it has closed" {
  user_id = each("hal", "ann", "ida", "pat", "admin")
  expect is_allowed(evenly_closed(), user_id, db => force_tenth(edit db)) == (user_id == "hal")
  expect not is_allowed(open_round(), "hal", db => {
    force_closing(edit db, even_awards)
    force_tenth(edit db)
  })
}

test "a correction has another pool, and the awards that the points give of it" {
  closed = evenly_closed()
  expect not is_allowed(closed, "hal", db => force_correction(edit db, 300, even_awards))
  expect not is_allowed(closed, "hal", db => force_correction(edit db, 30, even_awards))
  expect not is_allowed(closed, "hal", db => force_correction(edit db, 30, [10_01, 10_00, 9_99]))
}

type Slip = currency | lessee | team | closing_date | carry_over | no_record | date | closing_pool

test "a correction is recorded, and changes nothing else about its deal" {
  slip = each(Slip.all)
  later = Moment.epoch() + 1h
  expect not is_allowed(evenly_closed(), "hal", db => {
    force_tenth(edit db)
    force_edit(edit db, deal => match slip {
      :currency => deal.terms.currency = :eur
      :lessee => deal.terms.lessee = "Auk Air"
      :team => deal.terms = terms_for(["bo", "ann", "cy"], 30)
      :closing_date => deal.closed_at = later
      :carry_over => deal.closed_with_carry_over = false
      :no_record => deal.correction = none
      :date => deal.correction = Correction { at: later, closing_pool: 300 }
      :closing_pool => deal.correction = Correction { at: Moment.epoch(), closing_pool: 30 }
    })
  })
}

// Ann, Bo and Cy answered before Ed was added. No build since then closes a deal in this way.
test "a deal that closed before answers carried over is corrected by the points that it shows" {
  ids: List<Text> = ["ann", "bo", "cy", "di", "ed"]
  written: List<List<Int>> = [[50, 30, 20], [70, 30, 0], [10, 25, 65]]
  var closed = State {}
  closed.deals.put("deal", Deal {
    head_id: "hal",
    terms: terms_for(ids, 300),
    closed_at: Moment.epoch(),
  })

  closed.awards.put("deal", Private("hal", List.filled(5, 60_00)))
  for giver, points in written {
    others = ids[..4].filter(id => id != ids[giver])
    gifts = List.filled_by(3, i => Gift { person_id: others[i], points: points[i] })
    closed.answers.put(("deal", ids[giver]), Private(ids[giver], Answer {
      gifts,
      reason: "They led.",
    }))
  }

  carried_over: List<Int> = [8_800_00, 8_500_00, 7_600_00, 7_100_00, 8_000_00]
  expect is_allowed(
    closed,
    "hal",
    db => force_correction(edit db, 40_000, List.filled(5, 8_000_00)),
  )
  expect not is_allowed(closed, "hal", db => force_correction(edit db, 40_000, carried_over))
}

// ## Pay runs

// Ann's award is 0. The tests' clock stands at the start of 1970-01-01.
fn closed_deal() -> State {
  var closed = open_round()
  force_closing(edit closed, [0, 100_00, 200_00])
  closed
}

fn by(user_id: Str) -> Stamp { Stamp { user_id, at: Moment.epoch() } }

fn force_status(edit db: State, number: Int, status: RunStatus, pay_date: Str = "1970-01-01") {
  db.runs.put(number, Private(payroll_owner, Run {
    pay_date: day(pay_date),
    made: by("pat"),
    status,
  }))
}

fn force_run(edit db: State, number: Int, places: Places, status: RunStatus = :prepared) {
  force_status(edit db, number, status)
  db.picks.put(("deal", number), Private(payroll_owner, places))
}

// Run 1 has Bo's award.
fn with_run(status: RunStatus = :prepared) -> State {
  var sample = closed_deal()
  force_run(edit sample, 1, [1], status)
  sample
}

fn canceled_by(user_id: Str) -> RunStatus { :canceled(by(user_id), "Wrong month") }

test "only payroll makes, pays or cancels a run, and only in their own name" {
  expect is_allowed(closed_deal(), "pat", db => force_run(edit db, 1, [1, 2]))
  expect not is_allowed(closed_deal(), "quin", db => force_run(edit db, 1, [1, 2]))
  user_id = each("quin", "ann", "hal", "admin")
  status = each(RunStatus.paid(by(user_id)), canceled_by(user_id))
  expect is_allowed(with_run(), user_id, db => force_status(edit db, 1, status))
    == (user_id == "quin")
  expect not is_allowed(with_run(), "pat", db => force_status(edit db, 1, status))
}

test "a new run is prepared, has the next number, and takes just awards that are above 0" {
  expect is_allowed(with_run(), "pat", db => force_run(edit db, 2, [2]))
  expect not is_allowed(with_run(), "pat", db => force_run(edit db, each(0, 3), [2]))
  expect not is_allowed(with_run(), "pat", db => force_run(edit db, 2, [2], :paid(by("pat"))))
  expect not is_allowed(with_run(), "pat", db => force_status(edit db, 2, :prepared))
  expect not is_allowed(with_run(), "pat", db => force_run(edit db, 2, [0, 2]))
  expect not is_allowed(with_run(), "pat", db => force_run(edit db, 2, [2, 3]))
  expect not is_allowed(open_round(), "pat", db => force_run(edit db, 1, [2]))
}

test "an award is only taken again if its run was canceled" {
  status = each(RunStatus.prepared, RunStatus.paid(by("pat")), canceled_by("pat"))
  expect is_allowed(with_run(status), "pat", db => force_run(edit db, 2, [1, 2]))
    == (status is :canceled(_, _))
}

test "a run is never deleted, and its awards and pay date never change" {
  expect not is_allowed(with_run(), "pat", db => db.runs.remove(1))
  expect not is_allowed(with_run(), "pat", db => db.picks.remove(("deal", 1)))
  expect not is_allowed(with_run(), "pat", db => force_run(edit db, 1, [1, 2]))
  status = each(RunStatus.prepared, RunStatus.paid(by("pat")), canceled_by("pat"))
  expect not is_allowed(with_run(), "pat", db => force_status(edit db, 1, status, "1969-12-31"))
}

test "paying and canceling are final" {
  settled = each(RunStatus.paid(by("pat")), canceled_by("pat"))
  status = each(RunStatus.prepared, RunStatus.paid(by("quin")), canceled_by("quin"))
  expect not is_allowed(with_run(settled), "quin", db => force_status(edit db, 1, status))
}

test "a run isn't paid before its pay date" {
  var early = with_run()
  force_status(edit early, 1, :prepared, "1970-01-02")
  expect not is_allowed(
    early,
    "pat",
    db => force_status(edit db, 1, :paid(by("pat")), "1970-01-02"),
  )
}

fn force_former(edit db: State, number: Int, awards: List<Int> = [0, 100_00, 200_00]) {
  db.former_awards.put(("deal", number), Private("hal", awards))
}

test "a correction doesn't change an award that's in a run, unless that was canceled" {
  status = each(RunStatus.prepared, RunStatus.paid(by("pat")), canceled_by("pat"))
  expect is_allowed(with_run(status), "hal", db => {
    force_tenth(edit db)
    force_former(edit db, 1)
  }) == (status is :canceled(_, _))

  // The spare cent goes to Bo, who isn't in this run.
  var without_bo = evenly_closed()
  force_run(edit without_bo, 1, [0, 2], status)
  expect is_allowed(without_bo, "hal", db => {
    force_correction(edit db, 300.01, [100_00, 100_01, 100_00])
    force_former(edit db, 1, even_awards)
  })
}

test "a run's amounts never change, even once it's canceled" {
  var canceled = with_run(canceled_by("pat"))
  expect not is_allowed(canceled, "hal", db => force_tenth(edit db))
  expect not is_allowed(canceled, "hal", db => force_former(edit db, 2))
  force_tenth(edit canceled)
  force_former(edit canceled, 1)
  expect not is_allowed(canceled, "hal", db => force_former(edit db, 1, even_awards))
  expect not is_allowed(canceled, "pat", db => db.former_awards.remove(("deal", 1)))
}
