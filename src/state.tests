// What the tests in state/ share. Those break each rule on purpose. The mutations never do, so
// nothing else would notice if a rule were weakened or removed.
import ../share/answer { Gift }
import ../share/terms { day, Pool, terms_for }
import ./run { RunStatus }

fn deal_of(head_id: Str) -> Deal { Deal { head_id, terms: terms_for(["ann", "bo", "cy"], 300) } }

// Hal heads a deal for Ann, Bo and Cy.
fn open_round() -> State {
  var sample = State {}
  sample.deals.insert("deal", deal_of("hal"))
  sample
}

fn role_of(user_id: Str) -> Role {
  match user_id {
    "admin" => :admin
    "hal" | "ida" => :head
    "pat" | "quin" => :payroll
    else => :member
  }
}

fn is_allowed(before: State, user_id: Str, make_edit: fn(edit State)) -> Bool {
  var after = copy before
  var tx = saved_state.fake_tx(user_id, Moment.epoch(), role_of(user_id).rank())
  make_edit(edit after)
  saved_state.run_rules(before, after, edit tx)
  tx.broken_rule is none
}

// Saves 70 points for `first` and 30 for `second`, without any of the mutation's checks.
fn force_answer(edit db: State, author_id: Str, first: Str, second: Str) {
  gifts: List<Gift> = [
    Gift { person_id: first, points: 70 },
    Gift { person_id: second, points: 30 },
  ]
  db.answers.put(("deal", author_id), Private(author_id, Answer { gifts, reason: "They led." }))
}

fn force_closing(edit db: State, awards: List<Int>) {
  db.deals.put("deal", Deal {
    ..deal_of("hal"),
    closed_at: Moment.epoch(),
    closed_with_carry_over: true,
  })

  db.awards.put("deal", Private("hal", awards))
}

const even_awards: List<Int> = [100_00, 100_00, 100_00]

// ## Corrections

fn evenly_closed() -> State {
  var closed = open_round()
  force_closing(edit closed, even_awards)
  closed
}

fn force_edit(edit db: State, make_edit: fn(edit Deal)) {
  var deal = db.deals.get("deal") else panic("it was deleted")
  make_edit(edit deal)
  db.deals.put("deal", deal)
}

fn force_correction(edit db: State, pool: Pool, awards: List<Int>) {
  force_edit(edit db, deal => {
    deal.terms.pool = pool
    deal.correction = Correction { at: Moment.epoch(), closing_pool: 300 }
  })

  db.awards.put("deal", Private("hal", awards))
}

fn force_tenth(edit db: State) { force_correction(edit db, 30, [10_00, 10_00, 10_00]) }

// ## Pay runs

// Ann's award is 0. The tests' clock stands at the start of 1970-01-01.
fn closed_deal() -> State {
  var closed = open_round()
  force_closing(edit closed, [0, 100_00, 200_00])
  closed
}

fn by(user_id: Str) -> Stamp { Stamp { user_id, at: Moment.epoch() } }

fn force_status(edit db: State, number: Int, status: RunStatus, pay_date: Str = "1970-01-01") {
  db.runs.put(number, Private(payroll_owner, Run {
    pay_date: day(pay_date),
    made: by("pat"),
    status,
  }))
}

fn force_run(edit db: State, number: Int, places: Places, status: RunStatus = :prepared) {
  force_status(edit db, number, status)
  db.picks.put(("deal", number), Private(payroll_owner, places))
}

// Run 1 has Bo's award.
fn with_run(status: RunStatus = :prepared) -> State {
  var sample = closed_deal()
  force_run(edit sample, 1, [1], status)
  sample
}

fn canceled_by(user_id: Str) -> RunStatus { :canceled(by(user_id), "Wrong month") }
