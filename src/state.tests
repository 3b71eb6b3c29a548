// These tests break each rule in `State.rules` on purpose. The mutations never do, so nothing else
// would notice if a rule were weakened or removed.
import ../share/answer { Gift }
import ../share/terms { terms_for }

fn deal_of(head_id: Str) -> Deal { Deal { head_id, terms: terms_for(["ann", "bo", "cy"], 300) } }

// Hal heads a deal for Ann, Bo and Cy.
fn open_round() -> State {
  var sample = State {}
  sample.deals.insert("deal", deal_of("hal"))
  sample
}

fn role_of(user_id: Str) -> Role {
  match user_id {
    "admin" => :admin
    "hal" | "ida" => :head
    else => :member
  }
}

fn is_allowed(before: State, user_id: Str, make_edit: fn(edit State)) -> Bool {
  var after = copy before
  var tx = saved_state.fake_tx(user_id, Moment.epoch(), role_of(user_id).rank())
  make_edit(edit after)
  saved_state.run_rules(before, after, edit tx)
  tx.broken_rule is none
}

test "only a team head can set someone else's name" {
  expect is_allowed(open_round(), each("ann", "hal"), db => db.names.put("ann", "Anne"))
  expect not is_allowed(open_round(), "bo", db => db.names.put("ann", "Anne"))
}

test "a name never changes, and stays while it's on a deal" {
  var named = open_round()
  for id in ["hal", "ann", "di"] { named.names.put(id, "Sam") }
  user_id = each("ann", "hal", "ida", "admin")
  expect not is_allowed(named, user_id, db => db.names.put("ann", "Ida"))
  expect not is_allowed(named, user_id, db => db.names.remove("ann"))
  expect not is_allowed(named, user_id, db => db.names.remove("hal"))
  expect is_allowed(named, "hal", db => db.names.remove("di"))
}

test "nobody is given a name that someone else has" {
  var named = open_round()
  named.names.put("ann", "Ann Lée")
  alike = each("Ann Lée", "ANN LÉE", " ann  lée ", "Ann\u{a0}Le\u{301}e", "Ann\tLée\n")
  expect not is_allowed(named, each("bo", "hal", "admin"), db => db.names.put("bo", alike))
  expect is_allowed(named, "hal", db => db.names.put("bo", "Ann K Lée"))
  expect not is_allowed(open_round(), "hal", db => {
    for id in ["ann", "bo"] { db.names.put(id, "Sam") }
  })
}

test "only a team head can open a deal, and only in their own name" {
  expect is_allowed(open_round(), "ida", db => db.deals.put("new", deal_of("ida")))
  expect not is_allowed(open_round(), "ida", db => db.deals.put("new", deal_of("hal")))
  expect not is_allowed(open_round(), "di", db => db.deals.put("new", deal_of("di")))
}

test "only its head can change or remove a deal" {
  other = each("ann", "ida", "admin")
  expect is_allowed(open_round(), "hal", db => db.deals.remove("deal"))
  expect not is_allowed(open_round(), other, db => db.deals.remove("deal"))
  expect not is_allowed(open_round(), "ida", db => db.deals.put("deal", deal_of("ida")))
  expect not is_allowed(open_round(), "hal", db => db.deals.put("deal", deal_of("ida")))
}

// Saves 70 points for `first` and 30 for `second`, without any of the mutation's checks.
fn force_answer(edit db: State, author_id: Str, first: Str, second: Str) {
  gifts: List<Gift> = [
    Gift { person_id: first, points: 70 },
    Gift { person_id: second, points: 30 },
  ]
  db.answers.put(("deal", author_id), Private(author_id, Answer { gifts, reason: "They led." }))
}

test "only its author can write or remove a set of points" {
  other = each("bo", "hal", "admin", "")
  expect is_allowed(open_round(), "ann", db => force_answer(edit db, "ann", "bo", "cy"))
  expect not is_allowed(open_round(), other, db => force_answer(edit db, "ann", "bo", "cy"))

  var answered = open_round()
  force_answer(edit answered, "ann", "bo", "cy")
  expect is_allowed(answered, "ann", db => db.answers.remove(("deal", "ann")))
  expect not is_allowed(answered, other, db => db.answers.remove(("deal", "ann")))
}

test "points go from one of the team to just the others" {
  expect not is_allowed(open_round(), "ann", db => force_answer(edit db, "ann", "ann", "cy"))
  expect not is_allowed(open_round(), "ann", db => force_answer(edit db, "ann", "bo", "di"))
  expect not is_allowed(open_round(), "di", db => force_answer(edit db, "di", "bo", "cy"))
}

fn force_closing(edit db: State, awards: List<Int>) {
  db.deals.put("deal", Deal {
    ..deal_of("hal"),
    closed_at: Moment.epoch(),
    closed_with_carry_over: true,
  })

  db.awards.put("deal", Private("hal", awards))
}

const even_awards: List<Int> = [100_00, 100_00, 100_00]

test "a deal closes with just the awards that its points give" {
  expect is_allowed(open_round(), "hal", db => force_closing(edit db, even_awards))
  expect not is_allowed(open_round(), "hal", db => force_closing(edit db, [100_00, 100_00, 99_99]))
  expect not is_allowed(open_round(), "hal", db => force_closing(edit db, [100_01, 100_00, 99_99]))
  expect not is_allowed(
    open_round(),
    "hal",
    db => db.awards.put("deal", Private("hal", even_awards)),
  )
  expect not is_allowed(open_round(), "hal", db => {
    force_closing(edit db, even_awards)
    db.awards.remove("deal")
  })
}

test "a deal can't close as if answers didn't carry over" {
  expect not is_allowed(open_round(), "hal", db => {
    force_closing(edit db, even_awards)
    db.deals.put("deal", Deal { ..deal_of("hal"), closed_at: Moment.epoch() })
  })
}

test "the awards follow the saved answers, are in the team's order, and belong to the head" {
  var answered = open_round()
  force_answer(edit answered, "ann", "cy", "bo")
  earned: List<Int> = [100_00, 80_00, 120_00]
  expect is_allowed(answered, "hal", db => force_closing(edit db, earned))
  expect not is_allowed(answered, "hal", db => force_closing(edit db, even_awards))
  expect not is_allowed(answered, "hal", db => force_closing(edit db, [100_00, 120_00, 80_00]))
  expect not is_allowed(answered, "hal", db => {
    force_closing(edit db, earned)
    db.awards.put("deal", Private("ann", earned))
  })
}

test "nothing about a closed deal changes" {
  var closed = open_round()
  force_closing(edit closed, even_awards)
  expect not is_allowed(closed, "hal", db => db.deals.put("deal", deal_of("hal")))
  expect not is_allowed(closed, "hal", db => db.deals.remove("deal"))
  expect not is_allowed(closed, "hal", db => db.awards.remove("deal"))
  expect not is_allowed(closed, "ann", db => force_answer(edit db, "ann", "bo", "cy"))
}
