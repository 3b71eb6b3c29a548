// These tests break each rule in `State.rules` on purpose. The mutations never do, so nothing else
// would notice if a rule were weakened or removed.
import ../share/terms { terms_for }

fn deal_of(head_id: Str) -> Deal { Deal { head_id, terms: terms_for(["ann", "bo", "cy"], 300) } }

// Hal heads a deal for Ann, Bo and Cy.
fn open_round() -> State {
  var sample = State {}
  sample.deals.insert("deal", deal_of("hal"))
  sample
}

fn role_of(user_id: Str) -> Role {
  match user_id {
    "admin" => :admin
    "hal" | "ida" => :head
    else => :member
  }
}

fn is_allowed(before: State, user_id: Str, make_edit: fn(edit State)) -> Bool {
  var after = copy before
  var tx = saved_state.fake_tx(user_id, Moment.epoch(), role_of(user_id).rank())
  make_edit(edit after)
  saved_state.run_rules(before, after, edit tx)
  tx.broken_rule is none
}

test "only a team head can set someone else's name" {
  expect is_allowed(open_round(), each("ann", "hal"), db => db.names.put("ann", "Anne"))
  expect not is_allowed(open_round(), "bo", db => db.names.put("ann", "Anne"))
}

test "only a team head can open a deal, and only in their own name" {
  expect is_allowed(open_round(), "ida", db => db.deals.put("new", deal_of("ida")))
  expect not is_allowed(open_round(), "ida", db => db.deals.put("new", deal_of("hal")))
  expect not is_allowed(open_round(), "di", db => db.deals.put("new", deal_of("di")))
}

test "only its head can change or remove a deal" {
  other = each("ann", "ida", "admin")
  expect is_allowed(open_round(), "hal", db => db.deals.remove("deal"))
  expect not is_allowed(open_round(), other, db => db.deals.remove("deal"))
  expect not is_allowed(open_round(), "ida", db => db.deals.put("deal", deal_of("ida")))
  expect not is_allowed(open_round(), "hal", db => db.deals.put("deal", deal_of("ida")))
}
