test "only a team head can open a deal, and only in their own name" {
  expect is_allowed(open_round(), "ida", db => db.deals.put("new", deal_of("ida")))
  expect not is_allowed(open_round(), "ida", db => db.deals.put("new", deal_of("hal")))
  expect not is_allowed(open_round(), "di", db => db.deals.put("new", deal_of("di")))
}

test "only its head can change or remove a deal" {
  other = each("ann", "ida", "admin")
  expect is_allowed(open_round(), "hal", db => db.deals.remove("deal"))
  expect not is_allowed(open_round(), other, db => db.deals.remove("deal"))
  expect not is_allowed(open_round(), "ida", db => db.deals.put("deal", deal_of("ida")))
  expect not is_allowed(open_round(), "hal", db => db.deals.put("deal", deal_of("ida")))
}
