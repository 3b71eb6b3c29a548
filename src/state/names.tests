test "only a team head can set someone else's name" {
  expect is_allowed(open_round(), each("ann", "hal"), db => db.names.put("ann", "Anne"))
  expect not is_allowed(open_round(), "bo", db => db.names.put("ann", "Anne"))
}

test "a name never changes, and stays while it's on a deal" {
  var named = open_round()
  for id in ["hal", "ann", "di"] { named.names.put(id, "Sam") }
  user_id = each("ann", "hal", "ida", "admin")
  expect not is_allowed(named, user_id, db => db.names.put("ann", "Ida"))
  expect not is_allowed(named, user_id, db => db.names.remove("ann"))
  expect not is_allowed(named, user_id, db => db.names.remove("hal"))
  expect is_allowed(named, "hal", db => db.names.remove("di"))
}

test "nobody is given a name that someone else has" {
  var named = open_round()
  named.names.put("ann", "Ann Lée")
  alike = each("Ann Lée", "ANN LÉE", " ann  lée ", "Ann\u{a0}Le\u{301}e", "Ann\tLée\n")
  expect not is_allowed(named, each("bo", "hal", "admin"), db => db.names.put("bo", alike))
  expect is_allowed(named, "hal", db => db.names.put("bo", "Ann K Lée"))
  expect not is_allowed(open_round(), "hal", db => {
    for id in ["ann", "bo"] { db.names.put(id, "Sam") }
  })
}
