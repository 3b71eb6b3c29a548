import calls { Seen }
import server/access_test { Customer }
import server/scenarios { anonymous, TestClient }
import server/two_worlds
import ../share/terms { Terms, terms_for }
import ./helpers/accounts { invited, signed_in }
import ./helpers/crew { Crew, give, own_part }
import ./helpers/office { confirming }
import ./helpers/outsiders { try_to_manage }
import ./main { play }
import ./pay_runs
import ./people
import ./points
import ./rounds
import ./stranded
import ./waiting { Choice }

// This fails if a user can see or change what's another's, or use what's only for staff. It finds
// each export by itself.
test "each route keeps users apart" with scenarios {
  set_time_limit(5m)
  access_test.run(play, set_up_users, [
    :shared("/_calls/account/join"),
    :shared("/_calls/reset/*"),
  ])
}

// The test above lets a `:shared` route send anything. This one plays a scene twice, changing only
// a secret, and fails if any route then sends an outsider something different.
test "only team heads and admins can tell what a member's email address is" with scenarios {
  set_time_limit(5m)
  two_worlds.run(play, worlds => {
    (admin, (bo, _)) = (signed_in("admin"), invited("bo"))
    _ = worlds.secretly_either(
      owner: admin,
      outsiders: [bo, anonymous()],
      () => admin.post_call(Server.people.invite("Ann", "ann@example.com", :member)),
      () => admin.post_call(Server.people.invite("Ann", "amy@example.com", :member)),
    )
    made_up = terms_for(["a", "b", "c"])
    for outsider in [copy bo, anonymous()] { _ = outsider.post_call(Server.rounds.open(made_up)) }
    try_to_manage([bo, anonymous()], "none", made_up)
  })
}

// List what a lower role may use after `except`, so that a route that's added later is refused too.
const only_for_admins = """
  /_calls/stranded/*
  /_calls/people/* except /_calls/people/list /_calls/people/invite /_calls/people/withdraw
  /_calls/people/set_disabled /_calls/people/colleagues
  """

const only_for_payroll = "/_calls/waiting/* /_calls/pay_runs/* /runs/*"

const not_for_payroll = """
  /_calls/people/* /_calls/rounds/* /_calls/closing/* /_calls/points/* /_calls/pair_history/*
  /_calls/stranded/* /_calls/correction/*
  """

// This is called for each of two members, who are on different deals.
fn set_up_users(name: Str) -> Customer {
  (signed_out, _) = invited("old-{name}")
  expect signed_out.post("/_calls/sign_out", "").status() == 204
  us = Crew(surname: " {name}")
  entered = Terms { ..terms_for(us.ids), lessee: "{name} Air" }
  ids = List.filled_by(4, _ => us.hal.send(Server.rounds.open(entered)))
  for id in ids { give(us.ann, id, [60, 30, 10], "{name} has reasons") }
  give(us.bo, ids[0], [60, 30, 10])
  us.ann.send(Server.points.withdraw(ids[1], Seen.of(own_part(us.ann, ids[1]).sheet)))
  us.hal.send(Server.rounds.delete(ids[1], Seen.of(entered)))
  us.change(ids[2], it => { it.pool = 500 })
  strand_rounds(name, entered)
  ((pat, _), (quin, _)) = (invited("Pat {name}", :payroll), invited("Quin {name}", :payroll))
  us.close(ids[3])
  us.correct(ids[3], 4_000)
  make_runs(quin, ids[3], us.ids)
  us.hal.send(Server.people.invite("Ed {name}", "ed.{name}@example.com", :member))
  us.close(ids[0])

  // Each invitation signs the admin in, and only their latest sessions last.
  admin = signed_in("admin")
  Customer {
    people: [us.ann],
    staff: [us.hal, copy admin, copy pat],
    staff_only: [
      "/_calls/people/*", "/_calls/rounds/*", "/_calls/closing/*", "/_calls/pair_history/*",
      "/_calls/stranded/*", "/deals/*", "/_calls/waiting/*", "/_calls/pay_runs/*", "/runs/*",
      "/_calls/correction/*",
    ],
    refused: [
      (signed_out, "/_calls/account/my_name"),
      (us.hal, only_for_admins),
      (us.hal, only_for_payroll),
      (admin, only_for_payroll),
      (pat, not_for_payroll),
    ],
    leavers: [(us.di, admin.new_call(Server.people.set_disabled(us.ids[3], true)))],
  }
}

// Leaves one round without a head, and deletes another.
fn strand_rounds(name: Str, entered: Terms) {
  ((head, head_id), admin) = (invited("gone-{name}", :head), signed_in("admin"))
  ids = List.filled_by(2, _ => head.send(Server.rounds.open(entered)))
  admin.send(Server.people.set_disabled(head_id, true))
  admin.send(Server.stranded.delete(ids[0]))
}

// Cancels a run for one person, so that it can be made again, and leaves two others' prepared.
fn make_runs(payer: TestClient, deal_id: Text, ids: [Text]) {
  for i, id in ids[..3] {
    choice = Choice { deal_ids: Set.of([deal_id]), person_ids: Set.of([id]) }
    number = payer.send(confirming(payer.send(Server.waiting.preview(choice))))
    if i == 0 { payer.send(Server.pay_runs.cancel(number, "Too soon")) }
  }
}
