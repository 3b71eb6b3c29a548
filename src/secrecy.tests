// Each of these plays a scene twice, changing only a secret, and fails if any route then sends an
// outsider something different.
import server/scenarios { anonymous }
import server/two_worlds
import ../share/terms { seats_for, terms_for }
import ./helpers/accounts { invited, signed_in }
import ./helpers/crew { Crew, give, giving }
import ./helpers/office { confirming }
import ./helpers/outsiders { try_to_manage }
import ./main { play }
import ./pay_runs
import ./people
import ./rounds
import ./waiting { Choice }

test "only the head can tell whether someone has answered" with scenarios {
  set_time_limit(5m)
  two_worlds.run(play, worlds => {
    us = Crew()
    id = us.open_deal()
    call = giving(us.ann, id, [50, 30, 20], "Bo closed it.")
    outsiders = [copy us.bo, invited("Ida", :head).0, signed_in("admin"), anonymous()]
    _ = worlds.secretly(owner: us.ann, outsiders: outsiders, () => us.ann.post_call(call))
    give(us.bo, id, [70, 30, 0])
    try_to_manage(outsiders, id, terms_for(us.ids))
  })
}

test "after the closing or a correction, a member can't tell how the others fared, or why"
    with scenarios {
  set_time_limit(5m)
  two_worlds.run(play, worlds => {
    us = Crew()
    id = us.open_deal()
    for_cy = giving(us.ann, id, [20, 80, 0], "Cy did it all.")
    for_di = giving(us.ann, id, [20, 0, 80], "Di did it all.")
    outsiders = [copy us.bo, invited("Ida", :head).0, signed_in("admin"), anonymous()]
    _ = worlds.secretly_either(
      owner: us.ann,
      outsiders: outsiders,
      () => us.ann.post_call(for_cy),
      () => us.ann.post_call(for_di),
    )
    us.close(id)
    try_to_manage(outsiders, id, terms_for(us.ids))
    us.correct(id, 4_000)
    try_to_manage(outsiders, id, terms_for(us.ids, 4_000))
  })
}

// Each of these has, or had, more of a right than a stranger.
test "an answer is kept from a demoted head, someone taken off, and a teammate who heads another deal"
    with scenarios {
  set_time_limit(5m)
  two_worlds.run(play, worlds => {
    (us, admin) = (Crew(), signed_in("admin"))
    id = us.open_deal()
    us.change(id, it => { it.team = seats_for(us.ids[..3]) })
    give(us.bo, id, [100, 0])

    // Only the first makes Ann and Bo an unusual pair.
    for_bo = giving(us.ann, id, [100, 0], "Bo did it all.")
    for_cy = giving(us.ann, id, [0, 100], "Cy did it all.")
    admin.send(Server.people.set_role(us.hal_id, :member))
    admin.send(Server.people.set_role(us.ids[1], :head))
    (hal, bo) = (signed_in("Hal"), signed_in("Bo"))
    _ = bo.send(Server.rounds.open(terms_for([us.ids[0], us.ids[2], us.ids[3]])))

    outsiders = [hal, bo, copy us.di]
    _ = worlds.secretly_either(
      owner: us.ann,
      outsiders: outsiders,
      () => us.ann.post_call(for_bo),
      () => us.ann.post_call(for_cy),
    )
    try_to_manage(outsiders, id, terms_for(us.ids[..3]))
  })
}

// An even spread pays as a missing answer does, so the awards are the same in both worlds.
test "payroll can't tell who answered, what they gave or why" with scenarios {
  set_time_limit(5m)
  two_worlds.run(play, worlds => {
    (us, (pat, _)) = (Crew(), invited("Pat", :payroll))
    entered = terms_for(us.ids[..3], 30_000)
    id = us.hal.send(Server.rounds.open(entered))
    by_ann = giving(us.ann, id, [50, 50], "They both led.")
    by_bo = giving(us.bo, id, [50, 50], "Neither did much.")
    _ = worlds.secretly_either(
      owner: us.ann,
      outsiders: [pat],
      () => us.ann.post_call(by_ann),
      () => us.bo.post_call(by_bo),
    )
    try_to_manage([pat], id, entered)
    us.close(id)
    try_to_manage([pat], id, entered)
    pat.send(Server.pay_runs.cancel(1, "Too soon"))
    try_to_manage([pat], id, entered)
    pat.send(Server.pay_runs.mark_paid(2))
  })
}

test "nobody can tell whether an award is in a run, but its owner, its head and payroll"
    with scenarios {
  set_time_limit(5m)
  two_worlds.run(play, worlds => {
    (us, (pat, _), (ida, _)) = (Crew(), invited("Pat", :payroll), invited("Ida", :head))
    id = us.answered_deal()
    us.close(id)
    just_bo = Choice { deal_ids: Set.of([id]), person_ids: Set.of([us.ids[1]]) }
    call = confirming(pat.send(Server.waiting.preview(just_bo)))
    outsiders = [copy us.ann, ida, signed_in("admin"), anonymous()]
    _ = worlds.secretly(owner: pat, outsiders: outsiders, () => pat.post_call(call))
    worlds.also_get(["/runs/1/lines.csv"])
    try_to_manage(outsiders, id, terms_for(us.ids, 36_000))
  })
}
