import tasks
import test_tabs
import server/scenarios { TestClient, anonymous, checkpoint, kill, start, wait }
import ../share/role { Role }
import ../share/terms { terms_for }
import ./account
import ./helpers/accounts { address_of, id_of, invited, signed_in }
import ./helpers/crew { Crew, give, refused_as_teammate }
import ./helpers/inbox { mailed, mailed_code }
import ./helpers/races { race }
import ./main { play }
import ./people
import ./reset
import ./rounds

test "an admin invites someone as a team head, demotes them, and disables them"
    with scenarios, test_tabs {
  play(() => {
    (tab, since) = (signed_in("admin").open_tab("/account"), checkpoint())
    tab.click("People")
    tab.click("Invite someone")
    tab.type("Their name", "ann")
    tab.type("Their email", "ann@example.com")
    tab.type("Their role", "head")
    tab.click("Invite")
    anonymous().send(Server.reset.set_password(mailed_code("ann", since), "a-password"))

    ann = signed_in("ann")
    expect ann.send(Server.people.list()).size == 2
    tab.click("Change ann@example.com")
    tab.click("Make member")
    expect ann.send(Server.people.list()) fails e and e.kind is :forbidden
    tab.click("Change ann@example.com")
    tab.click("Disable")
    expect ann.send(Server.people.list()) fails e and e.kind is :signed_out
  })
}

test "a team head can't give a role, or change their equals or an admin" with scenarios {
  play(() => {
    ((ann, _), _) = (invited("ann", :head), invited("bo", :head))
    inviting = Server.people.invite("cy", "cy@example.com", :head)
    expect ann.send(inviting) fails e and e.kind is :forbidden
    for person in ann.send(Server.people.list()) {
      expect ann.send(Server.people.set_disabled(person.id, true)) fails e and e.kind is :forbidden
    }
  })
}

test "an admin can disable another, even the first, but not themselves" with scenarios {
  play(() => {
    ((ann, ann_id), first) = (invited("ann", :admin), signed_in("admin"))
    ann.send(Server.people.set_disabled(id_of(ann, "admin"), true))
    expect first.send(Server.people.list()) fails e and e.kind is :signed_out
    expect ann.send(Server.people.set_disabled(ann_id, true)) fails e and e.kind is :forbidden
  })
}

test "the first admin has the name that the server was started with" with scenarios {
  play(() => {
    expect signed_in("admin").send(Server.account.my_name()) == "Ada"
  })
}

test "inviting someone again sends a new link, but can't rename them on another head's deal"
    with scenarios {
  play(() => {
    (us, (ida, _)) = (Crew(), invited("Ida", :head))
    us.hal.send(Server.people.invite("Ed", "ed@example.com", :member))
    id = us.hal.send(Server.rounds.open(terms_for(us.ids + [id_of(us.hal, "Ed")])))
    us.close(id)
    for_payroll = us.hal.get("/deals/{id}/awards.csv").body

    renaming = ida.post_call(Server.people.invite("Ida", "ed@example.com", :member))
    expect us.hal.get("/deals/{id}/awards.csv").body == for_payroll
    expect renaming.status() == 400 and renaming.contains("invited as Ed")

    wait(30s)
    since = checkpoint()
    ida.send(Server.people.invite(" ed ", "ed@example.com", :member))
    anonymous().send(Server.reset.set_password(mailed_code("Ed", since), "a-password"))
    expect signed_in("Ed").send(Server.account.my_name()) == "Ed"
  })
}

fn role_of(staff: TestClient, name: Str) -> Role? {
  staff.send(Server.people.list()).first_where(it => it.email == address_of(name))?.role
}

test "inviting someone again with the role left at Member is refused, and their link still works"
    with scenarios, test_tabs {
  play(() => {
    (admin, first) = (signed_in("admin"), checkpoint())
    admin.send(Server.people.invite("Flo", "flo@example.com", :payroll))
    code = mailed_code("Flo", first)
    wait(30s)
    (tab, since) = (admin.open_tab("/people"), checkpoint())
    tab.click("Invite someone")
    tab.type("Their name", "Flo")
    tab.type("Their email", "flo@example.com")
    tab.click("Invite")
    expect role_of(admin, "Flo") == :payroll and mailed(since).is_empty()
    expect tab.is_visible("Their role is payroll, so choose that. You can change it from the list.")
    anonymous().send(Server.reset.set_password(code, "a-password"))
    expect signed_in("Flo").send(Server.account.is_payroll())
  })
}

test "inviting someone again takes the role that they have now, and not their first"
    with scenarios {
  play(() => {
    (admin, first) = (signed_in("admin"), checkpoint())
    for _ in 0..2 {
      admin.send(Server.people.invite("Flo", "flo@example.com", :payroll))
      wait(30s)
    }

    expect mailed(first) == ["flo", "flo"]
    admin.send(Server.people.set_role(id_of(admin, "Flo"), :head))
    since = checkpoint()
    expect admin.send(Server.people.invite("Flo", "flo@example.com", :payroll)) fails e
      and e.message.contains("Their role is team head")
    admin.send(Server.people.invite("Flo", "flo@example.com", :head))
    expect mailed(since) == ["flo"] and role_of(admin, "Flo") == :head
  })
}

test "no second invitation changes a role, and one for the same role sends a new link"
    with scenarios {
  (held, sender_role) = (each(Role.all), each(Role.head, Role.admin))
  play(() => {
    (admin, (sender, _)) = (signed_in("admin"), invited("Hal", sender_role))
    admin.send(Server.people.invite("Flo", "flo@example.com", held))
    wait(30s)
    before = admin.send(Server.people.list())
    for asked in Role.all {
      since = checkpoint()
      reply = sender.post_call(Server.people.invite("Flo", "Flo@example.com", asked))
      expect admin.send(Server.people.list()) == before

      is_allowed = sender_role is :admin or (held is :member and asked is :member)
      expect reply.status() == if not is_allowed { 403 } else if asked == held { 200 } else { 400 }
      expect mailed(since).size == Int(reply.status() == 200)
      if reply.status() == 400 { expect reply.contains(held.name) }
    }
  })
}

test "a name is corrected by withdrawing the invitation first" with scenarios {
  play(() => {
    (hal, _) = invited("Hal", :head)
    hal.send(Server.people.invite("De", "ed@example.com", :member))
    hal.send(Server.people.withdraw(id_of(hal, "Ed")))
    wait(30s)
    expect invited("Ed").0.send(Server.account.my_name()) == "Ed"
  })
}

test "a new address isn't invited under a name that's taken, but is with an initial"
    with scenarios, test_tabs {
  play(() => {
    us = Crew()
    (tab, since) = (us.hal.open_tab("/people"), checkpoint())
    tab.click("Invite someone")
    tab.type("Their name", " bo ")
    tab.type("Their email", "bo.k@example.com")
    tab.click("Invite")
    expect mailed(since).is_empty() and us.hal.send(Server.people.list()).size == 6
    expect tab.is_visible("Someone else has that name. Add an initial to tell them apart.")

    tab.type("Their name", "Bo K")
    tab.click("Invite")
    expect mailed(since) == ["bo.k"]
    us.hal.send(Server.people.invite("Bo K", "bo.k@example.com", :member))
    expect mailed(since) == ["bo.k", "bo.k"]
  })
}

test "an invited or disabled account keeps its name, and a withdrawn one frees it" with scenarios {
  play(() => {
    us = Crew()
    us.hal.send(Server.people.invite("Ed Ng", "ed@example.com", :member))
    us.hal.send(Server.people.set_disabled(us.ids[3], true))
    for name in ["ed   NG", "Di", "Hal", "Ada"] {
      expect us.hal.send(Server.people.invite(name, "new@example.com", :member)) fails e
        and e.message.contains("Add an initial")
    }

    us.hal.send(Server.people.withdraw(id_of(us.hal, "Ed")))
    us.hal.send(Server.people.invite("Ed Ng", "new@example.com", :member))
  })
}

test "when two heads invite different people under one name at once, just one of them does"
    with scenarios {
  play(() => {
    heads = [invited("Hal", :head).0, invited("Ida", :head).0]
    statuses = tasks.map_index(2, i => {
      heads[i].post_call(Server.people.invite("Ed", "ed{i}@example.com", :member)).status()
    })

    expect statuses.sorted() == [200, 400]
  })
}

test "accounts that already share a name keep working" with scenarios {
  play(() => {
    us = Crew()
    us.hal.send(Server.people.invite("Ed", "ed@example.com", :member))

    // The server's settings are the one way left to get a second Ed.
    kill()
    start(["ADMIN_NAME=Ed", "ADMIN_EMAIL=other.ed@example.com"])
    wait(30s)
    (ed, ed_id) = invited("Ed")
    id = us.hal.send(Server.rounds.open(terms_for([ed_id, id_of(us.hal, "Other Ed"), us.ids[0]])))
    for member in [ed, signed_in("Other Ed")] {
      expect member.send(Server.account.my_name()) == "Ed"
      give(member, id, [60, 40])
    }
  })
}

test "a head can't disable a teammate until the round has closed, whether or not they've answered"
    with scenarios, test_tabs {
  play(() => {
    (us, (_, ed_id)) = (Crew(), invited("Ed"))
    id = us.answered_deal()
    signed_in("admin").send(Server.people.set_role(us.ids[0], :head))
    before = us.hal.send(Server.people.list())
    for teammate_id in [us.ids[1], us.ids[3]] {
      expect us.ann.send(Server.people.set_disabled(teammate_id, true)) fails e
        and e.kind is :forbidden
        and e.message == refused_as_teammate
    }

    tab = us.ann.open_tab("/people")
    tab.click("Change di@example.com")
    tab.click("Disable")
    expect tab.screen().contains(refused_as_teammate)
      and us.hal.send(Server.people.list()) == before

    us.ann.send(Server.people.set_disabled(ed_id, true))
    us.close(id)
    us.ann.send(Server.people.set_disabled(us.ids[3], true))
    disabled = us.hal.send(Server.people.colleagues()).filter(person => person.is_disabled)
    expect disabled.map(person => copy person.name) == ["Di", "Ed"]
  })
}

test "an admin on a team can still enable and promote its people, and demote them harmlessly"
    with scenarios {
  play(() => {
    (us, admin) = (Crew(), signed_in("admin"))
    id = us.answered_deal()
    admin.send(Server.people.set_role(us.ids[0], :admin))
    admin.send(Server.people.set_role(us.hal_id, :member))
    admin.send(Server.people.set_disabled(us.ids[3], true))

    us.ann.send(Server.people.set_disabled(us.ids[3], false))
    for role in [Role.head, Role.admin, Role.head] {
      us.ann.send(Server.people.set_role(us.hal_id, role))
    }

    for role in [Role.head, Role.member] { us.ann.send(Server.people.set_role(us.ids[3], role)) }
    give(signed_in("Di"), id, [30, 30, 40])
    us.close(id)
  })
}

test "when disabling someone races a deal that makes them a teammate, just one goes through"
    with scenarios {
  play(() => {
    us = Crew()
    signed_in("admin").send(Server.people.set_role(us.ids[0], :head))
    calls_at_once = [
      us.hal.new_call(Server.rounds.open(terms_for(us.ids))),
      us.ann.new_call(Server.people.set_disabled(us.ids[1], true)),
    ]

    race(calls_at_once, worked => { expect worked[0] != worked[1] })
  })
}
