import tasks
import test_tabs
import server/scenarios { wait }
import ../share/terms { seats_for, terms_for }
import ./deal_page
import ./deals
import ./helpers/accounts { invited, signed_in }
import ./helpers/crew { closing, Crew, give, refused_as_teammate }
import ./helpers/races { race }
import ./main { play }
import ./pair_history
import ./people
import ./rounds
import ./stranded

test "only an admin gives or takes away the payroll role, or changes its holder"
    with scenarios, test_tabs {
  play(() => {
    (us, admin, (_, pat_id)) = (Crew(), signed_in("admin"), invited("Pat", :payroll))
    admin.send(Server.people.invite("Quin", "quin@example.com", :payroll))
    everyone = us.hal.send(Server.people.list())
    quin = everyone.first_where(person => person.name == "Quin") else panic("he's invited")
    expect quin.role is :payroll and not quin.may_change

    wait(30s)
    for call in [
      Server.people.set_disabled(pat_id, true),
      Server.people.set_disabled(pat_id, false),
      Server.people.set_role(pat_id, :member),
      Server.people.set_role(us.ids[0], :payroll),
      Server.people.invite("Ro", "ro@example.com", :payroll),
      Server.people.invite("Quin", "quin@example.com", :member),
      Server.people.withdraw(quin.id),
    ] {
      expect us.hal.send(call) fails e and e.kind is :forbidden
    }

    expect us.hal.send(Server.people.list()) == everyone
    tab = admin.open_tab("/people")
    tab.click("Change bo@example.com")
    tab.click("Make payroll")
    admin.send(Server.people.set_role(pat_id, :member))
    admin.send(Server.people.set_disabled(quin.id, true))
    in_payroll = admin.send(Server.people.list()).filter(person => person.role is :payroll)
    expect in_payroll.map(person => copy person.name).sorted() == ["Bo", "Quin"]
  })
}

test "payroll can't open a deal, see pairs or manage people" with scenarios, test_tabs {
  play(() => {
    (us, (pat, _)) = (Crew(), invited("Pat", :payroll))
    us.hal.send(Server.people.invite("Ed", "ed@example.com", :member))
    for person in us.hal.send(Server.people.list()) {
      for call in [
        Server.people.set_disabled(person.id, true),
        Server.people.set_disabled(person.id, false),
        Server.people.set_role(person.id, :head),
        Server.people.withdraw(person.id),
      ] {
        expect pat.send(call) fails e and e.kind is :forbidden
      }
    }

    expect pat.post_call(Server.people.invite("Ro", "ro@example.com", :member)).status() == 403
    expect pat.post_call(Server.people.list()).status() == 403
    expect pat.post_call(Server.people.colleagues()).status() == 403
    expect pat.post_call(Server.pair_history.list()).status() == 403
    expect pat.post_call(Server.stranded.list()).status() == 403
    expect pat.post_call(Server.rounds.open(terms_for(us.ids))).status() == 403
    tab = pat.open_tab("/")
    expect not ["New deal", "Pairs", "People"].any(label => tab.is_visible(label))
  })
}

test "payroll can't be named on a new deal, or added to an open one" with scenarios, test_tabs {
  play(() => {
    (us, (_, pat_id)) = (Crew(), invited("Pat", :payroll))
    refusal = "Pat is in payroll, so they can't be on a team."
    expect us.hal.send(Server.rounds.open(terms_for(us.ids + [pat_id]))) fails e
      and e.message == refusal
    id = us.open_deal()
    expect us.change(id, it => { it.team = seats_for(us.ids + [pat_id]) }) fails e
      and e.message == refusal

    tab = us.hal.open_tab("/deals/new")
    tab.type("Sales", "a")
    expect tab.screen().contains("ann@example.com") and not tab.screen().contains("pat@example.com")
  })
}

test "nobody who is named on a deal, open or closed, becomes payroll" with scenarios {
  play(() => {
    (us, admin) = (Crew(), signed_in("admin"))
    us.hal.send(Server.people.invite("Ed", "ed@example.com", :member))
    invitees = us.hal.send(Server.people.list()).filter(person => person.is_invited)
    id = us.answered_deal()
    us.change(id, it => { it.team = seats_for(us.ids[..3] + [invitees[0].id]) })
    if each(false, true) { us.close(id) }

    wait(30s)
    for person_id in [us.ids[0], invitees[0].id] {
      expect admin.send(Server.people.set_role(person_id, :payroll)) fails e
        and e.message == "They're named on a deal, so they can't be in payroll."
    }

    expect admin.send(Server.people.invite("Ed", "ed@example.com", :payroll)) fails e
      and e.message == "Their role is member, so choose that. You can change it from the list."

    admin.send(Server.people.set_role(us.ids[3], :payroll))  // Di was taken off.
  })
}

test "making a head payroll counts as making them a member" with scenarios {
  play(() => {
    (us, admin) = (Crew(), signed_in("admin"))
    id = us.answered_deal()
    call = closing(us.hal, id)
    admin.send(Server.people.set_role(us.ids[0], :admin))
    expect us.ann.send(Server.people.set_role(us.hal_id, :payroll)) fails e
      and e.message == refused_as_teammate

    admin.send(Server.people.set_role(us.hal_id, :payroll))
    expect us.hal.send(Server.deal_page.get(id)) fails e and e.kind is :not_found
    expect us.hal.send(call) fails e and e.kind is :not_found
    expect us.hal.send(Server.deals.list()).is_empty()
    expect admin.send(Server.stranded.list()).size == 1

    admin.send(Server.people.set_role(us.hal_id, :head))
    us.hal.send(call)
  })
}

test "a head's open screen gets no more points once they're payroll" with scenarios, test_tabs {
  play(() => {
    us = Crew()
    id = us.answered_deal()
    tab = us.hal.open_tab("/deals/{id}")
    wait(2s)
    signed_in("admin").send(Server.people.set_role(us.hal_id, :payroll))
    give(us.di, id, [100, 0, 0], "Ann led.")
    expect scenarios.consistently(40s, () => not tab.screen().contains("Ann led."))
    expect not tab.is_visible("Reasons")
  })
}

test "a head's call that's still on its way is refused once they're payroll" with scenarios {
  play(() => {
    (us, admin) = (Crew(), signed_in("admin"))
    slow = us.hal.with_slow_body(4s).new_call(Server.rounds.open(terms_for(us.ids)))
    statuses = tasks.map_index(2, i => {
      if i == 0 { return slow.send().status() }
      wait(1s)
      admin.post_call(Server.people.set_role(us.hal_id, :payroll)).status()
    })

    expect statuses == [409, 200] and us.ann.send(Server.deals.list()).is_empty()
  })
}

test "when making someone payroll races a deal that names them, just one goes through"
    with scenarios {
  play(() => {
    us = Crew()
    calls_at_once = [
      us.hal.new_call(Server.rounds.open(terms_for(us.ids))),
      signed_in("admin").new_call(Server.people.set_role(us.ids[1], :payroll)),
    ]

    race(calls_at_once, worked => { expect worked[0] != worked[1] })
  })
}
