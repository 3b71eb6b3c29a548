import test_tabs { BrowserTab, css }
import server/scenarios { kill, start, wait }
import ../share/answer { AnswerStatus }
import ../share/terms { day, seats_for, terms_for }
import ./deal_page
import ./deals
import ./helpers/accounts { invited, signed_in }
import ./helpers/crew { Crew, give, giving, own_part }
import ./helpers/forms { begin_deal, name_for, type_points }
import ./main { play }
import ./people

test "a new deal is listed for its head and its team, and for nobody else" with scenarios {
  play(() => {
    us = Crew()
    (first, second) = (us.open_deal(), us.open_deal())
    for insider in [copy us.hal, copy us.di] {
      expect insider.send(Server.deals.list()).map(deal => copy deal.id) == [second, first]
    }

    for outsider in [invited("Ed").0, invited("Ida", :head).0, signed_in("admin")] {
      expect outsider.send(Server.deals.list()).is_empty()
    }
  })
}

test "a member can't open a deal" with scenarios {
  play(() => {
    us = Crew()
    expect us.ann.send(Server.rounds.open(terms_for(us.ids[1..]))) fails e and e.kind is :forbidden
  })
}

test "a team can't have its head, a stranger or someone who has left" with scenarios {
  play(() => {
    (us, (_, ed_id)) = (Crew(), invited("Ed"))
    us.hal.send(Server.people.set_disabled(ed_id, true))
    for (id, refusal) in [
      (copy us.hal_id, "You read everyone's points, so you can't be on the team."),
      ("nobody", "Someone you named has no account."),
      (ed_id, "Ed's account has been disabled."),
    ] {
      expect us.hal.send(Server.rounds.open(terms_for(us.ids + [id]))) fails e
        and e.message == refusal
    }
  })
}

test "a date is refused once it's wrong in every time zone" {
  morning = day("2027-03-01").start_of_day() + 9h
  check_due_date(day("2027-02-28"), morning)
  expect check_due_date(day("2027-02-28"), morning + 3h) fails _
  expect check_signing(day("2027-03-02"), morning) fails _
  check_signing(day("2027-03-02"), morning + 1h)
}

test "a wrong date is refused in a new deal, and in an edit" with scenarios {
  play(() => {
    us = Crew()
    unsigned = Terms { ..terms_for(us.ids), signed_on: day("2999-01-01") }
    expect us.hal.send(Server.rounds.open(unsigned)) fails e and e.message.contains("is signed")

    id = us.open_deal()
    expect us.change(id, it => { it.signed_on = unsigned.signed_on }) fails e
      and e.message.contains("is signed")
    expect us.change(id, it => { it.due_on = day("2027-02-01") }) fails e
      and e.message.contains("already passed")
  })
}

test "a deal is opened once, even if it's sent again after the server is killed" with scenarios {
  play(() => {
    us = Crew()
    same_call = us.hal.with_header("idempotency-key", "k1")
    id = same_call.send(Server.rounds.open(terms_for(us.ids)))
    kill()
    start([])
    expect same_call.send(Server.rounds.open(terms_for(us.ids))) == id
    expect us.hal.send(Server.deals.list()).size == 1
  })
}

test "only its head can edit or delete a deal, and only while it's open" with scenarios {
  play(() => {
    (us, (ida, _)) = (Crew(), invited("Ida", :head))
    (id, saved) = (us.open_deal(), terms_for(us.ids))
    editing = Server.rounds.update(id, Edit.of(saved, terms_for(us.ids, 5)))
    deleting = Server.rounds.delete(id, Seen.of(saved))
    expect us.ann.send(editing) fails e and e.kind is :forbidden
    expect us.ann.send(deleting) fails e and e.kind is :forbidden
    expect ida.send(editing) fails e and e.kind is :not_found
    expect ida.send(deleting) fails e and e.kind is :not_found
    us.close(id)
    expect us.hal.send(editing) fails e and e.message.contains("has closed")
    expect us.hal.send(deleting) fails e and e.message.contains("has closed")
  })
}

test "the pool can change after the due date, and someone who has left still shares in it"
    with scenarios {
  play(() => {
    us = Crew()
    id = us.answered_deal()
    wait(240h)
    us.hal.send(Server.people.set_disabled(us.ids[0], true))
    us.change(id, it => { it.pool = 3_600 })
    us.close(id)
    expect us.awards(id) == [1_020_00, 975_00, 840_00, 765_00]
  })
}

test "points stay with their people when the team is put in another order" with scenarios {
  play(() => {
    us = Crew()
    id = us.answered_deal()
    us.change(id, it => { it.team = seats_for(us.ids.reversed()) })
    us.close(id)
    expect us.own_awards(id) == [10_200_00, 9_750_00, 8_400_00, 7_650_00]
  })
}

test "once someone is taken off, the others' answers carry over until they're updated"
    with scenarios {
  play(() => {
    us = Crew()
    id = us.answered_deal()
    behind = giving(us.bo, id, [0, 0, 100], "Di led.")
    us.change(id, it => { it.team = seats_for(us.ids[..3]) })
    expect us.di.send(Server.deal_page.get(id)) fails e and e.kind is :not_found
    expect us.bo.send(behind) fails e and e.code == "changed_elsewhere"
    expect own_part(us.ann, id).status is :carried_over

    // Bo's 70 and 30 stand, and Cy's slice goes to Ann and Bo as 10 to 25.
    give(us.ann, id, [75, 25])
    us.close(id)
    expect us.awards(id) == [11_828_57, 17_571_43, 6_600_00]
  })
}

fn statuses(us: Crew, id: Str) -> List<AnswerStatus> {
  us.review(id).responses.map(response => response.status)
}

test "when the team is changed back, its earlier answers are restored with no update"
    with scenarios {
  play(() => {
    (us, (_, ed_id)) = (Crew(), invited("Ed"))
    everyone = us.ids + [ed_id]

    // Ann is taken off, Ed takes her place, or Ed is added.
    for meanwhile in [everyone[1..4], everyone[1..], everyone[..]] {
      id = us.answered_deal()
      given = own_part(us.ann, id).sheet.gifts
      us.change(id, it => { it.team = seats_for(meanwhile) })
      expect not statuses(us, id).has(:sent)
      expect us.review(id).pairs.size == Int(meanwhile.has(us.ids[0]))

      // It's the same people who count, and not their order or their disciplines.
      us.change(id, it => { it.team = seats_for(us.ids.reversed()) })
      expect statuses(us, id) == [:missing, :sent, :sent, :sent] and us.review(id).pairs.size == 1
      back = own_part(us.ann, id)
      expect back.status is :sent and back.sheet.gifts == given.reversed()
      us.close(id)
      expect us.own_awards(id) == [10_200_00, 9_750_00, 8_400_00, 7_650_00]
    }
  })
}

test "an answer that was updated for the team in between doesn't come back" with scenarios {
  play(() => {
    us = Crew()
    id = us.answered_deal()
    us.change(id, it => { it.team = seats_for(us.ids[1..]) })
    give(us.bo, id, [100, 0])
    us.change(id, it => { it.team = seats_for(us.ids) })
    expect statuses(us, id) == [:sent, :carried_over, :sent, :missing]

    // Bo gives 3,000 to Ann, whom his new answer doesn't name, and 6,000 to Cy.
    us.close(id)
    expect us.own_awards(id) == [6_900_00, 9_750_00, 11_700_00, 7_650_00]
  })
}

test "an invitation can't be withdrawn from someone who is on a deal" with scenarios {
  play(() => {
    us = Crew()
    us.hal.send(Server.people.invite("Ed", "ed@example.com", :member))
    ed_id = copy us.hal.send(Server.people.colleagues())[5].id
    _ = us.hal.send(Server.rounds.open(terms_for(us.ids + [ed_id])))
    expect us.hal.send(Server.people.withdraw(ed_id)) fails e
      and e.message.contains("named on a deal")
  })
}

// ## Through the page

test "a head opens a deal once, whatever the network does" with scenarios, test_tabs {
  play(() => {
    us = Crew()
    tab = us.hal.open_tab("/")
    begin_deal(tab)
    name_for(tab, "Credit", "Di")
    name_for(tab, "Technical", "Cy")
    tab.set_network(each(:ok, :lost_reply(1)))
    tab.click("Open the round")
    wait(45s)

    [listed] = us.hal.send(Server.deals.list()) else panic("there should be one deal")
    expect tab.address() == "/deals/{listed.id}" and tab.is_visible("$40,000.50")
    expect us.hal.send(Server.deal_page.get(listed.id)).terms == terms_for(us.ids, 40_000.50)
  })
}

test "a mistake in a new deal is explained, and what was typed stays" with scenarios, test_tabs {
  play(() => {
    tab = Crew().hal.open_tab("/")
    begin_deal(tab)
    tab.click("Open the round")
    expect tab.is_visible("Name 3 to 50 people, each of them once.")

    name_for(tab, "Legal", "Cy")
    tab.type("Bonus pool", "0")
    tab.click("Open the round")
    expect tab.is_visible("Enter a pool from 1 to 1,000,000,000.")

    tab.type("Bonus pool", "900")
    tab.type("Answers due", "2027-02-27")
    tab.click("Open the round")
    expect tab.is_visible("That date has already passed.") and tab.value("Lessee") == "Tern Air"
  })
}

test "a head adds someone they forgot, and a member updates their points"
    with scenarios, test_tabs {
  play(() => {
    us = Crew()
    id = us.hal.send(Server.rounds.open(terms_for(us.ids[..3])))
    give(us.bo, id, [60, 40])
    (hal, bo) = (us.hal.open_tab("/deals/{id}"), us.bo.open_tab("/deals/{id}"))
    hal.click("Edit")
    name_for(hal, "Sales", "Di")
    hal.click("Save")
    expect hal.is_visible("1 of 4 answered") and hal.is_visible("Carried over")

    wait(15s)
    expect bo.has_text(css(".alert"), "The team has changed") and bo.value("Points for Cy") == "40"
    bo.type("Points for Ann", "35")
    bo.type("Points for Di", "25")
    bo.click("Update my points")
    expect us.review(id).responses[2].weights == some([35, 25, 0, 40])
  })
}

test "a head deletes a deal, and its points go with it" with scenarios, test_tabs {
  play(() => {
    us = Crew()
    (kept, id) = (us.answered_deal(), us.answered_deal())
    tab = us.hal.open_tab("/deals/{id}/edit")
    tab.click("Delete this deal")
    tab.click("Delete")
    expect tab.address() == "/"
    expect us.ann.send(Server.deals.list()).map(deal => copy deal.id) == [kept]
    expect scenarios.stored_rows().count(row => row.table == "answers") == 3
  })
}

test "a member who is typing when a teammate is taken off can still finish"
    with scenarios, test_tabs {
  play(() => {
    us = Crew()
    id = us.open_deal()
    (bo, di) = (us.bo.open_tab("/deals/{id}"), us.di.open_tab("/deals/{id}"))
    type_points(bo, "60", "30", "10")
    hal = us.hal.open_tab("/deals/{id}/edit")
    hal.click(css(".discipline:last-child .chip-remove"))
    hal.click("Save")
    wait(15s)
    expect di.is_visible("That deal has been deleted, or you aren't on it.")
    expect bo.is_visible("10 left to give")

    bo.type("Points for Cy", "40")
    bo.click("Send my points")
    expect bo.screen().contains("this has changed since you opened it")
    bo.click("Send my points")
    expect us.review(id).responses[1].weights == some([60, 0, 40])
  })
}

test "a head leaves a new deal to invite someone, and comes back to finish it"
    with scenarios, test_tabs {
  play(() => {
    tab = Crew().hal.open_tab("/")
    begin_deal(tab)
    tab.click("People")
    tab.click("Invite someone")
    tab.type("Their name", "Ed")
    tab.type("Their email", "ed@example.com")
    tab.click("Invite")
    tab.back()
    expect tab.value("Lessee") == "Tern Air"

    name_for(tab, "Credit", "Ed")
    tab.click("Open the round")
    expect tab.is_visible("Waiting for Ann, Bo, and Ed.") and tab.is_visible("$40,000.50")
  })
}

fn warns_of_small_team(tab: BrowserTab) -> Bool {
  tab.screen().contains("someone may be able to work out the others' points from their own award")
}

test "a new deal's form warns of a small team just while it names three" with scenarios, test_tabs {
  play(() => {
    tab = Crew().hal.open_tab("/")
    begin_deal(tab)
    expect not warns_of_small_team(tab)
    name_for(tab, "Technical", "Cy")
    expect warns_of_small_team(tab)
    name_for(tab, "Credit", "Di")
    expect not warns_of_small_team(tab)
  })
}

test "the deal's form and the points form warn once a team of four becomes three"
    with scenarios, test_tabs {
  play(() => {
    us = Crew()
    id = us.answered_deal()
    tabs = [
      us.hal.open_tab("/deals/{id}/edit"),
      us.ann.open_tab("/deals/{id}"),
      us.di.open_tab("/deals/{id}"),
    ]
    expect not tabs.any(warns_of_small_team)
    us.change(id, it => { it.team = seats_for([us.ids[0], us.ids[2], us.ids[3]]) })
    wait(15s)
    expect tabs.all(warns_of_small_team)
  })
}
