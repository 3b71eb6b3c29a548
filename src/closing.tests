import test_tabs { css }
import server/scenarios { becomes_true, kill, start, wait }
import ../share/terms { seats_for, terms_for }
import ./helpers/accounts { invited, signed_in }
import ./helpers/crew { closing, correcting, Crew, give, giving, own_part }
import ./helpers/crowd { Crowd }
import ./helpers/forms { type_points }
import ./helpers/races { race }
import ./main { play }
import ./people
import ./points
import ./rounds

test "there are no awards until the round closes, and then they last" with scenarios {
  play(() => {
    us = Crew()
    id = us.answered_deal()
    expect own_part(us.ann, id).award is none and us.review(id).awards is none

    us.close(id)
    kill()
    start([])
    expect us.own_awards(id) == [10_200_00, 9_750_00, 8_400_00, 7_650_00]
    expect us.awards(id) == us.own_awards(id)
  })
}

test "whatever a member answers, their own award is the same to the cent" with scenarios {
  play(() => {
    us = Crew()
    choices: List<List<Int>> = [[], [100, 0, 0], [0, 0, 100], [33, 33, 34]]
    for amounts in choices {
      id = us.open_deal(1_000.03)
      give(us.ann, id, [17, 41, 42])
      if not amounts.is_empty() { give(us.bo, id, amounts) }
      us.close(id)

      // That's 17% of 250.00 from Ann, and the second third of 250.01 from each of Cy and Di.
      expect own_part(us.bo, id).award?.cents == 42_50 + 83_34 + 83_34
      expect us.own_awards(id).sum() == 1_000_03
    }
  })
}

test "only its head can close a round" with scenarios {
  play(() => {
    us = Crew()
    call = closing(us.hal, us.open_deal())
    expect us.ann.send(call) fails e and e.kind is :forbidden
    expect invited("Ida", :head).0.send(call) fails e and e.kind is :not_found
    expect signed_in("admin").send(call) fails e and e.kind is :not_found
    us.hal.send(Server.people.set_disabled(us.ids[3], true))
    expect us.di.send(call) fails e and e.kind is :signed_out
  })
}

test "a closed round takes no more answers, and isn't closed twice" with scenarios {
  play(() => {
    us = Crew()
    id = us.answered_deal()
    us.close(id)
    withdrawal = Server.points.withdraw(id, Seen.of(own_part(us.ann, id).sheet))
    expect us.ann.send(withdrawal) fails e and e.message.contains("has closed")
    expect give(us.di, id, [100, 0, 0]) fails e and e.message.contains("has closed")
    expect us.close(id) fails e and e.message.contains("has closed")
  })
}

test "an answer after the due date counts, as long as the round is open" with scenarios {
  play(() => {
    us = Crew()
    id = us.open_deal(1_200)
    wait(240h)
    give(us.di, id, [100, 0, 0])
    us.close(id)
    expect us.own_awards(id) == [500_00, 200_00, 200_00, 300_00]
  })
}

test "a round isn't closed on an answer that the head hasn't seen" with scenarios {
  play(() => {
    us = Crew()
    id = us.answered_deal()
    behind = closing(us.hal, id)
    give(us.ann, id, [100, 0, 0])
    expect us.hal.send(behind) fails e and e.code == "changed_elsewhere"
  })
}

test "when an answer races the closing, exactly one of them goes through" with scenarios {
  play(() => {
    us = Crew()
    id = us.open_deal()
    calls_at_once = [
      us.hal.new_call(closing(us.hal, id)),
      us.di.new_call(giving(us.di, id, [100, 0, 0], "Ann led.")),
    ]

    race(calls_at_once, worked => {
      expect worked[0] != worked[1]
      mine = own_part(us.di, id)
      expect (mine.award is not none) == worked[0] and (mine.status is :sent) == worked[1]
    })
  })
}

test "a round is closed once, even if the server crashes or its disk fails" with scenarios {
  play(() => {
    us = Crew()
    id = us.answered_deal()
    (same_call, call) = (us.hal.with_header("idempotency-key", "closing"), closing(us.hal, id))
    _ = simulate(() => same_call.post_call(call))
    same_call.send(call)
    expect us.own_awards(id) == [10_200_00, 9_750_00, 8_400_00, 7_650_00]
  })
}

// ## Through the page

test "the head closes the round and sees every award, and a member sees just their own"
    with scenarios, test_tabs {
  play(() => {
    us = Crew()
    address = "/deals/{us.answered_deal()}"
    (hal, bo) = (us.hal.open_tab(address), us.bo.open_tab(address))
    expect hal.is_visible("Waiting for Di.") and not bo.is_visible("Close the round")
    expect hal.attribute(css(".round-status .meter div"), "style")?.contains("75%") == true
    hal.click("Close the round")
    expect hal.has_text(css("dialog"), "There's no answer from Di")
    hal.click("Close and award")

    expect hal.texts(css(".awards .name")) == ["Ann", "Bo", "Cy", "Di"]
    expect hal.texts(css(".awards strong")) == ["$10,200.00", "$9,750.00", "$8,400.00", "$7,650.00"]
    expect hal.texts(css(".share span")) == ["28.3%", "27.1%", "23.3%", "21.3%"]
    expect hal.attribute(css(".awards tbody tr:last-child .meter div"), "style")?.contains("75%")
      == true
    expect hal.is_visible("Total $36,000.00")

    expect becomes_true(15s, () => bo.is_visible("$9,750.00"))
    expect bo.is_visible("That's 27.1% of the pool, from your 3 teammates' slices.")
    expect bo.texts(css(".own-points .number")) == ["70 points", "30 points", "0 points"]
    expect not bo.screen().contains("10,200") and not bo.is_visible("Update my points")
    expect us.di.open_tab(address)
      .is_visible("You didn't answer, so your slice was divided evenly.")
  })
}

test "a member is shown a single point as one, whether or not their answer was carried over"
    with scenarios, test_tabs {
  is_di_taken_off = each(false, true)
  play(() => {
    us = Crew()
    id = us.open_deal(36_000)
    give(us.ann, id, [1, 99, 0])
    if is_di_taken_off {
      us.change(id, it => { it.team = seats_for(us.ids[..3]) })
    }

    us.close(id)

    shown = us.ann.open_tab("/deals/{id}").texts(css(".own-points .number"))
    if is_di_taken_off {
      expect shown == ["1 point", "99 points"] and us.awards(id) == [12_000_00, 6_120_00, 17_880_00]
    } else {
      expect shown == ["1 point", "99 points", "0 points"]
    }
  })
}

test "an answer that comes in while the head is confirming stops the closing"
    with scenarios, test_tabs {
  play(() => {
    us = Crew()
    id = us.answered_deal()
    tab = us.hal.open_tab("/deals/{id}")
    tab.click("Close the round")
    give(us.di, id, [100, 0, 0])
    wait(15s)
    tab.click("Close and award")
    expect tab.screen().contains("The deal or an answer has just changed.")
    expect us.review(id).awards is none
  })
}

test "a member whose points arrive just after the closing is told so" with scenarios, test_tabs {
  play(() => {
    us = Crew()
    id = us.open_deal()
    tab = us.bo.open_tab("/deals/{id}")
    type_points(tab, "60", "30", "10")
    tab.set_network(:late_request(2s))
    tab.click("Send my points")
    us.close(id)
    expect becomes_true(15s, () => tab.screen().contains("This round has closed"))
    expect us.own_awards(id).sum() == 40_000_00 and own_part(us.bo, id).status is :missing
  })
}

test "the largest team shares the largest pool, and the head sees all of it"
    with scenarios, test_tabs {
  set_time_limit(2m)
  play(() => {
    Crowd { hal, givers, ids } = Crowd()
    id = hal.send(Server.rounds.open(terms_for(ids, 1_000_000_000)))
    give(givers[0], id, [100])
    tab = hal.open_tab("/deals/{id}")
    tab.click("Close the round")
    tab.click("Close and award")
    expect tab.count(css(".awards strong")) == 50 and tab.count(css(".cell")) == 50 * 50
    expect tab.is_visible("Total $1,000,000,000.00")

    hal.send(correcting(hal, id, 999_999_999.99))
    expect becomes_true(15s, () => tab.is_visible("Total $999,999,999.99"))
  })
}

test "every amount is in the deal's currency, before the closing and after"
    with scenarios, test_tabs {
  play(() => {
    us = Crew()
    id = us.answered_deal()
    us.change(id, it => { it.currency = :eur })
    if each(false, true) { us.close(id) }
    for person in [copy us.hal, copy us.bo] {
      shown = person.open_tab("/deals/{id}").screen()
      expect shown.contains("€36,000.00") and not shown.contains("$")
    }
  })
}
