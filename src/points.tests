import tasks
import test_tabs { css }
import server/scenarios { anonymous }
import ./helpers/accounts { invited, signed_in }
import ./helpers/crew { Crew, give, own_part }
import ./helpers/forms { type_points }
import ./main { play }

fn points_in(sheet: Sheet) -> List<Int> { sheet.gifts.map(gift => Int(gift.points)) }

test "a member sends their points, changes them and takes them back" with scenarios {
  play(() => {
    us = Crew()
    id = us.open_deal()
    expect own_part(us.bo, id).status is :missing
    give(us.bo, id, [50, 30, 20])
    give(us.bo, id, [0, 1, 99], " Di found the records. ")
    mine = own_part(us.bo, id)
    expect mine.status is :sent and points_in(mine.sheet) == [0, 1, 99]
    expect mine.sheet.reason == "Di found the records."
    expect points_in(own_part(us.ann, id).sheet) == [0, 0, 0]

    us.bo.send(Server.points.withdraw(id, Seen.of(mine.sheet)))
    expect own_part(us.bo, id).status is :missing
  })
}

test "points that don't add up, or have no reason, are refused" with scenarios {
  play(() => {
    us = Crew()
    id = us.open_deal()
    expect give(us.bo, id, [50, 30, 19]) fails e and e.message.contains("add up to 99")
    expect give(us.bo, id, [50, 30, 21]) fails e and e.message.contains("add up to 101")
    for reason in [Text(" \u{a0}"), "x".repeat(501)] {
      expect give(us.bo, id, [50, 30, 20], reason) fails e and e.message.contains("Give a reason")
    }
  })
}

test "nobody gives points to themselves, to an outsider or to one person twice" with scenarios {
  play(() => {
    us = Crew()
    id = us.open_deal()
    blank = own_part(us.ann, id).sheet
    for first in [copy us.ids[0], copy us.hal_id, copy us.ids[2]] {
      var forged = Sheet { ..blank, reason: "I did it all." }
      forged.gifts[0] = Gift { person_id: first, points: 100 }
      expect us.ann.send(Server.points.send(id, Edit.of(blank, forged))) fails e
        and e.message.contains("and nobody else")

      forged.gifts.push(blank.gifts[0])
      expect us.ann.send(Server.points.send(id, Edit.of(blank, forged))) fails e
        and e.message.contains("and nobody else")
    }
  })
}

test "only the team can answer" with scenarios {
  play(() => {
    us = Crew()
    id = us.open_deal()
    call = crew.giving(us.ann, id, [50, 30, 20], "Bo led.")
    expect us.hal.send(call) fails e and e.kind is :forbidden
    expect invited("Ed").0.send(call) fails e and e.kind is :not_found
    expect signed_in("admin").send(call) fails e and e.kind is :not_found
    expect anonymous().send(call) fails e and e.kind is :signed_out
  })
}

test "a screen that's behind can't replace or withdraw a newer answer" with scenarios {
  play(() => {
    us = Crew()
    id = us.open_deal()
    give(us.ann, id, [50, 30, 20])
    (seen, late) = (own_part(us.ann, id).sheet, crew.giving(us.ann, id, [1, 1, 98], "Di led."))
    give(us.ann, id, [20, 30, 50])
    expect us.ann.send(late) fails e and e.code == "changed_elsewhere"
    expect us.ann.send(Server.points.withdraw(id, Seen.of(seen))) fails e
      and e.code == "changed_elsewhere"
  })
}

test "when the whole team answers at once, each answer is kept" with scenarios {
  play(() => {
    us = Crew()
    (id, team) = (us.open_deal(), us.team())
    _ = tasks.map_index(4, i => give(team[i], id, [i, 50 - i, 50]))
    for i, member in team {
      expect points_in(own_part(member, id).sheet) == [i, 50 - i, 50]
    }
  })
}

// ## Through the page

test "the form counts the points, and shows what they're worth" with scenarios, test_tabs {
  play(() => {
    us = Crew()
    id = us.open_deal(48_000)
    tab = us.bo.open_tab("/deals/{id}")
    expect tab.texts(css(".stats dd")) == ["$48,000.00", "$12,000.00", "Mar 8, 2027"]
    expect tab.texts(css(".gifts .name")) == ["Ann", "Cy", "Di"]
    expect tab.is_visible("100 left to give")

    tab.click("Spread evenly")
    expect tab.texts(css(".worth")) == ["$3,960", "$4,080", "$3,960"]
    type_points(tab, "60", "30", "15")
    expect tab.is_visible("5 too many")
    tab.click("Send my points")
    expect tab.is_visible("Your points add up to 105. They have to add up to 100.")

    tab.type("Slider for Di", "10")
    expect tab.is_visible("All 100 given")
    expect tab.texts(css(".worth")) == ["$7,200", "$3,600", "$1,200"]
    tab.click("Send my points")
    expect points_in(own_part(us.bo, id).sheet) == [60, 30, 10]
    expect tab.has_text(css(".alert"), "Your points are in.")
  })
}

test "a member comes back to their points, and withdraws them" with scenarios, test_tabs {
  play(() => {
    us = Crew()
    id = us.open_deal()
    give(us.bo, id, [60, 30, 10])
    tab = us.bo.open_tab("/deals/{id}")
    expect tab.value("Points for Cy") == "30" and tab.value("Your reason") == "They earned it."
    tab.click("Withdraw my answer")
    tab.click("Withdraw")
    expect own_part(us.bo, id).status is :missing and tab.is_visible("100 left to give")
  })
}

test "points can't be negative, even if they add up" with scenarios, test_tabs {
  play(() => {
    us = Crew()
    tab = us.bo.open_tab("/deals/{us.open_deal()}")
    type_points(tab, "100", "10", "-10")
    tab.click("Send my points")
    expect tab.is_visible("Enter a whole number from 0 to 100.")
  })
}

test "a team who all spread their points evenly get equal awards" with scenarios, test_tabs {
  play(() => {
    us = Crew()
    id = us.open_deal(40_000)
    for member in us.team() {
      tab = member.open_tab("/deals/{id}")
      tab.click("Spread evenly")
      tab.type("Your reason", "We all did our part.")
      tab.click("Send my points")
    }

    us.close(id)
    expect us.own_awards(id) == [10_000_00, 10_000_00, 10_000_00, 10_000_00]
  })
}

test "points that were set with a slider aren't lost by following a link"
    with scenarios, test_tabs {
  play(() => {
    us = Crew()
    address = "/deals/{us.open_deal()}"
    tab = us.bo.open_tab(address)
    tab.type("Slider for Ann", "60")
    tab.click("Deals")
    if tab.address() != address { tab.back() }
    expect tab.value("Points for Ann") == "60"
  })
}
