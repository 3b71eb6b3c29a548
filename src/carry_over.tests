// What becomes of an answer when the team changes. Each scene starts from `answered_deal`.
import test_tabs { css }
import server/scenarios
import ../share/terms { seats_for }
import ./helpers/accounts { invited }
import ./helpers/crew { Crew, give }
import ./main { play }
import ./pair_history

// Ed is fifth in this crew's `ids`. Returns it with a deal that he isn't on.
fn usual_deal() -> (Crew, Text) {
  var us = Crew()
  id = us.answered_deal()
  us.ids.push(invited("Ed").1)
  (us, id)
}

type Person = ann | bo | cy | di | ed

fn set_team(us: Crew, id: Str, team: [Person]) {
  us.change(id, it => {
    it.team = seats_for(team.map(person => copy us.ids[Int(person)]))
  })
}

fn awards_at_closing(us: Crew, id: Str) -> List<Int> {
  us.close(id)
  us.awards(id)
}

fn pairs_across_deals(us: Crew) -> List<Text> {
  us.hal.send(Server.pair_history.list()).map(pair => pair.names.sorted().join(" and "))
}

test "someone who is added gets an even share of each earlier answer" with scenarios {
  play(() => {
    (us, id) = usual_deal()
    set_team(us, id, Person.all)
    expect awards_at_closing(us, id) == [7_920_00, 7_650_00, 6_840_00, 6_390_00, 7_200_00]
    expect us.review(id).pairs.size == 1 and pairs_across_deals(us) == ["Ann and Bo"]
  })
}

test "updating an answer that was carried over doesn't change its author's award" with scenarios {
  play(() => {
    (us, id) = usual_deal()
    set_team(us, id, Person.all)
    give(us.ann, id, [0, 0, 0, 100])
    expect awards_at_closing(us, id) == [7_920_00, 4_950_00, 5_220_00, 5_310_00, 12_600_00]
    expect us.review(id).pairs.is_empty() and pairs_across_deals(us).is_empty()
  })
}

test "the points of someone who is removed go to the rest, in proportion" with scenarios {
  play(() => {
    (us, id) = usual_deal()
    set_team(us, id, [:ann, :cy, :di])
    expect awards_at_closing(us, id) == [7_600_00, 13_200_00, 15_200_00]
  })
}

test "an answer whose points all went to someone who has been replaced is even" with scenarios {
  play(() => {
    (us, id) = usual_deal()
    give(us.cy, id, [0, 0, 100])
    set_team(us, id, [:ann, :bo, :cy, :ed])
    expect awards_at_closing(us, id) == [10_200_00, 9_750_00, 7_050_00, 9_000_00]
  })
}

test "four edits that end with the same team change nothing" with scenarios {
  play(() => {
    (us, id) = usual_deal()
    before = us.review(id)
    set_team(us, id, [:ann, :cy, :di])
    set_team(us, id, [:ann, :cy, :di, :ed])
    set_team(us, id, Person.all)
    set_team(us, id, [:ann, :bo, :cy, :di])
    expect us.review(id) == before
    expect awards_at_closing(us, id) == [10_200_00, 9_750_00, 8_400_00, 7_650_00]
  })
}

// ## Through the page

test "the head sees an answer marked as carried over, with its reason and the points to be paid"
    with scenarios, test_tabs {
  play(() => {
    (us, id) = usual_deal()
    set_team(us, id, Person.all)
    if each(false, true) { us.close(id) }
    tab = us.hal.open_tab("/deals/{id}")
    expect tab.texts(css(".cell")).chunks(5).map(row => row.join(" ")) == [
      "– 37.5 22.5 15 25",
      "52.5 – 22.5 0 25",
      "7.5 18.75 – 48.75 25",
      "25 25 25 – 25",
      "25 25 25 25 –",
    ]
    expect tab.count(css(".points-grid small", text: "Carried over")) == 3
      and tab.count(css(".assumed")) == 2 * 4
    expect tab.texts(css(".reasons .badge"))
      == ["Carried over", "Carried over", "Carried over", "No answer", "No answer"]
    expect tab.count(css(".reason", text: "They earned it.")) == 3

    expect tab.screen().contains("They gave each other 37.5 points or more")
    expect tab.texts(css(".pair .name")) == ["Ann", "Bo"]
    expect tab.texts(css(".pair p")) == [
      "Got 52.5 points",
      "7.5 on average from the rest",
      "Got 37.5 points",
      "18.8 on average from the rest",
    ]
    tab.click("Pairs")
    expect tab.texts(css(".times")) == ["1 of 1 deal that both answered"]
  })
}

test "its author sees how an answer now counts, before the closing and after"
    with scenarios, test_tabs {
  play(() => {
    (us, id) = usual_deal()
    set_team(us, id, Person.all)
    if each(false, true) { us.close(id) }
    tab = us.cy.open_tab("/deals/{id}")
    expect tab.texts(css(".own-points .name")) == ["Ann", "Bo", "Di", "Ed"]
    expect tab.texts(css(".own-points .number"))
      == ["7.5 points", "18.75 points", "48.75 points", "25 points"]
    expect tab.screen().contains("carried over") and not tab.screen().contains("was divided evenly")
  })
}

test "its author is asked to update an answer, and can send it as it is or withdraw it"
    with scenarios, test_tabs {
  play(() => {
    (us, id) = usual_deal()
    set_team(us, id, Person.all)
    (ann, bo) = (us.ann.open_tab("/"), us.bo.open_tab("/deals/{id}"))
    expect ann.is_visible("Update your points")
      and ann.is_visible("One deal is waiting for your points.")
    ann.click(css(".round-card"))
    expect ann.value("Points for Bo") == "50" and ann.value("Points for Ed") == "0"
    ann.click("Update my points")
    bo.click("Withdraw my answer")
    bo.click("Withdraw")
    expect us.review(id).responses[..2].map(it => copy it.weights)
      == [some([0, 50, 30, 20, 0]), none]
    for tab in [ann, bo] { expect not tab.is_visible("How your answer now counts") }
  })
}

test "the head isn't told that a carried-over answer is missing" with scenarios, test_tabs {
  play(() => {
    (us, id) = usual_deal()
    set_team(us, id, Person.all)
    tab = us.hal.open_tab("/")
    expect tab.is_visible("3 of 5 answered")
    tab.click(css(".round-card"))
    expect tab.is_visible("3 of 5 answered")
    expect tab.texts(css(".round-status p"))
      == ["Waiting for Di and Ed.", "Carried over, and not yet updated: Ann, Bo, and Cy."]
    tab.click("Close the round")
    expect tab.has_text(css("dialog"), "There's no answer from Di and Ed, which")
    expect us.hal.open_tab("/deals/{id}/edit").has_text(css(".alert"), "their answer carries over")
  })
}
