import test_tabs { css }
import server/scenarios { becomes_true }
import ../share/answer { Gift }
import ../share/terms { terms_for }
import ./helpers/crew { Crew, give }
import ./main { play }

test "the head sees each set of points as it comes in, and who has yet to answer"
    with scenarios, test_tabs {
  play(() => {
    us = Crew()
    id = us.open_deal()
    tab = us.hal.open_tab("/deals/{id}")
    expect tab.is_visible("0 of 4 answered")

    give(us.ann, id, [50, 30, 20], "Bo closed it.")
    give(us.cy, id, [10, 0, 90], "Di took the risk.")
    expect becomes_true(15s, () => tab.is_visible("2 of 4 answered"))
    expect tab.texts(css(".points-grid th")) == ["From", "To Ann", "To Bo", "To Cy", "To Di"]
    expect tab.texts(css(".points-grid .name")) == ["Ann", "Bo", "Cy", "Di"]
    expect tab.texts(css(".cell")).chunks(4).map(row => row.join(" "))
      == ["– 50 30 20", "33.3 – 33.3 33.3", "10 0 – 90", "33.3 33.3 33.3 –"]
    expect tab.texts(css(".reasons p"))
      == ["Bo closed it.", "No answer", "Di took the risk.", "No answer"]
  })
}

test "the head sees a pair who gave each other unusually much" with scenarios, test_tabs {
  play(() => {
    us = Crew()
    id = us.answered_deal()
    give(us.di, id, [15, 36, 49])
    tab = us.hal.open_tab("/deals/{id}")

    // Cy gave Di 65, but got only 49 back.
    expect tab.texts(css(".pair .name")) == ["Ann", "Bo"]
    expect tab.texts(css(".pair p")) == [
      "Got 70 points",
      "12.5 on average from the rest",
      "Got 50 points",
      "30.5 on average from the rest",
    ]
    expect tab.texts(css(".paired")) == ["50", "70"]
    expect tab.texts(css(".shade-5")) == ["70"] and tab.texts(css(".shade-0")) == ["0", "10"]
  })
}

fn all_to_first(ids: [Text]) -> Answer? {
  gifts = ids.map(id => Gift { person_id: id, points: if id == ids[0] { 100 } else { 0 } })
  Answer { gifts, reason: "They led." }
}

test "a deal that closed before answers carried over keeps its points and pairs" {
  // Ann and Bo answered before Di was added.
  answers = [
    all_to_first(["bo", "cy"]),
    all_to_first(["ann", "cy"]),
    all_to_first(["di", "ann", "bo"]),
    all_to_first(["cy", "ann", "bo"]),
  ]
  open = Deal { head_id: "hal", terms: terms_for(["ann", "bo", "cy", "di"]) }
  shown = review_of(Deal { ..open, closed_at: Moment.epoch() }, answers, none)
  expect shown.responses.map(it => it.status) == [:outdated, :outdated, :sent, :sent]
  expect shown.responses.map(it => copy it.weights)
    == [none, none, some([0, 0, 0, 100]), some([0, 0, 100, 0])]
  expect shown.pairs == [Pair { first: 2, second: 3, from_first: 100, from_second: 100 }]

  // One that was left open carries them over.
  expect review_of(open, answers, none).pairs.size == 2
}
