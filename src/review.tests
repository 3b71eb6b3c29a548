import test_tabs { css }
import server/scenarios { becomes_true }
import ./crew { Crew, give }
import ./main { play }

test "the head sees each set of points as it comes in, and who has yet to answer"
    with scenarios, test_tabs {
  play(() => {
    us = Crew()
    id = us.open_deal()
    tab = us.hal.open_tab("/deals/{id}")
    expect tab.is_visible("0 of 4 answered")

    give(us.ann, id, [50, 30, 20], "Bo closed it.")
    give(us.cy, id, [10, 0, 90], "Di took the risk.")
    expect becomes_true(15s, () => tab.is_visible("2 of 4 answered"))
    expect tab.texts(css(".points-grid th")) == ["From", "To Ann", "To Bo", "To Cy", "To Di"]
    expect tab.texts(css(".points-grid .name")) == ["Ann", "Bo", "Cy", "Di"]
    expect tab.texts(css(".cell")).chunks(4).map(row => row.join(" "))
      == ["– 50 30 20", "33.3 – 33.3 33.3", "10 0 – 90", "33.3 33.3 33.3 –"]
    expect tab.texts(css(".reasons p"))
      == ["Bo closed it.", "No answer", "Di took the risk.", "No answer"]
  })
}

test "the head sees a pair who gave each other unusually much" with scenarios, test_tabs {
  play(() => {
    us = Crew()
    id = us.answered_deal()
    give(us.di, id, [15, 36, 49])
    tab = us.hal.open_tab("/deals/{id}")

    // Cy gave Di 65, but got only 49 back.
    expect tab.texts(css(".pair .name")) == ["Ann", "Bo"]
    expect tab.texts(css(".pair p")) == [
      "Got 70 points",
      "12.5 on average from the rest",
      "Got 50 points",
      "30.5 on average from the rest",
    ]
    expect tab.texts(css(".paired")) == ["50", "70"]
    expect tab.texts(css(".shade-5")) == ["70"] and tab.texts(css(".shade-0")) == ["0", "10"]
  })
}
