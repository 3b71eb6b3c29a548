import test_tabs { css }
import server/scenarios
import ../share/terms { seats_for }
import ./helpers/accounts { signed_in }
import ./helpers/crew { Crew, give }
import ./main { play }
import ./people

test "a pair is followed across deals, whatever the team's order" with scenarios, test_tabs {
  play(() => {
    us = Crew()
    ids = [us.answered_deal(), us.answered_deal(), us.answered_deal(), us.open_deal()]
    us.change(ids[1], it => { it.team = seats_for(us.ids.reversed()) })
    give(us.ann, ids[2], [34, 33, 33])
    give(us.di, ids[2], [0, 0, 100])
    give(us.ann, ids[3], [100, 0, 0])

    tab = us.hal.open_tab("/pairs")
    expect tab.texts(css(".pair-history .name")) == ["Ann", "Bo", "Cy", "Di"]
    expect tab.texts(css(".times"))
      == ["2 of 3 deals that both answered", "1 of 1 deal that both answered"]
  })
}

test "a head isn't shown the pairs of a deal that they're only a member of" with scenarios {
  play(() => {
    us = Crew()
    _ = us.answered_deal()
    expect us.ann.send(Server.pair_history.list()) fails e and e.kind is :forbidden
    signed_in("admin").send(Server.people.set_role(us.ids[0], :head))
    expect signed_in("Ann").send(Server.pair_history.list()).is_empty()
  })
}
