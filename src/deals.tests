import test_tabs { css, open_tab }
import server/scenarios
import ../share/terms { day, Terms, terms_for }
import ./helpers/accounts { invited, signed_in }
import ./helpers/crew { close, Crew }
import ./helpers/forms { sign_in_by_form }
import ./main { play }
import ./people
import ./rounds

test "a newcomer has no deals, and a sign-out clears every tab" with scenarios, test_tabs {
  play(() => {
    (_, tab) = (invited("ann"), open_tab("/"))
    sign_in_by_form(tab, "ann", "a-password")
    expect tab.is_visible("You aren't on any deals yet.")
    open_tab("/").click("Sign out")
    expect tab.is_visible("Sign in")
  })
}

test "open rounds say who has to act, with those that need points first" with scenarios, test_tabs {
  play(() => {
    us = Crew()
    (later, _) = (us.open_deal(), us.answered_deal())
    us.change(later, it => { it.due_on = day("2027-03-09") })
    scenarios.wait(192h)

    (ann, hal) = (us.ann.open_tab("/"), us.hal.open_tab("/"))
    expect ann.is_visible("One deal is waiting for your points.") and not ann.is_visible("New deal")
    expect ann.texts(css(".round-card strong")) == ["$40,000.00", "$36,000.00"]
    expect ann.texts(css(".round-card .badge")) == ["Give your points", "Your points are in"]
    expect ann.texts(css(".due")) == ["Due Mar 9", "Was due Mar 8"]
    expect hal.texts(css(".round-card .badge")) == ["3 of 4 answered", "0 of 4 answered"]
  })
}

test "a member's awards are listed, and added up in each currency" with scenarios, test_tabs {
  play(() => {
    us = Crew()
    ids = [us.answered_deal(), us.open_deal(1_200), us.open_deal(2_400), us.open_deal()]
    us.change(ids[2], it => { it.currency = :eur })
    for id in ids[..3] { us.close(id) }

    tab = us.bo.open_tab("/")
    expect tab.texts(css(".stats dd")) == ["$10,050.00", "From 2 deals", "€600.00", "From 1 deal"]
    expect tab.texts(css("td strong")) == ["€600.00", "$300.00", "$9,750.00"]
    expect tab.is_visible("€2,400.00") and tab.count(css(".round-card")) == 1
    expect us.hal.open_tab("/").count(css(".stats")) == 0
  })
}

test "a member who becomes a head has no award or payment on the deal that they head"
    with scenarios, test_tabs {
  play(() => {
    us = Crew()
    us.close(us.answered_deal())
    signed_in("admin").send(Server.people.set_role(us.ids[0], :head))
    her_own = Terms { ..terms_for(us.ids[1..], 900), lessee: "Auk Air" }
    close(us.ann, us.ann.send(Server.rounds.open(her_own)))

    tab = us.ann.open_tab("/")
    expect tab.texts(css("th"))[3..] == ["Pool", "Your award", "Payment"]
    expect tab.texts(css("tbody td")) == [
      "Auk Air", "2 × A321neo", "Feb 26, 2027", "$900.00", "–", "–",
      "Tern Air", "2 × A321neo", "Feb 26, 2027", "$36,000.00", "$10,200.00", "Waiting",
    ]
    expect tab.texts(css(".stats dd")) == ["$10,200.00", "From 1 deal"]
  })
}
