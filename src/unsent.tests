// Leaves each long form part way, by each way out, and comes back to it.
import test_tabs { BrowserTab, css }
import server/scenarios { wait }
import ../share/terms { seats_for, terms_for }
import ./helpers/crew { Crew, give }
import ./helpers/forms { begin_deal, name_for, sign_in_by_form, type_points }
import ./main { play }
import ./people
import ./rounds

type Form = new_deal | edited_deal | new_points | edited_points
type WayOut = link_and_back | links | reload

// Opens the form from the list of deals.
fn go_to(tab: BrowserTab, form: Form) {
  if form is :new_deal { return tab.click("New deal") }
  tab.click(css(".round-card"))
  if form is :edited_deal { tab.click("Edit") }
}

// Uses each kind of control that the form has.
fn fill_in(tab: BrowserTab, form: Form) {
  if form is :new_deal | :edited_deal {
    tab.type("Lessee", "Skua Air")
    tab.type("Currency", "eur")
    tab.type("Answers due", "2027-04-01")
    name_for(tab, "Credit", "Di")
  } else {
    tab.click("Spread evenly")
    tab.type("Slider for Ann", "35")
    tab.type("Your reason", "Half a thought")
  }
}

fn entries(tab: BrowserTab, form: Form) -> List<Text> {
  if form is :new_deal | :edited_deal {
    ["Lessee", "Currency", "Answers due"].map(it => tab.value(it)) + tab.texts(css(".chip"))
  } else {
    ["Points for Ann", "Points for Cy", "Your reason"].map(it => tab.value(it))
  }
}

test "nothing that's been entered is lost, unless the person agrees to that"
    with scenarios, test_tabs {
  (form, way_out) = (each(Form.all), each(WayOut.all))
  play(() => {
    us = Crew()
    id = us.hal.send(Server.rounds.open(terms_for(us.ids[..3])))
    if form is :edited_points { give(us.bo, id, [90, 10]) }
    tab = (if form is :new_deal | :edited_deal { us.hal } else { us.bo }).open_tab("/")
    go_to(tab, form)
    fill_in(tab, form)
    (address, entered) = (tab.address(), entries(tab, form))

    // If the page asks whether to follow a link, a test's tab says no.
    if way_out is :reload { tab.reload() } else { tab.click("Deals") }
    if tab.address() != address {
      if way_out is :links { go_to(tab, form) } else { tab.back() }
    }

    // It always agrees to a reload, and points mustn't have been stored to come back from that.
    if way_out is :reload and form is :new_points | :edited_points {
      expect tab.browser_messages() == ["Leave site?"] and not tab.screen().contains("a thought")
    } else {
      expect entries(tab, form) == entered
    }
  })
}

test "a deal's draft goes when it's canceled, or when the head signs out"
    with scenarios, test_tabs {
  (form, button) = (each(Form.new_deal, Form.edited_deal), each("Cancel", "Sign out"))
  play(() => {
    us = Crew()
    _ = us.hal.send(Server.rounds.open(terms_for(us.ids[..3])))
    tab = us.hal.open_tab("/")
    go_to(tab, form)
    untouched = entries(tab, form)
    fill_in(tab, form)
    tab.set_allowed(:dialogs, true)
    tab.click(button)
    if button == "Sign out" { sign_in_by_form(tab, "Hal", "a-password") }
    tab.click("Deals")
    go_to(tab, form)
    expect entries(tab, form) == untouched
  })
}

test "the next new deal starts blank" with scenarios, test_tabs {
  play(() => {
    tab = Crew().hal.open_tab("/")
    begin_deal(tab)
    name_for(tab, "Credit", "Di")
    tab.click("Open the round")
    tab.click("Deals")
    go_to(tab, :new_deal)
    expect entries(tab, :new_deal) == ["", "usd", ""]
  })
}

test "a member who has sent their points leaves unasked, even if the team then changes"
    with scenarios, test_tabs {
  play(() => {
    us = Crew()
    id = us.open_deal()
    tab = us.bo.open_tab("/deals/{id}")
    type_points(tab, "60", "30", "10")
    tab.click("Send my points")
    if each(false, true) {
      us.change(id, it => { it.team = seats_for(us.ids[..3]) })
    }

    wait(15s)
    tab.click("Deals")
    expect tab.address() == "/"
  })
}

test "someone whose invitation was withdrawn meanwhile can be taken off a draft"
    with scenarios, test_tabs {
  play(() => {
    us = Crew()
    us.hal.send(Server.people.invite("Ed", "ed@example.com", :member))
    tab = us.hal.open_tab("/")
    begin_deal(tab)
    name_for(tab, "Technical", "Cy")
    name_for(tab, "Credit", "Ed")
    tab.click("People")
    tab.click("Change ed@example.com")
    tab.click("Withdraw invitation")
    tab.back()
    tab.click("Open the round")
    expect tab.is_visible("Someone you named has no account.") and tab.count(css(".chip")) == 4

    tab.click(css(".discipline:last-child .chip-remove"))
    tab.click("Open the round")
    expect tab.is_visible("Waiting for Ann, Bo, and Cy.")
  })
}
