// Leaves each long form part way, by each way out, and comes back to it.
import test_tabs { BrowserTab, css }
import server/scenarios
import ../share/terms { terms_for }
import ./crew { Crew, give }
import ./main { play }
import ./rounds { name_for }

type Form = new_deal | edited_deal | new_points | edited_points
type WayOut = link_and_back | links | reload

// Opens the form from the list of deals.
fn go_to(tab: BrowserTab, form: Form) {
  if form is :new_deal { return tab.click("New deal") }
  tab.click(css(".round-card"))
  if form is :edited_deal { tab.click("Edit") }
}

// Uses each kind of control that the form has.
fn fill_in(tab: BrowserTab, form: Form) {
  if form is :new_deal | :edited_deal {
    tab.type("Lessee", "Skua Air")
    tab.type("Currency", "eur")
    tab.type("Answers due", "2027-04-01")
    name_for(tab, "Credit", "Di")
  } else {
    tab.click("Spread evenly")
    tab.type("Slider for Ann", "35")
    tab.type("Your reason", "Half a thought")
  }
}

fn entries(tab: BrowserTab, form: Form) -> List<Text> {
  if form is :new_deal | :edited_deal {
    ["Lessee", "Currency", "Answers due"].map(it => tab.value(it)) + tab.texts(css(".chip"))
  } else {
    ["Points for Ann", "Points for Cy", "Your reason"].map(it => tab.value(it))
  }
}

test "nothing that's been entered is lost, unless the person agrees to that"
    with scenarios, test_tabs {
  (form, way_out) = (each(Form.all), each(WayOut.all))
  play(() => {
    us = Crew()
    id = us.hal.send(Server.rounds.open(terms_for(us.ids[..3])))
    if form is :edited_points { give(us.bo, id, [90, 10]) }
    tab = (if form is :new_deal | :edited_deal { us.hal } else { us.bo }).open_tab("/")
    go_to(tab, form)
    fill_in(tab, form)
    (address, entered) = (tab.address(), entries(tab, form))

    // If the page asks whether to leave, a test's tab says no.
    if way_out is :reload { tab.reload() } else { tab.click("Deals") }
    if tab.address() != address {
      if way_out is :links { go_to(tab, form) } else { tab.back() }
    }

    expect entries(tab, form) == entered
  })
}
