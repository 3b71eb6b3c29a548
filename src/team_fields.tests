// A deal's team fields, with names that are typed but not picked.
import test_tabs { BrowserTab, css }
import server/scenarios { checkpoint }
import ./crew { Crew }
import ./deal_page
import ./deals
import ./main { play }
import ./notices { mailed }
import ./people { invited }
import ./rounds { name_for }

// The labels of the fields that ask for their name to be picked.
fn refused_fields(tab: BrowserTab) -> List<Text> {
  ["Sales", "Legal", "Technical", "Credit"].map(label => Text(label)).filter(label => {
    tab.has_text(css(".discipline", showing: label), "Pick this name from the list, or clear it.")
  })
}

fn start_deal(tab: BrowserTab) {
  tab.click("New deal")
  tab.type("Lessee", "Tern Air")
  tab.type("Aircraft", "A321")
  tab.type("Bonus pool", "36,000")
  tab.type("Signed on", "2027-02-26")
  tab.type("Answers due", "2027-03-08")
  for name in ["Ann", "Bo", "Cy"] { name_for(tab, "Sales", name) }
}

test "no round opens until the names that were typed have been picked" with scenarios, test_tabs {
  play(() => {
    (us, _) = (Crew(), invited("Ed"))
    (tab, since) = (us.hal.open_tab("/"), checkpoint())
    start_deal(tab)
    tab.type("Legal", "Di")
    tab.press("tab")
    tab.type("Technical", "Ed")
    tab.click("Lessee")
    tab.click("Open the round")
    expect us.hal.send(Server.deals.list()).is_empty() and mailed(since).is_empty()
    expect refused_fields(tab) == ["Legal", "Technical"]

    name_for(tab, "Legal", "Di")
    name_for(tab, "Technical", "Ed")
    tab.click("Open the round")
    expect tab.is_visible("Each of 5 slices") and tab.is_visible("$7,200.00")
  })
}

test "an edit isn't saved while a team field has anything but spaces" with scenarios, test_tabs {
  play(() => {
    us = Crew()
    id = us.open_deal(36_000)
    tab = us.hal.open_tab("/deals/{id}/edit")
    tab.type("Bonus pool", "40,000")
    tab.type("Credit", "Zed")
    tab.click("Save")
    expect us.hal.send(Server.deal_page.get(id)).terms.pool == 36_000
    expect refused_fields(tab) == ["Credit"] and tab.value("Bonus pool") == "40,000"

    tab.type("Credit", "  ")
    tab.click("Save")
    expect tab.is_visible("Each of 4 slices") and tab.is_visible("$10,000.00")
  })
}
