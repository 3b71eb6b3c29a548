// Payroll's choices for a new run, which are kept on the device.
import test_tabs { BrowserTab, css }
import server/scenarios
import ./account { sign_in_by_form }
import ./main { play }
import ./office { Office }

fn deal_box(lessee: Str) -> Text { "{lessee} Air, 2 × A321neo · Signed Feb 26, 2027" }
fn person_box(name: Str) -> Text { "{name}, {name.lower_ascii()}@example.com" }

// The first word of each row that isn't ticked, and then the pay date.
fn choices_on(tab: BrowserTab) -> (List<Text>, Text) {
  rows = tab.texts(css(".choices label:has(input[type=checkbox]:not(:checked))"))
  (rows.map(row => Text(row.cut(' ').0)).sorted(), tab.value("Pay date"))
}

fn previewed_totals(tab: BrowserTab) -> List<Text> {
  tab.click("Preview")
  tab.texts(css(".totals dd"))
}

fn start_again_from_home(tab: BrowserTab) {
  tab.click("Payroll")
  tab.click("New run")
}

test "the ticks and the pay date come back by any way, until the run is confirmed"
    with scenarios, test_tabs {
  play(() => {
    tab = Office().pat.open_tab("/runs/new")
    tab.click(deal_box("Tern"))
    tab.click(person_box("Bo"))
    tab.type("Pay date", "2027-03-31")
    expect previewed_totals(tab) == ["€6,000.30", "$3,750.00"]

    tab.click(css(".run-lines tbody tr:first-child a"))
    expect tab.title() == "Auk Air"
    tab.back()
    expect choices_on(tab) == (["Bo", "Tern"], "2027-03-31")
    tab.reload()
    expect choices_on(tab) == (["Bo", "Tern"], "2027-03-31")
    start_again_from_home(tab)
    expect choices_on(tab) == (["Bo", "Tern"], "2027-03-31")

    tab.click("Preview")
    tab.click("Confirm the run")
    expect tab.address() == "/runs/1" and tab.texts(css(".totals dd")) == ["€6,000.30", "$3,750.00"]
    start_again_from_home(tab)
    expect choices_on(tab) == ([], "")
    tab.type("Pay date", "2027-03-31")
    expect previewed_totals(tab) == ["$41,250.00"]
  })
}

test "a deal that closes later starts ticked, and signing out or Cancel ends the choices"
    with scenarios, test_tabs {
  ending = each("Quin signs in", "Pat signs in again", "Cancel")
  play(() => {
    firm = Office()
    tab = firm.pat.open_tab("/runs/new")
    tab.click("Leave out all deals")
    tab.click(deal_box("Skua"))
    tab.click("Payroll")
    fourth = firm.us.open_deal(1_200)
    firm.us.change(fourth, it => { it.lessee = "Gull Air" })
    firm.us.close(fourth)
    tab.click("New run")
    expect choices_on(tab) == (["Auk", "Tern"], "") and tab.is_visible("Deals 2 of 4 in")
    tab.type("Pay date", "2027-03-31")
    expect previewed_totals(tab) == ["$10,200.00"]

    start_again_from_home(tab)
    if ending == "Cancel" {
      tab.click("Cancel")
    } else {
      tab.click("Payroll")
      tab.click("Sign out")
      sign_in_by_form(tab, ending.cut(' ').0, "a-password")
    }

    tab.click("New run")
    expect choices_on(tab) == ([], "") and tab.is_visible("Deals 4 of 4 in")
  })
}
