// Searching the tables.
import test_tabs { BrowserTab, css }
import server/scenarios
import ./main { play }
import ./office { Office }
import ./pay_runs

// Run 1 has Tern and is paid. Run 2 has Skua and Auk and is canceled. Run 3 has Skua and is
// prepared.
fn office_with_runs() -> Office {
  firm = Office()
  firm.pat.send(Server.pay_runs.mark_paid(firm.make_run(leaving_out: [firm.skua, firm.auk])))
  firm.pat.send(Server.pay_runs.cancel(firm.make_run(), "Wrong month"))
  _ = firm.make_run(leaving_out: [firm.auk], pay_date: "2027-03-31")
  firm
}

// Each of these is the selector of a table and its search field.
const runs = "section:has(.runs)"
const closed_deals = `section:has(table[aria-label="Closed deals"])`

fn search(tab: BrowserTab, part: Str, text: Str) {
  tab.type(css("{part} input[type=search]"), text)
}

fn links_found(tab: BrowserTab, part: Str, text: Str) -> List<Text> {
  search(tab, part, text)
  tab.texts(css("{part} .row-link")).sorted()
}

test "a run is found by its status, its total or its title" with scenarios, test_tabs {
  play(() => {
    tab = office_with_runs().pat.open_tab("/")
    expect links_found(tab, runs, "prepared") == ["Run 3"]
    expect links_found(tab, runs, "Canceled") == ["Run 2"]
    expect links_found(tab, runs, "Paid") == ["Run 1"]
    expect links_found(tab, runs, "36,000") == ["Run 1"]
    expect links_found(tab, runs, "Run 2").has("Run 2")
  })
}

test "a closed deal is found by its payment" with scenarios, test_tabs {
  play(() => {
    tab = office_with_runs().us.ann.open_tab("/")
    expect links_found(tab, closed_deals, "Waiting") == ["Auk Air"]
    expect links_found(tab, closed_deals, "paid") == ["Skua Air", "Tern Air"]
  })
}
