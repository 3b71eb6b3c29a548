// Searching the tables.
import test_tabs { BrowserTab, css, open_blank_tab }
import text_search
import server/scenarios
import ../share/terms { Terms, terms_for }
import ./helpers/accounts { signed_in }
import ./helpers/crew { close }
import ./helpers/forms { sign_in_by_form }
import ./helpers/office { Office }
import ./main { play }
import ./pay_runs
import ./people
import ./rounds

// Run 1 has Tern and is paid. Run 2 has Skua and Auk and is canceled. Run 3 has Skua and is
// prepared.
fn office_with_runs() -> Office {
  office = Office()
  office.pat.send(Server.pay_runs.mark_paid(office.make_run(leaving_out: [
    office.skua,
    office.auk,
  ])))
  office.pat.send(Server.pay_runs.cancel(office.make_run(), "Wrong month"))
  _ = office.make_run(leaving_out: [office.auk], pay_date: "2027-03-31")
  office
}

// Each of these is the selector of a table and its search field.
const runs = "section:has(.runs)"
const closed_deals = `section:has(table[aria-label="Closed deals"])`

fn search(tab: BrowserTab, part: Str, text: Str) {
  tab.type(css("{part} input[type=search]"), text)
}

fn links_found(tab: BrowserTab, part: Str, text: Str) -> List<Text> {
  search(tab, part, text)
  tab.texts(css("{part} .row-link")).sorted()
}

test "a run is found by its status, its total or its title" with scenarios, test_tabs {
  play(() => {
    tab = office_with_runs().pat.open_tab("/")
    expect links_found(tab, runs, "prepared") == ["Run 3"]
    expect links_found(tab, runs, "Canceled") == ["Run 2"]
    expect links_found(tab, runs, "Paid") == ["Run 1"]
    expect links_found(tab, runs, "36,000") == ["Run 1"]
    expect links_found(tab, runs, "Run 2").has("Run 2")
  })
}

test "a closed deal is found by its payment" with scenarios, test_tabs {
  play(() => {
    tab = office_with_runs().us.ann.open_tab("/")
    expect links_found(tab, closed_deals, "Waiting") == ["Auk Air"]
    expect links_found(tab, closed_deals, "paid") == ["Skua Air", "Tern Air"]
  })
}

// The text of each of a row's cells. The initials beside a name are a picture.
fn cells_of(tab: BrowserTab, part: Str, place: Int) -> List<Text> {
  row = "{part} tbody tr:nth-child({place + 1})"
  tab.texts(css("{row} td:not(:has(.named)), {row} .name"))
}

// Searches for each cell of each row, whole and by its words, in every table on the screen.
fn expect_all_found(tab: BrowserTab, parts: [Str]) {
  expect tab.count(css("input[type=search]")) == parts.size
  for part in parts {
    rows = tab.texts(css("{part} tbody tr"))
    cells = List.filled_by(rows.size, place => cells_of(tab, part, place))
    expect rows.size >= 3 and cells.all(texts => not texts.is_empty())
    var searched = Set<Text>()
    for cell in cells.flat_map(texts => copy texts) {
      for text in [cell.upper_ascii()] + cell.words().list().map(word => word.lower_ascii()) {
        if searched.has(text) { continue }
        searched.add(text)
        search(tab, part, text)
        found = tab.texts(css("{part} tbody tr"))
        missed = List.filled_by(rows.size, place => place).filter(place => {
          cells[place].any(it => text_search.contains(it, text)) and not found.has(rows[place])
        })

        expect missed.map(place => "{text} in {rows[place]}") == []
      }
    }

    search(tab, part, "")
  }
}

fn open_in(language: Str, name: Str, address: Str) -> BrowserTab {
  tab = open_blank_tab(browser: "{name} at {address}")
  tab.set_language(language)
  tab.visit(address)
  sign_in_by_form(tab, name, "a-password")
  tab
}

test "every table's search finds each row by any text that it shows" with scenarios, test_tabs {
  set_time_limit(5m)
  language = each("en-US", "en-GB", "de-CH")
  play(() => {
    (office, admin) = (office_with_runs(), signed_in("admin"))

    // Ann heads a deal, in which she has no award, and Ed's from Skua is 0.
    admin.send(Server.people.set_role(office.ids[0], :head))
    for _ in 0..2 {
      entered = Terms { ..terms_for(office.ids[1..], 1_234_567.89), currency: :chf }
      close(office.us.ann, office.us.ann.send(Server.rounds.open(entered)))
    }

    admin.send(Server.people.set_disabled(office.ids[3], true))
    admin.send(Server.people.invite("Flo Ng", "flo@example.com", :member))
    checklists = [".choices > :first-child", ".choices > :last-child"]
    expect_all_found(open_in(language, "Pat", "/"), [runs, closed_deals])
    expect_all_found(open_in(language, "Pat", "/runs/new"), checklists)
    expect_all_found(open_in(language, "Ann", "/"), [closed_deals])
    expect_all_found(open_in(language, "Ed", "/"), [closed_deals])
    expect_all_found(open_in(language, "admin", "/people"), ["main"])
  })
}
