// Pay runs, through the page.
import test_tabs { BrowserTab, css }
import server/scenarios { becomes_true, TestClient, wait }
import ../share/terms { terms_for }
import ./helpers/accounts { invited, signed_in }
import ./helpers/crew { close }
import ./helpers/crowd { Crowd, long_name }
import ./helpers/forms { deal_box, person_box }
import ./helpers/office { confirming, Office, own_payment, today }
import ./main { play }
import ./pay_runs
import ./people
import ./rounds

// Each line's name and amount.
fn lines_on(tab: BrowserTab) -> List<Text> {
  (names, amounts) = (tab.texts(css(".run-lines .name")), tab.texts(css(".run-lines strong")))
  List.filled_by(names.size, i => "{names[i]} {amounts[i]}")
}

const all_seven_on_screen: List<Text> = [
  "Ann €2,000.10", "Ann $13,950.00", "Bo $15,000.00", "Cy €2,000.10", "Cy $8,400.00",
  "Di $7,650.00", "Ed €2,000.10",
]

test "payroll's home screen says so when there are no awards and no runs"
    with scenarios, test_tabs {
  play(() => {
    tab = invited("Pat", :payroll).0.open_tab("/")
    expect tab.is_visible("Nothing is waiting.") and tab.is_visible("There are no runs yet.")
    expect not tab.is_visible("New run")
  })
}

test "payroll's home screen has the waiting awards, and the runs with the newest first"
    with scenarios, test_tabs {
  play(() => {
    office = Office()
    tab = office.quin.open_tab("/")
    expect lines_on(tab) == all_seven_on_screen
      and tab.texts(css(".totals dd")) == ["€6,000.30", "$45,000.00"]

    office.pat.send(Server.pay_runs.cancel(office.make_run(), "Wrong month"))
    _ = office.make_run(leaving_out: [office.auk, office.ids[3]], pay_date: "2027-03-31")
    expect becomes_true(5s, () => lines_on(tab).size == 4 and tab.is_visible("Run 2"))
    expect tab.texts(css(".totals dd")) == ["€6,000.30", "$7,650.00"]
    expect tab.texts(css(".runs td")) == [
      "Run 2", "Mar 31, 2027", "Pat", "$37,350.00", "Prepared",
      "Run 1", "Mar 1, 2027", "Pat", "€6,000.30 and $45,000.00", "Canceled",
    ]
  })
}

test "a run is canceled with a reason, and can then only be read" with scenarios, test_tabs {
  play(() => {
    office = Office()
    tab = office.quin.open_tab("/runs/{office.make_run()}")
    expect tab.attribute("Download", "href") == "/runs/1/lines.csv"
    tab.click("Cancel this run")
    tab.type("Reason", "  ")
    tab.click("Cancel the run")
    expect tab.is_visible("Give a reason, in up to 500 characters.")
    tab.type("Reason", "Wrong month")
    tab.click("Cancel the run")

    expect becomes_true(5s, () => tab.is_visible("Canceled"))
      and lines_on(tab) == all_seven_on_screen
    history = tab.texts(css(".history p"))
    expect history[0].starts_with("Made by Pat on Mar 1, 2027, 9:00")
    expect history[1].starts_with("Canceled by Quin on Mar 1, 2027, 9:00")
    expect history[2] == "“Wrong month”"
    expect not ["Download", "Mark paid", "Cancel this run"].any(label => tab.is_visible(label))
    expect office.us.ann.open_tab("/deals/{office.tern}").texts(css(".payment")) == ["Waiting"]
  })
}

test "marking a run paid asks first, and a screen from before can't then cancel it"
    with scenarios, test_tabs {
  play(() => {
    office = Office()
    address = "/runs/{office.make_run()}"
    (pat, quin) = (office.pat.open_tab(address), office.quin.open_tab(address))
    quin.click("Cancel this run")
    quin.type("Reason", "Wrong month")
    pat.click("Mark paid")
    pat.click("Cancel")
    expect own_payment(office.us.di, office.tern) is :to_be_paid(_)

    wait(1h)
    pat.click("Mark paid")
    pat.click("It's paid")
    expect pat.texts(css(".history p"))[1].starts_with("Marked paid by Pat on Mar 1, 2027, 10:00")
    expect pat.is_visible("Download") and not pat.is_visible("Cancel this run")
    quin.click("Cancel the run")
    expect quin.screen().contains("This run has already been paid, and that's final.")
    expect own_payment(office.us.di, office.tern) is :paid(_)
  })
}

// ## Making a run

fn start_run(payer: TestClient) -> BrowserTab {
  tab = payer.open_tab("/")
  tab.click("New run")
  tab.type("Pay date", today)
  tab
}

test "payroll previews a run of everything, and confirms it" with scenarios, test_tabs {
  play(() => {
    office = Office()
    tab = start_run(office.pat)
    tab.click("Preview")
    expect lines_on(tab) == all_seven_on_screen
      and office.pat.send(Server.pay_runs.list()).is_empty()
    tab.click("Confirm the run")
    expect tab.address() == "/runs/1" and tab.is_visible("Pay date Mar 1, 2027")
    expect lines_on(tab) == all_seven_on_screen
      and tab.texts(css(".totals dd")) == ["€6,000.30", "$45,000.00"]
    expect tab.texts(css(".run-lines tbody tr:nth-child(2) li"))
      == ["$10,200.00 from Tern Air", "$3,750.00 from Skua Air"]

    tab.visit("/runs/new")
    tab.type("Pay date", today)
    tab.click("Preview")
    expect tab.is_visible("A run needs at least one waiting award.")
  })
}

test "someone who is disabled is marked and starts left out, and can be put in"
    with scenarios, test_tabs {
  play(() => {
    office = Office()
    for id in [office.ids[3], office.ida_id] {
      signed_in("admin").send(Server.people.set_disabled(id, true))
    }

    expect office.pat.open_tab("/").has_text(css(".run-lines tbody tr:nth-child(6)"), "Disabled")
    first = start_run(office.pat)
    expect not first.is_checked(person_box("Di"))
      and first.texts(css("label", showing: "Disabled")) == ["Di Disabled di@example.com"]
    first.click(deal_box("Auk"))
    first.click("Preview")
    first.click("Back")
    expect first.is_visible("Deals 2 of 3 in") and first.is_visible("People 4 of 5 in")
    first.click("Preview")
    first.click("Confirm the run")
    expect lines_on(first) == ["Ann $13,950.00", "Bo $15,000.00", "Cy $8,400.00"]
    expect first.texts(css(".totals dd")) == ["$37,350.00"]

    second = start_run(office.pat)
    second.click(person_box("Di"))
    second.click("Preview")
    second.click("Confirm the run")
    expect second.address() == "/runs/2"
    expect lines_on(second) == ["Ann €2,000.10", "Cy €2,000.10", "Di $7,650.00", "Ed €2,000.10"]
  })
}

test "one deal is picked by leaving all out first" with scenarios, test_tabs {
  play(() => {
    tab = start_run(Office().pat)
    for label in [
      "Leave out all people",
      "Start people over",
      "Leave out all deals",
      deal_box("Auk"),
    ] {
      tab.click(label)
    }

    tab.click("Preview")
    expect lines_on(tab) == ["Ann €2,000.10", "Cy €2,000.10", "Ed €2,000.10"]
  })
}

test "a preview that's out of date is refused, and a deal that closes after one stays out"
    with scenarios, test_tabs {
  play(() => {
    office = Office()
    tab = start_run(office.pat)
    tab.click("Preview")
    _ = office.quin.send(confirming(office.preview(leaving_out: [office.skua, office.auk])))
    wait(5s)
    expect lines_on(tab) == all_seven_on_screen
    tab.click("Confirm the run")
    expect tab.has_text(css(".alert"), "Another run has taken some of these awards")
    expect tab.is_visible("Deals 2 of 2 in")

    tab.click("Preview")
    office.us.close(office.us.open_deal(1_200))
    wait(5s)
    tab.set_network(:lost_reply(1))
    tab.click("Confirm the run")
    expect becomes_true(15s, () => tab.address() == "/runs/2")
    expect tab.texts(css(".totals dd")) == ["€6,000.30", "$9,000.00"]
    tab.click("Payroll")
    expect tab.texts(css(".totals dd")) == ["$1,200.00"]
  })
}

test "a line with many deals says how many" with scenarios, test_tabs {
  play(() => {
    office = Office()
    for _ in 0..2 { office.us.close(office.us.open_deal()) }
    tab = office.pat.open_tab("/")
    expect tab.has_text(css(".run-lines tbody tr:nth-child(2)"), "4 deals")
    expect tab.count(css(".run-lines tbody tr:nth-child(2) li")) == 4
  })
}

test "the home screen shows the first ten waiting lines, and a preview shows all twelve"
    with scenarios, test_tabs {
  play(() => {
    Crowd { hal, ids, .. } = Crowd(size: 12)
    (pat, _) = invited("Pat", :payroll)
    close(hal, hal.send(Server.rounds.open(terms_for(ids.reversed(), 13_200))))

    by_name = List.filled_by(12, place => "{long_name(place)} $1,100.00")
    home = pat.open_tab("/")
    expect lines_on(home) == by_name[..10] and home.texts(css(".totals dd")) == ["$13,200.00"]
    tab = start_run(pat)
    tab.click("Preview")
    expect lines_on(tab) == by_name
  })
}

test "a run that doesn't exist says so, and a member can't open a new one"
    with scenarios, test_tabs {
  play(() => {
    (pat, bo) = (invited("Pat", :payroll).0, invited("Bo").0)
    expect pat.open_tab("/runs/99").is_visible("There's no run with that number.")
    expect bo.open_tab("/runs/new").is_visible("Only payroll can do that.")
  })
}
