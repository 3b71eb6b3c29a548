// Correcting a pool, through the page.
import test_tabs { BrowserTab, css }
import server/scenarios { becomes_true, wait }
import ./helpers/accounts { invited }
import ./helpers/crew { Crew }
import ./helpers/office { Office, today }
import ./main { play }

fn correct_to(tab: BrowserTab, pool: Str, currency: Str = "USD") {
  if tab.count(css("dialog")) == 0 { tab.click("Correct the pool") }
  tab.type("New pool in {currency}", pool)
  tab.click("Confirm")
}

const a_tenth_on_screen: List<Text> = ["$10,200.00", "$9,750.00", "$8,400.00", "$7,650.00"]
const on_march_2 = "Pool corrected on Mar 2, 2027. It closed with $360,000.00."

test "the head corrects the pool, and they and the team see the new amounts and the line"
    with scenarios, test_tabs {
  play(() => {
    us = Crew()
    address = "/deals/{us.mistyped_deal()}"
    wait(24h)
    (hal, ann) = (us.hal.open_tab(address), us.ann.open_tab(address))
    (cells, pair) = (hal.texts(css(".cell")), hal.texts(css(".pair .name")))
    expect hal.count(css(".corrected")) == 0 and ann.is_visible("$102,000.00")
    correct_to(hal, "36,000")

    expect hal.count(css("dialog")) == 0 and hal.texts(css(".awards strong")) == a_tenth_on_screen
    expect hal.texts(css(".cell")) == cells and hal.texts(css(".pair .name")) == pair
    expect pair == ["Ann", "Bo"] and becomes_true(15s, () => ann.is_visible("$10,200.00"))
    for tab in [copy hal, copy ann] {
      expect tab.is_visible(on_march_2)
      expect tab.texts(css(".banner dd")) == ["$36,000.00", "$9,000.00", "Mar 1, 2027"]
    }

    expect not ann.is_visible("Correct the pool")
    ann.click("Deals")
    expect ann.texts(css("tbody td"))[3..] == ["$36,000.00", "$10,200.00", "Waiting"]

    // The simulated browser takes days of two tabs' live updates for a loop.
    for tab in [hal, ann] { tab.close() }
    wait(72h)
    later = us.hal.open_tab(address)
    correct_to(later, "48000")
    expect later.is_visible("Pool corrected on Mar 5, 2027. It closed with $360,000.00.")
    expect later.is_visible("Total $48,000.00")
  })
}

test "the form says why a pool is refused" with scenarios, test_tabs {
  play(() => {
    us = Crew()
    tab = us.hal.open_tab("/deals/{us.mistyped_deal()}")
    refusals = [
      ("0.99", "Enter a pool from 1 to 1,000,000,000."),
      ("1,000,000,000.01", "Enter a pool from 1 to 1,000,000,000."),
      ("36,000.005", "decimal"),
      ("360,000", "That's the pool that it already has."),
    ]
    for (pool, why) in refusals {
      correct_to(tab, pool)
      expect tab.has_text(css("dialog"), why)
    }

    tab.click("Cancel")
    expect tab.count(css("dialog, .corrected")) == 0 and tab.is_visible("Total $360,000.00")
  })
}

test "only a closed deal has the button, and its line is in its own currency"
    with scenarios, test_tabs {
  play(() => {
    us = Crew()
    id = us.answered_deal()
    us.change(id, it => { it.currency = :eur })
    expect not us.hal.open_tab("/deals/{id}").is_visible("Correct the pool")
    us.close(id)
    tab = us.hal.open_tab("/deals/{id}")
    correct_to(tab, "1,000.01", currency: "EUR")
    expect tab.is_visible("Pool corrected on Mar 1, 2027. It closed with €36,000.00.")
    expect not tab.screen().contains("$")
  })
}

test "a correction from another tab stops this one, until the head has looked again"
    with scenarios, test_tabs {
  play(() => {
    us = Crew()
    id = us.mistyped_deal()
    tab = us.hal.open_tab("/deals/{id}")
    tab.click("Correct the pool")
    us.correct(id, 48_000)
    wait(15s)
    correct_to(tab, "36,000")
    expect us.awards(id).sum() == 48_000_00 and tab.has_text(css("dialog"), "It's now $48,000.00.")
    tab.click("Confirm")
    expect tab.texts(css(".awards strong")) == a_tenth_on_screen
  })
}

test "payroll sees the line, and pays the corrected awards" with scenarios, test_tabs {
  play(() => {
    (us, (pat, _)) = (Crew(), invited("Pat", :payroll))
    id = us.mistyped_deal()
    wait(24h)
    us.correct(id, 36_000)
    tab = pat.open_tab("/")
    expect tab.texts(css(".totals dd")) == ["$36,000.00"] and not tab.screen().contains("360,000")
    tab.visit("/deals/{id}")
    expect tab.is_visible(on_march_2) and not tab.is_visible("Correct the pool")
    tab.visit("/runs/new")
    tab.type("Pay date", today)
    tab.click("Preview")
    tab.click("Confirm the run")
    expect tab.address() == "/runs/1" and tab.texts(css(".run-lines strong")) == a_tenth_on_screen
  })
}

test "payroll previews again after a correction, and the head is then told of the run"
    with scenarios, test_tabs {
  play(() => {
    office = Office()
    (pat, hal) = (office.pat.open_tab("/runs/new"), office.us.hal.open_tab("/deals/{office.tern}"))
    pat.type("Pay date", today)
    pat.click("Preview")
    correct_to(hal, "48,000")
    pat.click("Confirm the run")
    expect pat.has_text(css(".alert"), "A deal's pool has been corrected, so nothing was saved.")
    pat.click("Preview")
    pat.click("Confirm the run")
    expect pat.texts(css(".totals dd")) == ["€6,000.30", "$57,000.00"]

    correct_to(hal, "36,000")
    expect hal.has_text(css("dialog"), "Ask payroll to cancel its run, and then try again.")
    expect hal.is_visible("Total $48,000.00")
  })
}
