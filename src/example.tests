// The example in README.md, step by step. Here the admin who heads the deal is Ada.
import test_tabs { BrowserTab, css, open_tab }
import server/scenarios { checkpoint }
import ./helpers/accounts { address_of }
import ./helpers/forms { name_for, sign_in_by_form }
import ./helpers/inbox { mailed_code }
import ./helpers/office { today }
import ./main { play }

// Returns the link in their invitation.
fn invite(tab: BrowserTab, name: Str, role: Str = "member") -> Text {
  since = checkpoint()
  tab.click("Invite someone")
  tab.type("Their name", name)
  tab.type("Their email", address_of(name))
  tab.type("Their role", role)
  tab.click("Invite")
  "/reset#{mailed_code(name, since)}"
}

fn accept(tab: BrowserTab, name: Str, link: Str) {
  tab.click("Sign out")
  tab.visit(link)
  tab.type("Password", "a-password")
  tab.click("Set password")
  tab.click("Sign in with it")
  sign_in_by_form(tab, name, "a-password")
}

fn send_points(tab: BrowserTab, gifts: [(Str, Str)]) {
  tab.click(css(".round-card"))
  for (name, points) in gifts { tab.type("Points for {name}", points) }
  tab.type("Your reason", "They earned it.")
  tab.click("Send my points")
}

test "README.md's example gives the amounts that it says" with scenarios, test_tabs {
  set_time_limit(2m)
  play(() => {
    tab = open_tab("/")
    sign_in_by_form(tab, "admin", "a-password")
    tab.click("People")
    (for_ann, for_bo, _) = (invite(tab, "Ann"), invite(tab, "Bo"), invite(tab, "Cy"))
    for_pat = invite(tab, "Pat", role: "payroll")

    tab.click("Deals")
    tab.click("New deal")
    tab.type("Lessee", "Tern Air")
    tab.type("Aircraft", "A321")
    tab.type("Bonus pool", "900")
    for date in ["Signed on", "Answers due"] { tab.type(date, today) }
    for (discipline, name) in [("Sales", "Ann"), ("Legal", "Bo"), ("Technical", "Cy")] {
      name_for(tab, discipline, name)
    }

    tab.click("Open the round")
    expect tab.is_visible("$300.00")
    deal = tab.address()

    accept(tab, "Ann", for_ann)
    send_points(tab, [("Bo", "80"), ("Cy", "20")])
    accept(tab, "Bo", for_bo)
    send_points(tab, [("Ann", "10"), ("Cy", "90")])

    tab.click("Sign out")
    sign_in_by_form(tab, "admin", "a-password")
    tab.click(css(".round-card"))
    tab.click("Close the round")
    tab.click("Close and award")
    expect tab.texts(css(".awards .name")) == ["Bo", "Cy", "Ann"]
    expect tab.texts(css(".awards strong")) == ["$390.00", "$330.00", "$180.00"]

    accept(tab, "Pat", for_pat)
    tab.click("New run")
    tab.type("Pay date", today)
    tab.click("Preview")
    tab.click("Confirm the run")
    expect tab.texts(css(".run-lines strong")) == ["$180.00", "$390.00", "$330.00"]
    expect tab.texts(css(".totals dd")) == ["$900.00"]
    expect tab.attribute("Download", "href") == "/runs/1/lines.csv"

    tab.click("Mark paid")
    tab.click("It's paid")
    tab.visit(deal)
    expect tab.texts(css(".payment")) == List.filled(3, "Paid on Mar 1, 2027")
  })
}
