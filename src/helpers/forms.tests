// Filling in the page's forms.
import test_tabs { BrowserTab }
import ./accounts { address_of }

pub fn sign_in_by_form(tab: BrowserTab, name: Str, password: Str) {
  tab.type("Email", address_of(name))
  tab.type("Password", password)
  tab.click("Sign in")
}

// Picks someone in one of a deal's team fields.
pub fn name_for(tab: BrowserTab, discipline: Str, name: Str) {
  tab.type(discipline, name)
  tab.click("{name} {address_of(name)}")
}

// Fills in a new deal, which by default has only two of its team. `team` has each one's discipline
// and name.
pub fn begin_deal(
  tab: BrowserTab,
  pool: Str = "40,000.50",
  team: [(Str, Str)] = [("Legal", "Bo"), ("Sales", "Ann")],
) {
  tab.click("New deal")
  tab.type("Lessee", "Tern Air")
  tab.type("Aircraft", "2 × A321neo")
  tab.type("Bonus pool", pool)
  tab.type("Signed on", "2027-02-26")
  tab.type("Answers due", "2027-03-08")
  for (discipline, name) in team { name_for(tab, discipline, name) }
}

// Fills in Bo's points form.
pub fn type_points(tab: BrowserTab, ann: Str, cy: Str, di: Str) {
  tab.type("Points for Ann", ann)
  tab.type("Points for Cy", cy)
  tab.type("Points for Di", di)
  tab.type("Your reason", "Ann won the mandate.")
}

// The labels of a new run's tick boxes.
pub fn deal_box(lessee: Str) -> Text { "{lessee} Air, 2 × A321neo · Signed Feb 26, 2027" }
pub fn person_box(name: Str) -> Text { "{name}, {address_of(name)}" }
