// Payroll's choices for a new run, which are kept on the device.
import test_tabs { BrowserTab, css, open_tab }
import server/scenarios { wait }
import ./helpers/accounts { signed_in }
import ./helpers/forms { deal_box, person_box, sign_in_by_form }
import ./helpers/office { confirming, Office }
import ./main { play }
import ./pay_runs
import ./people
import ./waiting { Choice }

// The first word of each row that isn't ticked, and then the pay date.
fn choices_on(tab: BrowserTab) -> (List<Text>, Text) {
  rows = tab.texts(css(".choices label:has(input[type=checkbox]:not(:checked))"))
  (rows.map(row => Text(row.cut(' ').0)).sorted(), tab.value("Pay date"))
}

fn previewed_totals(tab: BrowserTab) -> List<Text> {
  tab.click("Preview")
  tab.texts(css(".totals dd"))
}

fn start_again_from_home(tab: BrowserTab) {
  tab.click("Payroll")
  tab.click("New run")
}

test "the ticks and the pay date come back by any way, until the run is confirmed"
    with scenarios, test_tabs {
  play(() => {
    tab = Office().pat.open_tab("/runs/new")
    tab.click(deal_box("Tern"))
    tab.click(person_box("Bo"))
    tab.type("Pay date", "2027-03-31")
    expect previewed_totals(tab) == ["€6,000.30", "$3,750.00"]

    tab.click(css(".run-lines tbody tr:first-child a"))
    expect tab.title() == "Auk Air"
    tab.back()
    expect choices_on(tab) == (["Bo", "Tern"], "2027-03-31")
    tab.reload()
    expect choices_on(tab) == (["Bo", "Tern"], "2027-03-31")
    start_again_from_home(tab)
    expect choices_on(tab) == (["Bo", "Tern"], "2027-03-31")

    tab.click("Preview")
    tab.click("Confirm the run")
    expect tab.address() == "/runs/1" and tab.texts(css(".totals dd")) == ["€6,000.30", "$3,750.00"]
    start_again_from_home(tab)
    expect choices_on(tab) == ([], "")
    tab.type("Pay date", "2027-03-31")
    expect previewed_totals(tab) == ["$41,250.00"]
  })
}

test "a deal that closes later starts ticked, and signing out or Cancel ends the choices"
    with scenarios, test_tabs {
  ending = each("Quin signs in", "Pat signs in again", "Cancel")
  play(() => {
    office = Office()
    tab = office.pat.open_tab("/runs/new")
    tab.click("Leave out all deals")
    tab.click(deal_box("Skua"))
    tab.click("Payroll")
    fourth = office.us.open_deal(1_200)
    office.us.change(fourth, it => { it.lessee = "Gull Air" })
    office.us.close(fourth)
    tab.click("New run")
    expect choices_on(tab) == (["Auk", "Tern"], "") and tab.is_visible("Deals 2 of 4 in")
    tab.type("Pay date", "2027-03-31")
    expect previewed_totals(tab) == ["$10,200.00"]

    start_again_from_home(tab)
    if ending == "Cancel" {
      tab.click("Cancel")
    } else {
      tab.click("Payroll")
      tab.click("Sign out")
      sign_in_by_form(tab, ending.cut(' ').0, "a-password")
    }

    tab.click("New run")
    expect choices_on(tab) == ([], "") and tab.is_visible("Deals 4 of 4 in")
  })
}

test "two tabs share the choices, but a preview is confirmed as it was shown"
    with scenarios, test_tabs {
  play(() => {
    pat = Office().pat
    (first, second) = (pat.open_tab("/runs/new"), pat.open_tab("/runs/new"))
    first.click(deal_box("Tern"))
    second.click(person_box("Bo"))
    first.type("Pay date", "2027-03-31")
    first.click("Preview")
    expect choices_on(second) == (["Bo", "Tern"], "2027-03-31")
    expect choices_on(pat.open_tab("/runs/new", browser: "phone")) == ([], "")

    second.click(deal_box("Auk"))
    second.type("Pay date", "2027-04-30")
    first.click("Confirm the run")
    expect first.is_visible("Pay date Mar 31, 2027")
    expect first.texts(css(".totals dd")) == ["€6,000.30", "$3,750.00"]
  })
}

test "the choices outlast a session that expires, but aren't the next person's"
    with scenarios, test_tabs {
  play(() => {
    (office, tab) = (Office(), open_tab("/runs/new"))
    sign_in_by_form(tab, "Pat", "a-password")
    tab.click(deal_box("Tern"))
    tab.type("Pay date", "2027-04-30")
    expect tab.stored_keys(:device).map(key => tab.stored(:device, key) else "")
      == [`{"deals":{"` + office.tern + `":false},"people":{},"pay_date":"2027-04-30"}`]
    tab.close()

    wait(744h)
    later = open_tab("/runs/new")
    sign_in_by_form(later, "Quin", "a-password")
    expect choices_on(later) == ([], "")
    later.click("Sign out")
    sign_in_by_form(later, "Pat", "a-password")
    later.click("New run")
    expect choices_on(later) == (["Tern"], "2027-04-30")
    later.click("Sign out")
    expect later.stored_keys(:device).is_empty()
  })
}

test "leaving all out keeps the choice for a deal that another run has for now"
    with scenarios, test_tabs {
  play(() => {
    office = Office()
    tab = office.pat.open_tab("/runs/new")
    tab.click(deal_box("Tern"))
    number = office.make_run(leaving_out: [office.skua, office.auk])
    wait(5s)
    tab.click("Leave out all deals")
    office.quin.send(Server.pay_runs.cancel(number, "Too soon"))
    wait(5s)
    expect choices_on(tab) == (["Auk", "Skua", "Tern"], "")
  })
}

// ## Any steps, against a plain model

// Di's only award is from Tern, so both leave the lists while a run has that deal.
table Row | label: Str | is_deal: Bool {
  auk     | "Auk"      | true
  bo      | "Bo"       | false
  di      | "Di"       | false
  tern    | "Tern"     | true
}

type Step =
  | click(Row)
  | leave_all_out(are_deals: Bool)
  | start_over(are_deals: Bool)
  | enter_date(is_blank: Bool)
  | preview_and_follow_link
  | go_home
  | reload
  | change_tabs
  | lose_session
  | take_or_return_tern
  | disable_or_enable_di
  | confirm
  | cancel
  | sign_out

data Model {
  changed: Map<Text, Bool> = Map(),
  pay_date: Text = "",
  run_with_tern: Int? = none,
  is_di_disabled: Bool = false,
}

const lessees: List<Text> = ["Auk", "Skua", "Tern"]

fn Model.listed(self) -> List<Text> {
  everything = (lessees + ["Ann", "Bo", "Cy", "Di", "Ed"]).sorted()
  everything.filter(name => @run_with_tern is none or name is not "Tern" | "Di")
}

fn Model.is_in(self, name: Str) -> Bool {
  @changed.get(name) else (name != "Di" or not @is_di_disabled)
}

fn Model.forget(edit self) { (@changed, @pay_date) = (Map(), "") }

fn take_step(edit model: Model, office: Office, edit tab: BrowserTab, step: Step) {
  match step {
    :click(row) => if model.listed().has(row.label) {
      tab.click(if row.is_deal { deal_box(row.label) } else { person_box(row.label) })
      model.changed[row.label] = not model.is_in(row.label)
    }
    :leave_all_out(are_deals) => {
      tab.click(if are_deals { "Leave out all deals" } else { "Leave out all people" })
      for name in model.listed() {
        if lessees.has(name) == are_deals { model.changed[name] = false }
      }
    }
    :start_over(are_deals) => {
      tab.click(if are_deals { "Start deals over" } else { "Start people over" })
      model.changed.retain((name, _) => lessees.has(name) != are_deals)
    }
    :enter_date(is_blank) => {
      model.pay_date = if is_blank { "" } else { "2027-03-31" }
      tab.type("Pay date", model.pay_date)
    }
    :preview_and_follow_link => if previewed_totals(tab).size > 0 {
      tab.click(css(".run-lines tbody tr:first-child li:first-child a"))
      tab.back()
    }
    :go_home => start_again_from_home(tab)
    :reload => tab.reload()
    :change_tabs => {
      tab.close()
      tab = open_tab("/runs/new")
    }
    :lose_session => {
      admin = signed_in("admin")
      for is_disabled in [true, false] {
        admin.send(Server.people.set_disabled(office.pat_id, is_disabled))
      }

      tab.reload()
      sign_in_by_form(tab, "Pat", "a-password")
    }
    :take_or_return_tern => if model.run_with_tern.take() is some(number) {
      office.quin.send(Server.pay_runs.cancel(number, "Too soon"))
    } else {
      choice = Choice { deal_ids: Set.of([office.tern]), person_ids: Set.of(office.ids) }
      seen = office.quin.send(Server.waiting.preview(choice))
      model.run_with_tern = office.quin.send(confirming(seen))
    }
    :disable_or_enable_di => {
      model.is_di_disabled = not model.is_di_disabled
      office.us.hal.send(Server.people.set_disabled(office.ids[3], model.is_di_disabled))
    }
    :confirm => if previewed_totals(tab).size > 0 {
      tab.click("Confirm the run")
      model.forget()

      // This puts its awards back in the lists.
      number = office.quin.send(Server.pay_runs.list())[0].heading.number
      office.quin.send(Server.pay_runs.cancel(number, "Too soon"))
      start_again_from_home(tab)
    }
    :cancel => {
      tab.click("Cancel")
      model.forget()
      tab.click("New run")
    }
    :sign_out => {
      tab.click("Sign out")
      model.forget()
      sign_in_by_form(tab, "Pat", "a-password")
      tab.click("New run")
    }
  }
}

test "only confirming, Cancel, Start over and signing out undo a choice" (steps: [Step; 16])
    with scenarios, test_tabs {
  set_time_limit(3m)
  play(() => {
    office = Office()
    var tab = open_tab("/runs/new"), model = Model {}
    sign_in_by_form(tab, "Pat", "a-password")
    for step in steps {
      take_step(edit model, office, edit tab, step)
      wait(3s)
      expect choices_on(tab)
        == (model.listed().filter(name => not model.is_in(name)), model.pay_date)
    }
  })
}
