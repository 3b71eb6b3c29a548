// A deal's team fields, with names that are typed but not picked.
import random
import test_tabs { BrowserTab, css, role }
import server/scenarios { checkpoint, wait }
import ../share/terms { Discipline }
import ./deal_page
import ./deals
import ./helpers/accounts { invited }
import ./helpers/crew { Crew }
import ./helpers/forms { begin_deal, name_for }
import ./helpers/inbox { mailed }
import ./main { play }

fn labels() -> List<Text> { Discipline.all.map(it => Text(it.label)) }

// The labels of the fields that ask for their name to be picked.
fn refused_fields(tab: BrowserTab) -> List<Text> {
  labels().filter(label => {
    tab.has_text(css(".discipline", showing: label), "Pick this name from the list, or clear it.")
  })
}

const three_in_sales: [(Str, Str)] = [("Sales", "Ann"), ("Sales", "Bo"), ("Sales", "Cy")]

test "no round opens until the names that were typed have been picked" with scenarios, test_tabs {
  play(() => {
    (us, _) = (Crew(), invited("Ed"))
    (tab, since) = (us.hal.open_tab("/"), checkpoint())
    begin_deal(tab, pool: "36,000", team: three_in_sales)
    tab.type("Legal", "Di")
    tab.press("tab")
    tab.type("Technical", "Ed")
    tab.click("Lessee")
    tab.click("Open the round")
    expect us.hal.send(Server.deals.list()).is_empty() and mailed(since).is_empty()
    expect refused_fields(tab) == ["Legal", "Technical"]

    name_for(tab, "Legal", "Di")
    name_for(tab, "Technical", "Ed")
    tab.click("Open the round")
    expect tab.is_visible("Each of 5 slices") and tab.is_visible("$7,200.00")
  })
}

test "an edit isn't saved while a team field has anything but spaces" with scenarios, test_tabs {
  play(() => {
    us = Crew()
    id = us.open_deal(36_000)
    tab = us.hal.open_tab("/deals/{id}/edit")
    tab.type("Bonus pool", "40,000")
    tab.type("Credit", "Zed")
    tab.click("Save")
    expect us.hal.send(Server.deal_page.get(id)).terms.pool == 36_000
    expect refused_fields(tab) == ["Credit"] and tab.value("Bonus pool") == "40,000"

    tab.type("Credit", "  ")
    tab.click("Save")
    expect tab.is_visible("Each of 4 slices") and tab.is_visible("$10,000.00")
  })
}

test "a save that's refused for a name doesn't use up the warning of someone else's change"
    with scenarios, test_tabs {
  play(() => {
    us = Crew()
    id = us.open_deal(36_000)
    tab = us.hal.open_tab("/deals/{id}/edit")
    tab.type("Aircraft", "A350")
    tab.type("Credit", "Zed")
    us.change(id, it => { it.pool = 500 })
    wait(15s)
    tab.click("Save")
    tab.type("Credit", "")
    tab.click("Save")
    expect tab.screen().contains("this has changed since you opened it")
    tab.click("Save")
    saved = us.hal.send(Server.deal_page.get(id)).terms
    expect saved.pool == 500 and saved.aircraft == "A350"
  })
}

// ## Any use of the fields

table Typed    | text: Str {
  whole_name   | "Di"
  part_of_name | "e"
  stranger     | "Zed"
  spaces       | "  "
  nothing      | ""
}

type Key = enter | tab | escape | backspace | down

type Step =
  | type_in(Discipline, Typed)
  | paste_in(Discipline, Typed)
  | press(Discipline, Key)
  | pick_first(Discipline)
  | reload
  | leave_and_come_back
  | discard_draft
  | save

fn draw_step(edit rng: random.Rng) -> Step {
  (field, typed) = (Discipline.all[rng.below(4)], Typed.all[rng.below(Typed.all.size)])
  match rng.below(10) {
    0..=2 => :type_in(field, typed)
    3 => :paste_in(field, typed)
    4 => :press(field, Key.all[rng.below(Key.all.size)])
    5 => :pick_first(field)
    6 => :reload
    7 => :leave_and_come_back
    8 => :discard_draft
    else => :save
  }
}

fn take_step(tab: BrowserTab, step: Step) {
  match step {
    :type_in(field, typed) => tab.type(field.label, typed.text)
    :paste_in(field, typed) => tab.paste(field.label, typed.text)
    :press(field, key) => tab.press_in(field.label, key.name)
    :pick_first(field) => {
      tab.press_in(field.label, "down")
      tab.press("enter")
    }
    :reload => tab.reload()
    :leave_and_come_back => {
      tab.click("People")
      tab.back()
    }
    :discard_draft => for label in ["Discard", "Discard them all"] {
      if tab.is_visible(role(:button, label)) { tab.click(label) }
    }
    :save => tab.press_in("Lessee", "enter")
  }
}

// Takes a step, and checks it against what the form showed. Returns whether the deal was saved.
fn check_step(tab: BrowserTab, step: Step) -> Bool {
  (form, picked) = (tab.address(), tab.texts(css(".chip")).map(chip => Text(chip.cut(' ').0)))
  typed = labels().map(label => tab.value(label))
  unpicked = labels().filter(label => not tab.value(label).is_blank())
  take_step(tab, step)
  if tab.address() != form {
    expect unpicked.is_empty() and tab.texts(css(".reasons .name")) == picked
    return true
  }

  if step is :save {
    expect not unpicked.is_empty() or picked.size < 3
    expect refused_fields(tab) == unpicked and labels().map(label => tab.value(label)) == typed
    expect tab.count(css(".chip")) == picked.size
  }

  false
}

// The list of names needs Chromium, which is slow to start. So each scene draws many sittings.
test "a deal is saved with just the names that its team fields show, or not at all"
    with scenarios, test_tabs {
  set_time_limit(5m)
  is_edit = each(false, true)
  play(() => {
    (us, _) = (Crew(), invited("Ed"))
    (tab, id) = (us.hal.open_tab("/"), us.open_deal())
    var rng = random.new(u64(Int(is_edit)))
    for _ in 0..15 {
      if is_edit { tab.visit("/deals/{id}/edit") } else { begin_deal(tab, team: three_in_sales) }
      steps = List.filled_by(5, _ => draw_step(edit rng)) + [Step.save]
      if not steps.any(step => check_step(tab, step)) { tab.click("Cancel") }
      tab.click("Deals")
    }
  })
}
