// What payroll has chosen for a new run. It's kept on the device, so it has no names or amounts.
import json { Json }
import storage
import time

// The boxes that have been changed, by the id of a deal or a person.
pub type Ticks = Map<Text, Bool>

pub data RunChoices { deals: Ticks = Map(), people: Ticks = Map(), pay_date: time.Date? = none }
pub RunChoices is Json

// An account's own storage is erased when its session expires, which would undo the choices unseen.
// So they're in the device's, under the account's id, and signing out has to call `forget`.
pub helper kept_for(account_id: Text) {
  live slot = storage.slot(key_for(account_id), RunChoices {}, area: :device)
  pub live value = @slot.value

  pub fn tick_deals(changed: Ticks) { @slot.change(it => apply(edit it.deals, changed)) }
  pub fn tick_people(changed: Ticks) { @slot.change(it => apply(edit it.people, changed)) }
  pub fn start_deals_over() { @slot.change(it => it.deals.clear()) }
  pub fn start_people_over() { @slot.change(it => it.people.clear()) }
  pub fn set_pay_date(date: time.Date?) {
    @slot.change(it => { it.pay_date = date })
  }
}

fn apply(edit ticks: Ticks, changed: Ticks) {
  // Every other box stays as it was, even one that's off the list while a run has its awards.
  claim every id: Text {
    ticks.get(id) == if changed.has(id) { changed.get(id) } else { (old ticks).get(id) }
  }

  for id, is_in in changed { ticks[id] = is_in }
}

pub fn forget(account_id: Str) { _ = Storage.set(:device, key_for(account_id), none) }

fn key_for(account_id: Str) -> Text { "run-choices/{account_id}" }
