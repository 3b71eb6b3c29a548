// The rules about the awards that runs take.
part of state

fn pick_rules(before: State, after: State, edit tx: saved_state.Tx) {
  State { awards, picks, former_awards, .. } = after

  picks_last = picks.all_changes(before.picks, (key, old_row, _) => {
    old_row is none and not before.runs.has(key.1)
  })

  kept_picks_last = tx.keeps_rule("a run's awards never change", picks_last)
  proved require kept_picks_last

  amounts_last = awards.all_changes(before.awards, (id, _, _) => {
    if not before.is_closed(id) { return true }
    picks.keys_in(:under(id)).all(key => after.awards_in_run(key) == before.awards_in_run(key))
  })
    and former_awards.all_changes(before.former_awards, (key, _, _) => {
      before.picks.has(key) and after.awards_in_run(key) == before.awards_in_run(key)
    })

  kept_amounts_last = tx.keeps_rule("a run's amounts never change", amounts_last)
  proved require kept_amounts_last

  held_awards_last = awards.all_changes(before.awards, (id, old_row, new_row) => {
    (some(earlier), some(later)) = (old_row, new_row) else return true
    not before.is_closed(id) or every place, cents in inside(later) {
      was = inside(earlier).get(place) else 0
      cents == was or was <= 0 or not before.is_held(id, place)
    }
  })

  kept_held_awards_last =
    tx.keeps_rule("an award doesn't change while a run holds it", held_awards_last)
  proved require kept_held_awards_last

  only_above_zero = picks.all_changes(before.picks, (key, _, new_row) => {
    (some(stored), some(paid)) = (new_row, awards.get(key.0)) else return false
    inside(stored).all(place => (inside(paid).get(place) else 0) > 0)
  })

  kept_only_above_zero = tx.keeps_rule("a run takes only awards that are above 0", only_above_zero)
  proved require kept_only_above_zero

  // This is about all the rows. `pick_invariants` tests it of those that a release starts with.
  if not tx.skips_proof {
    proved require if before.pays_once() { after.pays_once() }
  }
}

fn pick_invariants(before: State, after: State, edit checks: saved_state.Checks) {
  taken_once = after.picks.all_changes(before.picks, (key, _, _) => after.takes_alone(key.0, key.1))
  kept_taken_once = checks.keeps_rule("no award is in two runs that aren't canceled", taken_once)
  proved require kept_taken_once
}

// The awards that a run's picks from one deal refer to.
fn State.awards_in_run(self, key: (Text, Int)) -> List<Int>? {
  if @former_awards.get(key) is some(former) { return copy inside(former) }
  @awards.get(key.0).map(stored => copy inside(stored))
}

// Whether this run has been made, and hasn't been canceled.
fn State.stands(self, number: Int) -> Bool {
  @runs.get(number) is some(stored) and inside(stored).status is not :canceled(_, _)
}

// Whether a run that isn't canceled has this award. None takes an award of 0.
fn State.is_held(self, deal_id: Text, place: Size) -> Bool {
  claim result == any number: Int { @holds(number, deal_id, place) }

  @picks.keys_in(:under(deal_id)).any(key => {
    @stands(key.1) and @picks.get(key) is some(places) and inside(places).has(place)
  })
}

// Whether the run that picks from this deal exists, and no other holds an award that it holds.
fn State.takes_alone(self, deal_id: Text, number: Int) -> Bool {
  claim result == @is_only_holder(deal_id, number)

  own = @picks.get((deal_id, number)) else return true
  if not @stands(number) { return @runs.has(number) }
  @picks.keys_in(:under(deal_id)).all(key => {
    if key.1 == number or not @stands(key.1) { return true }
    other = @picks.get(key) else return true
    not inside(own).any(place => inside(other).has(place))
  })
}

// Whether a run that isn't canceled has the award at this place on a deal.
pub spec fn State.holds(self, number: Int, deal_id: Text, place: Size) -> Bool {
  @saved_picks(deal_id, number)?.has(place) == true
    and @saved_run(number) is some(saved)
    and saved.status is not :canceled(_, _)
}

spec fn State.is_only_holder(self, deal_id: Text, number: Int) -> Bool {
  (@picks.row((deal_id, number)) is none or @runs.row(number) is not none) and every other: Int {
    every place: Size {
      if @holds(number, deal_id, place) and @holds(other, deal_id, place) { number == other }
    }
  }
}

// No award is held twice, and none is picked for a run that has yet to be made.
pub spec fn State.pays_once(self) -> Bool {
  every deal_id: Text {
    every number: Int { @is_only_holder(deal_id, number) }
  }
}

// Whether this is an award above 0 that no run holds.
pub spec fn State.is_waiting(self, deal_id: Text, place: Size) -> Bool {
  (@saved_cents(deal_id, place) else 0) > 0
    and every number: Int { not @holds(number, deal_id, place) }
}

pub proof fn new_state_pays_once() { claim State {}.pays_once() }

pub spec fn State.saved_picks(self, deal_id: Text, number: Int) -> Places? {
  inside(try @picks.row((deal_id, number)))
}

pub spec fn State.saved_awards_in_run(self, deal_id: Text, number: Int) -> List<Int>? {
  if @former_awards.row((deal_id, number)) is some(former) { return inside(former) }
  @saved_awards(deal_id)
}
