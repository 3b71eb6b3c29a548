// The two changes that write a run's picks and amounts.
part of state

// Saves a run and its picks, and returns its number.
pub fn State.add_run(edit self, made: Run, taken: Picks) -> Int {
  claim result == (old @runs).size() + 1 and (old self).saved_run(result) is none
  claim identical(self, State { ..old self, runs: @runs, picks: @picks })
  claim @runs.differs_only_at(old @runs, result) and @saved_run(result) == made
  claim every deal_id: Text {
    every number: Int {
      if number == result and taken.get(deal_id) is some(places) {
        (old @picks).row((deal_id, number)) is none and @saved_picks(deal_id, number) == places
      } else {
        identical(@picks.row((deal_id, number)), (old @picks).row((deal_id, number)))
      }
    }
  }

  next = @runs.size() + 1
  @runs.insert(next, Private(payroll_owner, made))
  for id, places in taken {
    invariant every deal_id: Text {
      every number: Int {
        if number == next and not _rest.has(deal_id) and taken.get(deal_id) is some(done) {
          (old @picks).row((deal_id, number)) is none and @saved_picks(deal_id, number) == done
        } else {
          identical(@picks.row((deal_id, number)), (old @picks).row((deal_id, number)))
        }
      }
    }

    @picks.insert((id, next), Private(payroll_owner, places))
  }

  next
}

// Call this before a deal's awards change, so that the runs that pick from it keep their amounts.
pub fn State.keep_awards_for_runs(edit self, id: Text) {
  claim identical(self, State { ..old self, former_awards: @former_awards })
  claim every key: (Text, Int) {
    if key.0 == id and @picks.row(key) is not none and (old @former_awards).row(key) is none {
      identical(@former_awards.row(key), @awards.row(id))
    } else {
      identical(@former_awards.row(key), (old @former_awards).row(key))
    }
  }

  stored = @awards.get(id) else return
  keys = @picks.keys_in(:under(id))
  for done, next in keys {
    invariant every key: (Text, Int) {
      if (any i in 0..done { keys[i] == key }) and (old @former_awards).row(key) is none {
        identical(@former_awards.row(key), some(stored))
      } else {
        identical(@former_awards.row(key), (old @former_awards).row(key))
      }
    }

    if not @former_awards.has(next) { @former_awards.put(next, stored) }
  }
}
