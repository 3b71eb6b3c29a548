// The rules about making, paying and canceling a run. picks.stet has those about its awards.
part of state

fn run_rules(before: State, after: State, edit tx: saved_state.Tx) {
  State { runs, picks, .. } = after

  only_payroll = roles.is_payroll(tx.role) or runs.all_changes(before.runs, (_, _, _) => false)
  kept_only_payroll = tx.keeps_rule("only payroll makes, pays or cancels a run", only_payroll)
  proved require kept_only_payroll

  settled_once = runs.all_changes(before.runs, (_, old_row, new_row) => {
    stored = new_row else return false
    (next, stamp) = (inside(stored), Stamp { user_id: tx.user_id, at: tx.now })
    earlier = old_row else return next.status is :prepared and next.made == stamp
    inside(earlier) == Run { ..next, status: :prepared } and match next.status {
      :prepared => false
      :paid(by) => by == stamp and next.is_due(tx.now)
      :canceled(by, _) => by == stamp
    }
  })

  kept_settled_once =
    tx.keeps_rule("a prepared run is only ever paid or canceled, once", settled_once)
  proved require kept_settled_once

  next_and_not_empty = runs.all_changes(before.runs, (number, old_row, _) => {
    old_row is not none
      or (number == before.runs.size() + 1 and picks.count_by(it => it.run, number) > 0)
  })

  kept_next_and_not_empty =
    tx.keeps_rule("a new run has the next number, and isn't empty", next_and_not_empty)
  proved require kept_next_and_not_empty
}

pub spec fn State.saved_run(self, number: Int) -> Run? { inside(try @runs.row(number)) }
