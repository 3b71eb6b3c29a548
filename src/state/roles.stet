// The rules about roles.
part of state

fn role_rules(before: State, after: State, edit tx: saved_state.Tx) {
  State { deals, .. } = after

  // The library refuses a call that's on its way when its caller's rank is lowered. But a head
  // who becomes payroll loses rights on the way up, and so does payroll who becomes an admin.
  has_moved = tx.role >= Role.head.rank()
    and tx.members.get(tx.user_id) is some(caller)
    and roles.is_payroll(caller.role) != roles.is_payroll(tx.role)
  tx.guard_rule("a lost role isn't used", not has_moved, message: "Your role has just changed.")

  no_payroll_named = deals.all_changes(before.deals, (_, old_deal, new_deal) => {
    deal = new_deal else return true
    deal.terms.team.all(seat => {
      old_deal?.terms.names(seat.person_id) == true
        or tx.members.get(seat.person_id)?.role != Role.payroll.rank()
    })
  })

  kept_no_payroll_named = tx.keeps_rule("nobody in payroll is named on a deal", no_payroll_named)
  proved require kept_no_payroll_named

  // The proof of this one is on `people.give_role`.
  no_teammate_made_payroll = tx.members.new_roles().all(given => {
    not roles.is_payroll(given.role) or not after.is_on_a_team(given.id)
  })

  tx.guard_rule("nobody who is named on a deal becomes payroll", no_teammate_made_payroll)
}

// Whether any deal names this person, open or closed. Heading one doesn't count.
pub fn State.is_on_a_team(self, person_id: Str) -> Bool {
  claim result == any id: Text { @deals.row(id)?.terms.names(person_id) == true }

  @deals.all_with_key(it => it.person, person_id).values().any(deal => deal.terms.names(person_id))
}
