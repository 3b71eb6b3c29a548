// The rules about people's names.
part of state

fn name_rules(before: State, after: State, edit tx: saved_state.Tx) {
  State { names, deals, .. } = after

  only_own_name = names.all_changes(before.names, (member_id, _, _) => member_id == tx.user_id)
  is_head = roles.may_head(tx.role)
  tx.guard_rule("only a team head can set someone else's name", only_own_name or is_head)

  // A deal holds only ids, but its team gives points to names, and payroll pays them.
  names_last = names.all_changes(before.names, (id, old_name, new_name) => {
    is_forgotten = new_name is none and deals.count_by(it => it.person, id) == 0
    old_name is none or new_name == old_name or is_forgotten
  })

  kept_names_last =
    tx.keeps_rule("a name never changes, and stays while it's on a deal", names_last)
  proved require kept_names_last

  // An admin whom the server's settings add is let off, as that's the way back in if no admin can
  // sign in.
  names_differ = names.all_changes(before.names, (id, old_name, new_name) => {
    (none, some(given)) = (old_name, new_name) else return true
    is_from_settings = id == tx.user_id and tx.role >= Role.admin.rank()
    is_from_settings or names.count_by(it => it.alike, name_key(given)) <= 1
  })

  kept_names_differ = tx.keeps_rule("nobody is given a name that someone else has", names_differ)
  proved require kept_names_differ
}
