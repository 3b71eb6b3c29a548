// The rules about sets of points.
part of state

fn answer_rules(before: State, after: State, edit tx: saved_state.Tx) {
  State { deals, answers, .. } = after

  only_own_answers = answers.all_changes(before.answers, (key, _, new_row) => {
    goes_with_deal = before.deals.has(key.0) and not deals.has(key.0)
    match new_row {
      some(stored) => key.1 == tx.user_id and stored.owner == tx.user_id
      none => key.1 == tx.user_id or goes_with_deal
    }
  })

  kept_only_own_answers =
    tx.keeps_rule("only its author can write a set of points", only_own_answers)
  proved require kept_only_own_answers

  just_to_others = answers.all_changes(before.answers, (key, _, new_row) => {
    stored = new_row else return true
    deal = deals.get(key.0) else return false
    deal.terms.names(key.1) and inside(stored).divides_among(deal.terms.others(key.1))
  })

  kept_just_to_others =
    tx.keeps_rule("points go from one of the team to just the others", just_to_others)
  proved require kept_just_to_others

  points_last = answers.all_changes(before.answers, (key, _, _) => not after.is_closed(key.0))
  kept_points_last = tx.keeps_rule("a closed deal's points never change", points_last)
  proved require kept_points_last
}

pub spec fn State.saved_answer(self, deal_id: Text, author_id: Text) -> Answer? {
  inside(try @answers.row((deal_id, author_id)))
}
