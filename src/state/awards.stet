// The rules about how much each award is.
part of state

fn award_rules(before: State, after: State, edit tx: saved_state.Tx) {
  State { awards, .. } = after

  follow_points = awards.all_changes(before.awards, (id, _, _) => after.awards_follow_points(id))
  kept_follow_points =
    tx.keeps_rule("the awards are those that the saved points give", follow_points)
  proved require kept_follow_points
}

fn award_invariants(before: State, after: State, edit checks: saved_state.Checks) {
  add_up = after.deals.all_changes(before.deals, (id, _, _) => after.awards_add_up(id))
    and after.awards.all_changes(
      before.awards,
      (id, _, _) => after.is_closed(id) and after.awards_add_up(id),
    )

  kept_add_up = checks.keeps_rule("just a closed deal has awards, which add up to its pool", add_up)
  proved require kept_add_up
}

fn State.awards_follow_points(self, id: Str) -> Bool {
  (some(deal), some(stored)) = (@deals.get(id), @awards.get(id)) else return false
  stored.owner == deal.head_id and inside(stored) == deal.awards_for(@team_answers(id, deal.terms))
}

fn State.team_answers(self, id: Str, entered: Terms) -> List<Answer?> {
  claim identical(result, entered.team.map(seat => @saved_answer(id, seat.person_id)))

  entered.team.map(seat => @answers.get((id, seat.person_id)).map(row => copy inside(row)))
}

fn State.awards_add_up(self, id: Str) -> Bool {
  deal = @deals.get(id) else return true
  if deal.closed_at is none { return true }
  stored = @awards.get(id) else return false
  paid = inside(stored)
  paid.size == deal.terms.team.size
    and paid.all(award => award >= 0)
    and paid.sum() == deal.terms.pool.units
}

pub spec fn State.saved_awards(self, deal_id: Text) -> List<Int>? {
  inside(try @awards.row(deal_id))
}

pub spec fn State.saved_cents(self, deal_id: Text, place: Size) -> Int? {
  inside(try @awards.row(deal_id)).get(place)
}
