// The rules about who changes a deal.
part of state

fn deal_rules(before: State, after: State, edit tx: saved_state.Tx) {
  State { deals, .. } = after

  is_head = roles.may_head(tx.role)
  only_own_deals = deals.all_changes(before.deals, (_, old_deal, new_deal) => {
    is_clearing_up = tx.role >= Role.admin.rank()
      and new_deal is none
      and old_deal?.is_stranded(tx.members) == true
    was_theirs = old_deal is none or old_deal?.head_id == tx.user_id
    is_theirs = new_deal is none or new_deal?.head_id == tx.user_id
    is_clearing_up or (is_head and was_theirs and is_theirs)
  })

  kept_only_own_deals =
    tx.keeps_rule("while a deal has a head, only they can change it", only_own_deals)
  proved require kept_only_own_deals

  not_by_team = deals.all_old_rows(before.deals, deal => not deal.terms.names(tx.user_id))
  kept_not_by_team = tx.keeps_rule("nobody on a deal's team changes or deletes it", not_by_team)
  proved require kept_not_by_team
}

pub fn State.remove_deal(edit self, id: Str) {
  // All of its answers go with it, and no other deal's.
  claim every deal_id: Text {
    every author_id: Text {
      identical(
        @answers.row((deal_id, author_id)),
        if deal_id == id { none } else { (old @answers).row((deal_id, author_id)) },
      )
    }
  }

  _ = @answers.remove_range(:under(id))
  @deals.remove(id)
}

fn State.is_closed(self, id: Str) -> Bool { @deals.get(id)?.closed_at is not none }

pub spec fn State.has_deal(self, id: Text, deal: Deal) -> Bool {
  identical(@deals.row(id), some(deal))
}
