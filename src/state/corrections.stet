// The rules about what may change once a deal has closed. picks.stet has those that keep a
// correction from changing a run.
part of state

fn correction_rules(before: State, after: State, edit tx: saved_state.Tx) {
  State { deals, awards, .. } = after

  only_corrections = deals.all_changes(before.deals, (_, old_deal, new_deal) => {
    if old_deal is some(closed) and closed.closed_at is not none {
      new_deal is some(deal) and is_correction(closed, deal, tx.now)
    } else {
      deal = new_deal else return true
      deal.correction is none and deal.carries_over()
    }
  })

  kept_only_corrections =
    tx.keeps_rule("just a closed deal is corrected, in its pool", only_corrections)
  proved require kept_only_corrections

  only_with_pool = awards.all_changes(before.awards, (id, _, _) => {
    not before.is_closed(id) or deals.get(id)?.terms.pool != before.deals.get(id)?.terms.pool
  })

  kept_only_with_pool =
    tx.keeps_rule("a closed deal's awards change only with its pool", only_with_pool)
  proved require kept_only_with_pool
}

// Whether `later` is the closed deal with another pool, and differs only in that and in its record
// of the correction.
fn is_correction(closed: Deal, later: Deal, now: Moment) -> Bool {
  recorded = Correction {
    at: now,
    closing_pool: closed.correction?.closing_pool else closed.terms.pool,
  }

  later.terms.pool != closed.terms.pool
    and later.terms == Terms { ..closed.terms, pool: later.terms.pool }
    and later == Deal { ..closed, terms: later.terms, correction: recorded }
}
