// Correcting a closed deal's pool, which works its awards out again from the same points.
import calls { Seen }
import server/backend { Tx, User }
import server/private_rows { Private }
import ../share/payment { Award }
import ../share/terms { Pool, Terms }
import ./access
import ./notices
import ./state { Correction, Deal, State }

// `seen` is the pool that the head was shown.
export mutation correct(
  user: User,
  edit db: State,
  edit tx: Tx,
  id: Text,
  seen: Seen<Pool>,
  pool: Pool,
) {
  deal = access.deal_to_correct(db, user, id)
  seen.check_unchanged(
    deal.terms.pool,
    message: "The pool has just been corrected. Look it over, and then try again.",
  )

  if pool == deal.terms.pool {
    fail calls.invalid("That's the pool that it already has.", field: "pool")
  }

  corrected = Deal {
    ..deal,
    terms: Terms { ..deal.terms, pool },
    correction: Correction {
      at: tx.now,
      closing_pool: deal.correction?.closing_pool else deal.terms.pool,
    },
  }

  awards = corrected.awards_for(access.all_answers(db, user, id, deal))
  earlier = access.all_awards(db, user, id, deal) else panic("a closed deal has awards")
  check_spares_runs(earlier, awards)
  db.keep_awards_for_runs(id)
  db.awards.put(id, Private(deal.head_id, awards))
  db.deals.put(id, corrected)
  notices.tell(edit tx, id, deal.terms.team, :corrected)
}

// A run's awards never change, since payroll may already have paid from its spreadsheet. The paid
// ones come first, so that nobody cancels a run in vain.
fn check_spares_runs(earlier: [Award], awards: [Int]) {
  require earlier.size == awards.size

  if any place in 0..awards.size {
    earlier[place].payment is :paid(_) and earlier[place].cents != awards[place]
  } {
    fail calls.invalid(
      "That would change an award that has been paid. Settle the difference with payroll."
    )
  }

  if any place in 0..awards.size {
    earlier[place].payment is :to_be_paid(_) and earlier[place].cents != awards[place]
  } {
    fail calls.invalid(
      "That would change an award that's about to be paid. Ask payroll to cancel its run, and then try again."
    )
  }
}
