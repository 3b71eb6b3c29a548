// Correcting a closed deal's pool, which works its awards out again from the same points.
import calls { Seen }
import server/backend { Tx, User }
import server/private_rows { Private }
import ../share/payment { Award }
import ../share/terms { Pool, Terms }
import ./access
import ./deal { Correction, Deal }
import ./grid
import ./notices
import ./state { State }

// The awards that this deal would have had if it had closed with that pool.
spec fn awards_if_closed_with(db: State, id: Text, deal: Deal, pool: Pool) -> List<Int> {
  answers = deal.terms.team.map(seat => db.saved_answer(id, seat.person_id))
  grid.awards(Terms { ..deal.terms, pool }, deal.counted(answers))
}

spec fn may_correct(db: State, user: User, id: Text, seen: Pool, pool: Pool) -> Bool {
  deal = db.deals.row(id) else return false
  access.is_head_of(db, user, id)
    and deal.closed_at is not none
    and seen == deal.terms.pool
    and pool != deal.terms.pool
    and every place, cents in awards_if_closed_with(db, id, deal, pool) {
      db.saved_cents(id, place) is some(earlier)
        and (earlier == cents or earlier <= 0 or db.is_waiting(id, place))
    }
}

// `seen` is the pool that the head was shown.
export mutation correct(
  user: User,
  edit db: State,
  edit tx: Tx,
  id: Text,
  seen: Seen<Pool>,
  pool: Pool,
) {
  // Its head can always give a closed deal another pool, unless that changes an award that's in a
  // run, and nobody else ever can.
  claim succeeds == may_correct(old db, user, id, seen.value, pool)

  // It then has that pool, and the awards that closing with it would have given.
  claim if succeeds {
    (old db).deals.row(id) is some(closed)
      and db.deals.row(id)?.terms.pool == pool
      and db.saved_awards(id) == awards_if_closed_with(old db, id, closed, pool)
  }

  // It changes no points, no run and no other deal.
  claim if fails {
    identical(db, old db)
  } else {
    identical(db, State {
      ..old db,
      deals: db.deals,
      awards: db.awards,
      former_awards: db.former_awards,
    })
      and db.deals.differs_only_at((old db).deals, id)
      and db.awards.differs_only_at((old db).awards, id)
  }

  (corrected, awards) = work_out(db, user, id, seen, pool, tx.now)
  db.keep_awards_for_runs(id)
  db.awards.put(id, Private(corrected.head_id, awards))
  db.deals.put(id, corrected)
  notices.tell(edit tx, id, corrected.terms.team, :corrected)
}

// Returns the corrected deal and its awards, or refuses. It saves nothing.
pub fn work_out(
  db: State,
  user: User,
  id: Text,
  seen: Seen<Pool>,
  pool: Pool,
  now: Moment,
) -> (Deal, List<Int>) {
  deal = access.deal_to_correct(db, user, id)
  seen.check_unchanged(
    deal.terms.pool,
    message: "The pool has just been corrected. Look it over, and then try again.",
  )

  if pool == deal.terms.pool {
    fail calls.invalid("That's the pool that it already has.", field: "pool")
  }

  corrected = Deal {
    ..deal,
    terms: Terms { ..deal.terms, pool },
    correction: Correction {
      at: now,
      closing_pool: deal.correction?.closing_pool else deal.terms.pool,
    },
  }

  awards = corrected.awards_for(access.all_answers(db, user, id, deal))
  earlier = access.all_awards(db, user, id, deal) else panic("a closed deal has awards")
  check_spares_runs(earlier, awards)
  (corrected, awards)
}

// A run's awards never change, since payroll may already have paid from its spreadsheet. The paid
// ones come first, so that nobody cancels a run in vain.
fn check_spares_runs(earlier: [Award], awards: [Int]) {
  require earlier.size == awards.size
  claim succeeds == every place, award in earlier {
    award.cents == awards[place] or award.payment is :waiting | :nothing_to_pay
  }

  if any place in 0..awards.size {
    earlier[place].payment is :paid(_) and earlier[place].cents != awards[place]
  } {
    fail calls.invalid(
      "That would change an award that has been paid. Settle the difference with payroll."
    )
  }

  if any place in 0..awards.size {
    earlier[place].payment is :to_be_paid(_) and earlier[place].cents != awards[place]
  } {
    fail calls.invalid(
      "That would change an award that's about to be paid. Ask payroll to cancel its run, and then try again."
    )
  }
}
