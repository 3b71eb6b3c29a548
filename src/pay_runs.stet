// What payroll does with runs.
import calls
import time
import unicode
import server/backend { Tx, User }
import server/members { Members }
import server/private_rows { Private }
import ../share/answer { Reason }
import ../share/role { Role }
import ./access
import ./account
import ./items
import ./run { Picks, Run, Stamp }
import ./state { database, payroll_owner, State }
import ./statement { Statement, Total }
import ./waiting { Amounts }

// Makes a run of the awards that were previewed, and returns its number.
export mutation confirm(
  user: User,
  edit db: State,
  edit tx: Tx,
  pay_date: time.Date,
  picks: Picks,
  amounts: Amounts,
) -> Int {
  claim never uses access.answer

  // Payroll can always make a run of awards that are waiting and are still for those amounts, and
  // it's refused whole otherwise.
  claim succeeds
    == (user.role == Role.payroll.rank()
      and picks.size > 0
      and are_waiting(old db, picks)
      and waiting.are_current(old db, picks, amounts))
  claim if fails { identical(db, old db) }

  // It has just those awards, on that date.
  claim if succeeds and (old db).pays_once() {
    db.saved_run(result)?.pay_date == pay_date
      and every id: Text { db.saved_picks(id, result) == picks.get(id) }
  }

  access.check_payroll(user)
  waiting.check_not_empty(picks)
  check_as_previewed(db, user, picks, amounts)
  db.add_run(Run { pay_date, made: Stamp { user_id: tx.user_id, at: tx.now } }, picks)
}

spec fn are_waiting(db: State, picks: Picks) -> Bool {
  every id, places in picks {
    every place in places { waiting.can_take(db, id, place) }
  }
}

fn check_as_previewed(db: State, user: User, picks: Picks, amounts: Amounts) {
  proved require user.role == Role.payroll.rank()
  claim succeeds == (are_waiting(db, picks) and waiting.are_current(db, picks, amounts))

  for id, places in picks {
    awards = access.all_awards(db, user, id, access.deal(db, user, id)) else []
    if amounts.get(id) != places.filter_map(place => awards.get(place)?.cents) {
      fail calls.invalid(
        "A deal's pool has been corrected, so nothing was saved. Preview it again."
      )
    }

    if not places.all(place => awards.get(place)?.payment == :waiting) {
      fail calls.invalid(
        "Another run has taken some of these awards, so nothing was saved. Preview it again."
      )
    }
  }
}

spec fn may_settle(db: State, user: User, number: Int) -> Bool {
  user.role == Role.payroll.rank() and db.saved_run(number)?.status == :prepared
}

// These two take no `Seen`, since all that can change about a run is whether it's still prepared.
export mutation mark_paid(user: User, edit db: State, edit tx: Tx, number: Int) {
  claim never uses access.answer

  // The earliest time zone is 14 hours ahead of UTC.
  claim succeeds
    == (may_settle(old db, user, number)
      and (old db).saved_run(number) is some(saved)
      and saved.pay_date <= time.date(old tx.now + 14h))
  claim if succeeds { db.saved_run(number)?.status is some(:paid(_)) }
  claim if fails { identical(db, old db) } else { db.runs.differs_only_at((old db).runs, number) }

  found = access.run_to_settle(db, user, number)
  if not found.is_due(tx.now) {
    fail calls.invalid("Its pay date is still to come, so it can't be marked paid yet.")
  }

  by = Stamp { user_id: tx.user_id, at: tx.now }
  db.runs.put(number, Private(payroll_owner, Run { ..found, status: :paid(by) }))
}

// Its awards are then waiting again.
export mutation cancel(user: User, edit db: State, edit tx: Tx, number: Int, reason: Text) {
  spec trimmed = unicode.trim(reason)
  claim never uses access.answer
  claim succeeds
    == (may_settle(old db, user, number) and not trimmed.is_blank() and trimmed.char_count() <= 500)
  claim if succeeds {
    db.saved_run(number)?.status is some(:canceled(_, saved)) and saved == trimmed
  }

  claim if fails { identical(db, old db) } else { db.runs.differs_only_at((old db).runs, number) }

  found = access.run_to_settle(db, user, number)
  given = Reason.of(unicode.trim(reason))
    else fail calls.invalid("Give a reason, in up to 500 characters.", field: "reason")
  by = Stamp { user_id: tx.user_id, at: tx.now }
  db.runs.put(number, Private(payroll_owner, Run { ..found, status: :canceled(by, given) }))
}

pub data Signature { name: Text, at: Moment }

pub type Progress = prepared | paid(Signature) | canceled(Signature, reason: Text)

pub data RunHeading { key number: Int, pay_date: time.Date, made: Signature, progress: Progress }

fn RunHeading.new(db: State, user: User, number: Int) -> RunHeading {
  found = access.run(db, user, number)
  RunHeading {
    number,
    pay_date: found.pay_date,
    made: signature(db, found.made),
    progress: match found.status {
      :prepared => :prepared
      :paid(by) => :paid(signature(db, by))
      :canceled(by, reason) => :canceled(signature(db, by), reason)
    },
  }
}

fn signature(db: State, by: Stamp) -> Signature {
  Signature { name: account.name_of(db.names, by.user_id), at: by.at }
}

pub data ListedRun { heading: RunHeading, totals: List<Total> }

// The newest comes first.
export query list(user: User, db: State) -> List<ListedRun> {
  claim never uses access.answer

  access.check_payroll(user)
  db.runs.all().reversed().keys().map(number => ListedRun {
    heading: RunHeading(db, user, number),
    totals: statement.totals_of(items.of_run(db, user, number)),
  })
}

pub data RunPage { heading: RunHeading, shown: Statement }

export query get(user: User, number: Int) -> RunPage {
  RunPage(database.state(), database.members(), user, number)
}

pub fn RunPage.new(db: State, accounts: Members, user: User, number: Int) -> RunPage {
  claim never uses access.answer

  RunPage {
    heading: RunHeading(db, user, number),
    shown: Statement(items.of_run(db, user, number), db.names, accounts),
  }
}
