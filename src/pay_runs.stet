// What payroll does with runs.
import calls
import time
import unicode
import server/backend { Tx, User }
import server/members { Members }
import server/private_rows { Private }
import ../share/answer { Reason }
import ./access
import ./account
import ./run { Picks, Run, Stamp }
import ./state { database, payroll_owner, State }
import ./statement { Statement, Total }
import ./waiting

// Makes a run of the awards that were previewed, and returns its number.
export mutation confirm(
  user: User,
  edit db: State,
  edit tx: Tx,
  pay_date: time.Date,
  picks: Picks,
) -> Int {
  access.check_payroll(user)
  waiting.check_not_empty(picks)
  check_waiting(db, user, picks)
  number = db.runs.size() + 1
  made = Stamp { user_id: tx.user_id, at: tx.now }
  db.runs.insert(number, Private(payroll_owner, Run { pay_date, made }))
  for id, places in picks {
    db.picks.insert((id, number), Private(payroll_owner, places))
  }

  number
}

fn check_waiting(db: State, user: User, picks: Picks) {
  for id, places in picks {
    awards = access.all_awards(db, user, id, access.deal(db, user, id)) else []
    if not places.all(place => awards.get(place)?.payment == :waiting) {
      fail calls.invalid(
        "Another run has taken some of these awards, so nothing was saved. Preview it again."
      )
    }
  }
}

// These two take no `Seen`, since all that can change about a run is whether it's still prepared.
export mutation mark_paid(user: User, edit db: State, edit tx: Tx, number: Int) {
  found = access.run_to_settle(db, user, number)
  if not found.is_due(tx.now) {
    fail calls.invalid("Its pay date is still to come, so it can't be marked paid yet.")
  }

  by = Stamp { user_id: tx.user_id, at: tx.now }
  db.runs.put(number, Private(payroll_owner, Run { ..found, status: :paid(by) }))
}

// Its awards are then waiting again.
export mutation cancel(user: User, edit db: State, edit tx: Tx, number: Int, reason: Text) {
  found = access.run_to_settle(db, user, number)
  given = Reason.of(unicode.trim(reason))
    else fail calls.invalid("Give a reason, in up to 500 characters.", field: "reason")
  by = Stamp { user_id: tx.user_id, at: tx.now }
  db.runs.put(number, Private(payroll_owner, Run { ..found, status: :canceled(by, given) }))
}

pub data Signature { name: Text, at: Moment }

pub type Progress = prepared | paid(Signature) | canceled(Signature, reason: Text)

pub data RunHeading { key number: Int, pay_date: time.Date, made: Signature, progress: Progress }

fn RunHeading.new(db: State, user: User, number: Int) -> RunHeading {
  found = access.run(db, user, number)
  RunHeading {
    number,
    pay_date: found.pay_date,
    made: signature(db, found.made),
    progress: match found.status {
      :prepared => :prepared
      :paid(by) => :paid(signature(db, by))
      :canceled(by, reason) => :canceled(signature(db, by), reason)
    },
  }
}

fn signature(db: State, by: Stamp) -> Signature {
  Signature { name: account.name_of(db.names, by.user_id), at: by.at }
}

pub data ListedRun { heading: RunHeading, totals: List<Total> }

// The newest comes first.
export query list(user: User, db: State) -> List<ListedRun> {
  access.check_payroll(user)
  db.runs.all().reversed().keys().map(number => ListedRun {
    heading: RunHeading(db, user, number),
    totals: statement.totals_of(waiting.items_of(db, user, access.picks(db, user, number))),
  })
}

pub data RunPage { heading: RunHeading, shown: Statement }

export query get(user: User, number: Int) -> RunPage {
  RunPage(database.state(), database.members(), user, number)
}

pub fn RunPage.new(db: State, accounts: Members, user: User, number: Int) -> RunPage {
  RunPage {
    heading: RunHeading(db, user, number),
    shown: waiting.statement_of(db, accounts, user, access.picks(db, user, number)),
  }
}
