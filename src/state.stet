// What the server saves, and the rules that it follows. Rows are held in memory, and each change is
// synced to a log on disk before the reply is sent.
//
// Each subject's rules are in a part of their own, in state/. A part also has the spec functions
// that claims use to read its rows, such as `saved_answer`. Those ignore who may read a row, and
// only claims can call them.
part state/roles, state/names, state/deals, state/answers, state/awards, state/corrections
part state/runs, state/picks, state/run_upkeep

import server/members
import server/private_rows { Private }
import server/saved_state
import server/store
import ../share/answer { Answer }
import ../share/role { Role }
import ../share/terms { Terms }
import ./deal { Correction, Deal }
import ./roles
import ./run { Picks, Places, Run, Stamp }
import ./user_name { name_key, UserName }

// This isn't a unique index, since accounts that already share a name keep working.
pub data NameIndexes { alike: store.Index<Text> }

pub NameIndexes is store.Indexes<Text, UserName> {
  fn add_keys(edit self, _id: Text, name: UserName) { @alike.add(name_key(name)) }
}

pub type Names = store.Table<Text, UserName, store.InMemory, NameIndexes>

// `person` finds the deals that someone heads or is named on.
pub data DealIndexes { person: store.Index<Text> }

pub DealIndexes is store.Indexes<Text, Deal> {
  fn add_keys(edit self, _id: Text, deal: Deal) {
    claim every id: Text {
      @person.has(id) == ((old @person).has(id) or id == deal.head_id or deal.terms.names(id))
    }

    @person.add(deal.head_id)
    for seat in deal.terms.team { @person.add(seat.person_id) }
  }
}

// `run` finds what one run takes.
pub data PickIndexes { run: store.Index<Int> }

pub PickIndexes is store.Indexes<(Text, Int), Private<Places>> {
  fn add_keys(edit self, key: (Text, Int), _places: Private<Places>) { @run.add(key.1) }
}

pub type RunRows = store.Table<Int, Private<Run>>
pub type PickRows = store.Table<(Text, Int), Private<Places>, store.InMemory, PickIndexes>

// The owner of every row about a run, since they're shared by whoever is in payroll.
pub const payroll_owner = "payroll"

pub type State {
  // By user id. Show these to others, and not email addresses.
  pub names: Names = store.Table(),
  pub deals: store.Table<Text, Deal, store.InMemory, DealIndexes> = store.Table(),  // by id

  // By the deal's id and the author's. Each is owned by its author.
  pub answers: store.Table<(Text, Text), Private<Answer>> = store.Table(),

  // By the deal's id. Each has the team's awards in order, in cents, and is owned by the head.
  pub awards: store.Table<Text, Private<List<Int>>> = store.Table(),

  pub runs: RunRows = store.Table(),  // by number

  // By the deal's id and the run's number. Nothing marks an award as waiting. It just is, if no run
  // picks it but those that were canceled.
  pub picks: PickRows = store.Table(),

  // By the same key. Each is the deal's row of `awards` as it was when that run was made, and is
  // only there if its pool has been corrected since.
  pub former_awards: store.Table<(Text, Int), Private<List<Int>>> = store.Table(),
}

pub State is store.Tables

pub const database = saved_state.Database<State>.new()

// Users sign in with an email address that they've shown is theirs. Their session is in a cookie.
pub const store_options: saved_state.Options = saved_state.Options {
  members: members.Options {
    token_transport: :cookie,
    names: :confirmed_emails,
    // So that an admin who leaves can be removed by another. Any admin can then demote or disable
    // the rest.
    top_role: Role.admin.rank(),
  },
}

pub State is saved_state.Stored {
  keeps_members = true
  keeps_jobs = true
  staff_role = Role.head.rank()  // The lowest rank for an export that takes `Staff`.

  // This runs after every change, whichever mutation or job made it. If a rule is broken, nothing
  // is saved. Each `proved require` shows that no change ever breaks that rule.
  fn rules(before: State, after: State, edit tx: saved_state.Tx) {
    // A new table won't compile until it's listed here, as a reminder to give it rules.
    State { names: _, deals: _, answers: _, awards: _, runs: _, picks: _, former_awards: _ } = after

    role_rules(before, after, edit tx)  // first, since it has the one refusal that a user can get
    name_rules(before, after, edit tx)
    deal_rules(before, after, edit tx)
    answer_rules(before, after, edit tx)
    award_rules(before, after, edit tx)
    correction_rules(before, after, edit tx)
    run_rules(before, after, edit tx)
    pick_rules(before, after, edit tx)

    // Only a function with such a line of its own passes its helpers' on to its callers. Those are
    // the changes, which have to prove them (stet doc 18.2).
    proved require true
  }

  // A release also tests this on the rows that it starts with.
  fn invariants(before: State, after: State, edit checks: saved_state.Checks) {
    award_invariants(before, after, edit checks)
    pick_invariants(before, after, edit checks)

    proved require true  // as in `rules`
  }
}

// Lets the rules look inside a private row. It isn't `pub`, so no query can use it.
fn inside<T>(stored: Private<T>) -> read T {
  from stored

  stored.read(private_rows.read_as(stored.owner)) else panic("its owner can read it")
}
