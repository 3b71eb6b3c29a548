// What the server saves, and the rules that it follows. Rows are held in memory, and each change is
// synced to a log on disk before the reply is sent.
import server/members
import server/private_rows { Private }
import server/saved_state
import server/store
import ../share/answer { Answer }
import ../share/terms { Terms }
import ./deal { Correction, Deal }
import ./roles { Role }
import ./run { Picks, Places, Run, Stamp }
import ./user_name { name_key, UserName }

// This isn't a unique index, since accounts that already share a name keep working.
pub data NameIndexes { alike: store.Index<Text> }

pub NameIndexes is store.Indexes<Text, UserName> {
  fn add_keys(edit self, _id: Text, name: UserName) { @alike.add(name_key(name)) }
}

pub type Names = store.Table<Text, UserName, store.InMemory, NameIndexes>

// `person` finds the deals that someone heads or is named on.
pub data DealIndexes { person: store.Index<Text> }

pub DealIndexes is store.Indexes<Text, Deal> {
  fn add_keys(edit self, _id: Text, deal: Deal) {
    claim every id: Text {
      @person.has(id) == ((old @person).has(id) or id == deal.head_id or deal.terms.names(id))
    }

    @person.add(deal.head_id)
    for seat in deal.terms.team { @person.add(seat.person_id) }
  }
}

// `run` finds what one run takes.
pub data PickIndexes { run: store.Index<Int> }

pub PickIndexes is store.Indexes<(Text, Int), Private<Places>> {
  fn add_keys(edit self, key: (Text, Int), _places: Private<Places>) { @run.add(key.1) }
}

pub type RunRows = store.Table<Int, Private<Run>>
pub type PickRows = store.Table<(Text, Int), Private<Places>, store.InMemory, PickIndexes>

// The owner of every row about a run, since they're shared by whoever is in payroll.
pub const payroll_owner = "payroll"

pub type State {
  // By user id. Show these to others, and not email addresses.
  pub names: Names = store.Table(),
  pub deals: store.Table<Text, Deal, store.InMemory, DealIndexes> = store.Table(),  // by id

  // By the deal's id and the author's. Each is owned by its author.
  pub answers: store.Table<(Text, Text), Private<Answer>> = store.Table(),

  // By the deal's id. Each has the team's awards in order, in cents, and is owned by the head.
  pub awards: store.Table<Text, Private<List<Int>>> = store.Table(),

  pub runs: RunRows = store.Table(),  // by number

  // By the deal's id and the run's number. Nothing marks an award as waiting. It just is, if no run
  // picks it but those that were canceled.
  pub picks: PickRows = store.Table(),

  // By the same key. Each is the deal's row of `awards` as it was when that run was made, and is
  // only there if its pool has been corrected since.
  pub former_awards: store.Table<(Text, Int), Private<List<Int>>> = store.Table(),
}

pub State is store.Tables

pub const database = saved_state.Database<State>.new()

// Users sign in with an email address that they've shown is theirs. Their session is in a cookie.
pub const store_options: saved_state.Options = saved_state.Options {
  members: members.Options {
    token_transport: :cookie,
    names: :confirmed_emails,
    // So that an admin who leaves can be removed by another. Any admin can then demote or disable
    // the rest.
    top_role: Role.admin.rank(),
  },
}

pub State is saved_state.Stored {
  keeps_members = true
  keeps_jobs = true
  staff_role = Role.head.rank()  // The lowest rank for an export that takes `Staff`.

  // This runs after every change, whichever mutation or job made it. If a rule is broken, nothing
  // is saved. Each `proved require` shows that no change ever breaks that rule.
  fn rules(before: State, after: State, edit tx: saved_state.Tx) {
    State { names, deals, answers, awards, runs, picks, former_awards } = after
    is_head = roles.may_head(tx.role)

    // The library refuses a call that's on its way when its caller's rank is lowered. But a head
    // who becomes payroll loses rights on the way up, and so does payroll who becomes an admin.
    has_moved = tx.role >= Role.head.rank()
      and tx.members.get(tx.user_id) is some(caller)
      and roles.is_payroll(caller.role) != roles.is_payroll(tx.role)
    tx.guard_rule("a lost role isn't used", not has_moved, message: "Your role has just changed.")

    only_own_name = names.all_changes(before.names, (member_id, _, _) => member_id == tx.user_id)
    tx.guard_rule("only a team head can set someone else's name", only_own_name or is_head)

    // A deal holds only ids, but its team gives points to names, and payroll pays them.
    names_last = names.all_changes(before.names, (id, old_name, new_name) => {
      is_forgotten = new_name is none and deals.count_by(it => it.person, id) == 0
      old_name is none or new_name == old_name or is_forgotten
    })

    kept_names = tx.keeps_rule("a name never changes, and stays while it's on a deal", names_last)
    proved require kept_names

    // An admin whom the server's settings add is let off, as that's the way back in if no admin can
    // sign in.
    names_differ = names.all_changes(before.names, (id, old_name, new_name) => {
      (none, some(given)) = (old_name, new_name) else return true
      is_from_settings = id == tx.user_id and tx.role >= Role.admin.rank()
      is_from_settings or names.count_by(it => it.alike, name_key(given)) <= 1
    })

    kept_apart = tx.keeps_rule("nobody is given a name that someone else has", names_differ)
    proved require kept_apart

    only_own_deals = deals.all_changes(before.deals, (_, old_deal, new_deal) => {
      is_clearing_up = tx.role >= Role.admin.rank()
        and new_deal is none
        and old_deal?.is_stranded(tx.members) == true
      was_theirs = old_deal is none or old_deal?.head_id == tx.user_id
      is_theirs = new_deal is none or new_deal?.head_id == tx.user_id
      is_clearing_up or (is_head and was_theirs and is_theirs)
    })

    kept_heads = tx.keeps_rule("while a deal has a head, only they can change it", only_own_deals)
    proved require kept_heads

    team_cannot_delete = deals.all_old_rows(before.deals, deal => not deal.terms.names(tx.user_id))
    kept_rounds = tx.keeps_rule("nobody on a deal's team changes or deletes it", team_cannot_delete)
    proved require kept_rounds

    none_in_payroll = deals.all_changes(before.deals, (_, old_deal, new_deal) => {
      deal = new_deal else return true
      deal.terms.team.all(seat => {
        old_deal?.terms.names(seat.person_id) == true
          or tx.members.get(seat.person_id)?.role != Role.payroll.rank()
      })
    })

    kept_off = tx.keeps_rule("nobody in payroll is named on a deal", none_in_payroll)
    proved require kept_off

    // The proof of this one is on `people.give_role`.
    none_on_a_team = tx.members.new_roles().all(given => {
      not roles.is_payroll(given.role) or not after.is_on_a_team(given.id)
    })

    tx.guard_rule("nobody who is named on a deal becomes payroll", none_on_a_team)

    only_own_answers = answers.all_changes(before.answers, (key, _, new_row) => {
      goes_with_deal = before.deals.has(key.0) and not deals.has(key.0)
      match new_row {
        some(stored) => key.1 == tx.user_id and stored.owner == tx.user_id
        none => key.1 == tx.user_id or goes_with_deal
      }
    })

    kept_authors = tx.keeps_rule("only its author can write a set of points", only_own_answers)
    proved require kept_authors

    answers_fit = answers.all_changes(before.answers, (key, _, new_row) => {
      stored = new_row else return true
      deal = deals.get(key.0) else return false
      deal.terms.names(key.1) and inside(stored).divides_among(deal.terms.others(key.1))
    })

    kept_fit = tx.keeps_rule("points go from one of the team to just the others", answers_fit)
    proved require kept_fit

    only_corrections = deals.all_changes(before.deals, (_, old_deal, new_deal) => {
      if old_deal is some(closed) and closed.closed_at is not none {
        new_deal is some(deal) and is_correction(closed, deal, tx.now)
      } else {
        deal = new_deal else return true
        deal.correction is none and deal.carries_over()
      }
    })

    kept_terms = tx.keeps_rule("just a closed deal is corrected, in its pool", only_corrections)
    proved require kept_terms

    closed_is_final = answers.all_changes(before.answers, (key, _, _) => not after.is_closed(key.0))
      and awards.all_changes(before.awards, (id, _, _) => {
        not before.is_closed(id) or deals.get(id)?.terms.pool != before.deals.get(id)?.terms.pool
      })

    kept_final = tx.keeps_rule("closed points last, and awards go with the pool", closed_is_final)
    proved require kept_final

    awards_follow = awards.all_changes(before.awards, (id, _, _) => after.awards_follow_points(id))
    kept_awards = tx.keeps_rule("the awards are those that the saved points give", awards_follow)
    proved require kept_awards

    only_payroll = roles.is_payroll(tx.role) or runs.all_changes(before.runs, (_, _, _) => false)
    kept_payroll = tx.keeps_rule("only payroll makes, pays or cancels a run", only_payroll)
    proved require kept_payroll

    runs_move_on = runs.all_changes(before.runs, (_, old_row, new_row) => {
      stored = new_row else return false
      (next, stamp) = (inside(stored), Stamp { user_id: tx.user_id, at: tx.now })
      earlier = old_row else return next.status is :prepared and next.made == stamp
      inside(earlier) == Run { ..next, status: :prepared } and match next.status {
        :prepared => false
        :paid(by) => by == stamp and next.is_due(tx.now)
        :canceled(by, _) => by == stamp
      }
    })

    kept_runs = tx.keeps_rule("a prepared run is only ever paid or canceled, once", runs_move_on)
    proved require kept_runs

    in_order = runs.all_changes(before.runs, (number, old_row, _) => {
      old_row is not none
        or (number == before.runs.size() + 1 and picks.count_by(it => it.run, number) > 0)
    })

    kept_order = tx.keeps_rule("a new run has the next number, and isn't empty", in_order)
    proved require kept_order

    picks_last = picks.all_changes(before.picks, (key, old_row, _) => {
      old_row is none and not before.runs.has(key.1)
    })

    kept_picks = tx.keeps_rule("a run's awards never change", picks_last)
    proved require kept_picks

    amounts_last = awards.all_changes(before.awards, (id, _, _) => {
      if not before.is_closed(id) { return true }
      picks.keys_in(:under(id)).all(key => after.awards_in_run(key) == before.awards_in_run(key))
    })
      and former_awards.all_changes(before.former_awards, (key, _, _) => {
        before.picks.has(key) and after.awards_in_run(key) == before.awards_in_run(key)
      })

    kept_lines = tx.keeps_rule("a run's amounts never change", amounts_last)
    proved require kept_lines

    held_awards_last = awards.all_changes(before.awards, (id, old_row, new_row) => {
      (some(earlier), some(later)) = (old_row, new_row) else return true
      not before.is_closed(id) or every place, cents in inside(later) {
        was = inside(earlier).get(place) else 0
        cents == was or was <= 0 or not before.is_held(id, place)
      }
    })

    kept_held = tx.keeps_rule("an award doesn't change while a run holds it", held_awards_last)
    proved require kept_held

    picks_fit = picks.all_changes(before.picks, (key, _, new_row) => {
      (some(stored), some(paid)) = (new_row, awards.get(key.0)) else return false
      inside(stored).all(place => (inside(paid).get(place) else 0) > 0)
    })

    kept_amounts = tx.keeps_rule("a run takes only awards that are above 0", picks_fit)
    proved require kept_amounts

    // This is about all the rows. `invariants` tests it of those that a release starts with.
    if not tx.skips_proof {
      proved require if before.pays_once() { after.pays_once() }
    }
  }

  // A release also tests this on the rows that it starts with.
  fn invariants(before: State, after: State, edit checks: saved_state.Checks) {
    add_up = after.deals.all_changes(before.deals, (id, _, _) => after.awards_add_up(id))
      and after.awards.all_changes(
        before.awards,
        (id, _, _) => after.is_closed(id) and after.awards_add_up(id),
      )
    kept_total =
      checks.keeps_rule("just a closed deal has awards, which add up to its pool", add_up)
    proved require kept_total

    picks_apart =
      after.picks.all_changes(before.picks, (key, _, _) => after.takes_alone(key.0, key.1))
    kept_once = checks.keeps_rule("no award is in two runs that aren't canceled", picks_apart)
    proved require kept_once
  }
}

pub fn State.remove_deal(edit self, id: Str) {
  // All of its answers go with it, and no other deal's.
  claim every deal_id: Text {
    every author_id: Text {
      identical(
        @answers.row((deal_id, author_id)),
        if deal_id == id { none } else { (old @answers).row((deal_id, author_id)) },
      )
    }
  }

  _ = @answers.remove_range(:under(id))
  @deals.remove(id)
}

// Whether any deal names this person, open or closed. Heading one doesn't count.
pub fn State.is_on_a_team(self, person_id: Str) -> Bool {
  claim result == any id: Text { @deals.row(id)?.terms.names(person_id) == true }

  @deals.all_with_key(it => it.person, person_id).values().any(deal => deal.terms.names(person_id))
}

fn State.is_closed(self, id: Str) -> Bool { @deals.get(id)?.closed_at is not none }

fn State.awards_add_up(self, id: Str) -> Bool {
  deal = @deals.get(id) else return true
  if deal.closed_at is none { return true }
  stored = @awards.get(id) else return false
  paid = inside(stored)
  paid.size == deal.terms.team.size
    and paid.all(award => award >= 0)
    and paid.sum() == deal.terms.pool.units
}

fn State.awards_follow_points(self, id: Str) -> Bool {
  (some(deal), some(stored)) = (@deals.get(id), @awards.get(id)) else return false
  stored.owner == deal.head_id and inside(stored) == deal.awards_for(@team_answers(id, deal.terms))
}

// Whether `later` is the closed deal with another pool, and differs only in that and in its record
// of the correction.
fn is_correction(closed: Deal, later: Deal, now: Moment) -> Bool {
  recorded = Correction {
    at: now,
    closing_pool: closed.correction?.closing_pool else closed.terms.pool,
  }

  later.terms.pool != closed.terms.pool
    and later.terms == Terms { ..closed.terms, pool: later.terms.pool }
    and later == Deal { ..closed, terms: later.terms, correction: recorded }
}

// The awards that a run's picks from one deal refer to.
fn State.awards_in_run(self, key: (Text, Int)) -> List<Int>? {
  if @former_awards.get(key) is some(former) { return copy inside(former) }
  @awards.get(key.0).map(stored => copy inside(stored))
}

fn State.team_answers(self, id: Str, entered: Terms) -> List<Answer?> {
  claim identical(result, entered.team.map(seat => @saved_answer(id, seat.person_id)))

  entered.team.map(seat => @answers.get((id, seat.person_id)).map(row => copy inside(row)))
}

// Saves a run and its picks, and returns its number.
pub fn State.add_run(edit self, made: Run, taken: Picks) -> Int {
  claim result == (old @runs).size() + 1 and (old self).saved_run(result) is none
  claim identical(self, State { ..old self, runs: @runs, picks: @picks })
  claim @runs.differs_only_at(old @runs, result) and @saved_run(result) == made
  claim every deal_id: Text {
    every number: Int {
      if number == result and taken.get(deal_id) is some(places) {
        (old @picks).row((deal_id, number)) is none and @saved_picks(deal_id, number) == places
      } else {
        identical(@picks.row((deal_id, number)), (old @picks).row((deal_id, number)))
      }
    }
  }

  next = @runs.size() + 1
  @runs.insert(next, Private(payroll_owner, made))
  for id, places in taken {
    invariant every deal_id: Text {
      every number: Int {
        if number == next and not _rest.has(deal_id) and taken.get(deal_id) is some(done) {
          (old @picks).row((deal_id, number)) is none and @saved_picks(deal_id, number) == done
        } else {
          identical(@picks.row((deal_id, number)), (old @picks).row((deal_id, number)))
        }
      }
    }

    @picks.insert((id, next), Private(payroll_owner, places))
  }

  next
}

// Call this before a deal's awards change, so that the runs that pick from it keep their amounts.
pub fn State.keep_awards_for_runs(edit self, id: Text) {
  claim identical(self, State { ..old self, former_awards: @former_awards })
  claim every key: (Text, Int) {
    if key.0 == id and @picks.row(key) is not none and (old @former_awards).row(key) is none {
      identical(@former_awards.row(key), @awards.row(id))
    } else {
      identical(@former_awards.row(key), (old @former_awards).row(key))
    }
  }

  stored = @awards.get(id) else return
  keys = @picks.keys_in(:under(id))
  for done, next in keys {
    invariant every key: (Text, Int) {
      if (any i in 0..done { keys[i] == key }) and (old @former_awards).row(key) is none {
        identical(@former_awards.row(key), some(stored))
      } else {
        identical(@former_awards.row(key), (old @former_awards).row(key))
      }
    }

    if not @former_awards.has(next) { @former_awards.put(next, stored) }
  }
}

// Whether this run has been made, and hasn't been canceled.
fn State.stands(self, number: Int) -> Bool {
  @runs.get(number) is some(stored) and inside(stored).status is not :canceled(_, _)
}

// Whether a run that isn't canceled has this award. None takes an award of 0.
fn State.is_held(self, deal_id: Text, place: Size) -> Bool {
  claim result == any number: Int { @holds(number, deal_id, place) }

  @picks.keys_in(:under(deal_id)).any(key => {
    @stands(key.1) and @picks.get(key) is some(places) and inside(places).has(place)
  })
}

// Whether the run that picks from this deal exists, and no other holds an award that it holds.
fn State.takes_alone(self, deal_id: Text, number: Int) -> Bool {
  claim result == @is_only_holder(deal_id, number)

  own = @picks.get((deal_id, number)) else return true
  if not @stands(number) { return @runs.has(number) }
  @picks.keys_in(:under(deal_id)).all(key => {
    if key.1 == number or not @stands(key.1) { return true }
    other = @picks.get(key) else return true
    not inside(own).any(place => inside(other).has(place))
  })
}

// Whether a run that isn't canceled has the award at this place on a deal.
pub spec fn State.holds(self, number: Int, deal_id: Text, place: Size) -> Bool {
  @saved_picks(deal_id, number)?.has(place) == true
    and @saved_run(number) is some(saved)
    and saved.status is not :canceled(_, _)
}

spec fn State.is_only_holder(self, deal_id: Text, number: Int) -> Bool {
  (@picks.row((deal_id, number)) is none or @runs.row(number) is not none) and every other: Int {
    every place: Size {
      if @holds(number, deal_id, place) and @holds(other, deal_id, place) { number == other }
    }
  }
}

// No award is held twice, and none is picked for a run that has yet to be made.
pub spec fn State.pays_once(self) -> Bool {
  every deal_id: Text {
    every number: Int { @is_only_holder(deal_id, number) }
  }
}

// Whether this is an award above 0 that no run holds.
pub spec fn State.is_waiting(self, deal_id: Text, place: Size) -> Bool {
  (@saved_cents(deal_id, place) else 0) > 0
    and every number: Int { not @holds(number, deal_id, place) }
}

pub proof fn new_state_pays_once() { claim State {}.pays_once() }

pub spec fn State.has_deal(self, id: Text, deal: Deal) -> Bool {
  identical(@deals.row(id), some(deal))
}

// What's saved, whoever may read it. Only claims can call these.
pub spec fn State.saved_answer(self, deal_id: Text, author_id: Text) -> Answer? {
  inside(try @answers.row((deal_id, author_id)))
}

pub spec fn State.saved_awards(self, deal_id: Text) -> List<Int>? {
  inside(try @awards.row(deal_id))
}

pub spec fn State.saved_cents(self, deal_id: Text, place: Size) -> Int? {
  inside(try @awards.row(deal_id)).get(place)
}

pub spec fn State.saved_awards_in_run(self, deal_id: Text, number: Int) -> List<Int>? {
  if @former_awards.row((deal_id, number)) is some(former) { return inside(former) }
  @saved_awards(deal_id)
}

pub spec fn State.saved_run(self, number: Int) -> Run? { inside(try @runs.row(number)) }

pub spec fn State.saved_picks(self, deal_id: Text, number: Int) -> Places? {
  inside(try @picks.row((deal_id, number)))
}

// Lets the rules look inside a private row. It isn't `pub`, so no query can use it.
fn inside<T>(stored: Private<T>) -> read T {
  from stored

  stored.read(private_rows.read_as(stored.owner)) else panic("its owner can read it")
}
