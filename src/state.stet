// What the server saves, and the rules that it follows. Rows are held in memory, and each change is
// synced to a log on disk before the reply is sent.
import unicode
import server/members
import server/private_rows { Private }
import server/saved_state
import server/store
import ../share/answer { Answer, AnswerStatus }
import ../share/terms { Terms }
import ./grid
import ./roles { Role }

// A form shows the message that follows each `where`.
pub type UserName = Text
  where not it.is_blank() and it.char_count() <= 100, "Enter a name of up to 100 characters."

// Two names have the same key if they differ only in case or in extra spaces.
pub fn name_key(name: Str) -> Text { unicode.name_key(unicode.words(name).join(" ")) }

// This isn't a unique index, since accounts that already share a name keep working.
pub data NameIndexes { alike: store.Index<Text> }

pub NameIndexes is store.Indexes<Text, UserName> {
  fn add_keys(edit self, _id: Text, name: UserName) { @alike.add(name_key(name)) }
}

pub type Names = store.Table<Text, UserName, store.InMemory, NameIndexes>

// A head reads everyone's points, so they can't also share in the pool.
pub data Deal {
  head_id: Text,
  terms: Terms,
  closed_at: Moment? = none,

  // Closing sets this. A deal that closed without it treated each answer for another team as
  // missing, and still has to show the points that it paid.
  closed_with_carry_over: Bool = false,
} where not terms.names(head_id)

pub fn Deal.carries_over(self) -> Bool { @closed_at is none or @closed_with_carry_over }

pub fn Deal.status_of(self, author_id: Str, saved: Answer?) -> AnswerStatus {
  sent = saved else return :missing
  if sent.divides_among(@terms.others(author_id)) { return :sent }
  if @carries_over() { :carried_over } else { :outdated }
}

// Whether the round is open, but has nobody who can close it.
pub fn Deal.is_stranded(self, accounts: members.Members) -> Bool {
  // The rules call this too, so only this claim would notice if it gave an admin a working head's
  // deal.
  claim if accounts.get(@head_id) is some(found)
      and not found.disabled
      and found.role >= Role.head.rank()
      and found.role != Role.payroll.rank() {
    not result
  }

  // Nor is a round ever left with nobody who can either close it or delete it.
  claim if @closed_at is none and accounts.get(@head_id) is some(found) and not result {
    not found.disabled and found.role >= Role.head.rank() and found.role != Role.payroll.rank()
  }

  head = accounts.get(@head_id) else return false
  @closed_at is none and (head.disabled or not roles.may_head(head.role))
}

// `person` finds the deals that someone heads or is named on.
pub data DealIndexes { person: store.Index<Text> }

pub DealIndexes is store.Indexes<Text, Deal> {
  fn add_keys(edit self, _id: Text, deal: Deal) {
    claim every id: Text {
      @person.has(id) == ((old @person).has(id) or id == deal.head_id or deal.terms.names(id))
    }

    @person.add(deal.head_id)
    for seat in deal.terms.team { @person.add(seat.person_id) }
  }
}

pub type State {
  // By user id. Show these to others, and not email addresses.
  pub names: Names = store.Table(),
  pub deals: store.Table<Text, Deal, store.InMemory, DealIndexes> = store.Table(),  // by id

  // By the deal's id and the author's. Each is owned by its author.
  pub answers: store.Table<(Text, Text), Private<Answer>> = store.Table(),

  // By the deal's id. Each has the team's awards in order, in cents, and is owned by the head.
  pub awards: store.Table<Text, Private<List<Int>>> = store.Table(),
}

pub State is store.Tables

pub const database = saved_state.Database<State>.new()

// Users sign in with an email address that they've shown is theirs. Their session is in a cookie.
pub const store_options: saved_state.Options = saved_state.Options {
  members: members.Options {
    token_transport: :cookie,
    names: :confirmed_emails,
    // So that an admin who leaves can be removed by another. Any admin can then demote or disable
    // the rest.
    top_role: Role.admin.rank(),
  },
}

pub State is saved_state.Stored {
  keeps_members = true
  keeps_jobs = true
  staff_role = Role.head.rank()  // The lowest rank for an export that takes `Staff`.

  // This runs after every change, whichever mutation or job made it. If a rule is broken, nothing
  // is saved. Each `proved require` shows that no change ever breaks that rule.
  fn rules(before: State, after: State, edit tx: saved_state.Tx) {
    State { names, deals, answers, awards } = after
    is_head = roles.may_head(tx.role)

    // The library refuses a call that's on its way when its caller's rank is lowered. But a head
    // who becomes payroll loses rights on the way up, and so does payroll who becomes an admin.
    has_moved = tx.role >= Role.head.rank()
      and tx.members.get(tx.user_id) is some(caller)
      and roles.is_payroll(caller.role) != roles.is_payroll(tx.role)
    tx.guard_rule("a lost role isn't used", not has_moved, message: "Your role has just changed.")

    only_own_name = names.all_changes(before.names, (member_id, _, _) => member_id == tx.user_id)
    tx.guard_rule("only a team head can set someone else's name", only_own_name or is_head)

    // A deal holds only ids, but its team gives points to names, and payroll pays them.
    names_last = names.all_changes(before.names, (id, old_name, new_name) => {
      is_forgotten = new_name is none and deals.count_by(it => it.person, id) == 0
      old_name is none or new_name == old_name or is_forgotten
    })

    kept_names = tx.keeps_rule("a name never changes, and stays while it's on a deal", names_last)
    proved require kept_names

    // An admin whom the server's settings add is let off, as that's the way back in if no admin can
    // sign in.
    names_differ = names.all_changes(before.names, (id, old_name, new_name) => {
      (none, some(given)) = (old_name, new_name) else return true
      is_from_settings = id == tx.user_id and tx.role >= Role.admin.rank()
      is_from_settings or names.count_by(it => it.alike, name_key(given)) <= 1
    })

    kept_apart = tx.keeps_rule("nobody is given a name that someone else has", names_differ)
    proved require kept_apart

    only_own_deals = deals.all_changes(before.deals, (_, old_deal, new_deal) => {
      is_clearing_up = tx.role >= Role.admin.rank()
        and new_deal is none
        and old_deal?.is_stranded(tx.members) == true
      was_theirs = old_deal is none or old_deal?.head_id == tx.user_id
      is_theirs = new_deal is none or new_deal?.head_id == tx.user_id
      is_clearing_up or (is_head and was_theirs and is_theirs)
    })

    kept_heads = tx.keeps_rule("while a deal has a head, only they can change it", only_own_deals)
    proved require kept_heads

    team_cannot_delete = deals.all_old_rows(before.deals, deal => not deal.terms.names(tx.user_id))
    kept_rounds = tx.keeps_rule("nobody on a deal's team changes or deletes it", team_cannot_delete)
    proved require kept_rounds

    payroll_off_teams = deals.all_changes(before.deals, (_, old_deal, new_deal) => {
      deal = new_deal else return true
      deal.terms.team.all(seat => {
        old_deal?.terms.names(seat.person_id) == true
          or tx.members.get(seat.person_id)?.role != Role.payroll.rank()
      })
    })
      and tx.members.new_roles().all(given => {
        not roles.is_payroll(given.role) or not after.is_on_a_team(given.id)
      })

    kept_off = tx.keeps_rule("payroll is never on a team", payroll_off_teams)
    proved require kept_off

    only_own_answers = answers.all_changes(before.answers, (key, _, new_row) => {
      goes_with_deal = before.deals.has(key.0) and not deals.has(key.0)
      match new_row {
        some(stored) => key.1 == tx.user_id and stored.owner == tx.user_id
        none => key.1 == tx.user_id or goes_with_deal
      }
    })

    kept_authors = tx.keeps_rule("only its author can write a set of points", only_own_answers)
    proved require kept_authors

    answers_fit = answers.all_changes(before.answers, (key, _, new_row) => {
      stored = new_row else return true
      deal = deals.get(key.0) else return false
      deal.terms.names(key.1) and inside(stored).divides_among(deal.terms.others(key.1))
    })

    kept_fit = tx.keeps_rule("points go from one of the team to just the others", answers_fit)
    proved require kept_fit

    closed_is_final = deals.all_old_rows(before.deals, deal => deal.closed_at is none)
      and answers.all_changes(before.answers, (key, _, _) => not after.is_closed(key.0))
      and awards.all_changes(before.awards, (id, _, _) => not before.is_closed(id))
    kept_final = tx.keeps_rule("nothing about a closed deal changes", closed_is_final)
    proved require kept_final

    awards_follow = awards.all_changes(before.awards, (id, _, _) => after.awards_follow_points(id))
    kept_awards = tx.keeps_rule("the awards are those that the saved points give", awards_follow)
    proved require kept_awards
  }

  // A release also tests this on the rows that it starts with.
  fn invariants(before: State, after: State, edit checks: saved_state.Checks) {
    add_up = after.deals.all_changes(before.deals, (id, _, _) => after.awards_add_up(id))
      and after.awards.all_changes(
        before.awards,
        (id, _, _) => after.is_closed(id) and after.awards_add_up(id),
      )
    kept_total =
      checks.keeps_rule("just a closed deal has awards, which add up to its pool", add_up)
    proved require kept_total
  }
}

pub fn State.remove_deal(edit self, id: Str) {
  // All of its answers go with it, and no other deal's.
  claim every deal_id: Text {
    every author_id: Text {
      identical(
        @answers.row((deal_id, author_id)),
        if deal_id == id { none } else { (old @answers).row((deal_id, author_id)) },
      )
    }
  }

  _ = @answers.remove_range(:under(id))
  @deals.remove(id)
}

// Whether any deal names this person, open or closed. Heading one doesn't count.
pub fn State.is_on_a_team(self, person_id: Str) -> Bool {
  claim result == any id: Text { @deals.row(id)?.terms.names(person_id) == true }

  @deals.all_with_key(it => it.person, person_id).values().any(deal => deal.terms.names(person_id))
}

fn State.is_closed(self, id: Str) -> Bool { @deals.get(id)?.closed_at is not none }

fn State.awards_add_up(self, id: Str) -> Bool {
  deal = @deals.get(id) else return true
  if deal.closed_at is none { return true }
  stored = @awards.get(id) else return false
  paid = inside(stored)
  paid.size == deal.terms.team.size
    and paid.all(award => award >= 0)
    and paid.sum() == deal.terms.pool.units
}

fn State.awards_follow_points(self, id: Str) -> Bool {
  (some(deal), some(stored)) = (@deals.get(id), @awards.get(id)) else return false
  saved =
    deal.terms.team.map(seat => @answers.get((id, seat.person_id)).map(row => copy inside(row)))
  stored.owner == deal.head_id
    and deal.closed_with_carry_over
    and inside(stored) == grid.awards(deal.terms, saved)
}

pub spec fn State.has_deal(self, id: Text, deal: Deal) -> Bool {
  identical(@deals.row(id), some(deal))
}

// What's saved, whoever may read it. Only claims can call these two.
pub spec fn State.saved_answer(self, deal_id: Text, author_id: Text) -> Answer? {
  inside(try @answers.row((deal_id, author_id)))
}

pub spec fn State.saved_awards(self, deal_id: Text) -> List<Int>? {
  inside(try @awards.row(deal_id))
}

// Lets the rules look inside a private row. It isn't `pub`, so no query can use it.
fn inside<T>(stored: Private<T>) -> read T {
  from stored

  stored.read(private_rows.read_as(stored.owner)) else panic("its owner can read it")
}
