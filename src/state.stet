// What the server saves, and the rules that it follows. Rows are held in memory, and each change is
// synced to a log on disk before the reply is sent.
import server/members
import server/saved_state
import server/store
import ../share/terms { Terms }
import ./roles { Role }

// A form shows the message that follows each `where`.
pub type UserName = Text
  where not it.is_blank() and it.char_count() <= 100, "Enter a name of up to 100 characters."

// A head reads everyone's points, so they can't also share in the pool.
pub data Deal { head_id: Text, terms: Terms } where not terms.names(head_id)

// `person` finds the deals that someone heads or is named on.
pub data DealIndexes { person: store.Index<Text> }

pub DealIndexes is store.Indexes<Text, Deal> {
  fn add_keys(edit self, _id: Text, deal: Deal) {
    @person.add(deal.head_id)
    for seat in deal.terms.team { @person.add(seat.person_id) }
  }
}

pub type State {
  // By user id. Show these to others, and not email addresses.
  pub names: store.Table<Text, UserName> = store.Table(),
  pub deals: store.Table<Text, Deal, store.InMemory, DealIndexes> = store.Table(),  // by id
}

pub State is store.Tables

pub const database = saved_state.Database<State>.new()

// Users sign in with an email address that they've shown is theirs. Their session is in a cookie.
pub const store_options: saved_state.Options = saved_state.Options {
  members: members.Options {
    token_transport: :cookie,
    names: :confirmed_emails,
    // So that an admin who leaves can be removed by another. Any admin can then demote or disable
    // the rest, so say that in your README.
    top_role: Role.admin.rank(),
  },
}

pub State is saved_state.Stored {
  keeps_members = true
  keeps_jobs = true
  staff_role = Role.head.rank()  // The lowest rank for an export that takes `Staff`.

  // This runs after every change, whichever mutation or job made it. If a rule is broken, nothing
  // is saved. Each `proved require` shows that no change ever breaks that rule.
  fn rules(before: State, after: State, edit tx: saved_state.Tx) {
    State { names, deals } = after
    is_head = tx.role >= Role.head.rank()

    only_own_name = names.all_changes(before.names, (member_id, _, _) => member_id == tx.user_id)
    tx.guard_rule("only a team head can set someone else's name", only_own_name or is_head)

    only_own_deals = deals.all_old_rows(
      before.deals,
      deal => deal.head_id == tx.user_id and is_head,
    )
      and deals.all_new_values(
        before.deals,
        deal => deal.head_id,
        id => id == tx.user_id and is_head,
      )
    kept_heads = tx.keeps_rule("only its team head can open or change a deal", only_own_deals)
    proved require kept_heads
  }
}
