// Open rounds whose head has been disabled or demoted. Nobody can close one, and handing it on
// would show its points to someone that they weren't written for. So an admin who isn't on its team
// deletes it, and another head opens the deal afresh.
import calls
import server/backend { Staff, Tx }
import ../share/role { Role }
import ./access
import ./account
import ./roles
import ./state { database, State }

pub data StrandedRound { key id: Text, lessee: Text, head_name: Text }

export query list(staff: Staff) -> List<StrandedRound> {
  roles.check_at_least(staff.role, :admin)
  everything = database.state().deals.all().to_list()
  everything.filter(((_, deal)) => deal.is_stranded(database.members())).map(((id, deal)) => {
    StrandedRound {
      id,
      lessee: deal.terms.lessee,
      head_name: account.name_of(database.state().names, deal.head_id),
    }
  })
}

export mutation delete(_: Staff, edit db: State, edit tx: Tx, id: Text) {
  claim succeeds
    == (old tx.role >= Role.admin.rank()
      and (old db).deals.row(id) is some(saved)
      and saved.is_stranded(old tx.members)
      and not saved.terms.names(old tx.user_id))

  roles.check_at_least(tx.role, :admin)
  if db.deals.get(id) is some(round) and round.is_stranded(tx.members) {
    access.check_off_team(tx.user_id, round)
  } else {
    fail calls.not_found("That round has been deleted, or has its head back.")
  }

  db.remove_deal(id)
}
