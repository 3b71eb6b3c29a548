// What team heads and admins do to other people's accounts. Each can change those of a lower rank,
// and admins can also demote or disable each other. Nobody can change their own, so an admin is
// always left. Nor can anyone on an open round's team shut a teammate or its head out of it.
// Payroll manages nobody.
//
// Nothing here sets a password or an address, since whoever can do that can sign in as anyone, and
// read what's private to them. People choose their own passwords, by a link that's mailed to them.
import calls
import settings
import server/backend { After, Staff, Tx }
import server/members
import server/password_reset
import ../share/role { Role }
import ./access
import ./account
import ./account_mail
import ./roles
import ./state { database, State }
import ./user_name { name_key, UserName }

// If the role went to whoever joined first, a stranger could take over a new server. If no admin
// can sign in, a new ADMIN_EMAIL adds another, who can then disable the old ones.
pub fn add_first_admin() {
  name = UserName.of("{settings.text("ADMIN_NAME") else "Admin"}")
    else fail settings.invalid("ADMIN_NAME", "set it to a name of up to 100 characters")
  members.add_admin_from_env_with(
    "ADMIN_EMAIL",
    "ADMIN_PASSWORD",
    database,
    Role.admin.rank(),
    (draft, admin) => account.add_name(edit draft.state.names, draft.tx, admin.id, name),
  )
}

pub data Person {
  key id: Text,
  name: Text,
  email: Text,
  role: Role,
  is_invited: Bool,
  is_disabled: Bool,
  may_change: Bool,
}

export query list(staff: Staff) -> List<Person> {
  roles.check_may_head(staff.role)
  database.members().list().items.map(member => Person {
    id: member.id,
    name: account.name_of(database.state().names, member.id),
    email: member.name,
    role: roles.with_rank(member.role),
    is_invited: member.invited,
    is_disabled: member.disabled,
    may_change: member.role < staff.role
      or (member.role == staff.role and staff.role >= Role.admin.rank() and member.id != staff.id),
  })
}

pub data Colleague { key id: Text, name: Text, email: Text, is_disabled: Bool, is_payroll: Bool }

// Whom a head picks a team from, which is everyone but themselves.
export query colleagues(staff: Staff) -> List<Colleague> {
  roles.check_may_head(staff.role)
  others = database.members().list().items.filter(member => member.id != staff.id)
  named = others.map(member => Colleague {
    id: member.id,
    name: account.name_of(database.state().names, member.id),
    email: member.name,
    is_disabled: member.disabled,
    is_payroll: roles.is_payroll(member.role),
  })

  named.sorted_by(person => person.name.lower_ascii())
}

// Adds a member, and mails them a link. Until they've used it, inviting them again sends a new one,
// and has to use the name and the role that they have.
// Checking the mail settings needs a port, which a transaction can't use. So this returns `After`,
// and Invitation's `save` is the transaction.
export mutation invite(
  staff: Staff,
  name: UserName,
  email: Text,
  role: Role,
) -> After<Invitation, ()> {
  roles.check_may_head(staff.role)
  account_mail.check_can_send()
  After(Invitation { name, email, role })
}

data Invitation { name: UserName, email: Text, role: Role }

Invitation is backend.Change {
  fn save(self, staff: Staff, edit db: State, edit tx: Tx) {
    // Every account has a name, so an invitation gives a role only to someone who is new.
    claim before members.set_role(_, person_id, _, _, _) { not (old db).names.has(person_id) }

    roles.check_may_head(tx.role)
    if @role is not :member { roles.check_at_least(staff.role, :admin) }
    member = password_reset.invite(edit tx, @email, members.as_staff(staff), database)
    first_given = db.names.get(member.id) else {
      give_role(staff, db, edit tx, member.id, @role)
      return account.add_name(edit db.names, tx, member.id, @name)
    }

    if name_key(@name) != name_key(first_given) {
      fail calls.invalid("They were invited as {first_given}, so use that name.", field: "name")
    }

    held = roles.with_rank(member.role)
    if @role != held {
      title = held.title.lower_ascii()
      refusal = "Their role is {title}, so choose that. You can change it from the list."
      fail calls.invalid(refusal, field: "role")
    }
  }
}

// Removes someone who hasn't accepted, which ends their link and frees their address.
export mutation withdraw(staff: Staff, edit db: State, edit tx: Tx, id: Text) {
  claim if succeeds {
    not access.are_teammates(old db, staff.id, id) and not access.is_headed_by(old db, staff.id, id)
  }

  roles.check_may_head(tx.role)
  members.withdraw_invitation(edit tx, id, members.as_staff(staff), database)
  if db.deals.count_by(it => it.person, id) > 0 {
    fail calls.invalid("They're named on a deal, so disable their account instead.")
  }

  db.names.remove(id)
}

export mutation set_role(staff: Staff, edit db: State, edit tx: Tx, id: Text, role: Role) {
  roles.check_at_least(staff.role, :admin)
  give_role(staff, db, edit tx, id, role)
}

fn give_role(staff: Staff, db: State, edit tx: Tx, id: Str, role: Role) {
  claim before members.set_role(_, person_id, rank, _, _) {
    (rank >= Role.head.rank() and rank != Role.payroll.rank())
      or not access.is_headed_by(db, staff.id, person_id)
  }

  claim before members.set_role(_, person_id, rank, _, _) {
    rank != Role.payroll.rank() or not db.is_on_a_team(person_id)
  }

  if role is :member { access.check_may_make_member(db, staff.id, id) }
  if role is :payroll { access.check_may_make_payroll(db, staff.id, id) }
  members.set_role(edit tx, id, role.rank(), members.as_staff(staff), database)
}

// For someone who has left. They're signed out and can't sign in, and their rows stay.
export mutation set_disabled(
  staff: Staff,
  edit db: State,
  edit tx: Tx,
  id: Text,
  is_disabled: Bool,
) {
  claim before members.disable(_, person_id, _, _) {
    not access.are_teammates(old db, staff.id, person_id)
      and not access.is_headed_by(old db, staff.id, person_id)
  }

  roles.check_may_head(staff.role)
  if is_disabled {
    access.check_may_disable(db, staff.id, id)
    members.disable(edit tx, id, members.as_staff(staff), database)
  } else {
    members.enable(edit tx, id, members.as_staff(staff), database)
  }
}
