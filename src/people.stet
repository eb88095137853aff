// What staff and admins do to other people's accounts. Each can change those of a lower rank, and
// admins can also demote or disable each other. Nobody can change their own, so an admin is always
// left.
//
// Nothing here sets a password or an address, since whoever can do that can sign in as anyone, and
// read what's private to them. People choose their own passwords, by a link that's mailed to them.
import calls
import server/backend { After, Staff, Tx }
import server/members { Member }
import ./access
import ./account
import ./account { UserName }
import ./account_mail
import ./facts
import ./invitations { Invitation }
import ./roles
import ./roles { Role }
import ./state { database, State }

// A new server has nobody to send an invitation, so its first admin comes from the settings. If no
// admin can sign in, a new ADMIN_EMAIL adds another, who can then disable the old ones.
pub fn add_first_admin() {
  members.add_admin_from_env_with(
    "ADMIN_EMAIL",
    "ADMIN_PASSWORD",
    database,
    Role.admin.rank(),
    (draft, admin) => { draft.state.names.insert(admin.id, "Admin") },
  )
}

pub data Person {
  key id: Text,
  name: Text,
  email: Text,
  role: Role,
  is_invited: Bool,
  is_disabled: Bool,
  may_change: Bool,
}

export query list(staff: Staff) -> List<Person> {
  database.members().list().items.map(member => Person {
    id: member.id,
    name: account.name_of(database.state(), member.id),
    email: member.name,
    role: roles.with_rank(member.role),
    is_invited: member.invited,
    is_disabled: member.disabled,
    may_change: member.role < staff.role
      or (member.role == staff.role and staff.role >= Role.admin.rank() and member.id != staff.id),
  })
}

// Adds a member, and mails them a link. Until they've used it, inviting them again sends a new one.
// Checking the mail settings needs a port, which a transaction can't use. So this returns `After`,
// and Invitation's `save` is the transaction.
export mutation invite(_: Staff, name: UserName, email: Text, role: Role) -> After<Invitation, ()> {
  account_mail.check_can_send()
  After(Invitation { name, email, role })
}

// Removes someone who hasn't accepted, which ends their link and frees their address.
export mutation withdraw(staff: Staff, edit db: State, edit tx: Tx, id: Text) {
  members.withdraw_invitation(edit tx, id, members.as_staff(staff), database)
  db.names.remove(id)
}

// This and `set_disabled` return the names of those whose invitations were withdrawn.
export mutation set_role(
  staff: Staff,
  edit db: State,
  edit tx: Tx,
  id: Text,
  role: Role,
) -> List<Text> {
  roles.check_at_least(staff.role, :admin)
  removes_admin = role is not :admin and tx.members.get(id) is some(it) and is_accepted_admin(it)
  give_role(staff, db, edit tx, id, role)
  if removes_admin { withdraw_staff_invitations(staff, edit db, edit tx) } else { [] }
}

pub fn give_role(staff: Staff, db: State, edit tx: Tx, id: Str, role: Role) {
  claim before members.set_role(_, member_id, rank, _, _) {
    rank == Role.grower.rank() or not facts.is_voter(db, member_id)
  }

  if role is not :grower { access.check_is_not_voter(db, staff, id) }
  members.set_role(edit tx, id, role.rank(), members.as_staff(staff), database)
}

// For someone who has left. They're signed out and can't sign in, and their rows stay.
export mutation set_disabled(
  staff: Staff,
  edit db: State,
  edit tx: Tx,
  id: Text,
  is_disabled: Bool,
) -> List<Text> {
  claim before members.disable(_, disabled_id, _, _) { not facts.is_voter(old db, disabled_id) }

  if not is_disabled {
    members.enable(edit tx, id, members.as_staff(staff), database)
    return []
  }

  access.check_is_not_voter(db, staff, id)
  removes_admin = tx.members.get(id) is some(it) and is_accepted_admin(it) and not it.disabled
  members.disable(edit tx, id, members.as_staff(staff), database)
  if removes_admin { withdraw_staff_invitations(staff, edit db, edit tx) } else { [] }
}

fn is_accepted_admin(member: Member) -> Bool {
  roles.with_rank(member.role) is :admin and not member.invited
}

// An admin who's removed could come back by an invitation. They may have promoted one that someone
// else sent, so it doesn't matter whose it is.
fn withdraw_staff_invitations(staff: Staff, edit db: State, edit tx: Tx) -> List<Text> {
  waiting =
    tx.members.list().items.filter(it => it.invited and roles.with_rank(it.role) is not :grower)
  names = waiting.map(it => account.name_of(db, it.id)).sorted()
  for member in waiting {
    invariant every id: Text {
      db.names.row(id) is none or db.names.row(id) == (old db).names.row(id)
    }

    withdraw(staff, edit db, edit tx, member.id)
  }

  names
}
