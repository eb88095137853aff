// Saving an invitation, which never takes another person's account or name.
import calls
import unicode
import server/backend { Staff, Tx }
import server/members
import server/password_reset
import ./account { UserName }
import ./people
import ./roles
import ./roles { Role }
import ./state { database, State }

pub data Invitation { name: UserName, email: Text, role: Role }

pub Invitation is backend.Change {
  fn save(self, staff: Staff, edit db: State, edit tx: Tx) {
    if @role is not :grower { roles.check_at_least(staff.role, :admin) }

    // This check is for the officer, who has to be told whose address it is. It can't wait until
    // after `invite`, which refuses a holder who is disabled or outranks them without naming
    // anyone.
    if tx.members.by_name(@email) is some(holder) and holder.invited {
      check_is_not_anothers(db, holder.id, @name)
    }

    member = password_reset.invite(edit tx, @email, members.as_staff(staff), database)

    // This one is for the proof that no account is renamed. It looks at the very account that's
    // about to be named, which the prover can't tell is the one that `by_name` found.
    check_is_not_anothers(db, member.id, @name)
    people.give_role(staff, db, edit tx, member.id, @role)
    if namesake(db, member.id, @name) is some(taken) {
      fail calls.invalid(
        "Someone else is already called {unicode.trim(taken)}. Use a name that tells them apart.",
        field: "name",
      )
    }

    db.names.put(member.id, @name)
  }
}

// An address that's already invited leads to the same account, which has to stay that person's.
fn check_is_not_anothers(db: State, id: Str, name: Str) {
  if db.names.get(id) is some(held) and unicode.name_key(held) != unicode.name_key(name) {
    fail calls.invalid(
      "{unicode.trim(held)} is already invited at that address. Use another address, or withdraw that invitation.",
      field: "email",
    )
  }
}

// Another person's name that reads the same as this one. Someone who is invited again may keep
// their own, even if they've shared it since before that was refused.
fn namesake(db: State, id: Str, name: Str) -> UserName? {
  key = unicode.name_key(name)
  if db.names.get(id) is some(own) and unicode.name_key(own) == key { return none }
  db.names.all().to_list().first_where(((_, other)) => unicode.name_key(other) == key)?.1
}
