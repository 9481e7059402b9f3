// What managers and admins do to other people's accounts. Each can change those of a lower rank,
// and admins can also demote or disable each other. Nobody can change their own, so an admin is
// always left.
//
// Nothing here sets a password or an address, since whoever can do that can sign in as anyone, and
// read what's private to them. People choose their own passwords, by a link that's mailed to them.
import calls { Edit }
import fields
import server/backend { After, Staff, Tx }
import server/members
import server/password_reset
import ./access
import ./account
import ./account { UserName }
import ./account_mail
import ./names
import ./roles
import ./roles { Role }
import ./rules
import ./state { database, State }

// If the role went to whoever joined first, a stranger could take over a new server. If no admin
// can sign in, a new ADMIN_EMAIL adds another, who can then disable the old ones.
pub fn add_first_admin() {
  members.add_admin_from_env_with(
    "ADMIN_EMAIL",
    "ADMIN_PASSWORD",
    database,
    Role.admin.rank(),
    (draft, admin) => name_admin(edit draft.state, draft.tx.members, admin.id),
  )
}

// This may be the only way back in, so it finds a name that's free, and never refuses.
fn name_admin(edit db: State, accounts: members.Members, id: Str) {
  var name: UserName = "Admin", number = 1
  while names.namesake(db, accounts, id, name) is not none {
    number += 1
    name = "Admin {number}"
  }

  names.add(edit db, accounts, id, name)
}

pub data Person {
  key id: Text,
  name: UserName,
  email: Text,
  role: Role,
  is_invited: Bool,
  is_disabled: Bool,
  may_change: Bool,
}

pub Person is fields.Fields

export query list(staff: Staff) -> List<Person> {
  database.members().list().items.map(member => Person {
    id: member.id,
    name: account.name_of(database.state(), member.id),
    email: member.name,
    role: roles.with_rank(member.role),
    is_invited: member.invited,
    is_disabled: member.disabled,
    may_change: access.may_change(staff, member),
  })
}

// Adds a member, and mails them a link. Until they've used it, inviting them again sends a new one.
// Checking the mail settings needs a port, which a transaction can't use. So this returns `After`,
// and Invitation's `save` is the transaction.
export mutation invite(_: Staff, name: UserName, email: Text, role: Role) -> After<Invitation, ()> {
  account_mail.check_can_send()
  After(Invitation { name, email, role })
}

data Invitation { name: UserName, email: Text, role: Role }

Invitation is backend.Change {
  fn save(self, staff: Staff, edit db: State, edit tx: Tx) {
    if @role is not :member { roles.check_at_least(staff.role, :admin) }
    member = password_reset.invite(edit tx, @email, members.as_staff(staff), database)
    give_role(staff, db, edit tx, member.id, @role)
    names.set(edit db, tx.members, member.id, @name)
  }
}

// Removes someone who hasn't accepted, which ends their link and frees their address.
export mutation withdraw(staff: Staff, edit db: State, edit tx: Tx, id: Text) {
  members.withdraw_invitation(edit tx, id, members.as_staff(staff), database)
  db.names.remove(id)
}

// Anyone who is already in is left as they are, so a screen that's out of date can't demote them.
export mutation let_in(staff: Staff, edit db: State, edit tx: Tx, id: Text) {
  newcomer = tx.members.get(id) else fail calls.not_found("That account no longer exists.")
  if roles.with_rank(newcomer.role) is not :waiting { return }
  give_role(staff, db, edit tx, id, :member)
}

export mutation set_role(staff: Staff, edit db: State, edit tx: Tx, id: Text, role: Role) {
  roles.check_at_least(staff.role, :admin)
  give_role(staff, db, edit tx, id, role)
}

// main.stet claims that nothing else sets a role.
pub fn give_role(staff: Staff, db: State, edit tx: Tx, id: Str, role: Role) {
  // A role is the only record that someone has been invited or let in.
  claim if succeeds { role.rank() >= Role.member.rank() }
  claim if succeeds and role is :manager | :admin {
    every contest_id: Text {
      db.entries.row((contest_id, id)) is none or db.contests.row(contest_id)?.is_closed != false
    }
  }

  claim if succeeds and not roles.is_at_least((old tx).members, id, :member) {
    if db.names.row(id) is some(name) { rules.is_unshared(db, tx.members, id, name) }
  }

  if role is :waiting {
    fail calls.invalid("Nobody can be made to wait. Disable them instead.")
  }

  if role.rank() >= Role.manager.rank() { access.check_may_be_promoted(db, id) }
  was_waiting = not roles.is_at_least(tx.members, id, :member)
  members.set_role(edit tx, id, role.rank(), members.as_staff(staff), database)
  if was_waiting and db.names.get(id) is some(name) { names.check_free(db, tx.members, id, name) }
}

export mutation rename(
  staff: Staff,
  edit db: State,
  edit tx: Tx,
  id: Text,
  change: Edit<UserName>,
) -> UserName {
  access.check_may_rename(tx.members, staff, id)
  names.change(edit db, tx.members, id, change)
}

// For someone who has left. They're signed out and can't sign in, and their rows stay.
export mutation set_disabled(
  staff: Staff,
  edit _db: State,
  edit tx: Tx,
  id: Text,
  is_disabled: Bool,
) {
  if is_disabled {
    members.disable(edit tx, id, members.as_staff(staff), database)
  } else {
    members.enable(edit tx, id, members.as_staff(staff), database)
  }
}
