// What managers do to other people's accounts. Nobody can change their own role or disable
// themselves, so a manager is always left.
//
// Nothing here sets a password or an address, since whoever can do that can sign in as anyone, and
// read what's private to them. People choose their own passwords, by a link that's mailed to them.
import fields
import server/backend { After, Staff, Tx }
import server/members
import server/password_reset
import ./account
import ./account { UserName }
import ./account_mail
import ./roles
import ./roles { Role }
import ./state { database, State }

// If the role went to whoever joined first, a stranger could take over a new server. If no manager
// can sign in, a new ADMIN_EMAIL adds another, who can then disable the old ones.
pub fn add_first_manager() {
  members.add_admin_from_env_with(
    "ADMIN_EMAIL",
    "ADMIN_PASSWORD",
    database,
    Role.manager.rank(),
    (draft, manager) => { draft.state.names.insert(manager.id, "Service manager") },
  )
}

pub data Person {
  key id: Text,
  name: Text,
  email: Text,
  role: Role,
  is_invited: Bool,
  is_disabled: Bool,
  may_change: Bool,
}

pub Person is fields.Fields

export query list(staff: Staff) -> List<Person> {
  database.members().list().items.map(member => Person {
    id: member.id,
    name: account.name_of(database.state(), member.id),
    email: member.name,
    role: roles.with_rank(member.role),
    is_invited: member.invited,
    is_disabled: member.disabled,
    may_change: member.id != staff.id,
  })
}

pub fn disabled_ids() -> List<Text> {
  database.members().list().items.filter(member => member.disabled).map(member => member.id)
}

// Adds a member, and mails them a link. Until they've used it, inviting them again sends a new one.
// Checking the mail settings needs a port, which a transaction can't use. So this returns `After`,
// and Invitation's `save` is the transaction.
export mutation invite(_: Staff, name: UserName, email: Text, role: Role) -> After<Invitation, ()> {
  account_mail.check_can_send()
  After(Invitation { name, email, role })
}

data Invitation { name: UserName, email: Text, role: Role }

Invitation is backend.Change {
  fn save(self, staff: Staff, edit db: State, edit tx: Tx) {
    member = password_reset.invite(edit tx, @email, members.as_staff(staff), database)
    members.set_role(edit tx, member.id, @role.rank(), members.as_staff(staff), database)
    db.names.put(member.id, @name)
    db.inviters.put(member.id, staff.id)
  }
}

export mutation withdraw(staff: Staff, edit db: State, edit tx: Tx, id: Text) {
  end_invitation(staff, edit db, edit tx, id)
}

// Returns the names of those whose invitations this ends.
export mutation set_role(
  staff: Staff,
  edit db: State,
  edit tx: Tx,
  id: Text,
  role: Role,
) -> List<Text> {
  is_demoted = is_manager(tx, id) and role is not :manager
  members.set_role(edit tx, id, role.rank(), members.as_staff(staff), database)
  if is_demoted { end_invitations_from(staff, edit db, edit tx, id) } else { [] }
}

// For someone who has left. They're signed out and can't sign in, and their rows stay. Returns the
// names of those whose invitations this ends.
export mutation set_disabled(
  staff: Staff,
  edit db: State,
  edit tx: Tx,
  id: Text,
  is_disabled: Bool,
) -> List<Text> {
  if is_disabled {
    members.disable(edit tx, id, members.as_staff(staff), database)
  } else {
    members.enable(edit tx, id, members.as_staff(staff), database)
  }

  if is_disabled and is_manager(tx, id) {
    end_invitations_from(staff, edit db, edit tx, id)
  } else {
    []
  }
}

fn is_manager(tx: Tx, id: Str) -> Bool {
  tx.members.get(id) is some(member) and roles.is_manager(member.role)
}

// A manager who has been removed could otherwise come back by an address of their own. If an
// invitation's sender isn't known, it may have been them.
fn end_invitations_from(staff: Staff, edit db: State, edit tx: Tx, manager_id: Str) -> List<Text> {
  var names = List<Text>()
  for member in tx.members.list().items {
    if not member.invited { continue }
    if db.inviters.get(member.id) is some(sender_id) and sender_id != manager_id { continue }
    names.push(account.name_of(db, member.id))
    end_invitation(staff, edit db, edit tx, member.id)
  }

  names
}

// Removes someone who hasn't accepted, which ends their link and frees their address.
fn end_invitation(staff: Staff, edit db: State, edit tx: Tx, id: Str) {
  members.withdraw_invitation(edit tx, id, members.as_staff(staff), database)
  db.names.remove(id)
  db.inviters.remove(id)
}
