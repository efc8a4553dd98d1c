// What an adviser does to other people's accounts. Advisers can demote or disable each other, but
// nobody can change their own account, so an adviser is always left.
//
// Nothing here sets a password or an address, since whoever can do that can sign in as anyone, and
// read what's private to them. People choose their own passwords, by a link that's mailed to them.
import server/backend { After, Staff, Tx }
import server/members
import server/password_reset
import ./access
import ./account
import ./account_mail
import ./roles
import ./roles { Role }
import ./rows { PersonName }
import ./state { database, State }

// If the role went to whoever joined first, a stranger could take over a new server. If no adviser
// can sign in, a new ADMIN_EMAIL adds another, who can then disable the old ones.
pub fn add_first_adviser() {
  members.add_admin_from_env_with(
    "ADMIN_EMAIL",
    "ADMIN_PASSWORD",
    database,
    Role.adviser.rank(),
    (draft, adviser) => { draft.state.names.insert(adviser.id, "Adviser") },
  )
}

pub data Person {
  key id: Text,
  name: Text,
  email: Text,
  role: Role,
  is_invited: Bool,
  is_disabled: Bool,
  may_change: Bool,
}

export query list(staff: Staff) -> List<Person> {
  access.check_adviser(staff)
  database.members().list().items.map(member => Person {
    id: member.id,
    name: account.name_of(database.state(), member.id),
    email: member.name,
    role: roles.with_rank(member.role),
    is_invited: member.invited,
    is_disabled: member.disabled,
    may_change: member.id != staff.id,
  })
}

// Adds a member, and mails them a link. Until they've used it, inviting them again sends a new one.
// Checking the mail settings needs a port, which a transaction can't use. So this returns `After`,
// and Invitation's `save` is the transaction.
export mutation invite(
  staff: Staff,
  name: PersonName,
  email: Text,
  role: Role,
) -> After<Invitation, ()> {
  access.check_adviser(staff)
  account_mail.check_can_send()
  After(Invitation { name, email, role })
}

data Invitation { name: PersonName, email: Text, role: Role }

Invitation is backend.Change {
  fn save(self, staff: Staff, edit db: State, edit tx: Tx) {
    access.check_adviser(staff)
    member = password_reset.invite(edit tx, @email, members.as_staff(staff), database)
    members.set_role(edit tx, member.id, @role.rank(), members.as_staff(staff), database)
    db.names.put(member.id, @name)
    db.invited_by.put(member.id, staff.id)
  }
}

export mutation withdraw(staff: Staff, edit db: State, edit tx: Tx, id: Text) {
  access.check_adviser(staff)
  end_invitation(staff, edit db, edit tx, id)
}

// Removes someone who hasn't accepted, which ends their link and frees their address.
fn end_invitation(staff: Staff, edit db: State, edit tx: Tx, id: Str) {
  members.withdraw_invitation(edit tx, id, members.as_staff(staff), database)
  db.names.remove(id)
  db.invited_by.remove(id)
}

// Call this before someone loses their powers, or they could come back by a link that they sent.
// An invitation with no sender on record may be from any adviser who has joined.
fn end_invitations_from(staff: Staff, edit db: State, edit tx: Tx, id: Str) {
  sender = tx.members.get(id) else return
  if sender.invited or sender.role < Role.adviser.rank() { return }
  invitees = tx.members.list().items.filter(member => member.invited)
  for invitee in invitees {
    if (db.invited_by.get(invitee.id) else sender.id) == sender.id {
      end_invitation(staff, edit db, edit tx, invitee.id)
    }
  }
}

export mutation set_role(staff: Staff, edit db: State, edit tx: Tx, id: Text, role: Role) {
  access.check_adviser(staff)
  if role is not :adviser { end_invitations_from(staff, edit db, edit tx, id) }
  members.set_role(edit tx, id, role.rank(), members.as_staff(staff), database)
}

// For someone who has left. They're signed out and can't sign in, and their rows stay.
export mutation set_disabled(
  staff: Staff,
  edit db: State,
  edit tx: Tx,
  id: Text,
  is_disabled: Bool,
) {
  access.check_adviser(staff)
  if is_disabled {
    end_invitations_from(staff, edit db, edit tx, id)
    members.disable(edit tx, id, members.as_staff(staff), database)
  } else {
    members.enable(edit tx, id, members.as_staff(staff), database)
  }
}
