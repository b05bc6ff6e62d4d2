// What coordinators do to other people's accounts. They can demote or disable each other, but
// nobody can change their own account, so a coordinator is always left.
//
// Nothing here sets a password or an address, since whoever can do that can sign in as anyone, and
// read what's private to them. People choose their own passwords, by a link that's mailed to them.
import calls
import fields
import server/backend { After, Staff, Tx }
import server/members
import server/password_reset
import ./account
import ./account { UserName }
import ./account_mail
import ./insiders
import ./panel
import ./roles
import ./roles { Role }
import ./state { database, State }

// If the role went to whoever joined first, a stranger could take over a new server. If no
// coordinator can sign in, a new ADMIN_EMAIL adds another, who can then disable the old ones.
pub fn add_first_coordinator() {
  members.add_admin_from_env_with(
    "ADMIN_EMAIL",
    "ADMIN_PASSWORD",
    database,
    Role.coordinator.rank(),
    (draft, member) => { draft.state.names.insert(member.id, "Coordinator") },
  )
}

pub data Person {
  key id: Text,
  name: Text,
  email: Text,
  role: Role,
  is_invited: Bool,
  is_disabled: Bool,
  is_volunteer: Bool,  // They have a judge's account, and aren't on the panel.
  may_change: Bool,
}

pub Person is fields.Fields

export query list(staff: Staff) -> List<Person> {
  database.members().list().items.map(member => Person {
    id: member.id,
    name: account.name_of(database.state(), member.id),
    email: member.name,
    role: roles.with_rank(member.role),
    is_invited: member.invited,
    is_disabled: member.disabled,
    is_volunteer: roles.with_rank(member.role) is :judge
      and not member.disabled
      and not database.state().judges.has(member.id),
    may_change: member.id != staff.id,
  })
}

// Adds a member, and mails them a link. Until they've used it, inviting them again sends a new one.
// Checking the mail settings needs a port, which a transaction can't use. So this returns `After`,
// and Invitation's `save` is the transaction.
export mutation invite(_: Staff, name: UserName, email: Text, role: Role) -> After<Invitation, ()> {
  account_mail.check_can_send()
  After(Invitation { name, email, role })
}

data Invitation { name: UserName, email: Text, role: Role }

Invitation is backend.Change {
  fn save(self, staff: Staff, edit db: State, edit tx: Tx) {
    id = add_invitee(staff, edit db, edit tx, @name, @email)
    give_role(staff, edit db, edit tx, id, @role)
  }
}

// Returns the id of their account. A new one is a judge's, and one that's invited again keeps its
// role.
pub fn add_invitee(staff: Staff, edit db: State, edit tx: Tx, name: UserName, email: Str) -> Text {
  member = password_reset.invite(edit tx, email, members.as_staff(staff), database)
  db.names.put(member.id, name)
  member.id
}

fn give_role(staff: Staff, edit db: State, edit tx: Tx, id: Str, role: Role) {
  claim before members.set_role(_, given_to, rank, _, _) {
    rank < Role.coordinator.rank() or not (old db).judges.has(given_to)
  }

  claim identical(db, State { ..old db, insiders: db.insiders })
  claim if succeeds and db.fair.stage == :closed {
    ((old tx).members.get(id)?.role else 0) < Role.coordinator.rank() or db.insiders.has(id)
  }

  if role is :coordinator and db.judges.has(id) {
    fail calls.invalid("A coordinator sees everyone's scores, so take them off the panel first.")
  }

  if tx.members.get(id) is some(member) { insiders.note(edit db, member) }
  members.set_role(edit tx, id, role.rank(), members.as_staff(staff), database)
}

// Removes someone who hasn't accepted, which ends their link and frees their address.
export mutation withdraw(staff: Staff, edit db: State, edit tx: Tx, id: Text) {
  members.withdraw_invitation(edit tx, id, members.as_staff(staff), database)
  panel.unseat(edit db, id)
  db.names.remove(id)
}

export mutation set_role(staff: Staff, edit db: State, edit tx: Tx, id: Text, role: Role) {
  give_role(staff, edit db, edit tx, id, role)
}

// For someone who has left. They're signed out and can't sign in, and their scores stay.
export mutation set_disabled(
  staff: Staff,
  edit db: State,
  edit tx: Tx,
  id: Text,
  is_disabled: Bool,
) {
  if is_disabled {
    members.disable(edit tx, id, members.as_staff(staff), database)
    panel.send_away(edit db, id)
  } else {
    members.enable(edit tx, id, members.as_staff(staff), database)
  }
}
