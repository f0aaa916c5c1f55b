// What staff and admins do to other people's accounts. Each can change those of a lower rank, and
// admins can also demote or disable each other. Nobody can change their own, so an admin is always
// left.
//
// Nothing here sets a password or an address, since whoever can do that can sign in as anyone, and
// read what's private to them. People choose their own passwords, by a link that's mailed to them.
import calls
import fields
import server/backend { After, Staff, Tx }
import server/members { Members }
import ./access
import ./account { Side, UserName }
import ./account_mail
import ./drawing
import ./invitations { Invitation }
import ./roles
import ./roles { Role }
import ./state { database, State }

// If the role went to whoever joined first, a stranger could take over a new server. If no admin
// can sign in, a new ADMIN_EMAIL adds another, who can then disable the old ones.
pub fn add_first_admin() {
  members.add_admin_from_env_with(
    "ADMIN_EMAIL",
    "ADMIN_PASSWORD",
    database,
    Role.admin.rank(),
    (draft, admin) => { draft.state.names.insert(admin.id, "Admin") },
  )
}

pub data Person {
  key id: Text,
  name: Text,
  email: Text,
  role: Role,
  side: Side?,
  company: Text,
  is_invited: Bool,
  is_disabled: Bool,
  may_change: Bool,
}

pub Person is fields.Fields

export query list(staff: Staff) -> List<Person> {
  list_of(staff, database.state(), database.members())
}

pub fn list_of(staff: Staff, db: State, accounts: Members) -> List<Person> {
  accounts.list().items.map(member => Person {
    id: member.id,
    name: account.name_of(db, member.id),
    email: member.name,
    role: roles.with_rank(member.role),
    side: account.side_of(db, member.id),
    company: db.buyers.get(member.id)?.company else db.exhibitors.get(member.id)?.company else "",
    is_invited: member.invited,
    is_disabled: member.disabled,
    may_change: member.role < staff.role
      or (member.role == staff.role and staff.role >= Role.admin.rank() and member.id != staff.id),
  })
}

// Checking the mail settings needs a port, which a transaction can't use. So this returns `After`,
// and Invitation's `save` is the transaction. invitations.stet has the rest of its life.
export mutation invite(_: Staff, name: UserName, email: Text, role: Role) -> After<Invitation, ()> {
  account_mail.check_can_send()
  After(Invitation { name, email, role })
}

export mutation withdraw(staff: Staff, edit db: State, edit tx: Tx, id: Text) {
  invitations.withdraw(edit db, edit tx, id, members.as_staff(staff))
}

export mutation set_role(staff: Staff, edit db: State, edit tx: Tx, id: Text, role: Role) {
  roles.check_at_least(staff.role, :admin)
  drawing.check_no_round(db, tx.now)
  give_role(staff, db, edit tx, id, role)
}

// main.stet makes this the only way to change a role.
pub fn give_role(staff: Staff, db: State, edit tx: Tx, id: Text, role: Role) {
  // An exhibitor's role never goes up.
  claim before members.set_role(_, whose, rank) {
    if db.exhibitors.has(whose) and (old tx).members.get(whose) is some(was) { rank <= was.role }
  }

  access.check_may_have_role(db, tx.members, id, role)
  members.set_role(edit tx, id, role.rank(), members.as_staff(staff), database)
}

// For someone who has left. They're signed out and can't sign in, and rounds leave them out.
// Their rows stay.
export mutation set_disabled(
  staff: Staff,
  edit db: State,
  edit tx: Tx,
  id: Text,
  is_disabled: Bool,
) {
  drawing.check_no_round(db, tx.now)
  if is_disabled {
    members.disable(edit tx, id, members.as_staff(staff), database)
  } else {
    members.enable(edit tx, id, members.as_staff(staff), database)
  }
}
