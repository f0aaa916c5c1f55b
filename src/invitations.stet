// An invitation, from when it's sent until it's withdrawn or has expired. An invitee is a member
// with no password, who accepts by choosing one at a mailed link (reset.stet). They hold their
// address even once the link has expired, and the library doesn't say when that is, so it's dated
// here.
import server/backend { Staff, Tx }
import server/members { Permission }
import server/password_reset
import server/rules
import ./people
import ./roles { Role }
import ./rows { UserName }
import ./state { database, State }

pub const lifetime = 168h

pub data Invitation { name: UserName, email: Text, role: Role }

pub Invitation is backend.Change {
  // Adds a member, and mails them a link. Until they've used it, inviting them again sends a new
  // one.
  fn save(self, staff: Staff, edit db: State, edit tx: Tx) {
    if @role is not :member { roles.check_at_least(staff.role, :admin) }
    member = password_reset.invite(edit tx, @email, members.as_staff(staff), database)
    people.give_role(staff, db, edit tx, member.id, @role)
    db.names.put(member.id, @name)
    db.invited_at.put(member.id, tx.now)
  }
}

// Removes someone who hasn't accepted, which ends their role and their link, and frees their
// address.
pub fn withdraw(edit db: State, edit tx: Tx, id: Str, permission: Permission) {
  members.withdraw_invitation(edit tx, id, permission, database)
  db.names.remove(id)
  db.invited_at.remove(id)
}

// Frees an address for its owner to join with, so call it only once they've shown that it's theirs.
// An invitee who has been disabled stays out.
pub fn withdraw_if_expired(email: Str) {
  database.change(rules.no_caller(), (db, tx) => {
    member = tx.members.by_name(email) else return
    if member.invited and not member.disabled and tx.now - sent_at(db, member.id) >= lifetime {
      withdraw(edit db, edit tx, member.id, members.allowed_by_app())
    }
  })
}

// An earlier release didn't save this, so its invitations go by when their member was added.
fn sent_at(db: State, member_id: Str) -> Moment {
  db.invited_at.get(member_id) else added_at(member_id) else panic("an id has its time")
}

// A member's id is an m and then a `Tx.new_id`, whose first 14 hex digits count microseconds.
fn added_at(member_id: Str) -> Moment? {
  digits = (try member_id.strip_prefix("m")).first_bytes(14)
  Moment.checked_from_ms((try digits.parse_digits(16)) / 1000)
}
