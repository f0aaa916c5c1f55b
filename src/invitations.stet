// When an invitation expires. An invitee is a member with no password, who holds their address even
// after that, and the library doesn't say when it is.
import server/members
import server/rules
import ./state { database, State }

pub const lifetime = 168h

// Frees an address for its owner to join with, so call it only once they've shown that it's theirs.
// The invitee's role and link go with them. One who has been disabled stays out.
pub fn withdraw_if_expired(email: Str) {
  database.change(rules.no_caller(), (db, tx) => {
    member = tx.members.by_name(email) else return
    if member.invited and not member.disabled and tx.now - sent_at(db, member.id) >= lifetime {
      members.withdraw_invitation(edit tx, member.id, members.allowed_by_app(), database)
      db.names.remove(member.id)
      db.invited_at.remove(member.id)
    }
  })
}

// An earlier release didn't save this, so its invitations go by when their member was added.
fn sent_at(db: State, member_id: Str) -> Moment {
  db.invited_at.get(member_id) else added_at(member_id) else panic("an id has its time")
}

// A member's id is an m and then a `Tx.new_id`, whose first 14 hex digits count microseconds.
fn added_at(member_id: Str) -> Moment? {
  digits = (try member_id.strip_prefix("m")).first_bytes(14)
  Moment.checked_from_ms((try digits.parse_digits(16)) / 1000)
}
