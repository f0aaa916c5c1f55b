// Who may see and do what. Queries and mutations get their rows from these functions, and don't
// test the user themselves.
import calls
import server/backend { User }
import server/members { Members }
import server/private_rows { Private }
import ./roles { Role }
import ./rows { Buyer, Delivery, Exhibitor, Pitch }
import ./state { State }

pub fn is_organizer(user: User) -> Bool { user.role >= Role.staff.rank() }

pub fn buyer(db: State, user: User) -> Buyer {
  db.buyers.get(user.id) else fail calls.forbidden("That's only for buyers.")
}

pub fn exhibitor(db: State, user: User) -> Exhibitor {
  db.exhibitors.get(user.id) else fail calls.forbidden("That's only for exhibitors.")
}

pub fn check_has_no_side(db: State, user: User) {
  if db.buyers.has(user.id) { fail calls.forbidden("You've already joined as a buyer.") }
  if db.exhibitors.has(user.id) {
    fail calls.forbidden("You've already joined as an exhibitor.")
  }
}

// This goes by the saved role, since `user.role` misses one that was given after the request began.
pub fn check_may_exhibit(accounts: Members, user: User) {
  if accounts.get(user.id) is some(account) and account.role >= Role.staff.rank() {
    fail calls.forbidden("Organizers can see who every buyer is, so they can't be exhibitors.")
  }
}

// An earlier release let organizers exhibit, so an exhibitor may have a role to lower.
pub fn check_may_have_role(db: State, accounts: Members, id: Str, role: Role) {
  if db.exhibitors.has(id) and accounts.get(id) is some(account) and role.rank() > account.role {
    fail calls.forbidden(
      "An exhibitor's role can't be raised, since organizers can see who every buyer is."
    )
  }
}

// The user's pitches and their ids, oldest first.
pub fn own_pitches(db: State, user: User) -> List<(Text, Pitch)> {
  claim if succeeds {
    every (id, pitch) in result {
      db.pitches.row(id) == pitch and pitch.exhibitor_id == user.id
    }
  }

  _ = exhibitor(db, user)
  db.pitches.all_with_key(it => it.exhibitor, user.id).to_list()
}

// Someone else's pitch is refused just as a deleted one is.
pub fn own_pitch(db: State, user: User, id: Str) -> Pitch {
  if db.pitches.get(id) is some(pitch) and pitch.exhibitor_id == user.id { return pitch }
  fail calls.not_found("You have no such pitch. It may have been deleted.")
}

// What the user has been sent, with each pitch's id.
pub fn own_deliveries(db: State, user: User) -> List<(Text, Delivery)> {
  claim every (pitch_id, delivery) in result { db.deliveries.row((user.id, pitch_id)) == delivery }

  db.deliveries.all().under(user.id).to_list().map(((key, delivery)) => (copy key.1, copy delivery))
}

pub fn own_delivery(db: State, user: User, pitch_id: Str) -> Delivery {
  db.deliveries.get((user.id, pitch_id))
    else fail calls.not_found("That pitch isn't in your inbox.")
}

pub data Interest { buyer_id: Text, pitch_id: Text }

// Who is interested in each of the user's pitches. This is the only way that an exhibitor learns
// who a buyer is.
pub fn own_leads(db: State, user: User) -> List<Interest> {
  claim if succeeds {
    every interest: Interest { result.has(interest) == interest.is_shown_to(db, user.id) }
  }

  var found = List<Interest>()
  pitches = own_pitches(db, user)
  for done, (pitch_id, _) in pitches {
    invariant every interest in found { interest.is_shown_to(db, user.id) }
    invariant every interest: Interest {
      if interest.is_shown_to(db, user.id)
          and any i in 0..done { pitches[i].0 == interest.pitch_id } {
        found.has(interest)
      }
    }

    found.append(interest_in(db, pitch_id))
  }

  found
}

// The pitch is this exhibitor's, and the buyer has marked it as interesting.
pub spec fn Interest.is_shown_to(self, db: State, exhibitor_id: Text) -> Bool {
  db.pitches.row(@pitch_id)?.exhibitor_id == exhibitor_id
    and db.deliveries.row((@buyer_id, @pitch_id))?.mark == :interested
}

fn interest_in(db: State, pitch_id: Text) -> List<Interest> {
  claim every interest: Interest {
    result.has(interest)
      == (interest.pitch_id == pitch_id
        and db.deliveries.row((interest.buyer_id, pitch_id))?.mark == :interested)
  }

  keys = db.deliveries.all_with_key(it => it.pitch_interest, pitch_id).keys()
  keys.map(key => Interest { buyer_id: key.0, pitch_id })
}

// Someone else's ranking reads as none, even to an organizer.
pub fn own_ranking<T: Owned + Copy>(user: User, stored: Private<T>?) -> T? {
  claim result is none or stored?.owner == user.id

  ranking = try stored
  copy ranking.read(private_rows.read_as(user.id))
}
