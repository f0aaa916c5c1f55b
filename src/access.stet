// Who may see and do what. Queries and mutations get their rows from these functions, and don't
// test the user themselves.
import calls
import server/backend { User }
import server/private_rows { Private }
import ./roles { Role }
import ./rows { Buyer, Exhibitor, Ranking }
import ./state { State }

pub fn is_organizer(user: User) -> Bool { user.role >= Role.staff.rank() }

pub fn buyer(db: State, user: User) -> Buyer {
  db.buyers.get(user.id) else fail calls.forbidden("That's only for buyers.")
}

pub fn exhibitor(db: State, user: User) -> Exhibitor {
  db.exhibitors.get(user.id) else fail calls.forbidden("That's only for exhibitors.")
}

pub fn check_has_no_side(db: State, user: User) {
  if db.buyers.has(user.id) { fail calls.forbidden("You've already joined as a buyer.") }
  if db.exhibitors.has(user.id) {
    fail calls.forbidden("You've already joined as an exhibitor.")
  }
}

// Someone else's ranking reads as an empty one, even to an organizer.
pub fn own_ranking(user: User, stored: Private<Ranking>?) -> List<Int> {
  claim result.is_empty() or stored?.owner == user.id

  ranking = stored else return []
  ranking.read(private_rows.read_as(user.id))?.ids else []
}
