// Joining the show as an exhibitor, and the booth that buyers see on each pitch.
import calls { Edit }
import server/backend { Tx, User }
import ./access
import ./rows { BoothNumber, Company, Exhibitor }
import ./state { State }

pub data Booth { company: Company, number: BoothNumber }

pub fn booth_of(exhibitor: Exhibitor) -> Booth {
  Booth { company: exhibitor.company, number: exhibitor.booth }
}

export query booth(user: User, db: State) -> Booth { booth_of(access.exhibitor(db, user)) }

export mutation join(user: User, edit db: State, edit tx: Tx, booth: Booth) {
  access.check_may_exhibit(tx.members, user)
  access.check_has_no_side(db, user)
  db.exhibitors.put(user.id, Exhibitor { company: booth.company, booth: booth.number })
}

export mutation update(user: User, edit db: State, change: Edit<Booth>) -> Booth {
  booth = change.over(booth_of(access.exhibitor(db, user)))
  db.exhibitors.put(user.id, Exhibitor { company: booth.company, booth: booth.number })
  booth
}
