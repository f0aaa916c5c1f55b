// Joining the show as an exhibitor, and the booth that buyers see on each pitch.
import calls { Edit }
import server/backend { Tx, User }
import ./access
import ./rows { BoothNumber, Company, Exhibitor }
import ./state { State }

pub data Booth { company: Company, number: BoothNumber }

pub fn booth_of(exhibitor: Exhibitor) -> Booth {
  Booth { company: exhibitor.company, number: exhibitor.booth }
}

export query booth(user: User, db: State) -> Booth { booth_of(access.exhibitor(db, user)) }

export mutation join(user: User, edit db: State, edit tx: Tx, booth: Booth) {
  access.check_may_exhibit(tx.members, user)
  access.check_has_no_side(db, user)
  db.exhibitors.put(user.id, Exhibitor { company: booth.company, booth: booth.number })
}

export mutation update(user: User, edit db: State, change: Edit<Booth>) -> Booth {
  saved = access.exhibitor(db, user)
  booth = change.over(booth_of(saved))
  if booth.company != saved.company and db.has_delivered_pitch(user.id) {
    fail calls.invalid(
      "Buyers already have a pitch from {saved.company}, so that name can't change. Nothing was saved."
    ).with_code("company_is_fixed")
  }

  db.exhibitors.put(user.id, Exhibitor { company: booth.company, booth: booth.number })
  booth
}
