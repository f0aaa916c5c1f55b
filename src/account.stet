// Joining, signing in, and a user's own account.
import calls { CallError }
import server/backend { Password, Session, User }
import server/email_codes
import ../share/joining { anyone_may_join }
import ./access
import ./account_mail
import ./invitations
import ./roles { Role }
import ./rows
import ./state { database, max_people_per_address, State }

pub type UserName = rows.UserName

pub fn name_of(db: State, user_id: Str) -> Text { db.names.get(user_id) else "" }

export query my_name(user: User, db: State) -> Text { name_of(db, user.id) }

pub type Side = buyer | exhibitor

pub fn side_of(db: State, user_id: Str) -> Side? {
  if db.buyers.has(user_id) { return :buyer }
  if db.exhibitors.has(user_id) { :exhibitor } else { none }
}

// What the header of every screen shows.
pub data Me { name: Text, is_organizer: Bool, side: Side? }

export query me(user: User, db: State) -> Me {
  Me {
    name: name_of(db, user.id),
    is_organizer: access.is_organizer(user),
    side: side_of(db, user.id),
  }
}

// For someone who chose the wrong side. They can then choose again.
export mutation leave_side(user: User, edit db: State) {
  if db.pitches.count_by(it => it.exhibitor, user.id) > 0 {
    fail calls.invalid("You've posted a pitch, so you can't change sides.")
  }

  if db.deliveries.count_under(user.id) > 0 {
    fail calls.invalid("You've received a pitch, so you can't change sides.")
  }

  db.buyers.remove(user.id)
  db.buyer_rankings.remove(user.id)
  db.exhibitors.remove(user.id)
}

export query is_admin(user: User) -> Bool { user.role >= Role.admin.rank() }

// The page calls this twice: the first call mails a code, and the second brings it. Without that, a
// stranger could take someone's address, and be given their records by staff who go by it.
export mutation join(
  edit session: Session,
  name: UserName,
  email: Text,
  password: Password,
  code: Text?,
) by anyone {
  safe to repeat

  if not anyone_may_join { fail calls.forbidden("You need an invitation to join.") }
  account_mail.check_can_send()
  if code is none { return mail_code(session, email) }
  sign_up(edit session, name, email, password, code) catch CallError(refusal) {
    // Only someone who has the right code is told that they've been invited.
    if refusal.code != "invited" { fail refusal }
    invitations.withdraw_if_expired(email)
    sign_up(edit session, name, email, password, code)
  }
}

// The function that's passed last runs in the transaction that adds the user. It can refuse them or
// save rows.
fn sign_up(edit session: Session, name: UserName, email: Str, password: Password, code: Str?) {
  backend.sign_up_with_code(edit session, email, password, code, database, (draft, user) => {
    draft.state.names.insert(user.id, name)
  })
}

// `sign_up_with_code` can do this too, but only for 600 people at one address.
fn mail_code(session: Session, email: Str) {
  email_codes.request(
    session.request,
    email,
    database,
    max_hourly_per_ip: max_people_per_address,
  ) catch e {
    if e.status == 429 {
      fail calls.invalid("There have been too many attempts. Try again later.")
    }

    fail e
  }
}

export mutation sign_in(edit session: Session, email: Text, password: Password) by anyone {
  safe to repeat

  backend.sign_in(edit session, email, password, database)
}

export mutation change_password(
  edit session: Session,
  user: User,
  old_password: Password,
  new_password: Password,
) {
  backend.change_password(edit session, user, old_password, new_password, database, (_, _) => {})
}
