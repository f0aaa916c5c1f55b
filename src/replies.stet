// Every query that reads the saved data, so that privacy.stet can prove a rule of them all. Nothing
// calls this code.
import calls { CallError }
import error
import server/backend { Staff, User }
import server/members { Members }
import ./account
import ./buyers
import ./desk
import ./exhibitors
import ./inbox
import ./labels
import ./leads
import ./people
import ./pitches
import ./show
import ./state { State }

// Add a case for each new query. leads.csv only lays out what `leads` has.
pub type Query =
  | my_name
  | me
  | preferences
  | booth
  | inbox
  | labels
  | leads
  | pitches
  | pitch(id: Text)
  | show_name
  | settings

pub type StaffQuery = next_round(now: Moment) | reports | catalog | people

pub type Reply =
  | text(Text)
  | me(account.Me)
  | preferences(buyers.Preferences)
  | booth(exhibitors.Booth)
  | inbox(inbox.Inbox)
  | labels(labels.Lists)
  | leads(List<leads.Lead>)
  | pitches(List<pitches.OwnPitch>)
  | pitch(pitches.OwnPitch)
  | settings(show.Settings)
  | next_round(desk.NextRound)
  | reports(List<desk.Report>)
  | catalog(List<desk.ListedPitch>)
  | people(List<people.Person>)
  | details(pitches.Details)
  | done
  | refused(CallError)
  | failed(error.Error)

pub fn Reply.is_refusal(self) -> Bool { self is :refused(_) | :failed(_) }

pub fn to_user(db: State, user: User, query: Query) -> Reply fails nothing {
  or_refusal(() => match query {
    :my_name => :text(account.my_name(user, db))
    :me => :me(account.me(user, db))
    :preferences => :preferences(buyers.preferences(user, db))
    :booth => :booth(exhibitors.booth(user, db))
    :inbox => :inbox(inbox.mine(user, db))
    :labels => :labels(labels.all(user, db))
    :leads => :leads(leads.mine(user, db))
    :pitches => :pitches(pitches.mine(user, db))
    :pitch(id) => :pitch(pitches.one(user, db, id))
    :show_name => :text(show.name(user, db))
    :settings => :settings(show.settings(user, db))
  })
}

pub fn to_staff(db: State, accounts: Members, staff: Staff, query: StaffQuery) -> Reply
    fails nothing {
  or_refusal(() => match query {
    :next_round(now) => :next_round(desk.next_round_of(db, accounts, now))
    :reports => :reports(desk.reports(staff, db))
    :catalog => :catalog(desk.catalog_of(db, accounts))
    :people => :people(people.list_of(staff, db, accounts))
  })
}

// A refusal could give a secret away too, so it's compared like any other reply.
pub fn or_refusal(call: fn() -> Reply fails CallError | error.Error) -> Reply {
  call() catch failure {
    match failure {
      CallError(refusal) => :refused(refusal)
      error.Error(cause) => :failed(cause)
    }
  }
}
