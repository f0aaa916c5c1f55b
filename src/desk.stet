// What an organizer sees of the show: the pitches and the totals, but no ranking, inbox or lead.
import fields
import time
import server/backend { Now, Staff }
import server/members { Members }
import ./draw
import ./labels
import ./rounds
import ./rows { Exhibitor, Pitch, Round, Wording }
import ./state { State, database }

// `slots` is the sum of the buyers' inbox limits, and `reach` is the sum of the pitches' reaches.
pub data NextRound {
  number: Int,
  buyers: Int,
  slots: Int,
  pitches: Int,
  reach: Int,
  too_early: Text?,
  missing: Text?,
}

pub data Report {
  key number: Int,
  day: time.Date,
  started: Moment,
  buyers: Int,
  pitches: Int,
  offers: Int,
  delivered: Int,
  interested: Int,
  inbox_sizes: List<Int>,
}

// A page that follows changes runs a query that takes `now` every few seconds. So an open screen
// learns that a round is due, whatever its own device's clock says.
export query next_round(_: Staff, now: Now) -> NextRound {
  next_round_of(database.state(), database.members(), now)
}

pub fn next_round_of(db: State, accounts: Members, now: Moment) -> NextRound {
  entered = draw.entrants(db, accounts)
  NextRound {
    number: db.rounds.size() + 1,
    buyers: entered.buyers.size,
    slots: entered.buyers.sum(((_, buyer)) => buyer.inbox_limit),
    pitches: entered.pitches.size,
    reach: entered.pitches.sum(((_, pitch)) => db.reach_of(pitch)),
    too_early: rounds.why_too_early(db, now),
    missing: rounds.what_is_missing(entered),
  }
}

export query reports(_: Staff, db: State) -> List<Report> {
  db.rounds.all().map(row => report(db, row.key(), row.value()))
}

fn report(db: State, number: Int, round: Round) -> Report {
  Round { started, pitches, offers, inbox_sizes } = round
  Report {
    number,
    day: db.day_at(started),
    started,
    buyers: inbox_sizes.sum(),
    pitches,
    offers,
    delivered: db.deliveries.count_by(it => it.round, number),
    interested: db.deliveries.count_by(it => it.round_interest, number),
    inbox_sizes,
  }
}

// The Catalog sorts in this order.
pub type Status = retired | exhibitor_disabled | paused | live

pub data ListedPitch {
  key id: Text,
  headline: Text,
  body: Text,
  company: Text,
  booth: Text,
  category: Text,
  category_id: Int,
  status: Status,
  reached: Int,
  interested: Int,
}

pub ListedPitch is fields.Fields

export query catalog(_: Staff) -> List<ListedPitch> {
  catalog_of(database.state(), database.members())
}

pub fn catalog_of(db: State, accounts: Members) -> List<ListedPitch> {
  db.pitches.all().to_list().map(((id, pitch)) => listed(db, accounts, id, pitch))
}

fn listed(db: State, accounts: Members, id: Str, pitch: Pitch) -> ListedPitch {
  Exhibitor { company, booth } = db.exhibitor_of(pitch)
  Wording { headline, body, category } = pitch.wording
  ListedPitch {
    id,
    headline,
    body,
    company,
    booth,
    category: labels.name_of(db, category),
    category_id: category,
    status: status_of(accounts, pitch),
    reached: db.times_delivered(id),
    interested: db.times_liked(id),
  }
}

fn status_of(accounts: Members, pitch: Pitch) -> Status {
  if draw.is_live(accounts, pitch) { return :live }
  if pitch.is_retired { return :retired }
  if draw.is_disabled(accounts, pitch.exhibitor_id) { :exhibitor_disabled } else { :paused }
}
