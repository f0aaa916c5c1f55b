// What an organizer sees of the rounds. It's all totals, with no ranking, inbox or lead.
import time
import server/backend { Now, Staff }
import ./draw
import ./rounds
import ./rows { Round }
import ./state { State, database }

// `slots` is the sum of the buyers' inbox limits, and `reach` is the sum of the pitches' reaches.
pub data NextRound {
  number: Int,
  buyers: Int,
  slots: Int,
  pitches: Int,
  reach: Int,
  has_run_today: Bool,
  missing: Text?,
}

pub data Report {
  key number: Int,
  day: time.Date,
  started: Moment,
  buyers: Int,
  pitches: Int,
  offers: Int,
  delivered: Int,
  interested: Int,
  inbox_sizes: List<Int>,
}

export query next_round(_: Staff, now: Now) -> NextRound {
  db = database.state()
  entered = draw.entrants(db, database.members())
  NextRound {
    number: db.rounds.size() + 1,
    buyers: entered.buyers.size,
    slots: entered.buyers.sum(((_, buyer)) => buyer.inbox_limit),
    pitches: entered.pitches.size,
    reach: entered.pitches.sum(((_, pitch)) => db.reach_of(pitch)),
    has_run_today: rounds.has_run_today(db, now),
    missing: rounds.what_is_missing(entered),
  }
}

export query reports(_: Staff, db: State) -> List<Report> {
  db.rounds.all().map(row => report(db, row.key(), row.value()))
}

fn report(db: State, number: Int, round: Round) -> Report {
  Round { day, started, pitches, offers, inbox_sizes } = round
  Report {
    number,
    day,
    started,
    buyers: inbox_sizes.sum(),
    pitches,
    offers,
    delivered: db.deliveries.count_by(it => it.round, number),
    interested: db.deliveries.count_by(it => it.round_interest, number),
    inbox_sizes,
  }
}
