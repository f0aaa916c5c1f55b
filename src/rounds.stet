// Starting a day's round.
//
// The store throws away a long change if others are waiting to save, and a large show's matching is
// long. So a round is two short changes, with the matching between them:
//
// 1. `start` waits for its `Turn`, so that only one try runs at a time. It stops there if this same
//    call has already saved the round, which `was_started_by` tells it.
// 2. `begin`, the first change, checks that the round is due and puts a `Start` in `State.starts`.
// 3. The matching runs outside the store, on the `draw.Wishes` that were read after that change.
// 4. `save`, the second change, checks that the matching still fits the rows, and delivers it.
//
// From step 2 the round is *being drawn*, as `drawing.since` tells, until it's saved, its time is
// up or the server restarts. Meanwhile, any save that the round goes by is refused. For the tables,
// `State.rules` does that by `rules.leaves_draw_alone`. For roles and disabling, people.stet calls
// `drawing.check_no_round`.
import calls { Call }
import semaphore
import tasks
import tzdata
import server/backend { Request, Staff, Tx }
import ./draw { Draw, Entrants, Matched }
import ./drawing { Start }
import ./matching/matching
import ./round_promises
import ./rows { Delivery, Round }
import ./state { State, database }

// Starts take turns, so a second press, or a page's next try at the first, waits for its outcome.
pub locked port Turn = semaphore.Semaphore

// `number` is the round that the organizer meant to start, so a late call can't start another.
export mutation start(staff: Staff, request: Request, number: Int) {
  safe to repeat

  claim before draw.wishes_of(_, _, lottery) {
    any Random.bytes(_) returned bytes { bytes.le64(0) == lottery }
  }

  call_key = Call.idempotency_key()
  semaphore.with_permit(Turn, () => {
    if was_started_by(database.state(), number, call_key) { return }
    database.change(staff, (db, tx) => begin(edit db, tx, number, call_key))

    lottery = Random.bytes(8).load_le64(0)
    wishes = draw.wishes_of(database.state(), database.members(), lottery)
    matched = request.compute(() => wishes.match_up())
    database.change(staff, (db, tx) => save(edit db, tx, number, matched))
  }) catch tasks.CancelReason(_) {
    fail calls.invalid("Another try at a round is taking too long. Try again in a minute.")
  }
}

fn was_started_by(db: State, number: Int, call_key: Str) -> Bool {
  db.rounds.has(number) and db.starts.get(number)?.call_key == call_key
}

fn begin(edit db: State, tx: Tx, number: Int, call_key: Text) {
  check_is_due(db, number, tx.now)
  if what_is_missing(draw.entrants(db, tx.members)) is some(reason) { fail calls.invalid(reason) }
  db.starts.put(number, Start { at: tx.now, call_key })
}

fn save(edit db: State, tx: Tx, number: Int, matched: Matched) {
  claim if succeeds { round_promises.are_kept(old db, db, tx.members) }
  claim never uses matching.match_up

  // This call has the same time limit as its start, so the start has only lapsed if the clock has
  // jumped or the time is just up. The round is then dated now, and other saves may have got in.
  // That's safe, since it has to be due at that date too, and is refused if they changed its draw.
  started = drawing.since(db, tx.now) else tx.now
  check_is_due(db, number, started)
  drawn = draw.from_matching(db, tx.members, matched)
    else fail calls.invalid("The show changed while round {number} was drawn. Start it again.")
  db.rounds.insert(number, Round {
    started,
    pitches: draw.entrants(db, tx.members).pitches.size,
    offers: drawn.offers,
    inbox_sizes: count_inbox_sizes(drawn),
  })

  deliver(edit db, drawn, number)
  proof draw.survive_saving(old db, db, tx.members, drawn)
}

fn check_is_due(db: State, number: Int, now: Moment) {
  if number != db.rounds.size() + 1 {
    fail calls.invalid("Round {number} isn't the next one. Someone may have just started it.")
  }

  if why_too_early(db, now) is some(reason) { fail calls.invalid(reason) }
}

// This leaves room for a round before the doors open, after one in the evening.
const least_gap = 8h

pub fn why_too_early(db: State, now: Moment) -> Text? {
  last = try db.rounds.all().to_list().map(((_, round)) => round.started).max()
  if now - last >= least_gap and not db.has_run_today(now) { return none }

  zone = tzdata.load(db.show.zone) else panic("only a known zone is saved")
  next_day = db.day_at(last).plus_days(1) else panic("it's before the year 10000")
  earliest = max(last + least_gap, zone.start_of_day(next_day)).round_up(1m)
  when = zone.format("%H:%M on %-d %B %Y", earliest)
  "The next round can start at {when}, {db.show.zone} time. "
    + "It needs a new day, and 8 hours since the last."
}

// A round that can deliver nothing would use up the day. This doesn't go on to ask whether anyone
// is eligible, since the answer would say something about the rankings.
pub fn what_is_missing(entered: Entrants) -> Str? {
  if entered.buyers.is_empty() { return "No buyer is taking pitches yet." }
  if entered.pitches.is_empty() { "No exhibitor has a pitch ready yet." } else { none }
}

fn deliver(edit db: State, drawn: Draw, round: Int) {
  claim drawn.is_added_to(old db, db)

  for inbox in drawn.inboxes {
    for pitch_id in inbox.pitch_ids {
      db.deliveries.insert((inbox.buyer_id, pitch_id), Delivery { round })
    }
  }
}

fn count_inbox_sizes(drawn: Draw) -> List<Int> {
  List.filled_by(11, size => drawn.inboxes.count(inbox => inbox.pitch_ids.size == size))
}
