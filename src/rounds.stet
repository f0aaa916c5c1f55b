// Starting a day's round.
import calls
import tzdata
import server/backend { After, Staff, Tx }
import ./draw { Draw, Entrants }
import ./matching/matching
import ./round_promises
import ./rows { Delivery, Round }
import ./state { State }

// `number` is the round that the organizer meant to start, so a late call can't start another.
// Drawing the lottery needs a port, which a transaction can't use, so Start's `save` is the
// transaction.
export mutation start(_: Staff, number: Int) -> After<Start, ()> {
  claim if succeeds {
    any Random.bytes(_) returned bytes { result.value.lottery == bytes.load_le64(0) }
  }

  After(Start { number, lottery: Random.bytes(8).load_le64(0) })
}

data Start { number: Int, lottery: u64 }

Start is backend.Change {
  fn save(self, _staff: Staff, edit db: State, edit tx: Tx) {
    claim if succeeds { round_promises.are_kept(old db, db, old tx.members) }
    claim before draw.draw_round(_, _, lottery) { lottery == @lottery }
    claim never uses matching.match_up

    if @number != db.rounds.size() + 1 {
      fail calls.invalid("Round {@number} isn't the next one. Someone may have just started it.")
    }

    if why_too_early(db, tx.now) is some(reason) { fail calls.invalid(reason) }
    entered = draw.entrants(db, tx.members)
    if what_is_missing(entered) is some(reason) { fail calls.invalid(reason) }
    drawn = draw.draw_round(db, tx.members, @lottery)
    db.rounds.insert(@number, Round {
      started: tx.now,
      pitches: entered.pitches.size,
      offers: drawn.offers,
      inbox_sizes: count_inbox_sizes(drawn),
    })

    deliver(edit db, drawn, @number)
    proof draw.survive_saving(old db, db, tx.members, drawn)
  }
}

// This leaves room for a round before the doors open, after one in the evening.
const least_gap = 8h

pub fn why_too_early(db: State, now: Moment) -> Text? {
  last = try db.rounds.all().to_list().map(((_, round)) => round.started).max()
  if now - last >= least_gap and not db.has_run_today(now) { return none }

  zone = tzdata.load(db.show.zone) else panic("only a known zone is saved")
  next_day = db.day_at(last).plus_days(1) else panic("it's before the year 10000")
  earliest = max(last + least_gap, zone.start_of_day(next_day)).round_up(1m)
  when = zone.format("%H:%M on %-d %B %Y", earliest)
  "The next round can start at {when}, {db.show.zone} time. "
    + "It needs a new day, and 8 hours since the last."
}

// A round that can deliver nothing would use up the day. This doesn't go on to ask whether anyone
// is eligible, since the answer would say something about the rankings.
pub fn what_is_missing(entered: Entrants) -> Str? {
  if entered.buyers.is_empty() { return "No buyer is taking pitches yet." }
  if entered.pitches.is_empty() { "No exhibitor has a pitch ready yet." } else { none }
}

fn deliver(edit db: State, drawn: Draw, round: Int) {
  claim drawn.is_added_to(old db, db)

  for inbox in drawn.inboxes {
    for pitch_id in inbox.pitch_ids {
      db.deliveries.insert((inbox.buyer_id, pitch_id), Delivery { round })
    }
  }
}

fn count_inbox_sizes(drawn: Draw) -> List<Int> {
  List.filled_by(11, size => drawn.inboxes.count(inbox => inbox.pitch_ids.size == size))
}
