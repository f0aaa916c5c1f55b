// The show's calendar, which goes by its time zone.
part of state

import time
import tzdata

// The date where the show is. A round's isn't saved, so that it comes right if a wrong time zone is
// corrected.
pub fn State.day_at(self, moment: Moment) -> time.Date {
  date_in(@show.zone, moment) else panic("only a known zone is saved")
}

fn date_in(zone: Str, moment: Moment) -> time.Date? { tzdata.load(zone)?.to_local(moment).date }

// The mutations and the rules both call the next two, so only their claims would notice a slip.
pub fn State.has_run_today(self, now: Moment) -> Bool {
  claim result or every (_, round) in @rounds.entries() {
    date_in(@show.zone, round.started) != date_in(@show.zone, now)
  }

  @rounds.all().to_list().any(((_, round)) => @day_at(round.started) >= @day_at(now))
}

pub fn State.has_rounds_on_separate_days(self) -> Bool {
  claim if result {
    every (number, round) in @rounds.entries() {
      every (other_number, other) in @rounds.entries() {
        number == other_number
          or date_in(@show.zone, round.started) != date_in(@show.zone, other.started)
      }
    }
  }

  days = @rounds.all().to_list().map(((number, round)) => (number, @day_at(round.started)))
  days.all(((number, day)) => days.all(((other, its_day)) => other == number or its_day != day))
}
