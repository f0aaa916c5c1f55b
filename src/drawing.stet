// Whether a round is being drawn, which holds up the saves that it goes by. The top of rounds.stet
// says how this fits into a round's start.
import calls
import ./state { State }

// The latest try at a round. `call_key` tells a repeat of that call from another press.
pub data Start { at: Moment, call_key: Text }

// How long a round may take, from its start until it's saved.
pub const time_limit = 60s

pub const try_after_the_round: Literal =
  "A round is being drawn, so that wasn't saved. Try again after it, within a minute."

// When the round that's being drawn was started, if there is one. A try that failed counts until
// its time is up, since a panic or a limit leaves it no chance to say so.
pub fn since(db: State, now: Moment) -> Moment? {
  claim if result is some(started) { started <= now and now - started < 60s }

  start = try db.starts.get(db.rounds.size() + 1)
  if start.at <= now and now - start.at < time_limit { start.at } else { none }
}

// For a change to a role or to who is disabled, which `State.rules` can't see. A round goes by who
// is disabled, and is only saved if whoever started it still has their role.
pub fn check_no_round(db: State, now: Moment) {
  if since(db, now) is not none { fail calls.invalid(try_after_the_round) }
}
