// For tests that need no server: they build a State by hand, and run `State.rules` on an edit of
// it.
import server/private_rows { Private }
import server/saved_state { Tx }
import ./cast { cheese, grocer, hotel, ranked, wine }
import ./roles { Role }
import ./rows {
  Buyer, BuyerRanking, Delivery, Headline, InboxLimit, Pitch, PitchRanking, RankedCategory, Reach,
  Round, Wording,
}
import ./state { State }

// ## Building a State

pub const shop = Buyer { company: "Shop", email: "", kind: grocer, inbox_limit: 1 }

pub fn add_buyer(edit db: State, id: Str, kind: Int, ids: List<Int>, inbox_limit: InboxLimit) {
  add_buyer_with(edit db, id, kind, ranked(ids), inbox_limit)
}

pub fn add_buyer_with(
  edit db: State,
  id: Str,
  kind: Int,
  categories: List<RankedCategory>,
  inbox_limit: InboxLimit,
) {
  db.buyers.put(id, Buyer { ..shop, kind, inbox_limit })
  db.buyer_rankings.put(id, Private(id, BuyerRanking { categories }))
}

pub fn called(
  headline: Headline,
  category: Int = cheese,
  reach: Reach = 1,
  by: Str = "eve",
) -> Pitch {
  Pitch { exhibitor_id: by, wording: Wording { headline, body: "Try it.", category }, reach }
}

// Its id is also its headline.
pub fn add_pitch(
  edit db: State,
  id: Str,
  category: Int,
  kinds: List<Int>,
  reach: Reach,
  by: Str = "eve",
) {
  headline = Headline.of(id) else panic("that's short enough")
  db.pitches.put(id, called(headline, category: category, reach: reach, by: by))
  db.pitch_rankings.put(id, Private(by, PitchRanking { ids: kinds }))
}

pub fn round_at(started: Moment) -> Round {
  Round { started, pitches: 0, offers: 0, inbox_sizes: [] }
}

// Each pair is a buyer's id and a pitch's.
pub fn add_round(edit db: State, pairs: [(Text, Text)], day: Int = 1) {
  round = db.rounds.size() + 1
  db.rounds.put(round, round_at(Moment.epoch() + 24h * day))
  for pair in pairs { db.deliveries.put(pair, Delivery { round }) }
}

// Everyone has room for one, and `only_stable_round` is the only one that's stable.
pub fn contested_show() -> State {
  var db = State {}
  add_buyer(edit db, "ann", grocer, [wine, cheese], 1)
  add_buyer(edit db, "bo", hotel, [wine, cheese], 1)
  add_buyer(edit db, "cy", hotel, [], 1)
  add_pitch(edit db, "gouda", cheese, [grocer, hotel], 1)
  add_pitch(edit db, "wine", wine, [grocer, hotel], 1)
  db
}

pub const only_stable_round: List<(Text, Text)> = [("ann", "wine"), ("bo", "gouda")]

// ## Running the rules

pub const organizer = Role.staff.rank()

// Returns the first rule that a change breaks, by its message if it has one and otherwise its name.
pub fn broken_rule(before: State, edit tx: Tx, make_edit: fn(edit State)) -> Text? {
  var after = copy before
  make_edit(edit after)
  saved_state.run_rules(before, after, edit tx)
  tx.broken_rule.map(error => "{error.text()}")
}

// The same, for a test that needs no accounts.
pub fn broken_in(
  before: State,
  user_id: Str,
  role: Int = 0,
  now: Moment = Moment.epoch(),
  make_edit: fn(edit State),
) -> Text? {
  var tx = saved_state.fake_tx(user_id, now, role)
  broken_rule(before, edit tx, make_edit)
}

// The same, for a round that an organizer saves on that day.
pub fn broken_by_round(before: State, pairs: [(Text, Text)], day: Int = 1) -> Text? {
  now = Moment.epoch() + 24h * day
  broken_in(before, "olga", role: organizer, now: now, db => add_round(edit db, pairs, day: day))
}
