// These save rounds that break each rule on purpose, which the real matching never does.
import server/saved_state
import ./draw
import ./roles { Role }
import ./rows { Buyer, Delivery, InboxLimit, Pitch, Reach, Round, Wording }

const cheese = 1
const wine = 2
const grocer = 3
const hotel = 4

fn add_buyer(edit db: State, id: Str, kind: Int, categories: List<Int>, inbox_limit: InboxLimit) {
  db.buyers.put(id, Buyer { company: "Shop", email: "", kind, inbox_limit })
  db.buyer_rankings.put(id, Private(id, Ranking { ids: categories }))
}

fn add_pitch(edit db: State, id: Str, category: Int, kinds: List<Int>, reach: Reach) {
  wording = Wording { headline: "Try it", body: "It's good.", category }
  db.pitches.put(id, Pitch { exhibitor_id: "eve", wording, reach })
  db.pitch_rankings.put(id, Private("eve", Ranking { ids: kinds }))
}

// Everyone has room for one. The only stable round gives Ann the wine and Bo the gouda.
fn small_show() -> State {
  var db = State {}
  add_buyer(edit db, "ann", grocer, [wine, cheese], 1)
  add_buyer(edit db, "bo", hotel, [wine, cheese], 1)
  add_buyer(edit db, "cy", hotel, [], 1)
  add_pitch(edit db, "gouda", cheese, [grocer, hotel], 1)
  add_pitch(edit db, "wine", wine, [grocer, hotel], 1)
  db
}

const stable: List<(Text, Text)> = [("ann", "wine"), ("bo", "gouda")]

fn with_round(db: State, pairs: [(Text, Text)], day: Int = 1) -> State {
  var after = copy db
  round = db.rounds.size() + 1
  started = Moment.epoch() + 24h * day
  after.rounds.put(round, Round { started, pitches: 0, offers: 0, inbox_sizes: [] })

  for pair in pairs { after.deliveries.put(pair, Delivery { round }) }
  after
}

fn broken_rule(before: State, after: State, user_id: Str = "olga", role: Role = :staff) -> Text? {
  var tx = saved_state.fake_tx(
    user_id,
    after.rounds.get(after.rounds.size())?.started else Moment.epoch(),
    role.rank(),
  )
  saved_state.run_rules(before, after, edit tx)
  tx.broken_rule.map(error => "{error.text()}")
}

fn fault_in(pairs: [(Text, Text)]) -> Text? {
  broken_rule(small_show(), with_round(small_show(), pairs))
}

test "a round is only saved if it keeps the brief's rules" {
  expect fault_in(stable) is none
  expect fault_in([("ann", "wine"), ("ann", "gouda")]) == "no round exceeds an inbox limit"
  expect fault_in([("ann", "wine"), ("bo", "wine")]) == "no round exceeds a pitch's reach"
  expect fault_in([("ann", "wine"), (each("cy", "nobody"), "gouda")])
    == "a buyer only gets a pitch that both sides ranked"

  unstable = "no round leaves apart a pair who'd take each other"
  expect fault_in([("ann", "wine")]) == unstable  // Bo and the gouda both have room.
  expect fault_in([("ann", "gouda"), ("bo", "wine")]) == unstable  // Ann and the wine would swap.
}

test "a round can't repeat a pitch, come twice in a day, or be started by a member" {
  first = with_round(small_show(), stable)
  swapped: List<(Text, Text)> = [("ann", "gouda"), ("bo", "wine")]
  expect broken_rule(first, with_round(first, swapped, day: 2)) is none
  expect broken_rule(first, with_round(first, stable, day: 2))
    == "no buyer gets a pitch twice, or outside a round"
  expect broken_rule(first, with_round(first, swapped, day: each(0, 1)))
    == "there's at most one round a day, and it's never changed"
  expect broken_rule(small_show(), first, role: :member) == "only an organizer runs the show"

  var tx = saved_state.fake_tx("olga", Moment.epoch() + 48h, Role.staff.rank())
  saved_state.run_rules(small_show(), first, edit tx)
  expect tx.broken_rule is not none  // The round says that it started yesterday.
}

test "a new zone doesn't put two rounds on one day" {
  // These are half an hour either side of midnight in UTC.
  var before = State {}
  for number, started in [Moment.epoch() + 23h + 30m, Moment.epoch() + 24h + 30m] {
    before.rounds.put(number + 1, Round { started, pitches: 0, offers: 0, inbox_sizes: [] })
  }

  var after = copy before
  after.show.zone = "Africa/Abidjan"
  expect broken_rule(before, after) is none
  after.show.zone = "Asia/Tokyo"
  expect broken_rule(before, after) == "a new zone doesn't put two rounds on one day"
}

test "what a round delivered stays as it was" {
  before = with_round(small_show(), stable)
  var late = copy before, forgotten = copy before, undone = copy before, deleted = copy before
  late.deliveries.put(("cy", "wine"), Delivery { round: 1 })
  forgotten.deliveries.remove(("ann", "wine"))
  undone.rounds.remove(1)
  deleted.pitches.remove("wine")
  expect broken_rule(before, late) == "no buyer gets a pitch twice, or outside a round"
  expect broken_rule(before, forgotten) == "no buyer gets a pitch twice, or outside a round"
  expect broken_rule(before, undone) == "there's at most one round a day, and it's never changed"
  expect broken_rule(before, deleted, user_id: "eve")
    == "a delivered pitch isn't reworded or deleted"
}

test "only its buyer marks a delivery" {
  before = with_round(small_show(), stable)
  var after = copy before
  after.deliveries.put(("ann", "wine"), Delivery { round: 1, mark: :interested })
  expect broken_rule(before, after, user_id: "ann", role: :member) is none
  expect broken_rule(before, after, user_id: each("eve", "olga"))
    == "only its buyer marks a delivery"
  expect broken_rule(small_show(), after) == "only its buyer marks a delivery"
}

// Few labels and small capacities make for many ties and many rejections.
type Small = Int where 0 <= it <= 3
data Wishes { label: Small, ranking: List<Small>, capacity: Small, is_paused: Bool }

fn ranking_in(wishes: Wishes) -> List<Int> {
  var ids = List<Int>()
  for id in wishes.ranking { ids.push_unique(id) }
  ids
}

test "the rounds that are drawn for any show pass the audit" (
  buyers: List<Wishes>,
  pitches: List<Wishes>,
  lottery: u64,
) {
  var db = State { show: rows.Show { max_reach: 3 } }
  for i, buyer in buyers {
    add_buyer(edit db, "b{i}", buyer.label, ranking_in(buyer), buyer.capacity)
  }

  for i, pitch in pitches {
    add_pitch(edit db, "p{i}", pitch.label, ranking_in(pitch), pitch.capacity + 1)
    _ = db.pitches.update("p{i}", saved => { saved.is_paused = pitch.is_paused })
  }

  accounts = saved_state.fake_tx("olga", Moment.epoch(), 0).members
  for day in 1..=3 {
    drawn = draw.draw_round(db, draw.entrants(db, accounts), lottery)
    pairs =
      drawn.inboxes.flat_map(inbox => inbox.pitch_ids.map(id => (copy inbox.buyer_id, copy id)))
    after = with_round(db, pairs, day: day)
    expect broken_rule(db, after) is none
    db = after
  }
}
