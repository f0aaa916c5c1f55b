// These save rounds that break each rule on purpose, which the real matching never does.
import server/members
import server/saved_state
import ./cast
import ./draw
import ./roles { Role }
import ./rows { Buyer, Delivery, InboxLimit, Pitch, PitchRanking, Reach, Round, Wording }

const cheese = 1
const wine = 2
const grocer = 3
const hotel = 4
const bread = 5

fn add_buyer(edit db: State, id: Str, kind: Int, ids: List<Int>, inbox_limit: InboxLimit) {
  add_buyer_with(edit db, id, kind, cast.ranked(ids), inbox_limit)
}

fn add_buyer_with(
  edit db: State,
  id: Str,
  kind: Int,
  categories: List<RankedCategory>,
  inbox_limit: InboxLimit,
) {
  db.buyers.put(id, Buyer { company: "Shop", email: "", kind, inbox_limit })
  db.buyer_rankings.put(id, Private(id, rows.BuyerRanking { categories }))
}

fn add_pitch(
  edit db: State,
  id: Str,
  category: Int,
  kinds: List<Int>,
  reach: Reach,
  by: Str = "eve",
) {
  body = rows.Body.of("It's good {id}.") else panic("that's short enough")
  wording = Wording { headline: "Try it", body, category }
  db.pitches.put(id, Pitch { exhibitor_id: by, wording, reach })
  db.pitch_rankings.put(id, Private(by, PitchRanking { ids: kinds }))
}

// Everyone has room for one. The only stable round gives Ann the wine and Bo the gouda.
fn small_show() -> State {
  var db = State {}
  add_buyer(edit db, "ann", grocer, [wine, cheese], 1)
  add_buyer(edit db, "bo", hotel, [wine, cheese], 1)
  add_buyer(edit db, "cy", hotel, [], 1)
  add_pitch(edit db, "gouda", cheese, [grocer, hotel], 1)
  add_pitch(edit db, "wine", wine, [grocer, hotel], 1)
  db
}

const stable: List<(Text, Text)> = [("ann", "wine"), ("bo", "gouda")]

fn with_round(db: State, pairs: [(Text, Text)], day: Int = 1) -> State {
  var after = copy db
  round = db.rounds.size() + 1
  started = Moment.epoch() + 24h * day
  after.rounds.put(round, Round { started, pitches: 0, offers: 0, inbox_sizes: [] })

  for pair in pairs { after.deliveries.put(pair, Delivery { round }) }
  after
}

fn broken_rule(before: State, after: State, user_id: Str = "olga", role: Role = :staff) -> Text? {
  now = after.rounds.all().values().last()?.started else Moment.epoch()
  var tx = saved_state.fake_tx(user_id, now, role.rank())
  saved_state.run_rules(before, after, edit tx)
  tx.broken_rule.map(error => "{error.text()}")
}

fn fault_in(pairs: [(Text, Text)]) -> Text? {
  broken_rule(small_show(), with_round(small_show(), pairs))
}

test "a round is only saved if it keeps the brief's rules" {
  expect fault_in(stable) is none
  expect fault_in([("ann", "wine"), ("ann", "gouda")]) == "no round exceeds an inbox limit"
  expect fault_in([("ann", "wine"), ("bo", "wine")]) == "no round exceeds a pitch's reach"
  expect fault_in([("ann", "wine"), (each("cy", "nobody"), "gouda")])
    == "a buyer only gets a pitch that both sides ranked"

  unstable = "no round leaves apart a pair who'd take each other"
  expect fault_in([("ann", "wine")]) == unstable  // Bo and the gouda both have room.
  expect fault_in([("ann", "gouda"), ("bo", "wine")]) == unstable  // Ann and the wine would swap.

  // Di is full, but prefers the rye to her worst match.
  var db = State {}
  add_buyer(edit db, "di", grocer, [wine, bread, cheese], 2)
  for (id, category) in [("wine", wine), ("rye", bread), ("gouda", cheese)] {
    add_pitch(edit db, id, category, [grocer], 1)
  }

  expect broken_rule(db, with_round(db, [("di", "wine"), ("di", "rye")])) is none
  expect broken_rule(db, with_round(db, [("di", "wine"), ("di", "gouda")])) == unstable
}

// Eve has two cheeses and a wine, Flo has a cheese, and Gus has two wines. Di ranks cheese first.
fn suits_di(
  cheese_share: rows.Share,
  limit: InboxLimit,
  sent: [Text],
  earlier: [Text] = [],
) -> Bool {
  var db = State {}
  add_buyer_with(edit db, "di", grocer, cast.shared([(cheese, cheese_share), (wine, 2)]), limit)
  for id in ["gouda", "brie"] { add_pitch(edit db, id, cheese, [grocer], 1) }
  add_pitch(edit db, "rioja", wine, [grocer], 1)
  add_pitch(edit db, "feta", cheese, [grocer], 1, by: "flo")
  for id in ["port", "cava"] { add_pitch(edit db, id, wine, [grocer], 1, by: "gus") }
  for id in earlier { db.deliveries.put(("di", id), Delivery { round: 0 }) }
  fault = broken_rule(db, with_round(db, sent.map(id => (Text("di"), copy id))))
  expect fault is none or fault == "no round leaves apart a pair who'd take each other"
  fault is none
}

test "the audit goes by shares, then by the ranking, and then by exhibitors" {
  // An extra gives way to a lower category, but a share isn't a cap.
  expect suits_di(1, 2, ["gouda", "port"]) and not suits_di(1, 2, ["gouda", "feta"])
  expect suits_di(1, 4, ["gouda", "feta", "port", "rioja"])
  expect not suits_di(1, 4, ["gouda", "port", "rioja"])

  // The ranking decides between two extras, and between two that aren't, whoever they're from.
  expect not suits_di(1, 4, ["gouda", "port", "cava", "rioja"])
  expect suits_di(3, 3, ["gouda", "brie", "feta"]) and not suits_di(3, 3, ["gouda", "feta", "port"])

  // Only an exhibitor's pitches in the same category count against them.
  expect suits_di(2, 2, ["gouda", "feta"]) and not suits_di(2, 2, ["gouda", "brie"])
  expect suits_di(1, 2, ["gouda", "rioja"]) and not suits_di(1, 3, ["gouda", "port", "cava"])

  // And only those in the same round.
  expect suits_di(1, 1, ["brie"], earlier: ["gouda"])
  expect not suits_di(1, 1, ["port"], earlier: ["gouda"])
}

test "the audit looks at each side's ranking, and at who is sitting the round out" {
  var db = small_show()
  add_pitch(edit db, "wine", wine, [hotel], 1)
  expect broken_rule(db, with_round(db, stable))
    == "a buyer only gets a pitch that both sides ranked"
  expect fault_in([("ann", "wine"), ("bo", "nothing")])
    == "a buyer only gets a pitch that both sides ranked"

  db = small_show()
  _ = db.pitches.update("wine", pitch => { pitch.is_paused = true })
  expect broken_rule(db, with_round(db, stable)) == "no round exceeds a pitch's reach"

  db = small_show()
  _ = db.pitches.update("wine", pitch => { pitch.is_retired = true })
  expect broken_rule(db, with_round(db, stable)) == "no round exceeds a pitch's reach"

  db = small_show()
  add_pitch(edit db, "wine", wine, [grocer, hotel], 2)
  wine_for_both: List<(Text, Text)> = [("ann", "wine"), ("bo", "wine")]
  expect broken_rule(db, with_round(db, wine_for_both)) is none
  db.show.max_reach = 1
  expect broken_rule(db, with_round(db, wine_for_both)) == "no round exceeds a pitch's reach"
}

test "the audit gives a disabled buyer or exhibitor no room" {
  var tx = saved_state.fake_tx("olga", Moment.epoch(), 0), db = State {}
  [buyer, exhibitor] = ["ann", "eve"].map(name => {
    copy members.add_account(
      edit tx,
      "{name}@example.com",
      members.no_password(),
      state.database,
    ).id
  }) else panic("there are two")

  add_buyer(edit db, buyer, grocer, [wine], 1)
  add_pitch(edit db, "wine", wine, [grocer], 1)
  _ = db.pitches.update("wine", pitch => { pitch.exhibitor_id = exhibitor })
  after = with_round(db, [(buyer, "wine")])
  expect check_round(after, tx.members, 1) == Verdict {}

  (id, verdict) = each(
    (buyer, Verdict { keeps_inbox_limits: false }),
    (exhibitor, Verdict { keeps_reach: false }),
  )
  members.disable(edit tx, id, members.allowed_by_app(), state.database)
  expect check_round(after, tx.members, 1) == verdict
}

test "a round can't repeat a pitch, come twice in a day, or be started by a member" {
  first = with_round(small_show(), stable)
  swapped: List<(Text, Text)> = [("ann", "gouda"), ("bo", "wine")]
  expect broken_rule(first, with_round(first, swapped, day: 2)) is none
  expect broken_rule(first, with_round(first, stable, day: 2))
    == "no buyer gets a pitch twice, or outside a round"
  expect broken_rule(first, with_round(first, swapped, day: each(0, 1)))
    == "there's at most one round a day, and it's never changed"
  expect broken_rule(small_show(), first, role: :member) == "only an organizer runs the show"

  var tx = saved_state.fake_tx("olga", Moment.epoch() + 48h, Role.staff.rank())
  saved_state.run_rules(small_show(), first, edit tx)
  expect tx.broken_rule is not none  // The round says that it started yesterday.
}

test "a round takes the next number, and can't be edited or bring its own zone" {
  rule = "there's at most one round a day, and it's never changed"
  first = with_round(State {}, [])
  next = Round { started: Moment.epoch() + 48h, pitches: 0, offers: 0, inbox_sizes: [] }
  var skipping = copy first, edited = copy first, moved = with_round(first, [], day: 2)
  skipping.rounds.put(3, next)
  edited.rounds.put(1, next)
  moved.show.zone = "Africa/Abidjan"
  for after in [skipping, edited, moved] { expect broken_rule(first, after) == rule }

  // Where the numbers have a gap, the next one may be taken.
  var gapped = State {}
  gapped.rounds.put(2, Round { ..next, started: Moment.epoch() })
  expect broken_rule(gapped, with_round(gapped, [])) == rule
}

test "no round starts less than 8 hours after another, though older ones may have" {
  // These are a quarter of an hour apart, and the later one is at 23:00.
  var before = State {}
  last = Round { started: Moment.epoch() + 23h, pitches: 0, offers: 0, inbox_sizes: [] }
  before.rounds.put(1, Round { ..last, started: last.started - 15m })
  before.rounds.put(2, last)

  var early = copy before, on_time = copy before, renamed = copy before
  early.rounds.put(3, Round { ..last, started: last.started + 8h - 1ms })
  on_time.rounds.put(3, Round { ..last, started: last.started + 8h })
  renamed.show.name = "Harvest Table"
  expect broken_rule(before, early) == "no round starts less than 8 hours after another"
  expect broken_rule(before, on_time) is none and broken_rule(before, renamed) is none
}

test "a new zone doesn't put two rounds on one day" {
  // These are half an hour either side of midnight in UTC.
  var before = State {}
  for number, started in [Moment.epoch() + 23h + 30m, Moment.epoch() + 24h + 30m] {
    before.rounds.put(number + 1, Round { started, pitches: 0, offers: 0, inbox_sizes: [] })
  }

  var after = copy before
  after.show.zone = "Africa/Abidjan"
  expect broken_rule(before, after) is none
  after.show.zone = "Asia/Tokyo"
  expect broken_rule(before, after) == "a new zone doesn't put two rounds on one day"

  // If an earlier release allowed that, the show's other settings can still change.
  var renamed = copy after
  renamed.show.name = "Harvest Table"
  expect broken_rule(after, renamed) is none
}

test "what a round delivered stays as it was" {
  before = with_round(small_show(), stable)
  var late = copy before, forgotten = copy before, undone = copy before, deleted = copy before
  late.deliveries.put(("cy", "wine"), Delivery { round: 1 })
  forgotten.deliveries.remove(("ann", "wine"))
  undone.rounds.remove(1)
  deleted.pitches.remove("wine")
  expect broken_rule(before, late) == "no buyer gets a pitch twice, or outside a round"
  expect broken_rule(before, forgotten) == "no buyer gets a pitch twice, or outside a round"
  expect broken_rule(before, undone) == "there's at most one round a day, and it's never changed"
  expect broken_rule(before, deleted, user_id: "eve")
    == "a delivered pitch isn't reworded or deleted"

  var unplanned = copy before
  unplanned.deliveries.put(("cy", "wine"), Delivery { round: 2 })
  expect broken_rule(before, unplanned) == "no buyer gets a pitch twice, or outside a round"
}

test "a delivered pitch keeps every part of its wording" {
  before = with_round(small_show(), stable)
  var after = copy before
  _ = after.pitches.update("wine", pitch => {
    pitch.wording = each(
      Wording { ..pitch.wording, headline: "Buy it" },
      Wording { ..pitch.wording, body: "It's bad." },
      Wording { ..pitch.wording, category: cheese },
    )
  })

  expect broken_rule(before, after, user_id: "eve") == "a delivered pitch isn't reworded or deleted"
}

test "only its buyer marks a delivery" {
  before = with_round(small_show(), stable)
  var after = copy before
  after.deliveries.put(("ann", "wine"), Delivery { round: 1, mark: :interested })
  expect broken_rule(before, after, user_id: "ann", role: :member) is none
  expect broken_rule(before, after, user_id: each("eve", "olga"))
    == "only its buyer marks a delivery"
  expect broken_rule(small_show(), after) == "only its buyer marks a delivery"

  after.deliveries.put(("ann", "wine"), Delivery { round: 1, note: "Call me." })
  expect broken_rule(each(small_show(), before), after) == "only its buyer marks a delivery"
}

// Few labels and small capacities make for many ties and many rejections.
type Small = Int where 0 <= it <= 3
type SmallShare = Int where 1 <= it <= 3

data Wishes {
  label: Small,
  ranking: List<(Small, SmallShare)>,
  capacity: Small,
  is_paused: Bool,
  is_retired: Bool,
  exhibitor: Small,
}

fn ranking_in(wishes: Wishes) -> List<RankedCategory> {
  var kept = List<RankedCategory>()
  for (id, share) in wishes.ranking {
    if kept.all(other => other.id != id) { kept.push(RankedCategory { id, share }) }
  }

  kept
}

test "the rounds that are drawn for any show pass the audit" (
  buyers: List<Wishes>,
  pitches: List<Wishes>,
  lottery: u64,
) {
  var db = State { show: rows.Show { max_reach: 3 } }
  for i, buyer in buyers {
    add_buyer_with(edit db, "b{i}", buyer.label, ranking_in(buyer), buyer.capacity)
  }

  for i, pitch in pitches {
    kinds = ranking_in(pitch).map(kind => kind.id)
    add_pitch(edit db, "p{i}", pitch.label, kinds, pitch.capacity + 1, by: "e{pitch.exhibitor}")
    _ = db.pitches.update("p{i}", saved => {
      saved.is_paused = pitch.is_paused
      saved.is_retired = pitch.is_retired
    })
  }

  accounts = saved_state.fake_tx("olga", Moment.epoch(), 0).members
  for day in 1..=3 {
    drawn = draw.draw_round(db, accounts, draw.wishes_of(db, accounts, lottery).match_up())
      else panic("nothing has changed")
    pairs =
      drawn.inboxes.flat_map(inbox => inbox.pitch_ids.map(id => (copy inbox.buyer_id, copy id)))
    after = with_round(db, pairs, day: day)
    expect broken_rule(db, after) is none
    db = after
  }
}
