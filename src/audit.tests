// These save rounds that break each rule on purpose, which the real matching never does.
import server/members
import server/saved_state
import ./by_hand {
  add_buyer, add_buyer_with, add_pitch, add_round, broken_by_round, broken_in, contested_show,
  only_stable_round, organizer, round_at,
}
import ./cast { bakery, cheese, grocer, hotel, wine }
import ./draw
import ./rows { Delivery, InboxLimit, Wording }

fn fault_in(pairs: [(Text, Text)]) -> Text? { broken_by_round(contested_show(), pairs) }

test "a round is only saved if it keeps the brief's rules" {
  expect fault_in(only_stable_round) is none
  expect fault_in([("ann", "wine"), ("ann", "gouda")]) == "no round exceeds an inbox limit"
  expect fault_in([("ann", "wine"), ("bo", "wine")]) == "no round exceeds a pitch's reach"
  expect fault_in([("ann", "wine"), (each("cy", "nobody"), "gouda")])
    == "a buyer only gets a pitch that both sides ranked"

  unstable = "no round leaves apart a pair who'd take each other"
  expect fault_in([("ann", "wine")]) == unstable  // Bo and the gouda both have room.
  expect fault_in([("ann", "gouda"), ("bo", "wine")]) == unstable  // Ann and the wine would swap.

  // Di is full, but prefers the rye to her worst match.
  var db = State {}
  add_buyer(edit db, "di", grocer, [wine, bakery, cheese], 2)
  for (id, category) in [("wine", wine), ("rye", bakery), ("gouda", cheese)] {
    add_pitch(edit db, id, category, [grocer], 1)
  }

  expect broken_by_round(db, [("di", "wine"), ("di", "rye")]) is none
  expect broken_by_round(db, [("di", "wine"), ("di", "gouda")]) == unstable
}

// Eve has two cheeses and a wine, Flo has a cheese, and Gus has two wines. Di ranks cheese first.
fn suits_di(
  cheese_share: rows.Share,
  limit: InboxLimit,
  sent: [Text],
  earlier: [Text] = [],
) -> Bool {
  var db = State {}
  add_buyer_with(edit db, "di", grocer, cast.shared([(cheese, cheese_share), (wine, 2)]), limit)
  for id in ["gouda", "brie"] { add_pitch(edit db, id, cheese, [grocer], 1) }
  add_pitch(edit db, "rioja", wine, [grocer], 1)
  add_pitch(edit db, "feta", cheese, [grocer], 1, by: "flo")
  for id in ["port", "cava"] { add_pitch(edit db, id, wine, [grocer], 1, by: "gus") }
  for id in earlier { db.deliveries.put(("di", id), Delivery { round: 0 }) }
  fault = broken_by_round(db, sent.map(id => (Text("di"), copy id)))
  expect fault is none or fault == "no round leaves apart a pair who'd take each other"
  fault is none
}

test "the audit goes by shares, then by the ranking, and then by exhibitors" {
  // An extra gives way to a lower category, but a share isn't a cap.
  expect suits_di(1, 2, ["gouda", "port"]) and not suits_di(1, 2, ["gouda", "feta"])
  expect suits_di(1, 4, ["gouda", "feta", "port", "rioja"])
  expect not suits_di(1, 4, ["gouda", "port", "rioja"])

  // The ranking decides between two extras, and between two that aren't, whoever they're from.
  expect not suits_di(1, 4, ["gouda", "port", "cava", "rioja"])
  expect suits_di(3, 3, ["gouda", "brie", "feta"]) and not suits_di(3, 3, ["gouda", "feta", "port"])

  // Only an exhibitor's pitches in the same category count against them.
  expect suits_di(2, 2, ["gouda", "feta"]) and not suits_di(2, 2, ["gouda", "brie"])
  expect suits_di(1, 2, ["gouda", "rioja"]) and not suits_di(1, 3, ["gouda", "port", "cava"])

  // And only those in the same round.
  expect suits_di(1, 1, ["brie"], earlier: ["gouda"])
  expect not suits_di(1, 1, ["port"], earlier: ["gouda"])
}

test "the audit looks at each side's ranking, and at who is sitting the round out" {
  var db = contested_show()
  add_pitch(edit db, "wine", wine, [hotel], 1)
  expect broken_by_round(db, only_stable_round)
    == "a buyer only gets a pitch that both sides ranked"
  expect fault_in([("ann", "wine"), ("bo", "nothing")])
    == "a buyer only gets a pitch that both sides ranked"

  db = contested_show()
  _ = db.pitches.update("wine", pitch => { pitch.is_paused = true })
  expect broken_by_round(db, only_stable_round) == "no round exceeds a pitch's reach"

  db = contested_show()
  _ = db.pitches.update("wine", pitch => { pitch.is_retired = true })
  expect broken_by_round(db, only_stable_round) == "no round exceeds a pitch's reach"

  db = contested_show()
  add_pitch(edit db, "wine", wine, [grocer, hotel], 2)
  wine_for_both: List<(Text, Text)> = [("ann", "wine"), ("bo", "wine")]
  expect broken_by_round(db, wine_for_both) is none
  db.show.max_reach = 1
  expect broken_by_round(db, wine_for_both) == "no round exceeds a pitch's reach"
}

test "the audit gives a disabled buyer or exhibitor no room" {
  var tx = saved_state.fake_tx("olga", Moment.epoch(), 0), db = State {}
  [buyer, exhibitor] = ["ann", "eve"].map(name => {
    copy members.add_account(
      edit tx,
      "{name}@example.com",
      members.no_password(),
      state.database,
    ).id
  }) else panic("there are two")

  add_buyer(edit db, buyer, grocer, [wine], 1)
  add_pitch(edit db, "wine", wine, [grocer], 1)
  _ = db.pitches.update("wine", pitch => { pitch.exhibitor_id = exhibitor })
  add_round(edit db, [(buyer, "wine")])
  expect check_round(db, tx.members, 1) == Verdict {}

  (id, verdict) = each(
    (buyer, Verdict { keeps_inbox_limits: false }),
    (exhibitor, Verdict { keeps_reach: false }),
  )
  members.disable(edit tx, id, members.allowed_by_app(), state.database)
  expect check_round(db, tx.members, 1) == verdict
}

fn after_a_round() -> State {
  var db = contested_show()
  add_round(edit db, only_stable_round)
  db
}

// `hour` counts from the epoch, so that round was started at 24.
fn broken_at(hour: Int, before: State, make_edit: fn(edit State)) -> Text? {
  broken_in(before, "olga", role: organizer, now: Moment.epoch() + 1h * hour, make_edit)
}

test "a round can't repeat a pitch, come twice in a day, or be started by a member" {
  first = after_a_round()
  swapped: List<(Text, Text)> = [("ann", "gouda"), ("bo", "wine")]
  expect broken_by_round(first, swapped, day: 2) is none
  expect broken_by_round(first, only_stable_round, day: 2)
    == "no buyer gets a pitch twice, or outside a round"
  expect broken_by_round(first, swapped, day: each(0, 1))
    == "there's at most one round a day, and it's never changed"
  expect broken_in(
    contested_show(),
    "olga",
    now: Moment.epoch() + 24h,
    db => add_round(edit db, only_stable_round),
  ) == "only an organizer runs the show"

  // This round says that it started yesterday.
  expect broken_at(48, contested_show(), db => add_round(edit db, only_stable_round))
    == "there's at most one round a day, and it's never changed"
}

test "a round takes the next number, and can't be edited or bring its own zone" {
  rule = "there's at most one round a day, and it's never changed"
  var first = State {}
  add_round(edit first, [])
  next = round_at(Moment.epoch() + 48h)
  expect broken_at(48, first, db => db.rounds.put(2, next)) is none
  expect broken_at(48, first, db => db.rounds.put(each(1, 3), next)) == rule
  expect broken_at(48, first, db => {
    db.rounds.put(2, next)
    db.show.zone = "Africa/Abidjan"
  }) == rule

  // Where the numbers have a gap, the next one may be taken.
  var gapped = State {}
  gapped.rounds.put(2, round_at(Moment.epoch()))
  expect broken_by_round(gapped, []) == rule
}

test "no round starts less than 8 hours after another, though older ones may have" {
  // These are a quarter of an hour apart, and the later one is at 23:00.
  var before = State {}
  last = Moment.epoch() + 23h
  before.rounds.put(1, round_at(last - 15m))
  before.rounds.put(2, round_at(last))

  (early, on_time) = (last + 8h - 1ms, last + 8h)
  expect broken_in(
    before,
    "olga",
    role: organizer,
    now: early,
    db => db.rounds.put(3, round_at(early)),
  ) == "no round starts less than 8 hours after another"
  expect broken_at(31, before, db => db.rounds.put(3, round_at(on_time))) is none
  expect broken_at(23, before, db => { db.show.name = "Harvest Table" }) is none
}

test "a new zone doesn't put two rounds on one day" {
  // These are half an hour either side of midnight in UTC.
  var before = State {}
  before.rounds.put(1, round_at(Moment.epoch() + 23h + 30m))
  before.rounds.put(2, round_at(Moment.epoch() + 24h + 30m))
  expect broken_at(25, before, db => { db.show.zone = "Africa/Abidjan" }) is none
  expect broken_at(25, before, db => { db.show.zone = "Asia/Tokyo" })
    == "a new zone doesn't put two rounds on one day"

  // If an earlier release allowed that, the show's other settings can still change.
  before.show.zone = "Asia/Tokyo"
  expect broken_at(25, before, db => { db.show.name = "Harvest Table" }) is none
}

test "what a round delivered stays as it was" {
  (before, rule) = (after_a_round(), "no buyer gets a pitch twice, or outside a round")
  expect broken_at(24, before, db => db.deliveries.put(("cy", "wine"), Delivery {
    round: each(1, 2),
  })) == rule

  expect broken_at(24, before, db => db.deliveries.remove(("ann", "wine"))) == rule
  expect broken_at(24, before, db => db.rounds.remove(1))
    == "there's at most one round a day, and it's never changed"
}

test "a delivered pitch keeps every part of its wording, and isn't deleted" {
  (before, rule) = (after_a_round(), "a delivered pitch isn't reworded or deleted")
  saved = before.pitches.get("wine") else panic("it was delivered")
  wording = each(
    Wording { ..saved.wording, headline: "Buy it" },
    Wording { ..saved.wording, body: "It's bad." },
    Wording { ..saved.wording, category: cheese },
  )
  expect broken_in(before, "eve", role: organizer, db => db.pitches.put("wine", rows.Pitch {
    ..saved,
    wording,
  })) == rule

  expect broken_in(before, "eve", role: organizer, db => db.pitches.remove("wine")) == rule
}

test "only its buyer marks a delivery" {
  (before, rule) = (after_a_round(), "only its buyer marks a delivery")
  answer = each(Delivery { round: 1, mark: :interested }, Delivery { round: 1, note: "Call me." })
  expect broken_in(before, "ann", db => db.deliveries.put(("ann", "wine"), answer)) is none
  expect broken_in(
    before,
    each("eve", "olga"),
    role: organizer,
    db => db.deliveries.put(("ann", "wine"), answer),
  ) == rule

  // Nor can a round bring one that's already answered.
  expect broken_at(24, contested_show(), db => {
    add_round(edit db, only_stable_round)
    db.deliveries.put(("ann", "wine"), answer)
  }) == rule
}

// Few labels and small capacities make for many ties and many rejections.
type Small = Int where 0 <= it <= 3
type SmallShare = Int where 1 <= it <= 3

data Wishes {
  label: Small,
  ranking: List<(Small, SmallShare)>,
  capacity: Small,
  is_paused: Bool,
  is_retired: Bool,
  exhibitor: Small,
}

fn ranking_in(wishes: Wishes) -> List<RankedCategory> {
  var kept = List<RankedCategory>()
  for (id, share) in wishes.ranking {
    if kept.all(other => other.id != id) { kept.push(RankedCategory { id, share }) }
  }

  kept
}

test "the rounds that are drawn for any show pass the audit" (
  buyers: List<Wishes>,
  pitches: List<Wishes>,
  lottery: u64,
) {
  var db = State { show: rows.Show { max_reach: 3 } }
  for i, buyer in buyers {
    add_buyer_with(edit db, "b{i}", buyer.label, ranking_in(buyer), buyer.capacity)
  }

  for i, pitch in pitches {
    kinds = ranking_in(pitch).map(kind => kind.id)
    add_pitch(edit db, "p{i}", pitch.label, kinds, pitch.capacity + 1, by: "e{pitch.exhibitor}")
    _ = db.pitches.update("p{i}", saved => {
      saved.is_paused = pitch.is_paused
      saved.is_retired = pitch.is_retired
    })
  }

  accounts = saved_state.fake_tx("olga", Moment.epoch(), 0).members
  for day in 1..=3 {
    drawn = draw.draw_round(db, accounts, draw.wishes_of(db, accounts, lottery).match_up())
      else panic("nothing has changed")
    pairs =
      drawn.inboxes.flat_map(inbox => inbox.pitch_ids.map(id => (copy inbox.buyer_id, copy id)))
    expect broken_by_round(db, pairs, day: day) is none
    add_round(edit db, pairs, day: day)
  }
}
