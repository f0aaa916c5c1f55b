// These save rounds that break the audit's rules on purpose, which the real matching never does.
import server/members
import server/saved_state
import ./by_hand {
  add_buyer, add_buyer_with, add_pitch, add_round, broken_by_round, contested_show,
  only_stable_round,
}
import ./cast { bakery, cheese, grocer, hotel, wine }
import ./draw
import ./rows { Delivery, InboxLimit }

fn fault_in(pairs: [(Text, Text)]) -> Text? { broken_by_round(contested_show(), pairs) }

test "a round is only saved if it keeps the brief's rules" {
  expect fault_in(only_stable_round) is none
  expect fault_in([("ann", "wine"), ("ann", "gouda")]) == "no round exceeds an inbox limit"
  expect fault_in([("ann", "wine"), ("bo", "wine")]) == "no round exceeds a pitch's reach"
  expect fault_in([("ann", "wine"), (each("cy", "nobody"), "gouda")])
    == "a buyer only gets a pitch that both sides ranked"

  unstable = "no round leaves apart a pair who'd take each other"
  expect fault_in([("ann", "wine")]) == unstable  // Bo and the gouda both have room.
  expect fault_in([("ann", "gouda"), ("bo", "wine")]) == unstable  // Ann and the wine would swap.

  // Di is full, but prefers the rye to her worst match.
  var db = State {}
  add_buyer(edit db, "di", grocer, [wine, bakery, cheese], 2)
  for (id, category) in [("wine", wine), ("rye", bakery), ("gouda", cheese)] {
    add_pitch(edit db, id, category, [grocer], 1)
  }

  expect broken_by_round(db, [("di", "wine"), ("di", "rye")]) is none
  expect broken_by_round(db, [("di", "wine"), ("di", "gouda")]) == unstable
}

// Eve has two cheeses and a wine, Flo has a cheese, and Gus has two wines. Di ranks cheese first.
fn suits_di(
  cheese_share: rows.Share,
  limit: InboxLimit,
  sent: [Text],
  earlier: [Text] = [],
) -> Bool {
  var db = State {}
  add_buyer_with(edit db, "di", grocer, cast.shared([(cheese, cheese_share), (wine, 2)]), limit)
  for id in ["gouda", "brie"] { add_pitch(edit db, id, cheese, [grocer], 1) }
  add_pitch(edit db, "rioja", wine, [grocer], 1)
  add_pitch(edit db, "feta", cheese, [grocer], 1, by: "flo")
  for id in ["port", "cava"] { add_pitch(edit db, id, wine, [grocer], 1, by: "gus") }
  for id in earlier { db.deliveries.put(("di", id), Delivery { round: 0 }) }
  fault = broken_by_round(db, sent.map(id => (Text("di"), copy id)))
  expect fault is none or fault == "no round leaves apart a pair who'd take each other"
  fault is none
}

test "the audit goes by shares, then by the ranking, and then by exhibitors" {
  // An extra gives way to a lower category, but a share isn't a cap.
  expect suits_di(1, 2, ["gouda", "port"]) and not suits_di(1, 2, ["gouda", "feta"])
  expect suits_di(1, 4, ["gouda", "feta", "port", "rioja"])
  expect not suits_di(1, 4, ["gouda", "port", "rioja"])

  // The ranking decides between two extras, and between two that aren't, whoever they're from.
  expect not suits_di(1, 4, ["gouda", "port", "cava", "rioja"])
  expect suits_di(3, 3, ["gouda", "brie", "feta"]) and not suits_di(3, 3, ["gouda", "feta", "port"])

  // Only an exhibitor's pitches in the same category count against them.
  expect suits_di(2, 2, ["gouda", "feta"]) and not suits_di(2, 2, ["gouda", "brie"])
  expect suits_di(1, 2, ["gouda", "rioja"]) and not suits_di(1, 3, ["gouda", "port", "cava"])

  // And only those in the same round.
  expect suits_di(1, 1, ["brie"], earlier: ["gouda"])
  expect not suits_di(1, 1, ["port"], earlier: ["gouda"])
}

test "the audit looks at each side's ranking, and at who is sitting the round out" {
  var db = contested_show()
  add_pitch(edit db, "wine", wine, [hotel], 1)
  expect broken_by_round(db, only_stable_round)
    == "a buyer only gets a pitch that both sides ranked"
  expect fault_in([("ann", "wine"), ("bo", "nothing")])
    == "a buyer only gets a pitch that both sides ranked"

  db = contested_show()
  _ = db.pitches.update("wine", pitch => { pitch.is_paused = true })
  expect broken_by_round(db, only_stable_round) == "no round exceeds a pitch's reach"

  db = contested_show()
  _ = db.pitches.update("wine", pitch => { pitch.is_retired = true })
  expect broken_by_round(db, only_stable_round) == "no round exceeds a pitch's reach"

  db = contested_show()
  add_pitch(edit db, "wine", wine, [grocer, hotel], 2)
  wine_for_both: List<(Text, Text)> = [("ann", "wine"), ("bo", "wine")]
  expect broken_by_round(db, wine_for_both) is none
  db.show.max_reach = 1
  expect broken_by_round(db, wine_for_both) == "no round exceeds a pitch's reach"
}

test "the audit gives a disabled buyer or exhibitor no room" {
  var tx = saved_state.fake_tx("olga", Moment.epoch(), 0), db = State {}
  [buyer, exhibitor] = ["ann", "eve"].map(name => {
    copy members.add_account(
      edit tx,
      "{name}@example.com",
      members.no_password(),
      state.database,
    ).id
  }) else panic("there are two")

  add_buyer(edit db, buyer, grocer, [wine], 1)
  add_pitch(edit db, "wine", wine, [grocer], 1)
  _ = db.pitches.update("wine", pitch => { pitch.exhibitor_id = exhibitor })
  add_round(edit db, [(buyer, "wine")])
  expect check_round(db, tx.members, 1) == Verdict {}

  (id, verdict) = each(
    (buyer, Verdict { keeps_inbox_limits: false }),
    (exhibitor, Verdict { keeps_reach: false }),
  )
  members.disable(edit tx, id, members.allowed_by_app(), state.database)
  expect check_round(db, tx.members, 1) == verdict
}

// Few labels and small capacities make for many ties and many rejections.
type Small = Int where 0 <= it <= 3
type SmallShare = Int where 1 <= it <= 3

// A generated buyer or pitch. `label` is its kind or its category.
data Entrant {
  label: Small,
  ranking: List<(Small, SmallShare)>,
  capacity: Small,
  is_paused: Bool,
  is_retired: Bool,
  exhibitor: Small,
}

fn ranking_in(entrant: Entrant) -> List<RankedCategory> {
  var kept = List<RankedCategory>()
  for (id, share) in entrant.ranking {
    if kept.all(other => other.id != id) { kept.push(RankedCategory { id, share }) }
  }

  kept
}

test "the rounds that are drawn for any show pass the audit" (
  buyers: List<Entrant>,
  pitches: List<Entrant>,
  lottery: u64,
) {
  var db = State { show: rows.Show { max_reach: 3 } }
  for i, buyer in buyers {
    add_buyer_with(edit db, "b{i}", buyer.label, ranking_in(buyer), buyer.capacity)
  }

  for i, pitch in pitches {
    kinds = ranking_in(pitch).map(kind => kind.id)
    add_pitch(edit db, "p{i}", pitch.label, kinds, pitch.capacity + 1, by: "e{pitch.exhibitor}")
    _ = db.pitches.update("p{i}", saved => {
      saved.is_paused = pitch.is_paused
      saved.is_retired = pitch.is_retired
    })
  }

  accounts = saved_state.fake_tx("olga", Moment.epoch(), 0).members
  for day in 1..=3 {
    drawn = draw.from_matching(db, accounts, draw.wishes_of(db, accounts, lottery).match_up())
      else panic("nothing has changed")
    pairs =
      drawn.inboxes.flat_map(inbox => inbox.pitch_ids.map(id => (copy inbox.buyer_id, copy id)))
    expect broken_by_round(db, pairs, day: day) is none
    add_round(edit db, pairs, day: day)
  }
}
