// These tests break each rule in `State.rules` on purpose. The mutations never do, so nothing else
// would notice if a rule were weakened or removed. Each clause needs a case that breaks it alone.
// audit.tests does the same for what a new round delivers.
import ./by_hand {
  add_buyer, add_pitch, add_round, broken_by_round, broken_in, broken_rule, called, contested_show,
  only_stable_round, organizer, round_at, shop,
}
import ./cast { cheese, grocer, hotel, ranked }

const gouda = called("gouda")
const booth = Exhibitor { company: "Dairy", booth: "A1" }
const unused = 9  // No label has this id.

// Eve has one pitch, and Flo has none. Cy is a buyer, who has received one.
fn small_show() -> State {
  var db = State { show: Show { max_pitches: 2 } }
  db.labels.put(cheese, Label { facet: :category, name: "Cheese" })
  db.labels.put(grocer, Label { facet: :kind, name: "Grocer" })
  db.labels.put(hotel, Label { facet: :kind, name: "Hotel" })
  db.names.put("cy", "Cy")
  add_buyer(edit db, "cy", grocer, [cheese], 1)
  for id in ["eve", "flo"] { db.exhibitors.put(id, booth) }
  add_pitch(edit db, "gouda", cheese, [grocer], 1)
  db.deliveries.put(("cy", "feta"), Delivery { round: 1 })
  db
}

// Returns the rule that this edit of the small show would break, if there is one.
fn broken_by(user_id: Str, role: Int = 0, make_edit: fn(edit State)) -> Text? {
  broken_in(small_show(), user_id, role: role, make_edit)
}

fn after_a_round() -> State {
  var db = contested_show()
  add_round(edit db, only_stable_round)
  db
}

// ## Accounts

test "only an organizer can set someone else's name" {
  expect broken_by("ann", db => db.names.put("ann", "Ann")) is none
  expect broken_by("bo", organizer, db => db.names.put("ann", "Ann")) is none
  expect broken_by("bo", db => db.names.put("ann", "Ann"))
    == "only an organizer can set someone else's name"
  expect broken_by("bo", db => db.names.remove("cy"))
    == "only an organizer can set someone else's name"
}

test "only an organizer dates an invitation" {
  rule = "only an organizer dates an invitation"
  var before = small_show()
  before.invited_at.put("zo", Moment.epoch())
  later = Moment.epoch() + 1h
  expect broken_in(before, "olga", role: organizer, db => db.invited_at.put("zo", later)) is none
  expect broken_in(before, each("zo", ""), db => db.invited_at.put("zo", later)) == rule
  expect broken_in(before, each("zo", "ann"), db => db.invited_at.remove("zo")) == rule
}

test "the server only clears up after an account that has gone" {
  var tx = saved_state.fake_tx("", Moment.epoch(), 0), before = small_show()
  member = members.add_account(edit tx, "zo@example.com", members.no_password(), database)
  (id, is_gone) = each((copy member.id, false), ("withdrawn", true))
  before.names.put(id, "Zo")
  before.invited_at.put(id, Moment.epoch())
  broken = broken_rule(before, edit tx, db => {
    if each(true, false) { db.names.remove(id) } else { db.invited_at.remove(id) }
  })

  expect (broken is none) == is_gone
  expect broken_by("", db => db.names.put("zo", "Zo"))
    == "only an organizer can set someone else's name"
}

// ## A round that's being drawn

test "nothing that a round goes by changes while it's being drawn" {
  // The last is after the server's clock has been set back.
  (age, is_drawing) = each((0s, true), (59s, true), (60s, false), (-1h, false))
  var before = small_show()
  before.starts.put(1, Start { at: Moment.epoch() - age, call_key: "" })
  refusal: Text? = if is_drawing { drawing.try_after_the_round } else { none }
  expect broken_in(before, "olga", role: organizer, db => { db.show.max_reach = 1 }) == refusal
  expect broken_in(before, "cy", db => db.buyers.put("cy", Buyer { ..shop, kind: hotel }))
    == refusal
  expect broken_in(before, "cy", db => db.buyer_rankings.remove("cy")) == refusal
  expect broken_in(before, "eve", db => db.pitches.put("gouda", called("Brie"))) == refusal
  expect broken_in(before, "eve", db => db.pitch_rankings.remove("gouda")) == refusal
  expect broken_in(before, "cy", db => {
    db.deliveries.put(("cy", "feta"), Delivery { round: 1, mark: :interested })
  }) is none
}

test "only an organizer starts a round, and that's dated by the clock" {
  start = Start { at: Moment.epoch(), call_key: "" }
  expect broken_by("olga", organizer, db => db.starts.put(1, start)) is none
  expect broken_by("ann", db => db.starts.put(1, start)) == "only an organizer runs the show"
  expect broken_by("olga", organizer, db => db.starts.put(1, Start { ..start, at: start.at - 1s }))
    == "a round's start is dated by the clock"
}

// ## The show

test "only an organizer runs the show" {
  rule = "only an organizer runs the show"
  expect broken_by("olga", organizer, db => { db.show.max_reach = 500 }) is none
  expect broken_by("ann", db => { db.show.max_reach = 500 }) == rule
  expect broken_by("ann", db => { db.show.max_pitches = 9 }) == rule
  expect broken_by("ann", db => { db.show.name = "Mine" }) == rule
  expect broken_by("ann", db => { db.show.zone = "Asia/Tokyo" }) == rule
  expect broken_by("ann", db => { db.last_label_id += 1 }) == rule
  expect broken_by("ann", db => db.labels.put(each(hotel, unused), Label {
    facet: :kind,
    name: "Spy",
  })) == rule

  expect broken_by("ann", db => db.labels.remove(hotel)) == rule
}

test "no list has the same words twice" {
  rule = "no list has the same words twice"
  respelled = Label { facet: :kind, name: "GRO CER" }
  expect broken_by("olga", organizer, db => db.labels.put(each(hotel, unused), respelled)) == rule
  expect broken_by("olga", organizer, db => db.labels.put(grocer, respelled)) is none
  expect broken_by("olga", organizer, db => db.labels.put(unused, Label {
    ..respelled,
    facet: :category,
  })) is none
}

// ## Buyers and exhibitors

test "only its owner changes a profile or a ranking" {
  rule = "only its owner changes a profile or a ranking"
  ranking = BuyerRanking { categories: ranked([cheese]) }
  expect broken_by("ann", db => db.buyers.put("ann", shop)) is none
  expect broken_by("ann", db => db.buyer_rankings.put("ann", Private("ann", ranking))) is none
  expect broken_by("olga", organizer, db => db.buyers.put("ann", shop)) == rule
  expect broken_by("bo", db => db.buyer_rankings.put("ann", Private("bo", ranking))) == rule
  expect broken_by("ann", db => db.buyer_rankings.put("ann", Private("bo", ranking))) == rule
  expect broken_by("bo", db => db.buyer_rankings.put("ann", Private("ann", ranking))) == rule
  expect broken_by("ann", db => db.exhibitors.put("ann", booth)) is none
  expect broken_by("bo", db => db.exhibitors.put("ann", booth)) == rule
}

test "nobody else edits or removes a profile or a ranking that's there" {
  rule = "only its owner changes a profile or a ranking"
  (other, role) = each(("eve", 0), ("olga", organizer))
  moved = Exhibitor { ..booth, booth: "Z9" }
  expect broken_by("flo", db => db.exhibitors.put("flo", moved)) is none
  expect broken_by(other, role, db => db.exhibitors.put("flo", moved)) == rule
  expect broken_by(other, role, db => db.exhibitors.remove("flo")) == rule
  expect broken_by(other, role, db => db.buyers.put("cy", Buyer { ..shop, inbox_limit: 10 }))
    == rule
  expect broken_by(other, role, db => db.buyers.remove("cy")) == rule
  expect broken_by(other, role, db => db.buyer_rankings.remove("cy")) == rule
  expect broken_by(other, role, db => db.buyer_rankings.put("cy", Private("cy", BuyerRanking {
    categories: [],
  }))) == rule

  more_cheese = BuyerRanking { categories: [rows.RankedCategory { id: cheese, share: 7 }] }
  expect broken_by("cy", db => db.buyer_rankings.put("cy", Private("cy", more_cheese))) is none
  expect broken_by(other, role, db => db.buyer_rankings.put("cy", Private("cy", more_cheese)))
    == rule
}

test "nobody is both a buyer and an exhibitor" {
  rule = "nobody is both a buyer and an exhibitor"
  expect broken_by("ann", db => {
    db.buyers.put("ann", shop)
    db.exhibitors.put("ann", booth)
  }) == rule

  expect broken_by("flo", db => db.buyers.put("flo", shop)) == rule
  expect broken_by("cy", db => db.exhibitors.put("cy", booth)) == rule
}

test "no organizer becomes an exhibitor, though one who already is can move booth" {
  role = each(Role.all)
  var accounts_tx = saved_state.fake_tx("admin", Moment.epoch(), Role.admin.rank())
  id = copy members.add_account(
    edit accounts_tx,
    "olga@example.com",
    members.no_password(),
    database,
  ).id
  members.set_role(edit accounts_tx, id, role.rank(), members.allowed_by_app(), database)

  // The request began while she was still a member.
  var before = small_show(), tx = saved_state.fake_tx(id, Moment.epoch(), 0)
  tx.members = accounts_tx.members
  was_exhibiting = each(false, true)
  if was_exhibiting {
    before.exhibitors.put(id, Exhibitor { ..booth, booth: "Z9" })
  }

  broken = broken_rule(before, edit tx, db => db.exhibitors.put(id, booth))
  if was_exhibiting or role is :member {
    expect broken is none
  } else {
    expect broken == "no organizer becomes an exhibitor"
  }
}

test "a profile or a label that's in use isn't removed" {
  rule = "a profile or a label that's in use isn't removed"
  expect broken_by("flo", db => db.exhibitors.remove("flo")) is none
  expect broken_by("eve", db => db.exhibitors.remove("eve")) == rule
  expect broken_by("cy", db => db.buyers.remove("cy")) == rule
  expect broken_by("olga", organizer, db => db.labels.remove(hotel)) is none
  expect broken_by("olga", organizer, db => db.labels.remove(each(cheese, grocer))) == rule
}

// ## Pitches

test "only its exhibitor changes a pitch or its ranking" {
  rule = "only its exhibitor changes a pitch or its ranking"
  expect broken_by("eve", db => db.pitches.put("gouda", Pitch { ..gouda, is_paused: true })) is none
  expect broken_by("flo", db => db.pitches.put("gouda", Pitch { ..gouda, exhibitor_id: "flo" }))
    == rule
  expect broken_by("olga", organizer, db => db.pitches.remove("gouda")) == rule
  expect broken_by("flo", db => db.pitches.put("brie", gouda)) == rule
  expect broken_by("ann", db => db.pitches.put("brie", Pitch { ..gouda, exhibitor_id: "ann" }))
    == rule
  expect broken_by(
    "flo",
    db => db.pitch_rankings.put("gouda", Private(each("eve", "flo"), PitchRanking { ids: [] })),
  ) == rule

  expect broken_by("flo", db => db.pitch_rankings.remove("gouda")) == rule

  // Eve can't give her pitch away, or let Flo read its ranking.
  expect broken_by("eve", db => db.pitches.put("gouda", Pitch { ..gouda, exhibitor_id: "flo" }))
    == rule
  ranking = PitchRanking { ids: [hotel] }
  expect broken_by("eve", db => db.pitch_rankings.put("gouda", Private("eve", ranking))) is none
  expect broken_by("eve", db => db.pitch_rankings.put("gouda", Private("flo", ranking))) == rule
}

test "nobody posts more pitches than the show allows" {
  expect broken_by("eve", db => db.pitches.put("brie", called("Brie"))) is none
  expect broken_by("eve", db => {
    db.pitches.put("brie", called("Brie"))
    db.pitches.put("edam", called("Edam"))
  }) == "nobody posts more pitches than the show allows"
}

fn retire(edit db: State, id: Text) {
  expect db.pitches.update(id, pitch => { pitch.is_retired = true })
}

// Cy has received Eve's Gouda, Brie and Edam, and the Gouda is retired.
fn after_retiring() -> State {
  var db = small_show()
  db.pitches.put("brie", called("Brie"))
  db.pitches.put("edam", called("Edam"))
  for id in ["gouda", "brie", "edam"] { db.deliveries.put(("cy", id), Delivery { round: 1 }) }
  retire(edit db, "gouda")
  db
}

test "only its exhibitor retires a pitch" {
  (other, role) = each(("flo", 0), ("cy", 0), ("olga", organizer))
  expect broken_in(after_retiring(), other, role: role, db => retire(edit db, "brie"))
    == "only its exhibitor changes a pitch or its ranking"
}

test "an exhibitor only retires delivered pitches, and two at most" {
  rule = "an exhibitor only retires delivered pitches, and two at most"
  expect broken_by("eve", db => retire(edit db, "gouda")) == rule
  expect broken_by("eve", db => db.pitches.put("brie", Pitch {
    ..called("Brie"),
    is_retired: true,
  })) == rule

  expect broken_in(after_retiring(), "eve", db => retire(edit db, "brie")) is none
  expect broken_in(after_retiring(), "eve", db => {
    for id in ["brie", "edam"] { retire(edit db, id) }
  }) == rule
}

test "a retired pitch doesn't count toward the allowance, but a paused one does" {
  var before = after_retiring()
  before.show.max_pitches = 3
  before.pitches.put("brie", Pitch { ..called("Brie"), is_paused: true })
  expect broken_in(before, "eve", db => db.pitches.put("comte", called("Comté"))) is none
  expect broken_in(before, "eve", db => db.pitches.put("copy", gouda))
    == "no exhibitor posts the same words twice"
  before.show.max_pitches = 2
  expect broken_in(before, "eve", db => db.pitches.put("comte", called("Comté")))
    == "nobody posts more pitches than the show allows"
}

test "a retired pitch never changes" {
  (before, rule) = (after_retiring(), "a retired pitch never changes")
  retired = Pitch { ..gouda, is_retired: true }
  for edited in [gouda, Pitch { ..retired, is_paused: true }, Pitch { ..retired, reach: 2 }] {
    expect broken_in(before, "eve", db => db.pitches.put("gouda", edited)) == rule
  }

  ranking = Private("eve", PitchRanking { ids: [hotel] })
  expect broken_in(before, "eve", db => db.pitches.remove("gouda")) == rule
  expect broken_in(before, "eve", db => db.pitch_rankings.put("gouda", ranking)) == rule
  expect broken_in(before, "eve", db => db.pitch_rankings.put("brie", ranking)) is none
}

test "no exhibitor posts the same words twice" {
  rule = "no exhibitor posts the same words twice"
  expect broken_by("eve", db => db.pitches.put("copy", called(each("gouda", " GOUDA ")))) == rule
  expect broken_by("eve", db => db.pitches.put("gouda", called("GOUDA"))) is none
  expect broken_by("flo", db => db.pitches.put("copy", Pitch { ..gouda, exhibitor_id: "flo" }))
    is none
  aged = Pitch { ..gouda, wording: rows.Wording { ..gouda.wording, body: "It's aged." } }
  expect broken_by("eve", db => db.pitches.put("aged", aged)) is none
}

test "an older pitch in the same words as another can be paused, but none is reworded to match" {
  var before = small_show()
  before.pitches.put("copy", gouda)
  before.pitches.put("brie", called("Brie"))
  paused = Pitch { ..gouda, is_paused: true }
  expect broken_in(before, "eve", db => db.pitches.put("copy", paused)) is none
  expect broken_in(before, "eve", db => db.pitches.put("brie", paused))
    == "no exhibitor posts the same words twice"

  for wording in [
    rows.Wording { ..gouda.wording, headline: "GOUDA" },
    rows.Wording { ..gouda.wording, body: "Try  it." },
  ] {
    expect broken_in(before, "eve", db => db.pitches.put("copy", Pitch { ..gouda, wording }))
      == "no exhibitor posts the same words twice"
  }
}

test "a delivered pitch keeps every part of its wording, and isn't deleted" {
  (before, rule) = (after_a_round(), "a delivered pitch isn't reworded or deleted")
  saved = before.pitches.get("wine") else panic("it was delivered")
  wording = each(
    rows.Wording { ..saved.wording, headline: "Buy it" },
    rows.Wording { ..saved.wording, body: "It's bad." },
    rows.Wording { ..saved.wording, category: cheese },
  )
  expect broken_in(before, "eve", role: organizer, db => db.pitches.put("wine", Pitch {
    ..saved,
    wording,
  })) == rule

  expect broken_in(before, "eve", role: organizer, db => db.pitches.remove("wine")) == rule
}

test "a delivered pitch's company doesn't change" {
  var before = small_show()
  before.pitches.put("brie", called("Brie"))
  before.pitches.put("edam", Pitch { ..called("Edam"), exhibitor_id: "flo" })
  before.deliveries.put(("cy", "gouda"), Delivery { round: 1 })
  (renamed, moved) = (Exhibitor { ..booth, company: "DAIRY" }, Exhibitor { ..booth, booth: "Z9" })
  expect broken_in(before, "eve", db => db.exhibitors.put("eve", renamed))
    == "a delivered pitch's company doesn't change"
  expect broken_in(before, "eve", db => db.exhibitors.put("eve", moved)) is none
  expect broken_in(before, "flo", db => db.exhibitors.put("flo", renamed)) is none
}

// ## Rounds

// `hour` counts from the epoch, so the round in `after_a_round` was started at 24.
fn broken_at(hour: Int, before: State, make_edit: fn(edit State)) -> Text? {
  broken_in(before, "olga", role: organizer, now: Moment.epoch() + 1h * hour, make_edit)
}

test "a round can't repeat a pitch, come twice in a day, or be started by a member" {
  first = after_a_round()
  swapped: List<(Text, Text)> = [("ann", "gouda"), ("bo", "wine")]
  expect broken_by_round(first, swapped, day: 2) is none
  expect broken_by_round(first, only_stable_round, day: 2)
    == "no buyer gets a pitch twice, or outside a round"
  expect broken_by_round(first, swapped, day: each(0, 1))
    == "there's at most one round a day, and it's never changed"
  expect broken_in(
    contested_show(),
    "olga",
    now: Moment.epoch() + 24h,
    db => add_round(edit db, only_stable_round),
  ) == "only an organizer runs the show"

  // This round says that it started yesterday.
  expect broken_at(48, contested_show(), db => add_round(edit db, only_stable_round))
    == "there's at most one round a day, and it's never changed"
}

test "a round takes the next number, and can't be edited or bring its own zone" {
  rule = "there's at most one round a day, and it's never changed"
  var first = State {}
  add_round(edit first, [])
  next = round_at(Moment.epoch() + 48h)
  expect broken_at(48, first, db => db.rounds.put(2, next)) is none
  expect broken_at(48, first, db => db.rounds.put(each(1, 3), next)) == rule
  expect broken_at(48, first, db => {
    db.rounds.put(2, next)
    db.show.zone = "Africa/Abidjan"
  }) == rule

  // Where the numbers have a gap, the next one may be taken.
  var gapped = State {}
  gapped.rounds.put(2, round_at(Moment.epoch()))
  expect broken_by_round(gapped, []) == rule
}

test "no round starts less than 8 hours after another, though older ones may have" {
  // These are a quarter of an hour apart, and the later one is at 23:00.
  var before = State {}
  last = Moment.epoch() + 23h
  before.rounds.put(1, round_at(last - 15m))
  before.rounds.put(2, round_at(last))

  (early, on_time) = (last + 8h - 1ms, last + 8h)
  expect broken_in(
    before,
    "olga",
    role: organizer,
    now: early,
    db => db.rounds.put(3, round_at(early)),
  ) == "no round starts less than 8 hours after another"
  expect broken_at(31, before, db => db.rounds.put(3, round_at(on_time))) is none
  expect broken_at(23, before, db => { db.show.name = "Harvest Table" }) is none
}

test "a new zone doesn't put two rounds on one day" {
  // These are half an hour either side of midnight in UTC.
  var before = State {}
  before.rounds.put(1, round_at(Moment.epoch() + 23h + 30m))
  before.rounds.put(2, round_at(Moment.epoch() + 24h + 30m))
  expect broken_at(25, before, db => { db.show.zone = "Africa/Abidjan" }) is none
  expect broken_at(25, before, db => { db.show.zone = "Asia/Tokyo" })
    == "a new zone doesn't put two rounds on one day"

  // If an earlier release allowed that, the show's other settings can still change.
  before.show.zone = "Asia/Tokyo"
  expect broken_at(25, before, db => { db.show.name = "Harvest Table" }) is none
}

// ## Deliveries

test "what a round delivered stays as it was" {
  (before, rule) = (after_a_round(), "no buyer gets a pitch twice, or outside a round")
  expect broken_at(24, before, db => db.deliveries.put(("cy", "wine"), Delivery {
    round: each(1, 2),
  })) == rule

  expect broken_at(24, before, db => db.deliveries.remove(("ann", "wine"))) == rule
  expect broken_at(24, before, db => db.rounds.remove(1))
    == "there's at most one round a day, and it's never changed"
}

test "only its buyer marks a delivery" {
  (before, rule) = (after_a_round(), "only its buyer marks a delivery")
  answer = each(Delivery { round: 1, mark: :interested }, Delivery { round: 1, note: "Call me." })
  expect broken_in(before, "ann", db => db.deliveries.put(("ann", "wine"), answer)) is none
  expect broken_in(
    before,
    each("eve", "olga"),
    role: organizer,
    db => db.deliveries.put(("ann", "wine"), answer),
  ) == rule

  // Nor can a round bring one that's already answered.
  expect broken_at(24, contested_show(), db => {
    add_round(edit db, only_stable_round)
    db.deliveries.put(("ann", "wine"), answer)
  }) == rule
}
