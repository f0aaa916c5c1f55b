// These tests break each rule in `State.rules` on purpose. The mutations never do, so nothing else
// would notice if a rule were weakened or removed.

const organizer = Role.staff.rank()

const gouda = Pitch {
  exhibitor_id: "eve",
  wording: rows.Wording { headline: "Gouda", body: "Try it.", category: 1 },
  reach: 1,
}

// Eve has one pitch, and Flo has none.
fn small_show() -> State {
  var db = State { show: Show { max_pitches: 2 } }
  for id in ["eve", "flo"] {
    db.exhibitors.put(id, Exhibitor { company: "Dairy", booth: "A1" })
  }

  db.pitches.put("gouda", gouda)
  db
}

// Returns the name of the rule that this edit would break, if there is one.
fn broken_by(user_id: Str, role: Int = 0, make_edit: fn(edit State)) -> Text? {
  before = small_show()
  var after = copy before, tx = saved_state.fake_tx(user_id, Moment.epoch(), role)
  make_edit(edit after)
  saved_state.run_rules(before, after, edit tx)
  tx.broken_rule.map(error => "{error.text()}")
}

test "only an organizer can set someone else's name" {
  expect broken_by("ann", db => db.names.put("ann", "Ann")) is none
  expect broken_by("bo", organizer, db => db.names.put("ann", "Ann")) is none
  expect broken_by("bo", db => db.names.put("ann", "Ann"))
    == "only an organizer can set someone else's name"
}

test "only an organizer runs the show" {
  expect broken_by("olga", organizer, db => { db.show.max_reach = 500 }) is none
  expect broken_by("ann", db => { db.show.max_reach = 500 }) == "only an organizer runs the show"
  expect broken_by("ann", db => db.labels.put(9, Label { facet: :kind, name: "Spy" }))
    == "only an organizer runs the show"
}

test "only its owner changes a profile or a ranking" {
  rule = "only its owner changes a profile or a ranking"
  buyer = Buyer { company: "Ann's", email: "ann@example.com", kind: 2, inbox_limit: 1 }
  ranking = Ranking { ids: [1] }
  expect broken_by("ann", db => db.buyers.put("ann", buyer)) is none
  expect broken_by("ann", db => db.buyer_rankings.put("ann", Private("ann", ranking))) is none
  expect broken_by("olga", organizer, db => db.buyers.put("ann", buyer)) == rule
  expect broken_by("bo", db => db.buyer_rankings.put("ann", Private("bo", ranking))) == rule
  expect broken_by("ann", db => db.buyer_rankings.put("ann", Private("bo", ranking))) == rule
}

test "nobody is both a buyer and an exhibitor" {
  expect broken_by("ann", db => {
    db.buyers.put("ann", Buyer { company: "Ann's", email: "", kind: 2, inbox_limit: 1 })
    db.exhibitors.put("ann", Exhibitor { company: "Ann's", booth: "A1" })
  }) == "nobody is both a buyer and an exhibitor"
}

test "only its exhibitor changes a pitch or its ranking" {
  rule = "only its exhibitor changes a pitch or its ranking"
  expect broken_by("eve", db => db.pitches.put("gouda", Pitch { ..gouda, is_paused: true })) is none
  expect broken_by("flo", db => db.pitches.put("gouda", Pitch { ..gouda, exhibitor_id: "flo" }))
    == rule
  expect broken_by("olga", organizer, db => db.pitches.remove("gouda")) == rule
  expect broken_by("flo", db => db.pitches.put("brie", gouda)) == rule
  expect broken_by("ann", db => db.pitches.put("brie", Pitch { ..gouda, exhibitor_id: "ann" }))
    == rule
  expect broken_by("flo", db => db.pitch_rankings.put("gouda", Private(each("eve", "flo"), Ranking {
    ids: [],
  }))) == rule
}

test "nobody posts more pitches than the show allows" {
  expect broken_by("eve", db => db.pitches.put("brie", gouda)) is none
  expect broken_by("eve", db => {
    for id in ["brie", "feta"] { db.pitches.put(id, gouda) }
  }) == "nobody posts more pitches than the show allows"
}
