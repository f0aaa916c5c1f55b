import tasks
import test_tabs
import time
import server/saved_state
import server/scenarios { TestClient, anonymous, checkpoint, kill, wait }
import ./by_hand { add_buyer, add_pitch, broken_rule, round_at }
import ./cast {
  ReadyShow, bakery, cafe, change_settings, cheese, grocer, headlines, hotel, new_buyer,
  new_exhibitor, next_round, open_show, post, prefer, ranked, ready_show, wine,
}
import ./main { play }
import ./people { invited }
import ./buyers { Preferences }
import ./pitches { Details }
import ./inbox
import ./desk

test "rounds weigh both rankings, keep both limits and never repeat" with scenarios {
  play(() => {
    organizer = open_show()
    eve = new_exhibitor("eve", "Alpine Foods")
    _ = post(eve, "Gouda", cheese, [grocer, hotel], reach: 1)
    _ = post(eve, "Riesling", wine, [grocer, hotel], reach: 1)
    _ = post(eve, "Rye", bakery, [hotel, cafe], reach: 2)
    ann = new_buyer("ann", grocer, [wine, cheese, bakery], limit: 1)
    bo = new_buyer("bo", hotel, [bakery, wine, cheese], limit: 2)
    cy = new_buyer("cy", cafe, [cheese, wine])

    // Both pitches ask Ann first. She keeps the wine, so the cheese goes to Bo.
    next_round(organizer, 1)
    expect headlines(ann, 1) == ["Riesling"] and headlines(bo, 1) == ["Rye", "Gouda"]
    next_round(organizer, 2)
    expect headlines(ann, 2) == ["Gouda"] and headlines(bo, 2) == ["Riesling"]
    next_round(organizer, 3)
    expect headlines(ann, 3).is_empty() and headlines(bo, 3).is_empty()

    // What Cy wants doesn't want a café, and what wants a café isn't what Cy wants.
    expect cy.send(Server.inbox.mine()).pitches.is_empty()
  })
}

test "a round leaves out paused pitches, buyers on a break and disabled accounts" with scenarios {
  play(() => {
    organizer = open_show()
    (eve, flo) = (new_exhibitor("eve", "Alpine Foods"), new_exhibitor("flo", "Spam Inc"))
    _ = post(eve, "Gouda", cheese, [hotel, cafe, grocer], reach: 1)
    eve.send(Server.pitches.set_paused(post(eve, "Brie", cheese, [grocer]), true))
    _ = post(flo, "Spam", cheese, [grocer])
    (ann, bo) = (new_buyer("ann", grocer, [cheese]), new_buyer("bo", hotel, [cheese], limit: 0))
    _ = new_buyer("cy", cafe, [cheese])
    for person in organizer.send(Server.people.list()) {
      if person.name is "flo" | "cy" { organizer.send(Server.people.set_disabled(person.id, true)) }
    }

    next_round(organizer, 1)
    expect headlines(ann, 1) == ["Gouda"] and headlines(bo, 1).is_empty()
  })
}

test "a round keeps to a cap that was lowered after the pitch was posted" with scenarios {
  play(() => {
    organizer = open_show()
    _ = post(new_exhibitor("eve", "Alpine Foods"), "Gouda", cheese, [hotel, grocer], reach: 9)
    (ann, bo) = (new_buyer("ann", grocer, [cheese]), new_buyer("bo", hotel, [cheese]))
    change_settings(organizer, it => { it.max_reach = 1 })

    next_round(organizer, 1)
    expect headlines(ann, 1).is_empty() and headlines(bo, 1) == ["Gouda"]
  })
}

// The proofs start from the saved rows, so this checks that those have what people last asked for.
test "a round goes by each side's latest limit, kind and ranking" with scenarios {
  play(() => {
    organizer = open_show()
    eve = new_exhibitor("eve", "Alpine Foods")
    gouda = post(eve, "Gouda", cheese, [grocer, hotel], reach: 9)
    _ = post(eve, "Riesling", wine, [cafe])
    _ = post(eve, "Rye", bakery, [cafe])
    (ann, bo) = (new_buyer("ann", grocer, [cheese]), new_buyer("bo", hotel, [cheese]))
    (cy, di) = (new_buyer("cy", hotel, [wine, bakery]), new_buyer("di", hotel, [cheese]))
    prefer(cy, Preferences {
      company: "Cy's",
      kind: cafe,
      inbox_limit: 1,
      categories: ranked([bakery, wine]),
    })

    prefer(di, Preferences {
      company: "Di's",
      kind: cafe,
      inbox_limit: 0,
      categories: ranked([wine]),
    })

    posted = eve.send(Server.pitches.one(gouda)).details
    _ = eve.send(Server.pitches.update(gouda, calls.Edit.of(posted, Details {
      ..posted,
      kinds: [hotel, grocer],
      reach: 1,
    })))

    next_round(organizer, 1)
    expect [ann, bo, cy, di].map(buyer => headlines(buyer, 1).join(",")) == ["", "Gouda", "Rye", ""]
  })
}

// Returns who got a pitch that Ann and Bo tie for, and which of two tied pitches Cy got. It then
// pauses them, so that the next round can have just the same entrants in the same order.
fn settle_ties(organizer: TestClient, buyers: [TestClient], round: Int) -> (Text, Text) {
  eve = new_exhibitor("eve{round}", "Alpine Foods")
  ids = [
    post(eve, "Gouda", cheese, [grocer], reach: 1),
    post(eve, "Riesling", wine, [hotel]),
    post(eve, "Rioja", wine, [hotel]),
  ]
  next_round(organizer, round)
  for id in ids { eve.send(Server.pitches.set_paused(id, true)) }
  [ann, bo, cy] = buyers.map(buyer => headlines(buyer, round)) else panic("there are three")
  expect ann + bo == ["Gouda"] and cy.size == 1
  (if ann.is_empty() { "bo" } else { "ann" }, copy cy[0])
}

fn tied_buyers() -> List<TestClient> {
  [
    new_buyer("ann", grocer, [cheese]),
    new_buyer("bo", grocer, [cheese]),
    new_buyer("cy", hotel, [wine], limit: 1),
  ]
}

fn goes_both_ways(outcomes: [(Text, Text)]) -> Bool {
  Set.of(outcomes.map(it => copy it.0)).size == 2
    and Set.of(outcomes.map(it => copy it.1)).size == 2
}

test "the same ties go both ways from one round to the next" with scenarios {
  set_time_limit(2m)
  play(() => {
    (organizer, buyers) = (open_show(), tied_buyers())
    expect goes_both_ways(List.filled_by(20, day => settle_ties(organizer, buyers, day + 1)))
  })
}

// A lottery that came from the round's number or from the rows would pass the test above.
test "the same ties go both ways when the same show is played again" with scenarios {
  set_time_limit(2m)
  var outcomes = List<(Text, Text)>()
  for _ in 0..20 {
    play(() => outcomes.push(settle_ties(open_show(), tied_buyers(), 1)))
  }

  expect goes_both_ways(outcomes)
}

test "only an organizer starts a round, once both sides are there" with scenarios {
  play(() => {
    organizer = open_show()
    starting = Server.rounds.start(1)
    expect organizer.send(starting) fails e and e.message == "No buyer is taking pitches yet."
    ann = new_buyer("ann", grocer, [cheese])
    expect organizer.send(starting) fails e and e.message == "No exhibitor has a pitch ready yet."
    _ = post(new_exhibitor("eve", "Alpine Foods"), "Gouda", cheese, [grocer])
    expect ann.send(starting) fails e and e.kind is :forbidden
    expect anonymous().send(starting) fails e and e.kind is :signed_out
    organizer.send(starting)
  })
}

test "there's one round a day, by the show's own clock, even after a restart" with scenarios {
  play(() => {
    ReadyShow { organizer, ann, .. } = ready_show()
    set_zone(organizer, "America/New_York")
    organizer.send(Server.rounds.start(1))  // It's just after 04:00 in New York.
    kill()
    scenarios.start([])

    wait(19h)  // It's tomorrow in UTC, but only 23:00 there.
    expect organizer.send(Server.rounds.start(2)) fails e
      and e.message == not_until("00:00 on 2 March 2027, America/New_York")
    wait(1h)
    expect organizer.send(Server.rounds.start(1)) fails e
      and e.message == "Round 1 isn't the next one. Someone may have just started it."
    organizer.send(Server.rounds.start(2))
    expect ann.send(Server.inbox.mine()).days.map(day => "{day.date}")
      == ["2027-03-01", "2027-03-02"]
  })
}

test "correcting the time zone after a round neither adds one to that day nor costs the next"
    with scenarios {
  play(() => {
    organizer = ready_show().organizer

    // The round is on Tuesday in Tokyo and on Monday in Honolulu, but not in UTC.
    (zone, until_round, until_midnight, next_day) =
      each(("Asia/Tokyo", 14h, 16h, 3), ("Pacific/Honolulu", 15h, 10h, 2))
    wait(until_round)
    organizer.send(Server.rounds.start(1))
    set_zone(organizer, zone)
    wait(until_midnight - 10m)
    expect organizer.send(Server.rounds.start(2)) fails e
      and e.message == not_until("00:00 on {next_day} March 2027, {zone}")
    wait(10m)
    organizer.send(Server.rounds.start(2))
  })
}

test "the zone can't be changed to one where two rounds share a date" with scenarios {
  play(() => {
    ReadyShow { organizer, ann, .. } = ready_show()
    wait(5h + 50m)  // It's 14:50 in UTC, and 23:50 in Tokyo.
    organizer.send(Server.rounds.start(1))
    wait(8h)
    set_zone(organizer, "Asia/Tokyo")
    organizer.send(Server.rounds.start(2))

    for zone in ["UTC", "Europe/Berlin", "Pacific/Auckland"] {
      expect set_zone(organizer, zone) fails e
        and e.message == "Two of the rounds so far would fall on the same day in {zone}."
    }

    set_zone(organizer, "Asia/Seoul")  // Its midnight is Tokyo's.
    next_round(organizer, 3)
    expect set_zone(organizer, "UTC") fails _  // The clash needn't be with the latest round.
    expect ann.send(Server.inbox.mine()).days.map(day => "{day.date}")
      == ["2027-03-01", "2027-03-02", "2027-03-03"]
  })
}

fn set_zone(organizer: TestClient, zone: Str) {
  change_settings(organizer, it => { it.zone = zone })
}

// A call may take a millisecond, which is enough to round a time up to the next minute.
fn stop_clock_at(text: Str) {
  moment = time.parse(text) else panic("that's a time")
  scenarios.main_host().set_clock_speed(0)
  scenarios.move_clock(moment - Moment.from_ms(checkpoint().at))
}

fn not_until(when: Str) -> Text {
  "The next round can start at {when} time. It needs a new day, and 8 hours since the last."
}

test "a round needs both a new date and 8 hours since the last" with scenarios, test_tabs {
  play(() => {
    organizer = ready_show().organizer
    stop_clock_at("2027-03-01T23:50:00Z")
    organizer.send(Server.rounds.start(1))
    _ = post(new_exhibitor("flo", "Aegean"), "Feta", cheese, [grocer])

    for early in ["00:05:00", "07:49:00", "07:49:59.900"] {
      stop_clock_at("2027-03-02T{early}Z")
      expect organizer.send(Server.rounds.start(2)) fails e
        and e.message == not_until("07:50 on 2 March 2027, UTC")
      expect ["rounds", "deliveries"].all(name => scenarios.stored_rows(name).size == 1)
      if early == "00:05:00" {
        tab = organizer.open_tab("/rounds")
        expect tab.is_visible(not_until("07:50 on 2 March 2027, UTC"))
        expect tab.is_disabled("Start round 2")
        tab.close()
      }
    }

    stop_clock_at("2027-03-02T07:50:00Z")
    organizer.send(Server.rounds.start(2))
    stop_clock_at("2027-03-02T16:00:00Z")
    expect organizer.send(Server.rounds.start(3)) fails e
      and e.message == not_until("00:00 on 3 March 2027, UTC")
    stop_clock_at("2027-03-03T00:00:00Z")
    organizer.send(Server.rounds.start(3))
    expect organizer.send(Server.desk.reports()).map(report => "{report.started}")
      == ["2027-03-01T23:50:00.000Z", "2027-03-02T07:50:00.000Z", "2027-03-03T00:00:00.000Z"]
  })
}

test "the time that's given is rounded up to the minute, but the wait isn't" with scenarios {
  play(() => {
    organizer = ready_show().organizer
    stop_clock_at("2027-03-01T23:50:01Z")
    organizer.send(Server.rounds.start(1))
    stop_clock_at("2027-03-02T07:50:00Z")
    expect organizer.send(Server.rounds.start(2)) fails e
      and e.message == not_until("07:51 on 2 March 2027, UTC")
    stop_clock_at("2027-03-02T07:50:01Z")
    organizer.send(Server.rounds.start(2))
  })
}

test "a change of zone can bring a new date, but doesn't shorten the 8 hours" with scenarios {
  play(() => {
    organizer = ready_show().organizer
    stop_clock_at("2027-03-01T14:50:00Z")
    organizer.send(Server.rounds.start(1))
    stop_clock_at("2027-03-01T15:05:00Z")
    set_zone(organizer, "Asia/Tokyo")
    expect organizer.send(Server.rounds.start(2)) fails e
      and e.message == not_until("07:50 on 2 March 2027, Asia/Tokyo")
    stop_clock_at("2027-03-01T22:50:00Z")
    organizer.send(Server.rounds.start(2))
  })
}

test "on the night that the clocks go forward, an open screen offers a round after 8 real hours"
    with scenarios, test_tabs {
  set_time_limit(2m)
  play(() => {
    organizer = ready_show().organizer
    set_zone(organizer, "Europe/Berlin")

    // A buyer's screens are kept up to date in another way.
    if each(false, true) {
      organizer.send(Server.buyers.join(Preferences {
        company: "Ours",
        kind: cafe,
        categories: ranked([wine]),
      }))
    }

    stop_clock_at("2027-03-27T23:30:00+01:00")
    organizer.send(Server.rounds.start(1))
    stop_clock_at("2027-03-28T07:30:00+02:00")
    refusal = not_until("08:30 on 28 March 2027, Europe/Berlin")
    expect organizer.send(Server.rounds.start(2)) fails e and e.message == refusal

    tab = organizer.open_tab("/rounds")
    scenarios.main_host().set_clock_speed(100)
    wait(59m + 59s)
    expect tab.is_visible(refusal) and tab.is_disabled("Start round 2")
    wait(1m)
    expect tab.is_enabled("Start round 2") and not tab.is_visible(refusal)
    tab.click("Start round 2")
    tab.click("Start it")
    expect organizer.send(Server.desk.reports()).size == 2
  })
}

// The last three have days that lack a midnight or repeat an hour beside it.
const odd_zones: List<Text> = [
  "UTC", "Europe/Berlin", "Asia/Kathmandu", "Pacific/Kiritimati", "Australia/Lord_Howe",
  "America/Santiago", "America/Havana", "Africa/Cairo",
]

type SecondOfTwoDays = Int where 0 <= it < 172_800

test "the time that's given is the first minute at which a round is allowed" (
  second: SecondOfTwoDays,
  is_autumn: Bool,
) {
  season = time.parse(if is_autumn { "2027-07-01T00:00:00Z" } else { "2027-01-01T00:00:00Z" })
    else panic("that's a time")
  for name in odd_zones {
    zone = tzdata.load(name) else panic("that's a zone")
    started = (zone.next_change(season) else season) - 1s * second
    var db = State { show: rows.Show { zone: name } }

    // An earlier release allowed rounds that were minutes apart.
    for i, moment in [started - 15m, started] { db.rounds.put(i + 1, round_at(moment)) }

    var first = started.round_down(1m)
    while first - started < 8h or zone.to_local(first).date <= zone.to_local(started).date {
      first += 1m
    }

    refusal = not_until("{zone.format("%H:%M on %-d %B %Y", first)}, {name}")

    // The first of these is after the server's clock has been set back.
    for early in [started - 48h, started, first - 1m] { expect why_too_early(db, early) == refusal }
    expect why_too_early(db, first) is none
  }
}

// Eve's Gouda is on offer to Ann, and a round was started just before midnight.
fn show_being_drawn() -> State {
  var db = State {}, tx = saved_state.fake_tx("olga", Moment.epoch() + 24h - 5s, 1)
  add_buyer(edit db, "ann", grocer, [cheese], 1)
  add_pitch(edit db, "gouda", cheese, [grocer], 1)
  begin(edit db, tx, 1, "")
  db
}

test "a round that's saved after midnight belongs to the day that it was started" {
  before = show_being_drawn()
  var after = copy before, tx = saved_state.fake_tx("olga", Moment.epoch() + 24h + 10s, 1)
  save(edit after, tx, 1, draw.wishes_of(before, tx.members, 0).match_up())
  expect broken_rule(before, edit tx, db => { db = copy after }) is none
  expect after.deliveries.has(("ann", "gouda"))
  expect after.rounds.get(1)?.started == Moment.epoch() + 24h - 5s
}

test "a round whose start has lapsed is dated by the clock" {
  before = show_being_drawn()
  now = Moment.epoch() + each(23h, 48h)
  var after = copy before, tx = saved_state.fake_tx("olga", now, 1)
  save(edit after, tx, 1, draw.wishes_of(before, tx.members, 0).match_up())
  expect broken_rule(before, edit tx, db => { db = copy after }) is none
  expect after.rounds.get(1)?.started == now
}

// Only a jump of the server's clock could let such a change through.
test "a matching isn't saved if the show has changed since it was made" {
  var db = show_being_drawn(), tx = saved_state.fake_tx("olga", Moment.epoch() + 48h, 1)
  matched = draw.wishes_of(db, tx.members, 0).match_up()
  add_pitch(edit db, "gouda", cheese, [hotel], 1)
  expect save(edit db, tx, 1, matched) fails e
    and e.message == "The show changed while round 1 was drawn. Start it again."
}

test "two organizers who press at once start one round" with scenarios {
  play(() => {
    organizers = [open_show(), invited("olga", :staff).0]
    eve = new_exhibitor("eve", "Alpine Foods")
    cheeses: List<rows.Headline> = ["Gouda", "Brie", "Edam"]
    for headline in cheeses { _ = post(eve, headline, cheese, [grocer]) }
    ann = new_buyer("ann", grocer, [cheese], limit: 1)
    statuses =
      tasks.map(organizers, organizer => organizer.post_call(Server.rounds.start(1)).status())
    expect statuses.sorted() == [200, 400]
    expect ann.send(Server.inbox.mine()).pitches.size == 1
  })
}
