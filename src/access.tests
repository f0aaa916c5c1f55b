import server/access_test { Customer }
import server/scenarios { TestClient, anonymous, checkpoint }
import server/two_worlds
import ./account { joined, mailed_code, signed_in }
import ./labels
import ./leads
import ./reset
import ./buyers { Preferences }
import ./cast {
  bakery, change_settings, cheese, grocer, hotel, new_buyer, new_exhibitor, open_show, post, ranked,
  wine,
}
import ./exhibitors
import ./inbox
import ./main { play }
import ./people { invited }
import ./pitches { Details }
import ./rows { Company, Headline, Note }
import ./rounds

// This fails if a user can see or change what's another's, or use what's only for organizers. It
// finds each export by itself. What the app is meant to share is listed here.
test "each route keeps users apart" with scenarios {
  set_time_limit(5m)
  access_test.run(play_after_a_round, set_up_users, [
    :shared("/_calls/account/join"),
    :shared("/_calls/reset/*"),
    :shared("/_calls/labels/all"),
    :shared("/_calls/show/name"),
    :shared("/_calls/show/settings"),

    // A category's id is everyone's to use.
    :shared_input("/_calls/buyers/join", "categories"),
    :shared_input("/_calls/pitches/post", "category"),
  ])
}

// A round belongs to the whole show, so it's run once, before either customer's set-up. A customer
// is a buyer and an exhibitor with a category of their own, so nothing should pass to the other.
fn play_after_a_round(scene: fn()) {
  play(() => {
    organizer = open_show()
    change_settings(organizer, it => { it.max_pitches = 10 })

    for (name, category) in [(access_test.names[0], cheese), (access_test.names[1], wine)] {
      _ = new_buyer(name, grocer, [category])
      exhibitor =
        new_exhibitor("seller-{name}", Company.of("{name} Foods") else panic("it's short"))
      _ = post(exhibitor, Headline.of("{name}'s best") else panic("it's short"), category, [grocer])
    }

    organizer.send(Server.rounds.start(1))
    scene()
  })
}

// List what a lower role may use after `except`, so that a route that's added later is refused too.
const only_for_admins = """
  /_calls/people/* except /_calls/people/list /_calls/people/invite /_calls/people/withdraw
  /_calls/people/set_disabled
  """

const not_for_visitors = """
  /leads.csv /_calls/* except /_calls/show/name /_calls/account/join /_calls/account/sign_in
  /_calls/reset/* /_calls/session /_calls/sign_out
  """

// This is called for each of two customers, on one server. If the test can't make an export work,
// it prints a line to add here.
fn set_up_users(name: Str) -> Customer {
  (signed_out, admin) = (joined("old-{name}"), signed_in("admin"))
  expect signed_out.post("/_calls/sign_out", "").status() == 204
  ((clerk, _), (leaver, leaver_id)) = (invited("clerk-{name}", :staff), invited("left-{name}"))
  (dismissed, dismissed_id) = invited("gone-{name}", :staff)
  admin.send(Server.people.set_disabled(dismissed_id, true))
  leaver.send(Server.exhibitors.join(exhibitors.Booth { company: "Gone Ltd", number: "Z9" }))
  _ = post(leaver, Headline.of("{name}'s last") else panic("it's short"), bakery, [hotel])
  Customer {
    people: matched_pair(name) + [ditherer(name)],
    staff: [copy admin, copy clerk],
    staff_only: [
      "/_calls/desk/*",
      "/_calls/labels/add",
      "/_calls/labels/remove",
      "/_calls/labels/rename",
      "/_calls/labels/start",
      "/_calls/people/*",
      "/_calls/rounds/*",
      "/_calls/show/update",
      "/_calls/show/zones",
    ],
    refused: [
      (signed_out, "/_calls/account/my_name"),
      (clerk, only_for_admins),
      (anonymous(), not_for_visitors),
      (dismissed, not_for_visitors),
    ],
    leavers: [(leaver, admin.new_call(Server.people.set_disabled(leaver_id, true)))],
  }
}

fn matched_pair(name: Str) -> List<TestClient> {
  (buyer, exhibitor) = (signed_in(name), signed_in("seller-{name}"))
  pitch = copy exhibitor.send(Server.pitches.mine())[0]
  buyer.send(Server.inbox.set_mark(pitch.id, :interested))
  _ = buyer.send(
    Server.inbox.set_note(
      pitch.id,
      calls.Edit.of("", Note.of("from {name}") else panic("it's short")),
    )
  )

  details = Details { ..pitch.details, body: "It's new.", kinds: [grocer, hotel] }
  exhibitor.send(
    Server.pitches.delete(exhibitor.send(Server.pitches.post(details)), calls.Seen.of(details))
  )
  _ = exhibitor.send(Server.pitches.post(details))
  [buyer, exhibitor]
}

// Someone who has tried both sides, and is on neither.
fn ditherer(name: Str) -> TestClient {
  person = new_exhibitor("new-{name}", Company.of("{name} Imports") else panic("it's short"))
  person.send(Server.account.leave_side())
  company = Company.of("{name} Stores") else panic("it's short")
  person.send(Server.buyers.join(Preferences {
    company,
    kind: hotel,
    categories: ranked([bakery, wine]),
  }))

  person.send(Server.account.leave_side())
  person
}

// two_worlds can't make up these writes, since they need a mailed code or inputs that agree. So
// each outsider sends them in the scene, and the replies are compared like any other.
fn try_hard_writes(organizer: TestClient, outsiders: [TestClient]) {
  for i, outsider in outsiders {
    (name, since) = ("spare{i}", checkpoint())
    _ = organizer.post_call(Server.people.invite("Spare", "{name}@example.com", :member))
    choosing = Server.reset.set_password(mailed_code(name, since), "a-password")
    expect outsider.post_call(choosing).status() == 200

    // Whoever has ranked a label, renaming or removing it has to go the same way.
    _ = outsider.post_call(Server.labels.rename(wine, calls.Edit.of("Wine", "Wines")))
    _ = outsider.post_call(Server.labels.remove(wine, calls.Seen.of("Wines")))
    _ = outsider.post_call(Server.labels.remove(hotel, calls.Seen.of("Hotel")))
  }
}

// The tests below play a scene twice, changing only a secret, and fail if any route then sends an
// outsider something different.
test "only staff can tell what a member's email address is" with scenarios {
  set_time_limit(5m)
  two_worlds.run(play, worlds => {
    (admin, (bo, _)) = (open_show(), invited("bo"))
    _ = worlds.secretly_either(
      owner: admin,
      outsiders: [bo, anonymous()],
      () => admin.post_call(Server.people.invite("Ann", "ann@example.com", :member)),
      () => admin.post_call(Server.people.invite("Ann", "amy@example.com", :member)),
    )
    wanted = Preferences { company: "Bo's", kind: grocer, categories: ranked([cheese]) }
    for outsider in [bo, anonymous()] {
      _ = outsider.post_call(Server.buyers.join(wanted))
      _ = outsider.post_call(Server.buyers.update(calls.Edit.of(wanted, Preferences {
        ..wanted,
        kind: hotel,
      })))

      _ = outsider.post_call(Server.rounds.start(1))
      _ = outsider.post_call(Server.labels.rename(wine, calls.Edit.of("Wine", "Wines")))
    }
  })
}

data Cast {
  organizer: TestClient,
  ann: TestClient,
  bo: TestClient,
  eve: TestClient,
  flo: TestClient,
  gouda: Text,
}

// Ann and Bo have each been sent Eve's Gouda and Flo's Feta. Bo is interested in the Gouda.
fn after_a_round() -> Cast {
  organizer = open_show()
  (eve, flo) = (new_exhibitor("eve", "Alpine Foods"), new_exhibitor("flo", "Aegean"))
  (gouda, _) = (post(eve, "Gouda", cheese, [grocer]), post(flo, "Feta", cheese, [grocer]))
  (ann, bo) = (new_buyer("ann", grocer, [cheese]), new_buyer("bo", grocer, [cheese]))
  organizer.send(Server.rounds.start(1))
  bo.send(Server.inbox.set_mark(gouda, :interested))
  Cast { organizer, ann, bo, eve, flo, gouda }
}

test "nobody can tell how a buyer ranks the categories" with scenarios {
  set_time_limit(5m)
  two_worlds.run(play, worlds => {
    Cast { organizer, ann, bo, eve, gouda, .. } = after_a_round()
    ann.send(Server.inbox.set_mark(gouda, :interested))
    saved = ann.send(Server.buyers.preferences())
    _ = worlds.secretly_either(
      owner: ann,
      outsiders: [organizer, bo, eve, anonymous()],
      () => ann.post_call(Server.buyers.update(calls.Edit.of(saved, Preferences {
        ..saved,
        categories: ranked([cheese, wine]),
      }))),
      () => ann.post_call(Server.buyers.update(calls.Edit.of(saved, Preferences {
        ..saved,
        categories: ranked([bakery]),
      }))),
    )
    try_hard_writes(organizer, [organizer, bo, eve, anonymous()])
  })
}

test "nobody can tell what a buyer's shares are" with scenarios {
  set_time_limit(5m)
  two_worlds.run(play, worlds => {
    (organizer, (clerk, _)) = (open_show(), invited("clerk", :staff))
    makers = cast.post_plenty()
    (ann, bo) = (new_buyer("ann", grocer, [cheese, wine, bakery]), new_buyer("bo", hotel, [cheese]))
    organizer.send(Server.rounds.start(1))
    for pitch in ann.send(Server.inbox.mine()).pitches {
      ann.send(Server.inbox.set_mark(pitch.id, :interested))
    }

    saved = ann.send(Server.buyers.preferences())
    eve = makers.first_where(maker => not maker.send(Server.leads.mine()).is_empty())
      else panic("she has ten pitches")
    outsiders = [organizer, clerk, bo, eve, anonymous()]
    _ = worlds.secretly(
      owner: ann,
      outsiders: outsiders,
      () => ann.post_call(Server.buyers.update(calls.Edit.of(saved, Preferences {
        ..saved,
        categories: cast.shared([(cheese, 7), (wine, 2), (bakery, 2)]),
      }))),
    )
    try_hard_writes(organizer, outsiders)
  })
}

test "nobody can tell how a pitch ranks the kinds of buyer" with scenarios {
  set_time_limit(5m)
  two_worlds.run(play, worlds => {
    Cast { organizer, bo, eve, flo, gouda, .. } = after_a_round()
    saved = eve.send(Server.pitches.one(gouda)).details
    _ = worlds.secretly_either(
      owner: eve,
      outsiders: [organizer, bo, flo, anonymous()],
      () => eve.post_call(Server.pitches.update(gouda, calls.Edit.of(saved, Details {
        ..saved,
        kinds: [grocer, hotel],
      }))),
      () => eve.post_call(Server.pitches.update(gouda, calls.Edit.of(saved, Details {
        ..saved,
        kinds: [cast.cafe],
      }))),
    )
    try_hard_writes(organizer, [organizer, bo, flo, anonymous()])
  })
}

test "nobody can tell a pass from no answer" with scenarios {
  set_time_limit(5m)
  two_worlds.run(play, worlds => {
    Cast { organizer, ann, bo, eve, gouda, .. } = after_a_round()
    _ = worlds.secretly(
      owner: ann,
      outsiders: [organizer, bo, eve],
      () => ann.post_call(Server.inbox.set_mark(gouda, :passed)),
    )
    try_hard_writes(organizer, [organizer, bo, eve])
  })
}

test "only its exhibitor can read a buyer's note" with scenarios {
  set_time_limit(5m)
  two_worlds.run(play, worlds => {
    Cast { organizer, ann, bo, flo, gouda, .. } = after_a_round()
    _ = worlds.secretly(
      owner: bo,
      outsiders: [organizer, ann, flo],
      () => bo.post_call(Server.inbox.set_note(gouda, calls.Edit.of("", "We'll take a ton."))),
    )
    try_hard_writes(organizer, [organizer, ann, flo])
  })
}

test "an exhibitor can't tell who a buyer is, unless they're interested now" with scenarios {
  set_time_limit(5m)
  two_worlds.run(play, worlds => {
    // Ann has changed her mind about Eve's Gouda, and hasn't answered Flo's Feta.
    Cast { organizer, ann, bo, eve, flo, gouda } = after_a_round()
    outsiders = [eve, flo, bo, new_exhibitor("gus", "Latecomers")]
    for mark in [rows.Mark.interested, :passed] { ann.send(Server.inbox.set_mark(gouda, mark)) }
    saved = ann.send(Server.buyers.preferences())
    _ = worlds.secretly(
      owner: ann,
      outsiders: outsiders,
      () => ann.post_call(Server.buyers.update(calls.Edit.of(saved, Preferences {
        ..saved,
        company: "Big Chain",
      }))),
    )
    try_hard_writes(organizer, outsiders)

    // Only Gus is free to leave.
    for outsider in outsiders { _ = outsider.post_call(Server.account.leave_side()) }
  })
}

test "only its exhibitor can tell which buyer is interested in a pitch" with scenarios {
  set_time_limit(5m)
  two_worlds.run(play, worlds => {
    Cast { organizer, ann, bo, eve, flo, .. } = after_a_round()
    feta = copy flo.send(Server.pitches.mine())[0].id
    _ = worlds.secretly_either(
      owner: flo,
      outsiders: [organizer, eve],
      () => ann.post_call(Server.inbox.set_mark(feta, :interested)),
      () => bo.post_call(Server.inbox.set_mark(feta, :interested)),
    )
    try_hard_writes(organizer, [organizer, eve])
  })
}
