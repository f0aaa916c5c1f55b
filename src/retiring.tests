// How an exhibitor retires a pitch, and posts another.
import calls { Edit, Seen }
import tasks
import test_tabs { BrowserTab, css }
import server/scenarios { TestClient, wait }
import ./account { signed_in }
import ./cast {
  change_settings, cheese, grocer, headlines, new_buyer, new_exhibitor, next_round, open_show, post,
}
import ./earlier_releases { play_show_from }
import ./inbox
import ./leads
import ./main { play }
import ./people { invited }
import ./pitches { Details }
import ./rounds
import ./rows { Headline }
import ./labels

data Cast {
  organizer: TestClient,
  eve: TestClient,
  ann: TestClient,
  bo: TestClient,
  gouda: Text,
  brie: Text,
  feta: Text,
}

// Round 1 has given Ann all three of Eve's pitches. Bo is just like Ann, but joined after it.
fn after_first_round() -> Cast {
  (organizer, eve) = (open_show(), new_exhibitor("eve", "Alpine Dairy"))
  gouda = post(eve, "Gouda", cheese, [grocer])
  brie = post(eve, "Brie", cheese, [grocer])
  feta = post(eve, "Feta", cheese, [grocer])
  ann = new_buyer("ann", grocer, [cheese])
  organizer.send(Server.rounds.start(1))
  Cast { organizer, eve, ann, bo: new_buyer("bo", grocer, [cheese]), gouda, brie, feta }
}

fn retired_by(exhibitor: TestClient) -> List<Text> {
  mine = exhibitor.send(Server.pitches.mine())
  mine.filter(pitch => pitch.is_retired).map(pitch => "{pitch.details.headline}")
}

const no_third =
  "You've already retired 2 pitches, which is all that a show allows. You can pause this one."

test "an exhibitor retires two pitches, paused or not, and no round delivers them" with scenarios {
  play(() => {
    Cast { organizer, eve, ann, bo, gouda, brie, feta } = after_first_round()
    eve.send(Server.pitches.set_paused(brie, true))
    for id in [brie, feta, feta] { eve.send(Server.pitches.retire(id)) }
    expect eve.send(Server.pitches.retire(gouda)) fails e and e.message == no_third
    expect retired_by(eve) == ["Brie", "Feta"]

    flo = new_exhibitor("flo", "Rival")
    rye = post(flo, "Rye", cast.bakery, [grocer])
    _ = new_buyer("cy", grocer, [cast.bakery])
    next_round(organizer, 2)
    expect headlines(bo, 2) == ["Gouda"] and headlines(ann, 2).is_empty()

    // Each exhibitor has their own two.
    flo.send(Server.pitches.retire(rye))
    expect retired_by(flo) == ["Rye"]
  })
}

test "three requests at once retire two pitches" with scenarios {
  play(() => {
    Cast { eve, gouda, brie, feta, .. } = after_first_round()
    statuses =
      tasks.map([gouda, brie, feta], id => eve.post_call(Server.pitches.retire(id)).status())
    expect statuses.sorted() == [200, 200, 400] and retired_by(eve).size == 2
  })
}

test "nobody else can retire a pitch" with scenarios {
  play(() => {
    Cast { organizer, eve, ann, gouda, .. } = after_first_round()
    for other in [new_exhibitor("flo", "Rival"), ann, invited("clerk", :staff).0, organizer] {
      expect other.send(Server.pitches.retire(gouda)) fails e and e.kind is :not_found
    }

    expect retired_by(eve).is_empty()
  })
}

test "a retired pitch can't be edited, paused, resumed or deleted" with scenarios {
  was_paused = each(false, true)
  play(() => {
    Cast { eve, gouda, .. } = after_first_round()
    eve.send(Server.pitches.set_paused(gouda, was_paused))
    eve.send(Server.pitches.retire(gouda))
    saved = eve.send(Server.pitches.one(gouda))
    change = Edit.of(saved.details, Details { ..saved.details, reach: 3 })
    expect eve.send(Server.pitches.update(gouda, change)) fails e
      and e.message == "This pitch is retired, so it can't be edited."
    expect eve.send(Server.pitches.set_paused(gouda, true)) fails e
      and e.message == "This pitch is retired, so it can't be paused."
    expect eve.send(Server.pitches.set_paused(gouda, false)) fails e
      and e.message == "This pitch is retired, so it can't be resumed."
    expect eve.send(Server.pitches.delete(gouda, Seen.of(saved.details))) fails e
      and e.message == "This pitch is retired, so it can't be deleted."
    expect eve.send(Server.pitches.one(gouda)) == saved
  })
}

test "the desk leaves a retired pitch out of the next round, and labels it"
    with scenarios, test_tabs {
  play(() => {
    Cast { organizer, eve, gouda, .. } = after_first_round()
    eve.send(Server.pitches.retire(gouda))
    tab = organizer.open_tab("/rounds")
    expect tab.texts(css(".supply > *"))
      == ["2 buyers", "with room for 20", "2 pitches", "with a reach of 100"]
    tab.click("Catalog")
    expect tab.texts(css(".two-lines:has(.body) b")) == ["Gouda", "Brie", "Feta"]
    expect tab.texts(css("td .status")) == ["Retired", "Live", "Live"]

    organizer.send(Server.people.set_disabled(people.id_of(organizer, "eve"), true))
    wait(5s)
    expect tab.texts(css("td .status")) == ["Retired", "Exhibitor disabled", "Exhibitor disabled"]
  })
}

test "a buyer keeps a retired pitch, and their mark and note are still a lead"
    with scenarios, test_tabs {
  play(() => {
    Cast { eve, ann, gouda, .. } = after_first_round()
    ann.send(Server.inbox.set_mark(gouda, :interested))
    _ = ann.send(Server.inbox.set_note(gouda, Edit.of("", "40 wheels")))
    (received, found) = (ann.send(Server.inbox.mine()), eve.send(Server.leads.mine()))
    (shortlist, download) = (ann.open_tab("/shortlist").screen(), eve.get("/leads.csv").body)
    expect shortlist.contains("Gouda") and download.contains("40 wheels")

    eve.send(Server.pitches.retire(gouda))
    expect ann.send(Server.inbox.mine()) == received and eve.send(Server.leads.mine()) == found
    expect ann.open_tab("/shortlist").screen() == shortlist
    expect eve.get("/leads.csv").body == download

    ann.send(Server.inbox.set_mark(gouda, :passed))
    expect eve.send(Server.leads.mine()).is_empty()
    ann.send(Server.inbox.set_mark(gouda, :interested))
    expect eve.send(Server.leads.mine()).map(lead => "{lead.pitch} {lead.note}")
      == ["Gouda 40 wheels"]
    _ = ann.send(Server.inbox.set_note(gouda, Edit.of("40 wheels", "Any left?")))
    expect eve.send(Server.leads.mine()).map(lead => copy lead.note) == ["Any left?"]
  })
}

// ## Posting another

fn details_of(headline: Headline) -> Details {
  Details { headline, body: "Come and try it.", category: cheese, kinds: [grocer], reach: 50 }
}

const no_room = "Each exhibitor can post 3 pitches at this show."

test "retiring a pitch makes room for one more" with scenarios {
  play(() => {
    Cast { organizer, eve, ann, bo, gouda, .. } = after_first_round()
    expect post(eve, "Stilton", cheese, [grocer]) fails e and e.message == no_room
    eve.send(Server.pitches.retire(gouda))
    _ = post(eve, "Stilton", cheese, [grocer])
    expect post(eve, "Edam", cheese, [grocer]) fails e and e.message == no_room
    next_round(organizer, 2)
    expect headlines(ann, 2) == ["Stilton"] and headlines(bo, 2) == ["Brie", "Feta", "Stilton"]
  })
}

test "two posts at once can't both take the place of a retired pitch" with scenarios {
  play(() => {
    Cast { eve, gouda, .. } = after_first_round()
    eve.send(Server.pitches.retire(gouda))
    both = [details_of("Stilton"), details_of("Edam")]
    statuses = tasks.map(both, details => eve.post_call(Server.pitches.post(details)).status())
    expect statuses.sorted() == [200, 400] and eve.send(Server.pitches.mine()).size == 4
  })
}

test "a pitch that nobody has received can be deleted, but not retired" with scenarios {
  play(() => {
    Cast { eve, gouda, .. } = after_first_round()
    eve.send(Server.pitches.retire(gouda))
    stilton = post(eve, "Stilton", cheese, [grocer])
    expect eve.send(Server.pitches.retire(stilton)) fails e
      and e.message == "No buyer has this pitch yet, so it can't be retired. You can delete it."
    eve.send(Server.pitches.delete(stilton, Seen.of(details_of("Stilton"))))
    expect retired_by(eve) == ["Gouda"] and eve.send(Server.pitches.mine()).size == 3
  })
}

test "under a lowered allowance, it may take two retirements to make room" with scenarios {
  play(() => {
    Cast { organizer, eve, gouda, brie, .. } = after_first_round()
    change_settings(organizer, it => { it.max_pitches = 2 })
    eve.send(Server.pitches.retire(gouda))
    expect post(eve, "Stilton", cheese, [grocer]) fails e
      and e.message == "Each exhibitor can post 2 pitches at this show."
    eve.send(Server.pitches.retire(brie))
    _ = post(eve, "Stilton", cheese, [grocer])
  })
}

const same_words =
  "Buyers already have those words, in a pitch that you retired. Change the headline or the text."

test "a retired pitch's words don't come to a buyer again, by a post or an edit" with scenarios {
  play(() => {
    Cast { organizer, eve, ann, gouda, .. } = after_first_round()
    eve.send(Server.pitches.retire(gouda))
    respellings = [details_of("Gouda"), Details { ..details_of(" GOUDA"), category: cast.wine }]
    for respelled in respellings {
      expect eve.send(Server.pitches.post(respelled)) fails e and e.message == same_words
    }

    stilton = post(eve, "Stilton", cheese, [grocer])
    for respelled in respellings {
      expect eve.send(
        Server.pitches.update(stilton, Edit.of(details_of("Stilton"), respelled))
      ) fails e and e.message == same_words
    }

    // Its headline can be used again, with another text.
    restocked = Details { ..details_of("Gouda"), body: "It's back." }
    _ = eve.send(Server.pitches.update(stilton, Edit.of(details_of("Stilton"), restocked)))
    next_round(organizer, 2)
    expect ann.send(Server.inbox.mine()).pitches.filter(it => it.round == 2).map(it => copy it.body)
      == ["It's back."]
  })
}

// ## The Pitches screen

fn cards_on(tab: BrowserTab) -> List<Text> {
  statuses = tab.texts(css(".pitch .status"))
  List.filled_by(statuses.size, i => "{tab.texts(css(".pitch h3"))[i]}: {statuses[i]}")
}

fn retire_on(tab: BrowserTab, headline: Str) {
  tab.click("Retire {headline}")
  tab.click("Retire it")
}

test "an exhibitor is asked first, and then sees the retired pitch last" with scenarios, test_tabs {
  play(() => {
    Cast { eve, ann, gouda, .. } = after_first_round()
    ann.send(Server.inbox.set_mark(gouda, :interested))
    tab = eve.open_tab("/pitches")
    tab.click("Retire Gouda")
    expect tab.has_text(css("dialog"), "This is for good.")
    tab.click("Cancel")
    expect retired_by(eve).is_empty() and not tab.is_visible("New pitch")
    expect tab.is_visible("You've posted 3 of the 3 that The trade show allows.")

    retire_on(tab, "Gouda")
    expect tab.is_visible("You've posted 2 of the 3 that The trade show allows.")
    expect tab.is_visible("New pitch")
    expect cards_on(tab) == ["Brie: In the next round", "Feta: In the next round", "Gouda: Retired"]
    expect tab.texts(css(".results"))[2] == "Reached 1 buyer · 1 interested"
    for verb in ["Edit", "Pause", "Resume", "Retire", "Delete"] {
      expect not tab.is_visible("{verb} Gouda")
    }

    _ = post(eve, "Stilton", cheese, [grocer])
    wait(5s)
    expect tab.texts(css(".pitch h3")) == ["Brie", "Feta", "Stilton", "Gouda"]
    expect tab.is_visible("Delete Stilton") and not tab.is_visible("Retire Stilton")
    tab.click("Leads")
    expect tab.texts(css(".stats dd")) == ["3", "1", "33%"]
  })
}

test "an old screen retires a pitch again to no effect, and a third is refused with the reason"
    with scenarios, test_tabs {
  play(() => {
    Cast { eve, .. } = after_first_round()
    earlier = eve.open_tab("/pitches", browser: "phone")
    earlier.set_network(:offline)
    tab = eve.open_tab("/pitches")
    tab.click("Pause Brie")
    for headline in ["Brie", "Feta"] { retire_on(tab, headline) }
    saved = eve.send(Server.pitches.mine())

    retire_on(earlier, "Feta")
    earlier.set_network(:ok)
    wait(1m)
    expect eve.send(Server.pitches.mine()) == saved and not earlier.screen().contains(no_third)
    expect cards_on(earlier) == ["Gouda: In the next round", "Brie: Retired", "Feta: Retired"]

    retire_on(tab, "Gouda")
    expect tab.screen().contains(no_third) and eve.send(Server.pitches.mine()) == saved
  })
}

test "a pitch's form goes if it's retired meanwhile" with scenarios, test_tabs {
  play(() => {
    Cast { eve, gouda, .. } = after_first_round()
    tab = eve.open_tab("/pitches/{gouda}")
    tab.type("Reach", "3")
    eve.send(Server.pitches.retire(gouda))
    wait(5s)
    expect tab.is_visible("This pitch is retired, so it can't be edited.")
    expect not tab.is_visible("Save pitch")
    tab.click("Back to your pitches")
    expect tab.address() == "/pitches"
  })
}

// ## Posting a copy

fn form_on(tab: BrowserTab) -> List<Text> {
  ["Headline", "Pitch", "Category", "Reach"].map(field => tab.value(field))
    + tab.texts(css(".ranked b"))
}

test "a copy of a retired pitch is a new pitch, once it says something new"
    with scenarios, test_tabs {
  play(() => {
    Cast { organizer, eve, ann, bo, .. } = after_first_round()
    tab = eve.open_tab("/pitches")
    retire_on(tab, "Gouda")
    expect not tab.is_visible("Post a copy of Brie")
    tab.click("Post a copy of Gouda")
    expect form_on(tab) == ["Gouda", "Come and try it.", "{cheese}", "50", "Grocer"]
    tab.click("Post pitch")
    expect tab.is_visible(same_words)

    tab.type("Headline", "Smoked Cheddar")
    tab.type("Pitch", "New today.")
    tab.click("Post pitch")
    expect tab.texts(css(".pitch h3")) == ["Brie", "Feta", "Smoked Cheddar", "Gouda"]
    expect tab.texts(css(".results"))[2..]
      == ["Not delivered yet", "Reached 1 buyer · 0 interested"]
    expect not tab.screen().contains("Post a copy")
    next_round(organizer, 2)
    expect headlines(ann, 2) == ["Smoked Cheddar"]
    expect headlines(bo, 2) == ["Brie", "Feta", "Smoked Cheddar"]
  })
}

test "a copy has its own pitch's fields, and leaves nothing in another form"
    with scenarios, test_tabs {
  play(() => {
    (organizer, eve) = (open_show(), new_exhibitor("eve", "Alpine Dairy"))
    rioja = post(eve, "Rioja", cast.wine, [cast.cafe, grocer, cast.hotel], reach: 7)
    gouda = post(eve, "Gouda", cheese, [cast.hotel, grocer], reach: 30)
    _ = new_buyer("ann", grocer, [cheese, cast.wine])
    organizer.send(Server.rounds.start(1))
    for id in [rioja, gouda] { eve.send(Server.pitches.retire(id)) }

    // A copy can only have the kinds and the reach that the show has now.
    change_settings(organizer, it => { it.max_reach = 20 })
    organizer.send(Server.labels.remove(cast.hotel, Seen.of("Hotel")))

    tab = eve.open_tab("/pitches")
    tab.click("Post a copy of Gouda")
    expect form_on(tab) == ["Gouda", "Come and try it.", "{cheese}", "20", "Grocer"]
    tab.click("Cancel")
    tab.click("Post a copy of Rioja")
    expect form_on(tab) == ["Rioja", "Come and try it.", "{cast.wine}", "7", "Café", "Grocer"]
    tab.type("Headline", "Cava")
    tab.click("Post pitch")
    expect tab.texts(css(".pitch :is(.badge, h3, .wanted)"))[..3]
      == ["Wine", "Cava", "Up to 7 buyers a round: Café › Grocer"]
    tab.click("New pitch")
    expect form_on(tab) == ["", "", "", "20"]

    rival = new_exhibitor("flo", "Rival").open_tab("/pitches/{rioja}/copy")
    expect rival.is_visible("You have no such pitch. It may have been deleted.")
  })
}

// ## An older show

test "a show from before retiring opens with nothing retired" with scenarios, test_tabs {
  play_show_from(:before_retiring, () => {
    eve = signed_in("eve")
    tab = eve.open_tab("/pitches")
    expect cards_on(tab) == ["Gouda: In the next round", "Brie: Paused", "Feta: In the next round"]
    expect post(eve, "Stilton", cheese, [grocer]) fails e and e.message == no_room
    retire_on(tab, "Gouda")
    expect cards_on(tab) == ["Brie: Paused", "Feta: In the next round", "Gouda: Retired"]
    tab.close()

    scenarios.kill()
    scenarios.start([])
    _ = post(eve, "Stilton", cheese, [grocer])
    next_round(signed_in("admin"), 2)
    expect retired_by(eve) == ["Gouda"] and headlines(signed_in("bo"), 2) == ["Feta", "Stilton"]
  })
}
