import test_tabs { css }
import server/scenarios { becomes_true, kill, start, wait }
import ./account { signed_in }
import ./cast {
  ReadyShow, bakery, cafe, change_settings, cheese, grocer, hotel, new_buyer, new_exhibitor,
  open_show, post, ready_show, wine,
}
import ./earlier_releases { play_show_from }
import ./main { play }
import ./rounds

const gouda = Details {
  headline: "Gouda",
  body: "Aged two years.",
  category: cheese,
  kinds: [grocer],
  reach: 5,
}

test "a pitch needs a real category, a ranking, and a reach that the show allows" with scenarios {
  play(() => {
    _ = open_show()
    eve = new_exhibitor("eve", "Alpine Dairy")
    expect eve.send(Server.pitches.post(Details { ..gouda, category: hotel })) fails e
      and e.message == "Choose a category from the list."
    expect eve.send(Server.pitches.post(Details { ..gouda, kinds: [wine] })) fails e
      and e.message == "Add at least one kind of buyer to your ranking."
    expect eve.send(Server.pitches.post(Details { ..gouda, reach: 51 })) fails e
      and e.message == "This show allows a reach of up to 50."
    expect new_buyer("ann", grocer, [cheese]).send(Server.pitches.post(gouda)) fails e
      and e.message == "That's only for exhibitors."
    expect eve.send(Server.pitches.mine()).is_empty()
  })
}

test "an exhibitor has three pitches, and deleting one frees its place" with scenarios {
  play(() => {
    _ = open_show()
    eve = new_exhibitor("eve", "Alpine Dairy")
    ids = [
      eve.send(Server.pitches.post(gouda)),
      post(eve, "Edam", cheese, [cafe]),
      post(eve, "Feta", cheese, [cafe]),
    ]
    expect eve.send(Server.pitches.post(gouda)) fails e
      and e.message == "Each exhibitor can post 3 pitches at this show."
    expect eve.send(Server.account.leave_side()) fails e
      and e.message == "You've posted a pitch, so you can't change sides."

    eve.send(Server.pitches.delete(ids[0], Seen.of(gouda)))
    _ = post(eve, "Brie", cheese, [cafe])
    expect eve.send(Server.pitches.mine()).map(pitch => "{pitch.details.headline}")
      == ["Edam", "Feta", "Brie"]
  })
}

test "a buyer doesn't get a pitch again because it was posted again" with scenarios {
  play(() => {
    organizer = open_show()
    (eve, ann) = (new_exhibitor("eve", "Alpine Dairy"), new_buyer("ann", grocer, [cheese, wine]))
    brie = Details { ..gouda, headline: "Brie" }
    (_, brie_id) = (eve.send(Server.pitches.post(gouda)), eve.send(Server.pitches.post(brie)))
    refusal = "You already have a pitch in those words. Edit that one, or say something new."
    expect eve.send(Server.pitches.update(brie_id, Edit.of(brie, gouda))) fails e
      and e.message == refusal
    cast.next_round(organizer, 1)

    for again in [gouda, Details { ..gouda, category: wine, body: "aged  two years. " }] {
      expect eve.send(Server.pitches.post(again)) fails e and e.message == refusal
    }

    cast.next_round(organizer, 2)
    expect cast.headlines(ann, 1) == ["Gouda", "Brie"] and cast.headlines(ann, 2).is_empty()

    // From another company, the same words are another pitch.
    _ = new_exhibitor("flo", "Rival").send(Server.pitches.post(gouda))
  })
}

test "a pitch can be respelled, or deleted and posted again, until it's delivered" with scenarios {
  play(() => {
    organizer = open_show()
    (eve, _) = (new_exhibitor("eve", "Alpine Dairy"), new_buyer("ann", grocer, [cheese, bakery]))
    (first, respelled) =
      (eve.send(Server.pitches.post(gouda)), Details { ..gouda, headline: "GOU DA" })
    expect eve.send(Server.pitches.update(first, Edit.of(gouda, respelled))) == respelled
    eve.send(Server.pitches.delete(first, Seen.of(respelled)))

    second = eve.send(Server.pitches.post(gouda))
    cast.next_round(organizer, 1)
    expect eve.send(Server.pitches.update(second, Edit.of(gouda, respelled))) fails e
      and e.message == "Buyers already have this pitch, so it can't be reworded. You can pause it."
  })
}

test "once a pitch is delivered, only its ranking and reach can change" with scenarios {
  play(() => {
    ReadyShow { organizer, eve, ann, gouda: id } = ready_show()
    seen = eve.send(Server.pitches.one(id)).details
    cast.next_round(organizer, 1)

    for edited in [Details { ..seen, headline: "Brie" }, Details { ..seen, category: wine }] {
      expect eve.send(Server.pitches.update(id, Edit.of(seen, edited))) fails e
        and e.message
          == "Buyers already have this pitch, so it can't be reworded. You can pause it."
    }

    expect eve.send(Server.pitches.delete(id, Seen.of(seen))) fails e
      and e.message == "Buyers already have this pitch, so it can't be deleted. You can pause it."
    expect ann.send(Server.account.leave_side()) fails e
      and e.message == "You've received a pitch, so you can't change sides."
    retargeted = Details { ..seen, kinds: [hotel], reach: 3 }
    expect eve.send(Server.pitches.update(id, Edit.of(seen, retargeted))) == retargeted
  })
}

const half_price = Details { ..gouda, body: "50% off today." }

test "spacing and invisible characters don't make a new pitch, even beside a retired one"
    with scenarios {
  play(() => {
    organizer = open_show()
    (eve, _) = (new_exhibitor("eve", "Alpine Dairy"), new_buyer("ann", grocer, [cheese]))
    brie = Details { ..gouda, headline: "Brie", category: wine }
    (id, brie_id) = (eve.send(Server.pitches.post(half_price)), eve.send(Server.pitches.post(brie)))
    cast.next_round(organizer, 1)
    respellings = [
      Details { ..half_price, body: "50 % off today." },
      Details { ..half_price, body: "50% off today ." },
      Details { ..half_price, body: "50% off today.\u{200b}" },
      Details { ..half_price, headline: "Gou\u{ad}da" },
      Details { ..half_price, headline: "Gouda 5", body: "0% off today." },
    ]
    for why in ["You already have a pitch in those words.", "Buyers already have those words,"] {
      for respelled in respellings {
        expect eve.send(Server.pitches.post(respelled)) fails e and e.message.starts_with(why)
        expect eve.send(Server.pitches.update(brie_id, Edit.of(brie, respelled))) fails e
          and e.message.starts_with(why)
      }

      eve.send(Server.pitches.retire(id))
    }

    _ = eve.send(Server.pitches.post(Details { ..half_price, body: "60% off today." }))
    _ = eve.send(Server.pitches.post(Details { ..half_price, body: "50% off today!" }))
    _ = new_exhibitor("flo", "Rival").send(Server.pitches.post(half_price))
  })
}

test "in any language, capitals and spacing don't make a new pitch, but an accent does"
    with scenarios {
  pairs: List<(Headline, Headline, Int)> = [
    ("新鲜奶酪", "新鲜 奶酪", 400), ("Işık", "IŞIK", 400), ("ipek", "İPEK", 400),
    ("Rose", "Rosé", 200),
  ]
  (first, second, status) = each(pairs)
  play(() => {
    _ = open_show()
    eve = new_exhibitor("eve", "Alpine Dairy")
    _ = eve.send(Server.pitches.post(Details { ..gouda, headline: first }))
    expect eve.post_call(Server.pitches.post(Details { ..gouda, headline: second })).status()
      == status
  })
}

test "two pitches that an earlier release saved in the same words work as before" with scenarios {
  play_show_from(:before_ignoring_spacing, () => {
    eve = signed_in("eve")
    both = eve.send(Server.pitches.mine())
    for pitch in both {
      moved = Details { ..pitch.details, category: wine }
      _ = eve.send(Server.pitches.update(pitch.id, Edit.of(pitch.details, moved)))
      _ = eve.send(Server.pitches.update(pitch.id, Edit.of(moved, pitch.details)))
    }

    cast.next_round(signed_in("admin"), 1)
    expect cast.headlines(signed_in("ann"), 1) == ["Gouda", "Gouda"]
    for pitch in both {
      eve.send(Server.pitches.set_paused(pitch.id, true))
      wider = Details { ..pitch.details, reach: 9 }
      _ = eve.send(Server.pitches.update(pitch.id, Edit.of(pitch.details, wider)))
    }

    expect eve.send(Server.pitches.mine()).map(it => (it.is_paused, Int(it.details.reach)))
      == [(true, 9), (true, 9)]
  })
}

test "nobody else can open, edit, pause or delete a pitch" with scenarios {
  play(() => {
    organizer = open_show()
    id = new_exhibitor("eve", "Alpine Dairy").send(Server.pitches.post(gouda))
    for other in [new_exhibitor("flo", "Rival"), organizer] {
      expect other.send(Server.pitches.one(id)) fails e and e.kind is :not_found
      expect other.send(Server.pitches.update(id, Edit.of(gouda, gouda))) fails e
        and e.kind is :not_found
      expect other.send(Server.pitches.set_paused(id, true)) fails e and e.kind is :not_found
      expect other.send(Server.pitches.delete(id, Seen.of(gouda))) fails e and e.kind is :not_found
    }
  })
}

test "a lower cap cuts a pitch's reach, and an edit leaves it paused" with scenarios {
  play(() => {
    organizer = open_show()
    eve = new_exhibitor("eve", "Alpine Dairy")
    id = eve.send(Server.pitches.post(gouda))
    change_settings(organizer, it => { it.max_reach = 2 })
    eve.send(Server.pitches.set_paused(id, true))

    capped = Details { ..gouda, reach: 2 }
    edited = Details { ..capped, kinds: [cafe, grocer] }
    _ = eve.send(Server.pitches.update(id, Edit.of(capped, edited)))
    saved = eve.send(Server.pitches.one(id))
    expect saved.details == edited and saved.is_paused
  })
}

test "a pitch that's only paused under a lower cap gets its reach back" with scenarios {
  play(() => {
    ReadyShow { organizer, eve, gouda: id, .. } = ready_show()
    change_settings(organizer, it => { it.max_reach = 5 })
    expect eve.send(Server.pitches.one(id)).details.reach == 5
    for is_paused in [true, false] { eve.send(Server.pitches.set_paused(id, is_paused)) }
    change_settings(organizer, it => { it.max_reach = 50 })
    expect eve.send(Server.pitches.one(id)).details.reach == 50
  })
}

test "a pitch is posted once, even if it's sent again after a restart" with scenarios {
  play(() => {
    _ = open_show()
    eve = new_exhibitor("eve", "Alpine Dairy")
    same_call = eve.with_header("idempotency-key", "k1")
    id = same_call.send(Server.pitches.post(gouda))
    kill()
    start([])
    expect same_call.send(Server.pitches.post(gouda)) == id
    expect eve.send(Server.pitches.mine()).size == 1
  })
}

// ## Through the page

test "an exhibitor writes a pitch, and sees it as buyers will" with scenarios, test_tabs {
  play(() => {
    _ = open_show()
    eve = new_exhibitor("eve", "Alpine Dairy", booth: "B12")
    tab = eve.open_tab("/")
    tab.click("New pitch")
    expect tab.value("Reach") == "50"
    tab.type("Headline", "Gouda")
    tab.type("Pitch", "Aged two years.")
    tab.type("Category", "Cheese")
    expect tab.texts(css(".pitch :is(.badge, h3, .body, b, .booth)"))
      == ["Cheese", "Gouda", "Aged two years.", "Alpine Dairy", "Booth B12"]

    for kind in ["Hotel", "Grocer"] { tab.click("Rank {kind}") }
    tab.type("Reach", "60")
    tab.click("Post pitch")
    expect tab.is_visible("This show allows a reach of up to 50.")
    tab.type("Reach", "7")
    tab.click("Post pitch")
    expect tab.texts(css(".wanted")) == ["Up to 7 buyers a round: Hotel › Grocer"]
    expect tab.is_visible("You've posted 1 of the 3 that The trade show allows.")
  })
}

test "an exhibitor edits a pitch, pauses it and deletes it" with scenarios, test_tabs {
  play(() => {
    _ = open_show()
    eve = new_exhibitor("eve", "Alpine Dairy")
    _ = eve.send(Server.pitches.post(gouda))
    tab = eve.open_tab("/pitches")
    tab.click("Edit Gouda")
    tab.type("Headline", "Old Gouda")
    tab.click("Save pitch")
    expect tab.texts(css(".status")) == ["In the next round"]
    tab.click("Pause Old Gouda")
    expect tab.texts(css(".status")) == ["Paused"]
    tab.click("Delete Old Gouda")
    tab.click("Delete it")
    expect tab.count(css(".pitch")) == 0
  })
}

test "a round that comes while a pitch is being reworded locks its wording"
    with scenarios, test_tabs {
  play(() => {
    ReadyShow { organizer, eve, gouda: id, .. } = ready_show()
    tab = eve.open_tab("/pitches/{id}")
    tab.type("Headline", "Brie")
    organizer.send(Server.rounds.start(1))
    expect becomes_true(10s, () => not tab.is_visible("Headline"))

    wait(2s)  // The page ignores typing for a moment after the field with the focus has gone.
    tab.type("Reach", "3")
    tab.click("Save pitch")
    expect tab.texts(css(".pitch :is(h3, .wanted)")) == ["Gouda", "Up to 3 buyers a round: Grocer"]
    expect not tab.is_visible("Delete Gouda")
  })
}

test "a pitch whose only kind is removed asks for a new ranking" with scenarios, test_tabs {
  play(() => {
    organizer = open_show()
    eve = new_exhibitor("eve", "Alpine Dairy")
    _ = eve.send(Server.pitches.post(gouda))
    organizer.send(Server.labels.remove(grocer, Seen.of("Grocer")))
    expect eve.open_tab("/pitches").texts(css(".status")) == ["Needs a ranking"]
    expect organizer.send(Server.labels.remove(cheese, Seen.of("Cheese"))) fails e
      and e.message == "Cheese is in use, so it can only be renamed."
  })
}

test "a ranking isn't kept once its pitch or its buyer has gone" with scenarios {
  play(() => {
    _ = open_show()
    (eve, ann) = (new_exhibitor("eve", "Alpine Foods"), new_buyer("ann", grocer, [cheese]))
    id = post(eve, "Gouda", cheese, [grocer])
    tables = ["pitch_rankings", "buyer_rankings"]
    expect tables.map(name => scenarios.stored_rows(name).size) == [1, 1]
    eve.send(Server.pitches.delete(id, Seen.of(eve.send(Server.pitches.one(id)).details)))
    ann.send(Server.account.leave_side())
    expect tables.map(name => scenarios.stored_rows(name).size) == [0, 0]
  })
}
