// How a buyer shares out their inbox.
import calls { Edit }
import test_tabs { BrowserTab, css }
import server/scenarios { TestClient }
import ./account { joined, signed_in }
import ./buyers { Preferences }
import ./cast {
  bakery, cheese, grocer, hotel, new_buyer, new_buyer_with, new_exhibitor, next_round, open_show,
  post, post_each, post_plenty, ranked, shared, wine,
}
import ./earlier_releases { play_show_from }
import ./inbox
import ./labels
import ./main { play }
import ./rows { InboxLimit, RankedCategory, Share }

fn saved_shares(buyer: TestClient) -> List<RankedCategory> {
  buyer.send(Server.buyers.preferences()).categories
}

// A page can't make a call with a share that's out of range, so this writes one out.
fn preferences_json(limit: Int, share: Str) -> Text {
  categories = "[\{\"id\":{cheese},\"share\":2}, \{\"id\":{wine},\"share\":{share}}]"
  "\{\"company\":\"Shop\",\"kind\":{grocer},\"inbox_limit\":{limit},\"categories\":{categories}}"
}

test "a save is refused whole unless each share is a whole number from 1 to 10" with scenarios {
  play(() => {
    (_, ann, bo) = (open_show(), joined("ann"), joined("bo"))
    first = preferences_json(10, "1")
    expect ann.post("/_calls/buyers/join", "\{\"wanted\":{first}}").status() == 200
    for share in ["0", "11", "-1", "2.5", "null", "10"] {
      wanted = preferences_json(2, share)
      change = "\{\"change\":\{\"was\":{first},\"now\":{wanted}}}"
      statuses = [
        ann.post("/_calls/buyers/update", change).status(),
        bo.post("/_calls/buyers/join", "\{\"wanted\":{wanted}}").status(),
      ]
      saved = ann.send(Server.buyers.preferences())
      if share == "10" {
        expect statuses == [200, 200] and saved.categories == shared([(cheese, 2), (wine, 10)])
      } else {
        expect statuses == [400, 400] and saved.inbox_limit == 10
        expect saved.categories == shared([(cheese, 2), (wine, 1)])
      }
    }
  })
}

test "a share moves with its category, goes with it, and starts again at 2"
    with scenarios, test_tabs {
  play(() => {
    organizer = open_show()
    ann = new_buyer_with("ann", grocer, shared([(cheese, 5), (wine, 4), (bakery, 3)]), 10)
    organizer.send(Server.labels.remove(wine, calls.Seen.of("Wine")))
    expect saved_shares(ann) == shared([(cheese, 5), (bakery, 3)])

    tab = ann.open_tab("/preferences")
    for step in ["Drop Cheese", "Rank Cheese", "Save preferences"] { tab.click(step) }
    expect saved_shares(ann) == shared([(bakery, 3), (cheese, 2)])
    tab.drag(css(".ranked b", text: "Cheese"), css(".ranked b", text: "Bakery"))
    tab.click("Inbox")
    expect tab.browser_messages() == ["Leave without saving your changes?"]
    tab.click("Save preferences")
    expect saved_shares(ann) == shared([(cheese, 2), (bakery, 3)])
  })
}

test "an entry that's left out of a save takes its own share with it" with scenarios {
  play(() => {
    _ = open_show()
    sent = shared([(99, 9), (wine, 4), (grocer, 8), (wine, 7), (cheese, 1)])
    expect saved_shares(new_buyer_with("ann", grocer, sent, 10)) == shared([(wine, 4), (cheese, 1)])
  })
}

test "an out-of-date save doesn't overwrite newer shares" with scenarios {
  play(() => {
    _ = open_show()
    ann = new_buyer("ann", grocer, [cheese])
    first = ann.send(Server.buyers.preferences())
    newer = Preferences { ..first, categories: shared([(cheese, 7)]) }
    cast.prefer(ann, newer)
    late = Edit.of(first, Preferences { ..first, inbox_limit: 3 })
    expect ann.send(Server.buyers.update(late)) fails e and e.code == "changed_elsewhere"
    expect ann.send(Server.buyers.preferences()) == newer
  })
}

// How many Cheese, Wine and Bakery pitches a buyer got in one round.
fn counts(buyer: TestClient, round: Int) -> List<Int> {
  received = buyer.send(Server.inbox.mine()).pitches.filter(pitch => pitch.round == round)
  [cheese, wine, bakery].map(id => received.count(pitch => pitch.category_id == id))
}

// What a buyer's inbox says of each day's categories, with the newest day first.
fn counts_shown(buyer: TestClient) -> List<Text> {
  tab = buyer.open_tab("/inbox")
  days = List.filled_by(tab.count(css("[role=tab]")), day => {
    tab.click(css("[role=tab]:nth-child({day + 1})"))
    tab.texts(css(".category-counts li")).join(", ")
  })

  tab.close()
  days
}

test "each category gets its share, and the room that's left goes to the favorite"
    with scenarios, test_tabs {
  play(() => {
    (organizer, _) = (open_show(), post_plenty())
    ann = new_buyer("ann", grocer, [cheese, wine, bakery])
    for round in 1..=2 { next_round(organizer, round) }
    expect counts(ann, 1) == [6, 2, 2] and counts(ann, 2) == [2, 1, 1]
    expect counts_shown(ann) == ["2 Cheese, 1 Wine, 1 Bakery", "6 Cheese, 2 Wine, 2 Bakery"]
  })
}

test "shares are filled in the ranking's order, and afresh in each round"
    with scenarios, test_tabs {
  play(() => {
    (organizer, _) = (open_show(), post_plenty())
    ann = new_buyer_with("ann", grocer, shared([(cheese, 3), (wine, 2), (bakery, 2)]), 4)
    next_round(organizer, 1)
    categories = shared([(bakery, 2), (cheese, 3), (wine, 2)])
    cast.prefer(ann, Preferences { company: "Ann's", kind: grocer, inbox_limit: 4, categories })
    next_round(organizer, 2)
    expect counts(ann, 1) == [3, 1, 0] and counts(ann, 2) == [2, 0, 2]
    expect counts_shown(ann) == ["2 Bakery, 2 Cheese", "3 Cheese, 1 Wine"]
  })
}

test "a day counts the categories that are no longer ranked too, once each"
    with scenarios, test_tabs {
  play(() => {
    organizer = open_show()
    for i, category in [wine, cheese, wine, bakery] {
      _ = post(new_exhibitor("maker{i}", "Maker"), "Try it", category, [grocer])
    }

    ann = new_buyer("ann", grocer, [cheese, wine, bakery])
    for round in 1..=2 { next_round(organizer, round) }
    cast.prefer(ann, Preferences { company: "Ann's", kind: grocer, categories: ranked([bakery]) })
    expect ann.send(Server.inbox.mine()).pitches.map(pitch => pitch.category_id)
      == [bakery, wine, cheese, wine]
    expect counts_shown(ann) == ["", "1 Bakery, 2 Wine, 1 Cheese"]
  })
}

test "the room that a category can't use goes to extras, in the ranking's order" with scenarios {
  play(() => {
    (organizer, _) = (open_show(), post_each(2, 4, 1))
    ann = new_buyer_with("ann", grocer, shared([(cheese, 1), (wine, 1), (bakery, 3)]), 5)
    next_round(organizer, 1)
    expect counts(ann, 1) == [2, 2, 1]
  })
}

test "an extra that's turned away goes to another buyer" with scenarios {
  (share, for_ann, for_bo): (Share, List<Int>, List<Int>) =
    each((1, [1, 1, 0], [1, 0, 0]), (2, [2, 0, 0], [0, 1, 0]))
  play(() => {
    (organizer, _) = (open_show(), post_each(2, 1, 0, reach: 1))
    ann = new_buyer_with("ann", grocer, shared([(cheese, share), (wine, 1)]), 2)
    bo = new_buyer("bo", hotel, [cheese, wine], limit: 2)
    next_round(organizer, 1)
    expect counts(ann, 1) == for_ann and counts(bo, 1) == for_bo
  })
}

test "a buyer hears from as many exhibitors as they can, but only within a category"
    with scenarios {
  limit: InboxLimit = each(2, 3, 4)
  play(() => {
    (organizer, eve) = (open_show(), new_exhibitor("eve", "Eve's"))
    cheeses: List<rows.Headline> = ["Gouda", "Brie", "Edam"]
    for headline in cheeses { _ = post(eve, headline, cheese, [grocer, hotel]) }
    _ = post(new_exhibitor("flo", "Flo's"), "Feta", cheese, [grocer, hotel])
    _ = post(new_exhibitor("gus", "Gus's"), "Riesling", wine, [grocer, hotel])
    ann = new_buyer_with("ann", grocer, shared([(cheese, 10), (wine, 1)]), limit)
    next_round(organizer, 1)
    senders = ann.send(Server.inbox.mine()).pitches.map(pitch => Text(pitch.booth.company))
    expect senders.sorted() == List.filled(limit - 1, Text("Eve's")) + ["Flo's"]
  })
}

test "a show from before shares opens as it was, with shares of 10" with scenarios, test_tabs {
  play_show_from(:before_shares, () => {
    ann = signed_in("ann")
    tab = ann.open_tab("/preferences")
    expect shares_on(tab) == ["Cheese 10", "Wine 10", "Bakery 10"]
    tab.close()
    received = ann.send(Server.inbox.mine()).pitches
    expect received.map(it => "{it.round} {it.headline} {it.mark.name} {it.note}")
      == ["1 Gouda interested Do you ship?"]

    next_round(signed_in("admin"), 2)
    expect counts(ann, 2) == [4, 0, 0]

    // What she saves now isn't taken for an old ranking.
    cast.prefer(ann, Preferences { company: "Ann's", kind: grocer, categories: ranked([wine]) })
    scenarios.kill()
    scenarios.start([])
    expect saved_shares(ann) == shared([(wine, 2)])
  })
}

// ## The form

fn shares_on(tab: BrowserTab) -> List<Text> {
  tab.texts(css(".ranked b")).map(name => "{name} {tab.value("Share of {name}")}")
}

test "a buyer sets their shares as they join, and a wrong one stops the form"
    with scenarios, test_tabs {
  wrong = each("0", "11", "2.5", "")
  play(() => {
    (_, ann) = (open_show(), joined("ann"))
    tab = ann.open_tab("/join/buyer")
    tab.type("Company", "Corner Store")
    tab.type("Kind of buyer", "Grocer")
    for name in ["Cheese", "Wine"] { tab.click("Rank {name}") }
    expect shares_on(tab) == ["Cheese 2", "Wine 2"]
    expect tab.has_text(css("#about-shares"), "before the others have their turn")

    // The ranking can still be edited around it.
    tab.type("Share of Wine", wrong)
    tab.click("Rank Bakery")
    tab.click("Drop Cheese")
    tab.click("Join as a buyer")
    expect shares_on(tab) == ["Wine {wrong}", "Bakery 2"]
    expect tab.count(css(".field-error")) == 1 and tab.is_focused("Share of Wine")
    expect saved_shares(ann) fails e and e.kind is :forbidden

    tab.type("Share of Wine", "10")
    tab.click("Join as a buyer")
    expect saved_shares(ann) == shared([(wine, 10), (bakery, 2)])
  })
}

fn preview_on(tab: BrowserTab) -> List<Text> { tab.texts(css(".preview :is(li, p)")) }

test "the preview follows the shares, the ranking and the limit as they're edited"
    with scenarios, test_tabs {
  play(() => {
    _ = open_show()
    tab = joined("ann").open_tab("/join/buyer")
    expect preview_on(tab).is_empty() and tab.is_disabled("Spread evenly")
    for name in ["Cheese", "Wine", "Bakery"] { tab.click("Rank {name}") }
    expect preview_on(tab) == ["6 Cheese", "2 Wine", "2 Bakery"]
    tab.type("Inbox limit", "4")
    tab.type("Share of Cheese", "3")
    expect preview_on(tab) == ["3 Cheese", "1 Wine", "Bakery would get none."]
    tab.drag(css(".ranked b", text: "Bakery"), css(".ranked b", text: "Cheese"))
    expect shares_on(tab) == ["Bakery 2", "Cheese 3", "Wine 2"]
    expect preview_on(tab) == ["2 Bakery", "2 Cheese", "Wine would get none."]
    tab.type("Inbox limit", "0")
    expect preview_on(tab) == ["Bakery, Cheese, and Wine would get none."]
    tab.type("Share of Wine", "11")
    expect preview_on(tab) == ["Give each category a share from 1 to 10 to see this."]
  })
}

test "spreading evenly only fills in the form" with scenarios, test_tabs {
  play(() => {
    _ = open_show()
    ann = new_buyer("ann", grocer, [cheese, wine, bakery])
    (saved, tab) = (ann.send(Server.buyers.preferences()), ann.open_tab("/preferences"))
    tab.click("Spread evenly")
    expect shares_on(tab) == ["Cheese 4", "Wine 3", "Bakery 3"]
    tab.click("Inbox")
    expect tab.browser_messages() == ["Leave without saving your changes?"]

    tab.type("Inbox limit", "2")
    tab.click("Spread evenly")
    expect shares_on(tab) == ["Cheese 1", "Wine 1", "Bakery 1"]
    expect preview_on(tab) == ["1 Cheese", "1 Wine", "Bakery would get none."]
    for wrong in ["0", "11"] {
      tab.type("Share of Wine", wrong)
      tab.click("Save preferences")
      expect tab.texts(css(".field-error")) == ["Choose a share from 1 to 10."]
      expect ann.send(Server.buyers.preferences()) == saved
    }

    tab.click("Spread evenly")
    expect shares_on(tab) == ["Cheese 1", "Wine 1", "Bakery 1"]
    for (name, share) in [("Cheese", "5"), ("Wine", "4"), ("Bakery", "3")] {
      tab.type("Share of {name}", share)
    }

    tab.click("Save preferences")
    expect saved_shares(ann) == shared([(cheese, 5), (wine, 4), (bakery, 3)])
  })
}

test "selecting a share's text with the mouse doesn't drag its row" with scenarios, test_tabs {
  play(() => {
    _ = open_show()
    tab = new_buyer("ann", grocer, [cheese, wine, bakery]).open_tab("/preferences")
    tab.drag("Share of Bakery", css(".ranked b", text: "Cheese"))
    expect shares_on(tab) == ["Cheese 2", "Wine 2", "Bakery 2"]
  })
}

test "unsaved shares aren't left without asking, or kept on the device" with scenarios, test_tabs {
  play(() => {
    _ = open_show()
    tab = new_buyer("ann", grocer, [cheese, wine]).open_tab("/preferences")
    tab.type("Share of Wine", "7")
    tab.click("Inbox")
    expect tab.browser_messages() == ["Leave without saving your changes?"]
    expect shares_on(tab) == ["Cheese 2", "Wine 7"]

    scenarios.wait(5s)
    tab.set_allowed(:dialogs, true)
    tab.reload()
    expect shares_on(tab) == ["Cheese 2", "Wine 2"] and not tab.screen().contains("7")
  })
}

test "an out-of-date form doesn't overwrite newer shares" with scenarios, test_tabs {
  has_refreshed = each(false, true)
  play(() => {
    _ = open_show()
    ann = new_buyer("ann", grocer, [cheese, wine])
    tab = ann.open_tab("/preferences")
    tab.type("Share of Wine", "3")
    newer = shared([(cheese, 7), (wine, 2)])
    cast.prefer(ann, Preferences { ..ann.send(Server.buyers.preferences()), categories: newer })
    if has_refreshed { scenarios.wait(21s) }
    tab.click("Save preferences")
    expect saved_shares(ann) == newer and shares_on(tab) == ["Cheese 7", "Wine 3"]
    tab.click("Save preferences")
    expect saved_shares(ann) == shared([(cheese, 7), (wine, 3)])
  })
}

test "a share that two forms have changed isn't saved until the buyer chooses"
    with scenarios, test_tabs {
  (choice, share): (Text, Share) = each(("Keep mine", 3), ("Use theirs", 7))
  play(() => {
    _ = open_show()
    ann = new_buyer("ann", grocer, [cheese])
    tab = ann.open_tab("/preferences")
    tab.type("Share of Cheese", "3")
    newer = shared([(cheese, 7)])
    cast.prefer(ann, Preferences { ..ann.send(Server.buyers.preferences()), categories: newer })
    scenarios.wait(21s)
    for step in ["Rank Wine", "Save preferences", "Save preferences"] { tab.click(step) }
    expect saved_shares(ann) == newer
    tab.click(choice)
    tab.click("Save preferences")
    expect saved_shares(ann) == shared([(cheese, share), (wine, 2)])
  })
}

test "a category that's removed while the form is open doesn't stand in its way"
    with scenarios, test_tabs {
  (was_saved, typed) = (each(false, true), each("2", "4", "11"))
  play(() => {
    organizer = open_show()
    ann = new_buyer("ann", grocer, if was_saved { [cheese, wine] } else { [cheese] })
    tab = ann.open_tab("/preferences")
    if not was_saved { tab.click("Rank Wine") }
    tab.click("Rank Bakery")
    tab.type("Share of Wine", typed)
    tab.type("Share of Bakery", "3")
    organizer.send(Server.labels.remove(wine, calls.Seen.of("Wine")))
    scenarios.wait(21s)
    expect shares_on(tab) == ["Cheese 2", "Bakery 3"]

    // The first press only points out that the saved ranking has changed.
    if was_saved { tab.click("Save preferences") }
    tab.click("Save preferences")
    expect saved_shares(ann) == shared([(cheese, 2), (bakery, 3)])
  })
}

test "a form that only the organizer has changed can be left, or saved at one press"
    with scenarios, test_tabs {
  is_left = each(false, true)
  play(() => {
    organizer = open_show()
    ann = new_buyer_with("ann", grocer, shared([(cheese, 5), (wine, 4), (bakery, 3)]), 10)
    tab = ann.open_tab("/preferences")
    organizer.send(Server.labels.remove(wine, calls.Seen.of("Wine")))
    scenarios.wait(21s)
    expect shares_on(tab) == ["Cheese 5", "Bakery 3"]
    if is_left {
      tab.click("Inbox")
      expect tab.address() == "/inbox" and tab.browser_messages().is_empty()
    } else {
      tab.type("Share of Bakery", "1")
      tab.click("Save preferences")
      expect saved_shares(ann) == shared([(cheese, 5), (bakery, 1)])
    }
  })
}

test "a share can be set by the keys or on a phone, without moving its row"
    with scenarios, test_tabs {
  play(() => {
    _ = open_show()
    ann = new_buyer("ann", grocer, [cheese, wine, bakery])
    tab = test_tabs.open_blank_tab()
    tab.resize(360, 800)
    tab.add_touch_screen()
    tab.visit("/preferences")
    account.sign_in_by_form(tab, "ann", "a-password")
    tab.tap("Share of Wine")
    expect tab.is_focused("Share of Wine")
    tab.press("up")
    tab.focus("Drop Bakery")
    tab.press("shift+tab")
    tab.press("down")
    expect shares_on(tab) == ["Cheese 2", "Wine 3", "Bakery 1"]
    tab.press("enter")
    expect saved_shares(ann) == shared([(cheese, 2), (wine, 3), (bakery, 1)])

    // A refusal goes under its row, and doesn't push the row off the screen.
    tab.type("Share of Wine", "11")
    tab.click("Save preferences")
    field = tab.bounding_box("Share of Wine")
    expect tab.bounding_box(css(".field-error")).y >= field.y + field.height
    expect not tab.overflows_horizontally(css(".ranking"))
  })
}
