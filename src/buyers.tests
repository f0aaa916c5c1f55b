import test_tabs { css }
import server/scenarios
import ./account { joined }
import ./cast { bakery, cheese, grocer, hotel, new_buyer, open_show, wine, ranked }
import ./main { play }

test "a buyer joins, and has to rank something" with scenarios, test_tabs {
  play(() => {
    (_, ann) = (open_show(), joined("ann"))
    tab = ann.open_tab("/join/buyer")
    tab.type("Company", "Corner Store")
    tab.type("Kind of buyer", "Grocer")
    expect tab.is_visible("Up to 10 pitches a day")
    tab.type("Inbox limit", "4")
    tab.click("Join as a buyer")
    expect tab.is_visible("Add at least one category to your ranking.")

    for name in ["Wine", "Bakery", "Cheese"] { tab.click("Rank {name}") }
    tab.click("Drop Bakery")
    tab.click("Join as a buyer")
    expect ann.send(Server.buyers.preferences()) == Preferences {
      company: "Corner Store",
      kind: grocer,
      inbox_limit: 4,
      categories: ranked([wine, cheese]),
    }
  })
}

test "a buyer drags a category to the top" with scenarios, test_tabs {
  play(() => {
    _ = open_show()
    ann = new_buyer("ann", grocer, [cheese, wine, bakery])
    tab = ann.open_tab("/preferences")
    tab.drag(css(".ranked b", text: "Bakery"), css(".ranked b", text: "Cheese"))
    expect tab.texts(css(".ranked b")) == ["Bakery", "Cheese", "Wine"]
    expect tab.texts(css(".place")) == ["1", "2", "3"]
    tab.click("Save preferences")
    expect ann.send(Server.buyers.preferences()).categories == ranked([bakery, cheese, wine])
  })
}

test "a buyer who leaves with a ranking unsaved is asked first" with scenarios, test_tabs {
  play(() => {
    _ = open_show()
    tab = new_buyer("ann", grocer, [cheese]).open_tab("/preferences")
    tab.click("Rank Wine")
    tab.click("Inbox")
    expect tab.browser_messages() == ["Leave without saving your changes?"]
    expect tab.texts(css(".ranked b")) == ["Cheese", "Wine"]

    tab.click("Save preferences")
    tab.click("Inbox")
    expect tab.address() == "/inbox" and tab.browser_messages().size == 1
  })
}

test "a ranking keeps only real categories, once each" with scenarios {
  play(() => {
    organizer = open_show()
    ann = new_buyer("ann", grocer, [wine, hotel, 99, cheese, wine])
    expect ann.send(Server.buyers.preferences()).categories == ranked([wine, cheese])

    organizer.send(Server.labels.remove(wine, calls.Seen.of("Wine")))
    expect ann.send(Server.buyers.preferences()).categories == ranked([cheese])
    expect organizer.send(Server.labels.remove(grocer, calls.Seen.of("Grocer"))) fails e
      and e.message == "Grocer is in use, so it can only be renamed."
  })
}

test "a buyer joins once, as a real kind, and an old form doesn't undo a save" with scenarios {
  play(() => {
    (_, bo) = (open_show(), joined("bo"))
    ann = new_buyer("ann", grocer, [wine])
    first = ann.send(Server.buyers.preferences())
    expect ann.send(Server.buyers.join(first)) fails e
      and e.message == "You've already joined as a buyer."
    expect bo.send(Server.buyers.join(Preferences { ..first, kind: wine })) fails e
      and e.message == "Choose what kind of buyer you are."
    expect bo.send(Server.buyers.update(Edit.of(first, first))) fails e and e.kind is :forbidden

    _ = ann.send(Server.buyers.update(Edit.of(first, Preferences { ..first, inbox_limit: 2 })))
    expect ann.send(Server.buyers.update(Edit.of(first, Preferences {
      ..first,
      kind: hotel,
    }))) fails _

    expect ann.send(Server.buyers.preferences()) == Preferences { ..first, inbox_limit: 2 }
  })
}

test "every form with a ranking asks before it's left, but only once it's changed"
    with scenarios, test_tabs {
  (screen, way_out) = (each(0..4), each("link", "reload"))
  play(() => {
    _ = open_show()
    eve = cast.new_exhibitor("eve", "Alpine Foods")
    (person, address, label) = match screen {
      0 => (joined("bo"), "/join/buyer", "Wine")
      1 => (new_buyer("ann", grocer, [cheese]), "/preferences", "Wine")
      2 => (eve, "/pitches/new", "Hotel")
      else => (copy eve, "/pitches/{cast.post(eve, "Gouda", cheese, [grocer])}", "Hotel")
    }

    tab = person.open_tab(address)
    for questions in 0..=1 {
      if questions == 1 { tab.click("Rank {label}") }
      if way_out == "link" { tab.click("Your account") } else { tab.reload() }
      expect tab.browser_messages().size == questions
      if tab.address() != address { tab.back() }
    }
  })
}
