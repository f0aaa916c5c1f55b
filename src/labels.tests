import test_tabs { css }
import server/scenarios
import ./account { joined, signed_in }
import ./buyers
import ./cast { ReadyShow, cheese, ready_show, wine }
import ./earlier_releases { play_show_from }
import ./main { play }

test "an organizer starts from ready-made lists, and changes them" with scenarios, test_tabs {
  play(() => {
    tab = signed_in("admin").open_tab("/show")
    tab.click("Food and drink")
    expect not tab.is_visible("Technology")

    tab.type("New kind", "Airline")
    tab.click("Add kind")
    tab.click("Rename Grocer")
    tab.type("New name", "Supermarket")
    tab.click("Rename")
    tab.click("Remove Hotel")
    tab.click("Remove")
    expect tab.texts(css(".kind-list .name"))
      == ["Airline", "Café", "Distributor", "Restaurant", "Supermarket"]
    expect tab.count(css(".category-list .name")) == 6
  })
}

test "no list has the same words twice, and no more than 40" with scenarios {
  play(() => {
    organizer = signed_in("admin")
    organizer.send(Server.labels.start(["Cheese", "Wine"], ["Cheese"]))
    expect organizer.send(Server.labels.add(:category, " CHEESE")) fails e
      and e.message == "Cheese is already on this list."
    expect organizer.send(Server.labels.rename(2, Edit.of("Wine", "cheese"))) fails e
      and e.message == "Cheese is already on this list."
    expect organizer.send(Server.labels.rename(2, Edit.of("Wine", "WINE"))) == "WINE"
    expect organizer.send(Server.labels.start(["Toys"], [])) fails e
      and e.message == "Someone has already started these lists."

    for number in 3..=40 {
      organizer.send(Server.labels.add(:category, "Aisle {number}"))
    }

    expect organizer.send(Server.labels.add(:category, "One more")) fails e
      and e.message == "A list can have up to 40 entries."
  })
}

test "spacing and invisible characters don't make a new name" with scenarios {
  respellings: List<LabelName> = [
    "Wine  and spirits",
    "Wine\u{a0}and spirits",
    "Wine and spirits\u{200b}",
  ]
  refusal = "Wine and spirits is already on this list."
  play(() => {
    organizer = signed_in("admin")
    for respelled in respellings {
      expect organizer.send(Server.labels.start(["Wine and spirits", respelled], [])) fails e
        and e.message == refusal
      expect organizer.send(Server.labels.start([], ["Wine and spirits", respelled])) fails e
        and e.message == refusal
    }

    organizer.send(Server.labels.start(["Cheese", "Wine and spirits"], []))
    for respelled in respellings {
      expect organizer.send(Server.labels.add(:category, respelled)) fails e
        and e.message == refusal
      expect organizer.send(Server.labels.rename(cheese, Edit.of("Cheese", respelled))) fails e
        and e.message == refusal
    }

    organizer.send(Server.labels.add(:category, "Wine & spirits"))
    organizer.send(Server.labels.add(:kind, "Wine and spirits"))
    _ = organizer.send(Server.labels.rename(wine, Edit.of("Wine and spirits", "Wine and Spirits")))
    expect organizer.send(Server.labels.all()).categories.map(it => "{it.name}")
      == ["Cheese", "Wine & spirits", "Wine and Spirits"]
  })
}

test "two names that an earlier release saved in the same words stay, and can be renamed"
    with scenarios {
  play_show_from(:before_ignoring_spacing, () => {
    organizer = signed_in("admin")
    organizer.send(Server.labels.add(:category, "Tea"))
    _ = organizer.send(Server.labels.rename(8, Edit.of("Wine  and spirits", "Spirits")))
    expect organizer.send(Server.labels.all()).categories.map(it => "{it.name}")
      == ["Bakery", "Cheese", "Spirits", "Tea", "Wine", "Wine and spirits"]
  })
}

test "a label isn't removed by a member, or if it has been renamed since" with scenarios {
  play(() => {
    organizer = signed_in("admin")
    organizer.send(Server.labels.add(:kind, "Hotel"))
    removing = Server.labels.remove(1, Seen.of("Hotel"))
    expect joined("ann").send(removing) fails e and e.kind is :forbidden
    _ = organizer.send(Server.labels.rename(1, Edit.of("Hotel", "Airline")))
    expect organizer.send(removing) fails e and e.message.contains("changed since you saw it")
  })
}

test "a name that's removed can be added again, but isn't back in any ranking" with scenarios {
  play(() => {
    ReadyShow { organizer, eve, ann, .. } = ready_show()
    organizer.send(Server.labels.remove(cast.bakery, Seen.of("Bakery")))
    organizer.send(Server.labels.add(:category, "BAKERY"))
    added = organizer.send(Server.labels.all()).categories.first_where(it => it.name == "BAKERY")
      else panic("it was just added")
    _ = cast.post(eve, "Bagel", added.id, [cast.grocer])

    expect ann.send(Server.buyers.preferences()).categories == cast.ranked([cheese])
    cast.next_round(organizer, 1)
    expect cast.headlines(ann, 1) == ["Gouda"]
  })
}

test "each label says how many pitches or buyers it has" with scenarios, test_tabs {
  play(() => {
    organizer = cast.open_show()
    eve = cast.new_exhibitor("eve", "Alpine Foods")
    posts: List<(rows.Headline, Int)> = [("Gouda", cheese), ("Brie", cheese), ("Rioja", wine)]
    for (headline, category) in posts { _ = cast.post(eve, headline, category, [cast.hotel]) }
    ann = cast.new_buyer("ann", cast.grocer, [wine, cast.bakery, cheese])

    tab = organizer.open_tab("/show")
    expect tab.texts(css(".category-list li small")) == ["0 pitches", "2 pitches", "1 pitch"]
    expect tab.texts(css(".kind-list li small")) == ["0 buyers", "1 buyer", "0 buyers"]
    expect tab.is_disabled("Remove Wine") and not tab.is_disabled("Remove Bakery")
    expect ann.open_tab("/preferences").texts(css(".ranked small"))
      == ["1 pitch", "0 pitches", "2 pitches"]
  })
}
