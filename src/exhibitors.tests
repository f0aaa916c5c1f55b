import test_tabs { css }
import server/scenarios { TestClient, wait }
import ./account { joined }
import ./buyers { Preferences }
import ./cast { cheese, grocer, new_buyer, new_exhibitor, open_show, post, wine, ranked }
import ./inbox
import ./main { play }
import ./people { invited }
import ./pitches
import ./rounds

test "a newcomer waits for the setup, joins as an exhibitor and moves booth"
    with scenarios, test_tabs {
  play(() => {
    eve = joined("eve")
    tab = eve.open_tab("/")
    expect tab.is_visible("The organizer is still setting up. You can join here once they're done.")
    _ = open_show()
    expect scenarios.becomes_true(10s, () => tab.is_visible("I'm exhibiting"))

    tab.click("I'm exhibiting")
    tab.type("Company", "Alpine Dairy")
    tab.type("Booth number", "B12")
    tab.click("Join as an exhibitor")
    tab.click("Booth")
    tab.type("Booth number", "C4")
    tab.click("Save booth")
    expect eve.send(Server.exhibitors.booth()) == Booth { company: "Alpine Dairy", number: "C4" }
  })
}

test "nobody takes both sides, but they can choose again" with scenarios, test_tabs {
  play(() => {
    _ = open_show()
    (ann, eve) = (new_buyer("ann", grocer, [wine]), new_exhibitor("eve", "Alpine Dairy"))
    exhibiting = Server.exhibitors.join(Booth { company: "Ann's", number: "A1" })
    buying =
      Server.buyers.join(Preferences { company: "Eve's", kind: grocer, categories: ranked([wine]) })
    expect ann.send(exhibiting) fails e and e.message == "You've already joined as a buyer."
    expect eve.send(buying) fails e and e.message == "You've already joined as an exhibitor."

    tab = ann.open_tab("/account")
    tab.click("Choose again")
    tab.click("Delete them")
    expect tab.is_visible("I'm exhibiting")
    ann.send(exhibiting)
  })
}

test "an organizer can't join as an exhibitor, but can as a buyer" with scenarios, test_tabs {
  play(() => {
    (admin, (staff, _)) = (open_show(), invited("olga", :staff))
    for organizer in [admin, staff] {
      tab = organizer.open_tab("/join/exhibitor")
      tab.type("Company", "Alpine Foods")
      tab.type("Booth number", "B12")
      tab.click("Join as an exhibitor")
      expect organizer.send(Server.account.me()).side is none
      expect tab.is_visible("Organizers can see who every buyer is, so they can't be exhibitors.")
    }

    staff.send(Server.buyers.join(Preferences {
      company: "Olga's",
      kind: grocer,
      categories: ranked([wine]),
    }))

    expect staff.send(Server.account.me()).side == :buyer
  })
}

fn save_booth(exhibitor: TestClient, company: Company, number: BoothNumber) {
  saved = exhibitor.send(Server.exhibitors.booth())
  _ = exhibitor.send(Server.exhibitors.update(Edit.of(saved, Booth { company, number })))
}

const refusal =
  "Buyers already have a pitch from Alpine Foods, so that name can't change. Nothing was saved."

test "once a pitch is delivered, its exhibitor's company is fixed but their booth isn't"
    with scenarios, test_tabs {
  play(() => {
    (organizer, eve) = (open_show(), new_exhibitor("eve", "Alpine Fods", booth: "B12"))
    (gouda, ann) = (post(eve, "Gouda", cheese, [grocer]), new_buyer("ann", grocer, [cheese]))
    save_booth(eve, "Alpine Foods", "B12")
    organizer.send(Server.rounds.start(1))
    ann.send(Server.inbox.set_mark(gouda, :interested))
    eve.send(Server.pitches.set_paused(gouda, true))

    others: List<Company> = ["Mosel Cellars", "ALPINE FOODS", "Alpine Foods "]
    for company in others {
      expect save_booth(eve, company, "C7") fails e and e.message == refusal
    }

    (cards, shortlist) = (ann.open_tab("/inbox"), ann.open_tab("/shortlist"))
    expect cards.texts(css(".from > *")) == ["Alpine Foods", "Booth B12"]
    expect shortlist.texts(css("td :is(.booth-sign, b)")) == ["B12", "Alpine Foods"]

    save_booth(eve, "Alpine Foods", "C7")
    wait(21s)
    expect cards.texts(css(".from > *")) == ["Alpine Foods", "Booth C7"]
    expect shortlist.texts(css("td :is(.booth-sign, b)")) == ["C7", "Alpine Foods"]
  })
}

test "a form that was opened before the round can't change a company that it fixed"
    with scenarios, test_tabs {
  play(() => {
    (organizer, _) = (open_show(), new_buyer("ann", grocer, [cheese]))
    (eve, flo) = (new_exhibitor("eve", "Alpine Foods"), new_exhibitor("flo", "Aegean"))
    _ = (post(eve, "Gouda", cheese, [grocer]), post(flo, "Retsina", wine, [grocer]))
    (eves, flos) = (eve.open_tab("/booth"), flo.open_tab("/booth"))
    for tab in [eves, flos] {
      tab.type("Company", "Mosel Cellars")
      tab.type("Booth number", "C7")
    }

    // Her screen may or may not have heard of the round.
    organizer.send(Server.rounds.start(1))
    wait(each(0s, 10s))
    for tab in [eves, flos] { tab.click("Save booth") }
    expect flo.send(Server.exhibitors.booth()) == Booth { company: "Mosel Cellars", number: "C7" }
    expect eve.send(Server.exhibitors.booth()) == Booth { company: "Alpine Foods", number: "A1" }
    expect eves.is_visible(refusal) and not eves.is_visible("Your booth is saved.")

    expect eves.value("Company") == "Alpine Foods"
    wait(2s)
    eves.click("Save booth")
    expect eve.send(Server.exhibitors.booth()) == Booth { company: "Alpine Foods", number: "C7" }
  })
}

test "both forms warn that the company will be fixed, and then it can't be edited"
    with scenarios, test_tabs {
  play(() => {
    (organizer, _, eve) = (open_show(), new_buyer("ann", grocer, [cheese]), joined("eve"))
    warning = "Check the spelling. Once a buyer has one of your pitches, this name can't change."
    tab = eve.open_tab("/join/exhibitor")
    expect tab.is_visible(warning)
    tab.type("Company", each("Alpine Foods", " Alpine  Foods "))
    tab.type("Booth number", "B12")
    tab.click("Join as an exhibitor")
    _ = (post(eve, "Riesling", wine, [grocer]), post(eve, "Gouda", cheese, [grocer]))
    tab.click("Booth")
    expect tab.is_visible(warning) and not tab.is_disabled("Company")

    organizer.send(Server.rounds.start(1))
    expect scenarios.becomes_true(10s, () => tab.is_disabled("Company"))
    expect tab.has_text(
      css("form"),
      "This can't change, since buyers already have a pitch from Alpine Foods",
    )
    expect not tab.is_visible(warning)
    tab.type("Booth number", "C7")
    tab.click("Save booth")
    expect eve.send(Server.exhibitors.booth()).number == "C7"
  })
}

test "a name that was typed too late doesn't come back with a reload" with scenarios, test_tabs {
  play(() => {
    (organizer, _) = (open_show(), new_buyer("ann", grocer, [cheese]))
    eve = new_exhibitor("eve", "Alpine Foods")
    (_, tab) = (post(eve, "Gouda", cheese, [grocer]), eve.open_tab("/booth"))
    tab.type("Company", each("Mosel Cellars", ""))
    organizer.send(Server.rounds.start(1))
    wait(10s)
    tab.reload()
    expect tab.value("Company") == "Alpine Foods"
    tab.type("Booth number", "C7")
    tab.click("Save booth")
    expect eve.send(Server.exhibitors.booth()) == Booth { company: "Alpine Foods", number: "C7" }
  })
}

test "a company that's blank as it's fixed doesn't hold up the booth" with scenarios, test_tabs {
  play(() => {
    (organizer, _) = (open_show(), new_buyer("ann", grocer, [cheese]))
    eve = new_exhibitor("eve", "Alpine Foods")
    (_, tab) = (post(eve, "Gouda", cheese, [grocer]), eve.open_tab("/booth"))
    tab.type("Company", "")
    organizer.send(Server.rounds.start(1))
    wait(10s)
    tab.type("Booth number", "C7")
    tab.click("Save booth")
    expect eve.send(Server.exhibitors.booth()) == Booth { company: "Alpine Foods", number: "C7" }
  })
}
