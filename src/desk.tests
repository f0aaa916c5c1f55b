import test_tabs { css }
import server/scenarios { TestClient, becomes_true, wait }
import ./account { signed_in }
import ./cast {
  bakery, cafe, change_settings, cheese, grocer, hotel, new_buyer, new_exhibitor, open_show, post,
  wine,
}
import ./inbox
import ./main { play }
import ./people
import ./pitches

data Cast { organizer: TestClient, bo: TestClient, gouda: Text }

// In the first round Ann gets the Riesling, and turns away the Gouda. Bo gets that and the Rye, and
// Cy and Di get nothing. In the second, Ann gets the Gouda and Bo the Riesling.
fn small_show() -> Cast {
  organizer = open_show()
  eve = new_exhibitor("eve", "Alpine Foods")
  gouda = post(eve, "Gouda", cheese, [grocer, hotel], reach: 1)
  _ = post(eve, "Riesling", wine, [grocer, hotel], reach: 1)
  _ = post(eve, "Rye", bakery, [hotel], reach: 5)
  flo = new_exhibitor("flo", "Aegean", booth: "C7")
  flo.send(Server.pitches.set_paused(post(flo, "Feta", cheese, [grocer]), true))
  _ = new_buyer("ann", grocer, [wine, cheese], limit: 1)
  bo = new_buyer("bo", hotel, [bakery, wine, cheese], limit: 2)
  for name in ["cy", "di"] { _ = new_buyer(name, cafe, [cheese]) }
  _ = new_buyer("ed", grocer, [cheese], limit: 0)
  Cast { organizer, bo, gouda }
}

test "a new show's organizer is led to the setup, and then waits for people"
    with scenarios, test_tabs {
  play(() => {
    tab = signed_in("admin").open_tab("/")
    tab.click("Set up the show")
    tab.click("Technology")
    tab.click("Rounds")
    expect tab.is_visible("No buyer is taking pitches yet.") and tab.is_disabled("Start round 1")
  })
}

test "an organizer starts a round, and reads how it went" with scenarios, test_tabs {
  play(() => {
    Cast { organizer, bo, gouda } = small_show()
    tab = organizer.open_tab("/rounds")
    expect tab.texts(css(".supply > *"))
      == ["4 buyers", "with room for 23", "3 pitches", "with a reach of 7"]
    tab.click("Start round 1")
    tab.click("Start it")
    expect tab.texts(css(".steps b")) == ["3", "4", "1", "3"]
    expect tab.texts(css(".chart .count"))[..4] == ["2", "1", "1", ""]
    expect tab.attribute(css(".chart li:nth-child(3)"), "aria-label") == "1 buyer got 2 pitches"
    expect tab.attribute(css(".chart li:nth-child(2) .bar"), "style") is some(style)
      and style.contains("50%")

    bo.send(Server.inbox.set_mark(gouda, :interested))
    expect becomes_true(10s, () => tab.texts(css(".stats dd")) == ["3", "2 of 4", "1", "33%"])
  })
}

test "a screen that's left open overnight offers the next round" with scenarios, test_tabs {
  play(() => {
    Cast { organizer, bo, gouda } = small_show()
    wait(14h + 55m)
    organizer.send(Server.rounds.start(1))
    bo.send(Server.inbox.set_mark(gouda, :interested))
    tab = organizer.open_tab("/rounds")
    expect tab.is_disabled("Start round 2")
    expect tab.has_text(
      css(".start p"),
      "The next round can start at 07:56 on 2 March 2027, UTC time.",
    )

    wait(7m)
    expect tab.is_disabled("Start round 2")
    wait(7h + 54m)
    tab.click("Start round 2")
    tab.set_network(:lost_reply(1))
    tab.click("Start it")
    wait(10s)
    expect tab.texts(css("[role=tab]")) == ["Round 1", "Round 2"]
    expect tab.texts(css(".stats dd")) == ["2", "2 of 4", "0", "0%"]
    tab.click("Round 1")
    expect tab.texts(css(".stats dd")) == ["3", "2 of 4", "1", "33%"]
  })
}

test "the catalog has every pitch, and how it has done" with scenarios, test_tabs {
  play(() => {
    Cast { organizer, bo, gouda } = small_show()
    for round in 1..=2 { cast.next_round(organizer, round) }
    bo.send(Server.inbox.set_mark(gouda, :interested))
    tab = organizer.open_tab("/catalog")
    expect tab.texts(css(".two-lines:has(.body) b")) == ["Feta", "Gouda", "Riesling", "Rye"]
    expect tab.texts(css("td .status")) == ["Paused", "Live", "Live", "Live"]
    expect tab.texts(css("td .reached")) == ["0", "2", "2", "1"]
    expect tab.texts(css("td .interested")) == ["0", "1", "0", "0"]
    expect bo.send(Server.desk.catalog()) fails e and e.kind is :forbidden
  })
}

test "the desk allows for a lower cap on reach" with scenarios {
  play(() => {
    Cast { organizer, .. } = small_show()
    change_settings(organizer, it => { it.max_reach = 2 })
    expect organizer.send(Server.desk.next_round()).reach == 4
  })
}

test "an open catalog says whose exhibitor is disabled, paused or not, and sorts by status"
    with scenarios, test_tabs {
  play(() => {
    organizer = open_show()
    (eve, flo) = (new_exhibitor("eve", "Alpine Foods"), new_exhibitor("flo", "Alpine Foods"))
    for exhibitor in [eve, flo] { _ = post(exhibitor, "Gouda", cheese, [grocer]) }
    for exhibitor in [flo, eve] {
      exhibitor.send(Server.pitches.set_paused(post(exhibitor, "Brie", cheese, [grocer]), true))
    }

    (tab, id) = (organizer.open_tab("/catalog"), people.id_of(organizer, "eve"))
    organizer.send(Server.people.set_disabled(id, true))
    wait(5s)
    expect organizer.send(Server.desk.catalog()).map(pitch => pitch.status)
      == [:exhibitor_disabled, :live, :paused, :exhibitor_disabled]
    expect tab.texts(css("td .status"))
      == ["Exhibitor disabled", "Live", "Paused", "Exhibitor disabled"]

    organizer.send(Server.people.set_disabled(id, false))
    wait(5s)
    expect tab.texts(css("td .status")) == ["Live", "Live", "Paused", "Paused"]

    organizer.send(Server.people.set_disabled(id, true))
    wait(5s)
    tab.click("Status")
    expect tab.texts(css("td .status"))
      == ["Exhibitor disabled", "Exhibitor disabled", "Paused", "Live"]
  })
}
