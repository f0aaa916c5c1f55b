import test_tabs { open_tab }
import server/scenarios { anonymous }
import ./account { joined, signed_in }
import ./main { play }

test "an organizer names the show, and visitors see that" with scenarios, test_tabs {
  play(() => {
    tab = signed_in("admin").open_tab("/show")
    tab.type("Show name", "Harvest Table 2027")
    tab.type("Time zone", "Mars/Olympus")
    tab.click("Save settings")
    expect tab.is_visible("Choose a time zone from the list, such as Europe/Berlin.")

    tab.type("Time zone", "los ang")
    tab.click("America/Los_Angeles")
    tab.click("Save settings")
    expect tab.is_visible("The settings are saved.")
    expect joined("ann").send(Server.show.settings()).zone == "America/Los_Angeles"
    expect open_tab("/", browser: "visitor").is_visible("Harvest Table 2027")
  })
}

test "the settings aren't changed by a member, or from a form that's out of date" with scenarios {
  play(() => {
    (organizer, ann) = (signed_in("admin"), joined("ann"))
    first = organizer.send(Server.show.settings())
    renaming = Server.show.update(Edit.of(first, Settings { ..first, name: "Mine" }))
    expect ann.send(renaming) fails e and e.kind is :forbidden
    expect anonymous().send(renaming) fails e and e.kind is :signed_out

    _ = organizer.send(Server.show.update(Edit.of(first, Settings { ..first, max_reach: 5 })))
    expect organizer.send(renaming) fails _
    expect ann.send(Server.show.settings()) == Settings { ..first, max_reach: 5 }
  })
}
