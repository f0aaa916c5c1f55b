import test_tabs
import server/scenarios
import ./account { joined }
import ./buyers { Preferences }
import ./cast { grocer, new_buyer, new_exhibitor, open_show, wine }
import ./main { play }
import ./people { invited }

test "a newcomer waits for the setup, joins as an exhibitor and moves booth"
    with scenarios, test_tabs {
  play(() => {
    eve = joined("eve")
    tab = eve.open_tab("/")
    expect tab.is_visible("The organizer is still setting up. You can join here once they're done.")
    _ = open_show()
    expect scenarios.becomes_true(10s, () => tab.is_visible("I'm exhibiting"))

    tab.click("I'm exhibiting")
    tab.type("Company", "Alpine Dairy")
    tab.type("Booth number", "B12")
    tab.click("Join as an exhibitor")
    tab.click("Booth")
    tab.type("Booth number", "C4")
    tab.click("Save booth")
    expect eve.send(Server.exhibitors.booth()) == Booth { company: "Alpine Dairy", number: "C4" }
  })
}

test "nobody takes both sides, but they can choose again" with scenarios, test_tabs {
  play(() => {
    _ = open_show()
    (ann, eve) = (new_buyer("ann", grocer, [wine]), new_exhibitor("eve", "Alpine Dairy"))
    exhibiting = Server.exhibitors.join(Booth { company: "Ann's", number: "A1" })
    buying = Server.buyers.join(Preferences { company: "Eve's", kind: grocer, categories: [wine] })
    expect ann.send(exhibiting) fails e and e.message == "You've already joined as a buyer."
    expect eve.send(buying) fails e and e.message == "You've already joined as an exhibitor."

    tab = ann.open_tab("/account")
    tab.click("Choose again")
    tab.click("Delete them")
    expect tab.is_visible("I'm exhibiting")
    ann.send(exhibiting)
  })
}

test "an organizer can't join as an exhibitor, but can as a buyer" with scenarios, test_tabs {
  play(() => {
    (admin, (staff, _)) = (open_show(), invited("olga", :staff))
    for organizer in [admin, staff] {
      tab = organizer.open_tab("/join/exhibitor")
      tab.type("Company", "Alpine Foods")
      tab.type("Booth number", "B12")
      tab.click("Join as an exhibitor")
      expect organizer.send(Server.account.me()).side is none
      expect tab.is_visible("Organizers can see who every buyer is, so they can't be exhibitors.")
    }

    staff.send(Server.buyers.join(Preferences {
      company: "Olga's",
      kind: grocer,
      categories: [wine],
    }))

    expect staff.send(Server.account.me()).side == :buyer
  })
}
