import calls { Edit }
import test_tabs { css }
import server/scenarios { TestClient, anonymous, becomes_true, wait }
import ./buyers { Preferences }
import ./cast {
  ReadyShow, cafe, cheese, grocer, hotel, new_buyer, new_exhibitor, next_round, open_show, post,
  ready_show,
}
import ./inbox
import ./main { play }

data Cast { organizer: TestClient, eve: TestClient, flo: TestClient, ann: TestClient, gouda: Text }

// Eve's Gouda reaches three buyers and her Brie one. Ann likes the Gouda and Flo's Feta, Bo likes
// both of Eve's, and Cy passes.
fn after_first_round() -> Cast {
  organizer = open_show()
  (eve, flo) = (new_exhibitor("eve", "Alpine Foods"), new_exhibitor("flo", "Aegean"))
  (gouda, brie) =
    (post(eve, "Gouda", cheese, [grocer, hotel, cafe]), post(eve, "Brie", cheese, [hotel]))
  feta = post(flo, "Feta", cheese, [grocer])
  (ann, bo) = (new_buyer("ann", grocer, [cheese]), new_buyer("bo", hotel, [cheese]))
  cy = new_buyer("cy", cafe, [cheese])
  next_round(organizer, 1)

  cy.send(Server.inbox.set_mark(gouda, :passed))
  for (buyer, id) in [(copy bo, brie), (copy ann, copy gouda), (copy ann, feta), (bo, copy gouda)] {
    buyer.send(Server.inbox.set_mark(id, :interested))
    wait(1m)
  }

  _ = ann.send(Server.inbox.set_note(gouda, Edit.of("", "=1+1")))
  Cast { organizer, eve, flo, ann, gouda }
}

test "an exhibitor sees who is interested, until they change their mind" with scenarios, test_tabs {
  play(() => {
    Cast { eve, ann, gouda, .. } = after_first_round()
    tab = eve.open_tab("/pitches")
    expect tab.texts(css(".results"))
      == ["Reached 3 buyers · 2 interested", "Reached 1 buyer · 1 interested"]
    tab.click("Leads")
    expect tab.texts(css(".stats dd")) == ["4", "3", "75%"]
    expect tab.texts(css("td b")) == ["bo", "ann", "bo"]
    expect tab.texts(css(".two-lines span")) == ["Gouda", "Gouda", "Brie"]
    expect tab.texts(css("td q")) == ["=1+1"]
    expect tab.attribute("ann@example.com", "href") == "mailto:ann@example.com"

    ann.send(Server.inbox.set_mark(gouda, :passed))
    expect becomes_true(10s, () => tab.texts(css(".stats dd")) == ["4", "2", "50%"])
    expect not tab.screen().contains("ann")
  })
}

test "a repeated mark changes nothing, and a lead that comes back has its note" with scenarios {
  play(() => {
    Cast { eve, ann, gouda, .. } = after_first_round()
    leads = eve.send(Server.leads.mine())
    ann.send(Server.inbox.set_mark(gouda, :interested))
    expect eve.send(Server.leads.mine()) == leads

    ann.send(Server.inbox.set_mark(gouda, :unmarked))
    expect eve.send(Server.leads.mine()).map(lead => "{lead.name}{lead.note}") == ["bo", "bo"]
    ann.send(Server.inbox.set_mark(gouda, :interested))
    expect eve.send(Server.leads.mine()).map(lead => "{lead.name}{lead.note}")
      == ["ann=1+1", "bo", "bo"]
  })
}

test "the download has an exhibitor's own leads, and no note runs as a formula" with scenarios {
  play(() => {
    Cast { organizer, eve, flo, ann, .. } = after_first_round()
    expect eve.get("/leads.csv").body.lines() == [
      `Name,Company,Kind,Email,Pitch,Note`,
      `"bo","bo & Co","Hotel","bo@example.com","Gouda",""`,
      `"ann","ann & Co","Grocer","ann@example.com","Gouda","'=1+1"`,
      `"bo","bo & Co","Hotel","bo@example.com","Brie",""`,
    ]
    expect flo.send(Server.leads.mine()).map(lead => "{lead.name} {lead.pitch}{lead.note}")
      == ["ann Feta"]
    expect [organizer, ann, anonymous()].map(other => other.get("/leads.csv").status())
      == [403, 403, 401]
  })
}

test "the download starts empty, and has a buyer's current company and kind" with scenarios {
  play(() => {
    ReadyShow { organizer, eve, ann, gouda } = ready_show()
    next_round(organizer, 1)
    headings = "Name,Company,Kind,Email,Pitch,Note"
    expect eve.get("/leads.csv").body.lines() == [headings]

    ann.send(Server.inbox.set_mark(gouda, :interested))
    _ = ann.send(Server.inbox.set_note(gouda, Edit.of("", `Two "big" wheels, please`)))
    saved = ann.send(Server.buyers.preferences())
    cast.prefer(ann, Preferences { ..saved, company: "Seaview", kind: hotel })
    expect eve.get("/leads.csv").body.lines() == [
      headings,
      `"ann","Seaview","Hotel","ann@example.com","Gouda","Two ""big"" wheels, please"`,
    ]
  })
}
