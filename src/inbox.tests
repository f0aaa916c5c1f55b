import test_tabs { css }
import server/scenarios { TestClient, becomes_true, move_clock, wait }
import ./cast {
  bakery, cheese, grocer, new_buyer, new_exhibitor, next_round, open_show, post, wine, ranked,
}
import ./main { play }
import ./rounds
import ./pitches

pub data Cast { organizer: TestClient, ann: TestClient, gouda: Text, rye: Text }

// Ann's first round has the Riesling and the Gouda, and her second has the Rye.
pub fn before_first_round() -> Cast {
  organizer = open_show()
  eve = new_exhibitor("eve", "Alpine Foods", booth: "B12")
  (rye, gouda) = (post(eve, "Rye", bakery, [grocer]), post(eve, "Gouda", cheese, [grocer]))
  _ = post(new_exhibitor("flo", "Mosel Cellars", booth: "B2"), "Riesling", wine, [grocer])
  Cast { organizer, ann: new_buyer("ann", grocer, [wine, cheese, bakery], limit: 2), gouda, rye }
}

test "each round arrives on an open screen, best first, under its own day"
    with scenarios, test_tabs {
  play(() => {
    Cast { organizer, ann, .. } = before_first_round()
    tab = ann.open_tab("/")
    expect tab.has_text(css(".empty"), "Your first pitches will arrive")
    organizer.send(Server.rounds.start(1))
    expect becomes_true(21s, () => tab.texts(css(".pitch h3")) == ["Riesling", "Gouda"])
    expect tab.texts(css(".pitch :is(.badge, .place, b, .booth)")) == [
      "Wine", "Your #1", "Mosel Cellars", "Booth B2", "Cheese", "Your #2", "Alpine Foods",
      "Booth B12",
    ]

    tab.close()
    next_round(organizer, 2)
    later = ann.open_tab("/inbox")
    expect later.texts(css(".pitch h3")) == ["Rye"]
    expect later.texts(css("[role=tab] .badge")) == ["1 new", "2 new"]
    later.click(css("[role=tab]:last-child"))
    expect later.texts(css(".pitch h3")) == ["Riesling", "Gouda"]
  })
}

test "a buyer marks pitches, changes their mind and leaves a note" with scenarios, test_tabs {
  play(() => {
    Cast { organizer, ann, .. } = before_first_round()
    next_round(organizer, 1)
    tab = ann.open_tab("/inbox")
    expect tab.texts(css(".tally p")) == ["2 pitches · 0 interesting · 2 to go"]
    tab.click("Interested in Gouda")
    tab.click("Pass on Riesling")
    expect tab.texts(css(".tally p")) == ["2 pitches · 1 interesting · all done"]
    expect ["passed", "interested", "unused"].map(mark => tab.count(css(".slot.{mark}")))
      == [1, 1, 8]

    tab.click("Pass on Riesling")
    tab.click("Note on Gouda")
    tab.type("Your note", "Do you ship?")
    tab.click("Send")
    tab.reload()
    expect tab.texts(css(".tally p")) == ["2 pitches · 1 interesting · 1 to go"]
    expect tab.texts(css("q")) == ["Do you ship?"]
  })
}

test "a mark outlasts a lost reply, and goes back if it never arrives" with scenarios, test_tabs {
  play(() => {
    Cast { organizer, ann, .. } = before_first_round()
    next_round(organizer, 1)
    tab = ann.open_tab("/inbox")
    tab.set_network(:lost_reply(1))
    tab.click("Interested in Gouda")
    wait(1m)
    tab.set_network(:offline)
    tab.click("Interested in Riesling")
    expect tab.count(css(".slot.interested")) == 2
    wait(1m)
    expect tab.count(css(".slot.interested")) == 1
    expect ann.send(Server.inbox.mine()).pitches.map(pitch => pitch.mark)
      == [:unmarked, :interested]
  })
}

test "a buyer only marks what they were sent, and only notes what interests them" with scenarios {
  play(() => {
    Cast { organizer, ann, gouda, rye } = before_first_round()
    next_round(organizer, 1)
    expect ann.send(Server.inbox.set_mark(rye, :interested)) fails e
      and e.message == "That pitch isn't in your inbox."
    expect organizer.send(Server.inbox.set_mark(gouda, :interested)) fails e
      and e.kind is :not_found
    expect organizer.send(Server.inbox.mine()) fails e and e.message == "That's only for buyers."
    expect ann.send(Server.inbox.set_note(gouda, Edit.of("", "Hello"))) fails e
      and e.message.starts_with("Mark this pitch as interesting first")
  })
}

test "a latecomer waits for the next round, and is told if they're on a break"
    with scenarios, test_tabs {
  play(() => {
    Cast { organizer, .. } = before_first_round()
    next_round(organizer, 1)
    bo = new_buyer("bo", grocer, [wine], limit: 0)
    tab = bo.open_tab("/inbox")
    expect tab.has_text(css(".empty"), "Your first pitches will arrive")
    expect tab.has_text(css(".alert"), "Your inbox limit is 0, so rounds skip you.")

    tab.close()
    next_round(organizer, 2)
    later = bo.open_tab("/inbox")
    expect later.texts(css("[role=tab]")) == ["Wed, Mar 3"]
    expect later.has_text(css(".empty"), "This round had nothing for you.")
  })
}

test "an inbox follows the current ranking, with what's no longer in it last" with scenarios {
  play(() => {
    Cast { organizer, ann, .. } = before_first_round()
    for round in 1..=2 { next_round(organizer, round) }
    cast.prefer(ann, buyers.Preferences {
      company: "Ann's",
      kind: grocer,
      categories: ranked([bakery, cheese]),
    })

    expect ann.send(Server.inbox.mine()).pitches.map(pitch => copy pitch.headline)
      == ["Rye", "Gouda", "Riesling"]
  })
}

test "a new round doesn't put another pitch under a buyer's finger" with scenarios, test_tabs {
  play(() => {
    Cast { organizer, ann, .. } = before_first_round()
    organizer.send(Server.rounds.start(1))
    tab = ann.open_tab("/inbox")
    wait(1m)
    move_clock(24h)
    organizer.send(Server.rounds.start(2))
    expect becomes_true(21s, () => tab.count(css("[role=tab]")) == 2)
    tab.click(css(".pitch:first-child .keep"))
    marked = ann.send(Server.inbox.mine()).pitches.filter(pitch => pitch.mark is :interested)
    expect marked.map(pitch => copy pitch.headline) == ["Riesling"]

    // The new day is a press away, and is still open after a reload.
    tab.click(css("[role=tab]:first-child"))
    expect tab.texts(css(".pitch h3")) == ["Rye"] and tab.address() == "/inbox"
    tab.reload()
    expect tab.texts(css(".pitch h3")) == ["Rye"]
  })
}

type Opening = before_first_round | after_it | by_choosing_its_tab
type News = round | round_while_hidden | renamed_category | removed_kind

test "whatever the organizer does, an open inbox keeps its pitches in place and a note open"
    with scenarios, test_tabs {
  set_time_limit(2m)
  (opening, news) = (each(Opening.all), each(News.all))
  play(() => {
    Cast { organizer, ann, .. } = before_first_round()
    if opening is not :before_first_round { organizer.send(Server.rounds.start(1)) }
    tab = ann.open_tab("/inbox")
    if opening is :before_first_round { organizer.send(Server.rounds.start(1)) }
    wait(21s)
    if opening is :by_choosing_its_tab { tab.click(css("[role=tab]")) }
    tab.click("Interested in Gouda")
    tab.click("Note on Gouda")
    tab.type("Your note", "Do you")

    wait(2m)
    move_clock(24h)
    match news {
      :round => organizer.send(Server.rounds.start(2))
      :renamed_category => _ = organizer.send(Server.labels.rename(wine, Edit.of("Wine", "Zin")))
      :removed_kind => organizer.send(Server.labels.remove(cast.cafe, calls.Seen.of("Café")))
      :round_while_hidden => {
        tab.hide()
        organizer.send(Server.rounds.start(2))
        tab.show()
      }
    }

    wait(21s)
    expect tab.texts(css(".pitch h3")) == ["Riesling", "Gouda"]
    expect tab.value("Your note") == "Do you"
  })
}

// Returns the inbox of a buyer who has been sent a plain pitch, and then a rival's.
fn beside_a_rival(headline: Str, body: Str, company: Str, booth: Str) -> test_tabs.BrowserTab {
  organizer = open_show()
  _ = post(new_exhibitor("eve", "Alpine Foods"), "Gouda", cheese, [grocer])
  rival = new_exhibitor(
    "flo",
    rows.Company.of(company) else panic("it fits"),
    booth: rows.BoothNumber.of(booth) else panic("it fits"),
  )
  _ = rival.send(Server.pitches.post(pitches.Details {
    headline: rows.Headline.of(headline) else panic("it fits"),
    body: rows.Body.of(body) else panic("it fits"),
    category: wine,
    kinds: [grocer],
    reach: 1,
  }))

  ann = new_buyer("ann", grocer, [cheese, wine])
  organizer.send(Server.rounds.start(1))
  ann.open_tab("/inbox")
}

test "a pitch full of line breaks doesn't push another's buttons off the screen"
    with scenarios, test_tabs {
  play(() => {
    tab = beside_a_rival("Buy", "a{"\n".repeat(398)}b", "Spam Inc", "B2")
    tab.resize(1280, 900)
    expect tab.bounding_box("Interested in Gouda").y < 900.0
  })
}

test "no text that an exhibitor may type takes over a buyer's inbox" with scenarios, test_tabs {
  // U+FDFD is about the widest character, and U+0301 is an accent that stacks.
  filler = each("\n", "x\n", "\u{2028}", "W", "\u{fdfd}", "\u{301}")
  [headline, body, company, booth] = [80, 400, 60, 12].map(
    limit => "a{filler.repeat((limit - 2) / filler.char_count())}b"
  ) else panic("there are four")

  play(() => {
    tab = beside_a_rival(headline, body, company, booth)
    for width in [1280, 360] {
      tab.resize(width, 800)
      expect tab.bounding_boxes(css(".pitch")).all(card => card.height < 800.0)
      expect not tab.overflows_horizontally(css(".pitch:last-child"))
    }
  })
}
