// A buyer's shortlist, on screen and on paper.
import calls { Edit }
import test_tabs { BrowserTab, css }
import server/scenarios
import ./account { signed_in }
import ./cast { new_buyer, new_exhibitor, next_round, post }
import ./inbox { before_first_round }
import ./labels
import ./main { play }
import ./rounds
import ./rows { BoothNumber, Company, Headline, LabelName, Note }

test "the shortlist has every day's interesting pitches, in booth order" with scenarios, test_tabs {
  play(() => {
    inbox.Cast { organizer, ann, .. } = before_first_round()
    next_round(organizer, 1)
    next_round(organizer, 2)
    tab = ann.open_tab("/shortlist")
    expect tab.is_visible("0 booths to visit")

    for pitch in ann.send(Server.inbox.mine()).pitches {
      ann.send(Server.inbox.set_mark(pitch.id, :interested))
    }

    tab.reload()
    expect tab.is_visible("2 booths to visit")
    expect tab.texts(css(".booth-sign")) == ["B2", "B12", "B12"]

    tab.click("Inbox")
    tab.click("Pass on Rye")
    tab.click("Shortlist")
    expect tab.texts(css(".two-lines span")) == ["Riesling", "Gouda"]
  })
}

// ## On paper

// What's inside the margins, in pixels.
table Paper | width: Int | height: Int {
  a4        | 700        | 1020
  letter    | 722        | 955
}

data Entry { booth: BoothNumber, company: Company, headline: Headline, note: Note }

// Returns the printout of a buyer who is interested in all of these.
fn print(entries: [Entry], category: LabelName, paper: Paper) -> BrowserTab {
  organizer = signed_in("admin")
  organizer.send(Server.labels.start([category], ["Grocer"]))
  ids = List.filled_by(entries.size, i => {
    Entry { booth, company, headline, .. } = entries[i]
    post(new_exhibitor("maker{i}", company, booth: booth), headline, 1, [2])
  })

  ann = new_buyer("ann", 2, [1])
  organizer.send(Server.rounds.start(1))
  for i, id in ids {
    ann.send(Server.inbox.set_mark(id, :interested))
    _ = ann.send(Server.inbox.set_note(id, Edit.of("", entries[i].note)))
  }

  tab = ann.open_tab("/shortlist")
  tab.resize(paper.width, paper.height)
  tab.set_printing(true)
  tab
}

const gouda = Entry {
  booth: "B1",
  company: "Alpine Foods",
  headline: "Award-winning farmhouse Gouda, matured for eighteen months",
  note: "I'll come by at 2. Please bring the wholesale price list.",
}

test "ten pitches with notes print on two pages, in booth order and with no buttons"
    with scenarios, test_tabs {
  set_time_limit(2m)
  categories: List<LabelName> = ["Cheese", "Artisan cheese, butter and dairy produce"]
  (category, paper) = (each(categories), each(Paper.all))
  play(() => {
    booths: List<BoothNumber> = ["B10", "B9", "B8", "B7", "B6", "B5", "B4", "B3", "B2", "B1"]
    tab = print(booths.map(booth => Entry { ..gouda, booth }), category, paper)
    expect tab.texts(css(".booth-sign")) == booths.reversed().map(booth => "{booth}")

    // A page may leave out a row that doesn't fit, and repeats the headings.
    last = tab.bounding_box(css("tbody tr:last-of-type"))
    expect last.y + last.height * 3.0 < F64(paper.height * 2)
    expect not tab.is_visible(css("button, select"))
  })
}

// A text that's just at its field's limit.
fn filled(filler: Str, limit: Int) -> Text { "a{filler.repeat((limit - 1) / filler.char_count())}" }

test "whatever is typed, the pitch gets the most room on paper and nothing is cut off"
    with scenarios, test_tabs {
  set_time_limit(3m)
  (filler, paper) = (each("", "W", " wholesale", "奶酪"), each(Paper.all))
  [booth, company, headline, note, category] = [12, 60, 80, 200, 40].map(limit => if filler == "" {
    "a"
  } else {
    filled(filler, limit)
  }) else panic("there are five")

  play(() => {
    entry = Entry {
      booth: BoothNumber.of(booth) else panic("it fits"),
      company: Company.of(company) else panic("it fits"),
      headline: Headline.of(headline) else panic("it fits"),
      note: Note.of(note) else panic("it fits"),
    }

    tab = print([entry, gouda], LabelName.of(category) else panic("it fits"), paper)
    widths = tab.bounding_boxes(css("th")).map(box => box.width)
    expect widths[2] > F64(paper.width) / 3.0 and [0, 1, 3].all(i => widths[i] < widths[2])
    expect not tab.overflows_horizontally(css("html, .data-table, td, td *"))
  })
}

test "an ordinary word isn't broken in any column on paper" with scenarios, test_tabs {
  paper = each(Paper.all)
  play(() => {
    long = Entry {
      booth: "MEZZANINE",
      company: "Handelsgesellschaft",
      headline: "Uncharacteristically",
      note: "Recommendations",
    }

    tab = print([long], "Telecommunications", paper)

    // Each is one word, so has to be one line high.
    parts = tab.bounding_boxes(css("td :is(span, b, q)"))
    expect parts.size == 5 and parts.all(part => part.height < 28.0)
  })
}
