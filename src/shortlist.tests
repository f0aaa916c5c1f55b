// A shortlist on paper.
import calls { Edit }
import test_tabs { BrowserTab, css }
import server/scenarios
import ./account { signed_in }
import ./cast { new_buyer, new_exhibitor, post }
import ./inbox
import ./labels
import ./main { play }
import ./rounds
import ./rows { BoothNumber, Company, Headline, LabelName, Note }

// What's inside the margins, in pixels.
table Paper | width: Int | height: Int {
  a4        | 700        | 1020
  letter    | 722        | 955
}

data Entry { booth: BoothNumber, company: Company, headline: Headline, note: Note }

// Returns the printout of a buyer who is interested in all of these.
fn print(entries: [Entry], category: LabelName, paper: Paper) -> BrowserTab {
  organizer = signed_in("admin")
  organizer.send(Server.labels.start([category], ["Grocer"]))
  ids = List.filled_by(entries.size, i => {
    Entry { booth, company, headline, .. } = entries[i]
    post(new_exhibitor("maker{i}", company, booth: booth), headline, 1, [2])
  })

  ann = new_buyer("ann", 2, [1])
  organizer.send(Server.rounds.start(1))
  for i, id in ids {
    ann.send(Server.inbox.set_mark(id, :interested))
    _ = ann.send(Server.inbox.set_note(id, Edit.of("", entries[i].note)))
  }

  tab = ann.open_tab("/shortlist")
  tab.resize(paper.width, paper.height)
  tab.set_printing(true)
  tab
}

const gouda = Entry {
  booth: "B1",
  company: "Alpine Foods",
  headline: "Award-winning farmhouse Gouda, matured for eighteen months",
  note: "I'll come by at 2. Please bring the wholesale price list.",
}

test "ten pitches with notes print on two pages, in booth order and with no buttons"
    with scenarios, test_tabs {
  set_time_limit(2m)
  categories: List<LabelName> = ["Cheese", "Artisan cheese, butter and dairy produce"]
  (category, paper) = (each(categories), each(Paper.all))
  play(() => {
    booths: List<BoothNumber> = ["B10", "B9", "B8", "B7", "B6", "B5", "B4", "B3", "B2", "B1"]
    tab = print(booths.map(booth => Entry { ..gouda, booth }), category, paper)
    expect tab.texts(css(".booth-sign")) == booths.reversed().map(booth => "{booth}")

    // A page may leave out a row that doesn't fit, and repeats the headings.
    last = tab.bounding_box(css("tbody tr:last-of-type"))
    expect last.y + last.height * 3.0 < F64(paper.height * 2)
    expect tab.count(css("button, select")) == 0
  })
}
