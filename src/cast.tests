// The small food show that the scenes are set in.
import calls
import server/scenarios { TestClient, wait }
import ./account { joined, signed_in }
import ./buyers { Preferences }
import ./rounds
import ./rows { BoothNumber, Company, Headline, InboxLimit, RankedCategory, Reach, Share }
import ./exhibitors { Booth }
import ./inbox
import ./labels
import ./pitches { Details }
import ./show { Settings }

pub const cheese = 1
pub const wine = 2
pub const bakery = 3
pub const grocer = 4
pub const hotel = 5
pub const cafe = 6

// Sets up the lists above, and returns the organizer.
pub fn open_show() -> TestClient {
  organizer = signed_in("admin")
  organizer.send(Server.labels.start(["Cheese", "Wine", "Bakery"], ["Grocer", "Hotel", "Café"]))
  organizer
}

pub fn change_settings(organizer: TestClient, change: fn(edit Settings)) {
  saved = organizer.send(Server.show.settings())
  var wanted = copy saved
  change(edit wanted)
  _ = organizer.send(Server.show.update(calls.Edit.of(saved, wanted)))
}

// A ranking whose shares were left alone.
pub fn ranked(ids: [Int]) -> List<RankedCategory> { ids.map(id => RankedCategory { id }) }

pub fn shared(shares: [(Int, Share)]) -> List<RankedCategory> {
  shares.map(((id, share)) => RankedCategory { id, share })
}

pub fn new_buyer(name: Str, kind: Int, ids: List<Int>, limit: InboxLimit = 10) -> TestClient {
  new_buyer_with(name, kind, ranked(ids), limit)
}

pub fn new_buyer_with(
  name: Str,
  kind: Int,
  categories: List<RankedCategory>,
  limit: InboxLimit,
) -> TestClient {
  buyer = joined(name)
  company = Company.of("{name} & Co") else panic("that's short enough")
  buyer.send(Server.buyers.join(Preferences { company, kind, inbox_limit: limit, categories }))
  buyer
}

pub fn prefer(buyer: TestClient, wanted: Preferences) {
  saved = buyer.send(Server.buyers.preferences())
  _ = buyer.send(Server.buyers.update(calls.Edit.of(saved, wanted)))
}

pub fn new_exhibitor(name: Str, company: Company, booth: BoothNumber = "A1") -> TestClient {
  exhibitor = joined(name)
  exhibitor.send(Server.exhibitors.join(Booth { company, number: booth }))
  exhibitor
}

// Returns the new pitch's id.
pub fn post(
  exhibitor: TestClient,
  headline: Headline,
  category: Int,
  kinds: List<Int>,
  reach: Reach = 50,
) -> Text {
  exhibitor.send(Server.pitches.post(Details {
    headline,
    body: "Come and try it.",
    category,
    kinds,
    reach,
  }))
}

// Posts this many pitches, each from an exhibitor of its own, and returns those exhibitors.
pub fn post_each(cheeses: Size, wines: Size, breads: Size, reach: Reach = 50) -> List<TestClient> {
  categories = List.filled(cheeses, cheese) + List.filled(wines, wine) + List.filled(breads, bakery)
  List.filled_by(categories.size, i => {
    exhibitor = new_exhibitor("maker{i}", "Maker")
    _ = post(exhibitor, "Try it", categories[i], [grocer, hotel], reach: reach)
    exhibitor
  })
}

pub fn post_plenty() -> List<TestClient> { post_each(8, 3, 3) }

pub data ReadyShow { organizer: TestClient, eve: TestClient, ann: TestClient, gouda: Text }

// The smallest show that's ready for a round, which would send Eve's Gouda to Ann.
pub fn ready_show() -> ReadyShow {
  (organizer, eve) = (open_show(), new_exhibitor("eve", "Alpine Foods"))
  gouda = post(eve, "Gouda", cheese, [grocer])
  ReadyShow { organizer, eve, ann: new_buyer("ann", grocer, [cheese, bakery]), gouda }
}

// Waits for the next day, and starts its round.
pub fn next_round(organizer: TestClient, number: Int) {
  wait(24h)
  organizer.send(Server.rounds.start(number))
}

// The headlines that a buyer got in one round, in the inbox's order.
pub fn headlines(buyer: TestClient, round: Int) -> List<Text> {
  pitches = buyer.send(Server.inbox.mine()).pitches
  pitches.filter(pitch => pitch.round == round).map(pitch => copy pitch.headline)
}
