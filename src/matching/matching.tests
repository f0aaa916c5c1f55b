import random
import ../../share/shares
import ../cast { ranked }
import ../rows { InboxLimit, RankedCategory, Share }
import ./market { Buyer, Pitch }

const cheese = 1
const wine = 2
const grocer = 11
const hotel = 12

fn inboxes(pitches: List<Pitch>, buyers: List<Buyer>, lottery: u64 = 0) -> List<List<Int>> {
  match_up(Market { pitches, buyers, lottery }).inboxes.map(inbox => inbox.sorted())
}

test "a pitch that's turned away tries elsewhere" {
  pitches: List<Pitch> = [
    Pitch { exhibitor: 0, category: cheese, kinds: [grocer, hotel], reach: 1 },
    Pitch { exhibitor: 0, category: wine, kinds: [grocer, hotel], reach: 1 },
  ]
  buyers: List<Buyer> = [
    Buyer { kind: grocer, categories: ranked([wine, cheese]), limit: 1 },
    Buyer { kind: hotel, categories: ranked([wine, cheese]), limit: 1 },
  ]
  expect match_up(Market { pitches, buyers }) == Matching { inboxes: [[1], [0]], offers: 3 }
}

test "where the two sides disagree, each pitch gets the buyer that it prefers" {
  pitches: List<Pitch> = [
    Pitch { exhibitor: 0, category: cheese, kinds: [grocer, hotel], reach: 1 },
    Pitch { exhibitor: 0, category: wine, kinds: [hotel, grocer], reach: 1 },
  ]
  buyers: List<Buyer> = [
    Buyer { kind: grocer, categories: ranked([wine, cheese]), limit: 1 },
    Buyer { kind: hotel, categories: ranked([cheese, wine]), limit: 1 },
  ]
  expect inboxes(pitches, buyers) == [[0], [1]]
}

test "a buyer gets nothing that's unwanted, old or over their limit" {
  pitch = Pitch { exhibitor: 0, category: cheese, kinds: [grocer], reach: 9 }
  keen = Buyer { kind: grocer, categories: ranked([cheese]), limit: 10 }
  buyers: List<Buyer> = [
    Buyer { ..keen, kind: hotel },
    Buyer { ..keen, categories: ranked([wine]) },
    Buyer { ..keen, seen: Set.of([0]) },
    Buyer { ..keen, limit: 0 },
    keen,
  ]
  expect inboxes([pitch], buyers) == [[], [], [], [], [0]]
}

test "a buyer's shares and spread of exhibitors hold whatever the lottery draws" {
  // Exhibitor 0 has three cheeses and a wine, 1 has a cheese, and 2 has a wine.
  offers = [(0, cheese), (0, cheese), (0, cheese), (0, wine), (1, cheese), (2, wine)]
  pitches =
    offers.map(((exhibitor, category)) => Pitch { exhibitor, category, kinds: [grocer], reach: 1 })
  buyer = Buyer { kind: grocer, categories: cast.shared([(cheese, 2), (wine, 1)]), limit: 3 }
  var outcomes = Set<List<Int>>()
  for lottery in 0..200 {
    outcomes.add(copy inboxes(pitches, [buyer], lottery: u64(lottery))[0])
  }

  expect outcomes.size == 6
  expect [0, 1, 2].all(gouda => outcomes.has([gouda, 3, 4]) and outcomes.has([gouda, 4, 5]))
}

test "with plenty on offer, a buyer gets what their form's preview showed" (
  wanted: [Share; 4],
  limit: InboxLimit,
  lottery: u64,
) {
  pitches =
    List.filled_by(40, i => Pitch { exhibitor: i % 7, category: i % 4, kinds: [grocer], reach: 1 })
  categories = List.filled_by(4, id => RankedCategory { id, share: wanted[id] })
  inbox = copy inboxes(pitches, [Buyer { kind: grocer, categories, limit }], lottery: lottery)[0]
  expect List.filled_by(4, id => Int(inbox.count(pitch => pitch % 4 == id)))
    == shares.preview(wanted.map(share => Size(share)), limit)
}

test "a show with no pitches or no buyers has an empty round" {
  expect inboxes([], [Buyer { kind: grocer, categories: [], limit: 10 }]) == [[]]
  expect inboxes([Pitch { exhibitor: 0, category: cheese, kinds: [grocer], reach: 9 }], [])
    .is_empty()
}

test "pitches that want the same kind of buyer spread out over them" {
  pitches = List.filled(10, Pitch { exhibitor: 0, category: cheese, kinds: [grocer], reach: 10 })
  buyers = List.filled(100, Buyer { kind: grocer, categories: ranked([cheese]), limit: 10 })

  // Independent draws reach 65 buyers on average, and one shared order would reach 10.
  expect inboxes(pitches, buyers, lottery: u64(each(0..5))).count(inbox => not inbox.is_empty())
    > 50
}

test "posting first gives a pitch no edge in a tie" {
  pitches = List.filled(2, Pitch { exhibitor: 0, category: cheese, kinds: [grocer], reach: 1 })
  buyers: List<Buyer> = [Buyer { kind: grocer, categories: ranked([cheese]), limit: 1 }]
  var wins = 0
  for lottery in 0..1_000 {
    if inboxes(pitches, buyers, lottery: u64(lottery)) == [[0]] { wins += 1 }
  }

  expect 450 < wins < 550
}

// ## A slow model

fn judge(market: Market, buyer: Int, rest: [Int], pitch: Int) -> (Bool, Int, Int, u64) {
  (ranking, offer) = (market.buyers[buyer].categories, market.pitches[pitch])
  place = ranking.map(it => it.id).find(offer.category) else panic("it's ranked")
  in_category = rest.filter(other => market.pitches[other].category == offer.category)
  from_exhibitor = in_category.count(other => market.pitches[other].exhibitor == offer.exhibitor)
  (in_category.size >= ranking[place].share, place, from_exhibitor, ~market.ticket(pitch, buyer))
}

// A buyer adds the best of their offers to their inbox, one at a time, until it's full.
fn choose(market: Market, buyer: Int, offers: [Int]) -> List<Int> {
  var inbox = List<Int>()
  while inbox.size < market.buyers[buyer].limit {
    left = offers.filter(pitch => not inbox.has(pitch))
    best = copy left.min_by(pitch => judge(market, buyer, inbox, pitch)) else break
    inbox.push(best)
  }

  inbox.sorted()
}

// Pitches go one after another, and a buyer chooses afresh from all that they've been offered.
fn slow_inboxes(market: Market) -> List<List<Int>> {
  var offers = List.filled(market.buyers.size, List<Int>()), held = copy offers, pitch = 0
  while pitch < market.pitches.size {
    unasked = List
      .filled_by(market.buyers.size, buyer => Int(buyer))
      .filter(buyer => market.is_eligible(pitch, buyer) and not offers[buyer].has(pitch))
    next =
      copy unasked.min_by(buyer => (market.buyer_rank(pitch, buyer), ~market.ticket(pitch, buyer)))
    if next is some(buyer) and held.count(inbox => inbox.has(pitch)) < market.pitches[pitch].reach {
      offers[buyer].push(pitch)
      held[buyer] = choose(market, buyer, offers[buyer])
      pitch = 0
    } else {
      pitch += 1
    }
  }

  held
}

fn some_of(edit rng: random.Rng, take ids: List<Int>) -> List<Int> {
  rng.shuffle(edit ids)
  ids.truncate(Size(1 + rng.below(ids.size)))
  ids
}

// The proofs leave ties open, so this checks that the lottery settles them, and not who came first.
test "a crowded round comes out as the slow model's does" (seed: u64) {
  var rng = random.new(seed)
  exhibitors = 1 + rng.below(8)
  pitches = List.filled_by(Size(rng.below(25)), _ => Pitch {
    exhibitor: rng.below(exhibitors),
    category: 1 + rng.below(3),
    kinds: some_of(edit rng, [grocer, hotel]),
    reach: Size(1 + rng.below(3)),
  })

  buyers = List.filled_by(5, _ => Buyer {
    kind: grocer + rng.below(2),
    categories: some_of(edit rng, [1, 2, 3]).map(id => RankedCategory {
      id,
      share: Share.of(1 + rng.below(4)) else panic("it's in range"),
    }),
    limit: Size(rng.below(8)),
    seen: Set.of([rng.below(25)]),
  })

  expect inboxes(pitches, buyers, lottery: seed)
    == slow_inboxes(Market { pitches, buyers, lottery: seed })
}
