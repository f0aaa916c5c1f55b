import ../cast { ranked }
import ./market { Buyer, Pitch }

const cheese = 1
const wine = 2
const grocer = 11
const hotel = 12

fn inboxes(pitches: List<Pitch>, buyers: List<Buyer>, lottery: u64 = 0) -> List<List<Int>> {
  match_up(Market { pitches, buyers, lottery }).inboxes.map(inbox => inbox.sorted())
}

test "a pitch that's turned away tries elsewhere" {
  pitches: List<Pitch> = [
    Pitch { exhibitor: 0, category: cheese, kinds: [grocer, hotel], reach: 1 },
    Pitch { exhibitor: 0, category: wine, kinds: [grocer, hotel], reach: 1 },
  ]
  buyers: List<Buyer> = [
    Buyer { kind: grocer, categories: ranked([wine, cheese]), limit: 1 },
    Buyer { kind: hotel, categories: ranked([wine, cheese]), limit: 1 },
  ]
  expect match_up(Market { pitches, buyers }) == Matching { inboxes: [[1], [0]], offers: 3 }
}

test "where the two sides disagree, each pitch gets the buyer that it prefers" {
  pitches: List<Pitch> = [
    Pitch { exhibitor: 0, category: cheese, kinds: [grocer, hotel], reach: 1 },
    Pitch { exhibitor: 0, category: wine, kinds: [hotel, grocer], reach: 1 },
  ]
  buyers: List<Buyer> = [
    Buyer { kind: grocer, categories: ranked([wine, cheese]), limit: 1 },
    Buyer { kind: hotel, categories: ranked([cheese, wine]), limit: 1 },
  ]
  expect inboxes(pitches, buyers) == [[0], [1]]
}

test "a buyer gets nothing that's unwanted, old or over their limit" {
  pitch = Pitch { exhibitor: 0, category: cheese, kinds: [grocer], reach: 9 }
  keen = Buyer { kind: grocer, categories: ranked([cheese]), limit: 10 }
  buyers: List<Buyer> = [
    Buyer { ..keen, kind: hotel },
    Buyer { ..keen, categories: ranked([wine]) },
    Buyer { ..keen, seen: Set.of([0]) },
    Buyer { ..keen, limit: 0 },
    keen,
  ]
  expect inboxes([pitch], buyers) == [[], [], [], [], [0]]
}

test "a buyer's shares and spread of exhibitors hold whatever the lottery draws" {
  // Exhibitor 0 has three cheeses and a wine, 1 has a cheese, and 2 has a wine.
  offers = [(0, cheese), (0, cheese), (0, cheese), (0, wine), (1, cheese), (2, wine)]
  pitches =
    offers.map(((exhibitor, category)) => Pitch { exhibitor, category, kinds: [grocer], reach: 1 })
  buyer = Buyer { kind: grocer, categories: cast.shared([(cheese, 2), (wine, 1)]), limit: 3 }
  var outcomes = Set<List<Int>>()
  for lottery in 0..200 {
    outcomes.add(copy inboxes(pitches, [buyer], lottery: u64(lottery))[0])
  }

  expect outcomes.size == 6
  expect [0, 1, 2].all(gouda => outcomes.has([gouda, 3, 4]) and outcomes.has([gouda, 4, 5]))
}

test "a show with no pitches or no buyers has an empty round" {
  expect inboxes([], [Buyer { kind: grocer, categories: [], limit: 10 }]) == [[]]
  expect inboxes([Pitch { exhibitor: 0, category: cheese, kinds: [grocer], reach: 9 }], [])
    .is_empty()
}

test "pitches that want the same kind of buyer spread out over them" {
  pitches = List.filled(10, Pitch { exhibitor: 0, category: cheese, kinds: [grocer], reach: 10 })
  buyers = List.filled(100, Buyer { kind: grocer, categories: ranked([cheese]), limit: 10 })

  // Independent draws reach 65 buyers on average, and one shared order would reach 10.
  expect inboxes(pitches, buyers, lottery: u64(each(0..5))).count(inbox => not inbox.is_empty())
    > 50
}

test "posting first gives a pitch no edge in a tie" {
  pitches = List.filled(2, Pitch { exhibitor: 0, category: cheese, kinds: [grocer], reach: 1 })
  buyers: List<Buyer> = [Buyer { kind: grocer, categories: ranked([cheese]), limit: 1 }]
  var wins = 0
  for lottery in 0..1_000 {
    if inboxes(pitches, buyers, lottery: u64(lottery)) == [[0]] { wins += 1 }
  }

  expect 450 < wins < 550
}
