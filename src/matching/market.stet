// All that a round knows about the show. A pitch or a buyer is known by its position in the Market,
// and a category or a kind by its id. A ranking has the favorite first.
import ../rows { RankedCategory }

// Two pitches have the same number for `exhibitor` if they're from the same one.
pub data Pitch { exhibitor: Int, category: Int, kinds: List<Int>, reach: Size }

// `seen` has the pitches that they got in earlier rounds.
pub data Buyer { kind: Int, categories: List<RankedCategory>, limit: Size, seen: Set<Int> = Set() }

// `lottery` is a random number, which settles the ties that the rankings leave.
pub data Market { pitches: List<Pitch>, buyers: List<Buyer>, lottery: u64 = 0 }

pub fn Market.is_eligible(self, pitch: Int, buyer: Int) -> Bool {
  @pitches[pitch].kinds.has(@buyers[buyer].kind)
    and @buyers[buyer].categories.any(ranked => ranked.id == @pitches[pitch].category)
    and not @buyers[buyer].seen.has(pitch)
}

// Where the pitch ranks this buyer. Lower is better.
pub fn Market.buyer_rank(self, pitch: Int, buyer: Int) -> Int {
  rank(@pitches[pitch].kinds, @buyers[buyer].kind)
}

fn rank(ranking: [Int], id: Int) -> Int { ranking.find(id) else ranking.size }

// What the buyer thinks of a pitch in their inbox, as an addition to the rest of it: whether it's
// an extra, its category's place, and how many like it they have from its exhibitor. Lower is
// better.
pub fn Market.pitch_rank(self, pitch: Int, buyer: Int, inbox: [Int]) -> (Bool, Int, Int) {
  (category, ranking) = (@pitches[pitch].category, @buyers[buyer].categories)
  place = ranking.find_where(ranked => ranked.id == category) else panic("it's eligible")
  in_category = inbox.count(held => @pitches[held].category == category)
  (in_category > ranking[place].share, place, @from_exhibitor(pitch, inbox))
}

// How many pitches in the inbox have both this one's exhibitor and its category.
pub fn Market.from_exhibitor(self, pitch: Int, inbox: [Int]) -> Int {
  Pitch { exhibitor, category, .. } = @pitches[pitch]
  inbox.count(held => @pitches[held].category == category and @pitches[held].exhibitor == exhibitor)
}

// Every pair has a lottery ticket of its own. If all the pitches broke their ties in one order, the
// same few buyers would get them all. The mixing is SplitMix64's.
pub fn Market.ticket(self, pitch: Int, buyer: Int) -> u64 {
  var bits = @lottery +% (u64.wrap(pitch) <<% 32) +% u64.wrap(buyer)
  bits = (bits ^ (bits >> 30)) *% 0xbf58476d1ce4e5b9
  bits = (bits ^ (bits >> 27)) *% 0x94d049bb133111eb
  bits ^ (bits >> 31)
}
