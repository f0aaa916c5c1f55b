// All that a round knows about the show. A pitch or a buyer is known by its position in the Market,
// and a category or a kind by its id. A ranking has the favorite first.

pub data Pitch { category: Int, kinds: List<Int>, reach: Size }

// `seen` has the pitches that they got in earlier rounds.
pub data Buyer { kind: Int, categories: List<Int>, limit: Size, seen: Set<Int> = Set() }

// `lottery` is a random number, which settles the ties that the rankings leave.
pub data Market { pitches: List<Pitch>, buyers: List<Buyer>, lottery: u64 = 0 }

pub fn Market.is_eligible(self, pitch: Int, buyer: Int) -> Bool {
  @pitches[pitch].kinds.has(@buyers[buyer].kind)
    and @buyers[buyer].categories.has(@pitches[pitch].category)
    and not @buyers[buyer].seen.has(pitch)
}

// Where the pitch ranks this buyer. Lower is better.
pub fn Market.buyer_rank(self, pitch: Int, buyer: Int) -> Int {
  rank(@pitches[pitch].kinds, @buyers[buyer].kind)
}

// Where the buyer ranks this pitch. Lower is better.
pub fn Market.pitch_rank(self, pitch: Int, buyer: Int) -> Int {
  rank(@buyers[buyer].categories, @pitches[pitch].category)
}

fn rank(ranking: [Int], id: Int) -> Int { ranking.find(id) else ranking.size }

// Every pair has a lottery ticket of its own. If all the pitches broke their ties in one order, the
// same few buyers would get them all. The mixing is SplitMix64's.
pub fn Market.ticket(self, pitch: Int, buyer: Int) -> u64 {
  var bits = @lottery +% (u64.wrap(pitch) <<% 32) +% u64.wrap(buyer)
  bits = (bits ^ (bits >> 30)) *% 0xbf58476d1ce4e5b9
  bits = (bits ^ (bits >> 27)) *% 0x94d049bb133111eb
  bits ^ (bits >> 31)
}
