// What a round promises, in the brief's words. These are only for proofs, and share no code with
// the matching that they judge. `inboxes` has each buyer's pitches.
import ./market { Market }

pub spec fn keeps_inbox_limits(market: Market, inboxes: [List<Int>]) -> Bool {
  inboxes.size == market.buyers.size
    and every buyer in 0..inboxes.size { inboxes[buyer].size <= market.buyers[buyer].limit }
}

pub spec fn keeps_reach(market: Market, inboxes: [List<Int>]) -> Bool {
  every pitch in 0..market.pitches.size { reached(inboxes, pitch) <= market.pitches[pitch].reach }
}

// No inbox has a pitch twice, one from an earlier round, or one that either side didn't ask for.
pub spec fn is_wanted_and_new(market: Market, inboxes: [List<Int>]) -> Bool {
  every buyer in 0..inboxes.size {
    has_no_repeats(inboxes[buyer])
      and every pitch in inboxes[buyer] { may_meet(market, pitch, buyer) }
  }
}

// No eligible pair is left apart when each would take the other.
pub spec fn is_stable(market: Market, inboxes: [List<Int>]) -> Bool {
  every pitch in 0..market.pitches.size {
    every buyer in 0..market.buyers.size {
      if may_meet(market, pitch, buyer) and not inboxes[buyer].has(pitch) {
        not (buyer_would_take(market, inboxes[buyer], pitch, buyer)
          and pitch_would_take(market, inboxes, pitch, buyer))
      }
    }
  }
}

pub spec fn may_meet(market: Market, pitch: Int, buyer: Int) -> Bool {
  0 <= pitch < market.pitches.size
    and 0 <= buyer < market.buyers.size
    and market.pitches[pitch].kinds.has(market.buyers[buyer].kind)
    and market.buyers[buyer].categories.has(market.pitches[pitch].category)
    and not market.buyers[buyer].seen.has(pitch)
}

// The buyer has room, or prefers this pitch to one that they have.
pub spec fn buyer_would_take(market: Market, inbox: [Int], pitch: Int, buyer: Int) -> Bool {
  inbox.size < market.buyers[buyer].limit or any other in inbox {
    prefers(
      market.buyers[buyer].categories,
      market.pitches[pitch].category,
      market.pitches[other].category,
    )
  }
}

// The pitch has room, or prefers this buyer to one that it has.
pub spec fn pitch_would_take(market: Market, inboxes: [List<Int>], pitch: Int, buyer: Int) -> Bool {
  reached(inboxes, pitch) < market.pitches[pitch].reach or any other in 0..inboxes.size {
    inboxes[other].has(pitch)
      and prefers(market.pitches[pitch].kinds, market.buyers[buyer].kind, market.buyers[other].kind)
  }
}

pub spec fn prefers(ranking: [Int], this: Int, that: Int) -> Bool {
  ranking.find(this) is some(place) and place < (ranking.find(that) else ranking.size)
}

pub spec fn reached(inboxes: [List<Int>], pitch: Int) -> Int {
  inboxes.count(inbox => inbox.has(pitch))
}

pub spec fn has_no_repeats(items: [Int]) -> Bool {
  every i in 0..items.size {
    every j in 0..i { items[i] != items[j] }
  }
}
