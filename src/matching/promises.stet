// What a round promises, in the brief's words. These are only for proofs, and share no code with
// the matching that they judge. `inboxes` has each buyer's pitches.
import ../rows { RankedCategory }
import ./market { Market, Pitch }

pub spec fn keeps_inbox_limits(market: Market, inboxes: [List<Int>]) -> Bool {
  inboxes.size == market.buyers.size
    and every buyer in 0..inboxes.size { inboxes[buyer].size <= market.buyers[buyer].limit }
}

pub spec fn keeps_reach(market: Market, inboxes: [List<Int>]) -> Bool {
  every pitch in 0..market.pitches.size { reached(inboxes, pitch) <= market.pitches[pitch].reach }
}

// No inbox has a pitch twice, one from an earlier round, or one that either side didn't ask for.
pub spec fn is_wanted_and_new(market: Market, inboxes: [List<Int>]) -> Bool {
  every buyer in 0..inboxes.size {
    has_no_repeats(inboxes[buyer])
      and every pitch in inboxes[buyer] { may_meet(market, pitch, buyer) }
  }
}

// No eligible pair is left apart when each would take the other.
pub spec fn is_stable(market: Market, inboxes: [List<Int>]) -> Bool {
  every pitch in 0..market.pitches.size {
    every buyer in 0..market.buyers.size {
      if may_meet(market, pitch, buyer) and not inboxes[buyer].has(pitch) {
        not (buyer_would_take(market, inboxes[buyer], pitch, buyer)
          and pitch_would_take(market, inboxes, pitch, buyer))
      }
    }
  }
}

// The harms that shares are there to prevent, said without `buyer_prefers`. While a pitch that a
// buyer could have had is going spare, they have no room left, and if it's:
// - in a category that's short of its share, they have no more than their share of any other;
// - from an exhibitor they haven't got in its category, nobody has sent them two in that category.
pub spec fn wastes_no_spare_pitch(market: Market, inboxes: [List<Int>]) -> Bool {
  every pitch in 0..market.pitches.size {
    every buyer in 0..market.buyers.size {
      if may_meet(market, pitch, buyer)
          and not inboxes[buyer].has(pitch)
          and reached(inboxes, pitch) < market.pitches[pitch].reach {
        has_no_need_of(market, buyer, inboxes[buyer], pitch)
      }
    }
  }
}

pub spec fn has_no_need_of(market: Market, buyer: Int, inbox: [Int], spare: Int) -> Bool {
  inbox.size >= market.buyers[buyer].limit and every held in inbox {
    (over_share(market, buyer, inbox, spare) >= 0 or over_share(market, buyer, inbox, held) <= 0)
      and (market.pitches[held].category != market.pitches[spare].category
        or heard_from(market, inbox, spare) > 0
        or heard_from(market, inbox, held) == 1)
  }
}

// How far the inbox is over its share of this pitch's category.
pub spec fn over_share(market: Market, buyer: Int, inbox: [Int], pitch: Int) -> Int {
  category = market.pitches[pitch].category
  inbox.count(held => market.pitches[held].category == category)
    - share(market.buyers[buyer].categories, category)
}

// How many times the inbox has this pitch's exhibitor in its category.
pub spec fn heard_from(market: Market, inbox: [Int], pitch: Int) -> Int {
  Pitch { exhibitor, category, .. } = market.pitches[pitch]
  inbox.count(
    held => market.pitches[held].category == category
      and market.pitches[held].exhibitor == exhibitor
  )
}

pub spec fn may_meet(market: Market, pitch: Int, buyer: Int) -> Bool {
  0 <= pitch < market.pitches.size
    and 0 <= buyer < market.buyers.size
    and market.pitches[pitch].kinds.has(market.buyers[buyer].kind)
    and is_ranked(market.buyers[buyer].categories, market.pitches[pitch].category)
    and not market.buyers[buyer].seen.has(pitch)
}

// The buyer has room, or prefers this pitch to one that they have.
pub spec fn buyer_would_take(market: Market, inbox: [Int], pitch: Int, buyer: Int) -> Bool {
  inbox.size < market.buyers[buyer].limit or any held in inbox {
    buyer_prefers(
      market.buyers[buyer].categories,
      addition(market, inbox, held, pitch),
      addition(market, inbox, held, held),
    )
  }
}

// A pitch, as an addition to the rest of an inbox. This counts the pitches there that are in its
// category, and those of them that are its exhibitor's.
pub spec data Addition { category: Int, in_category: Int, from_exhibitor: Int }

pub spec fn addition(market: Market, inbox: [Int], set_aside: Int, pitch: Int) -> Addition {
  Pitch { exhibitor, category, .. } = market.pitches[pitch]
  Addition {
    category,
    in_category: inbox.count(
      other => other != set_aside and market.pitches[other].category == category
    ),
    from_exhibitor: inbox.count(
      other => other != set_aside
        and market.pitches[other].category == category
        and market.pitches[other].exhibitor == exhibitor
    ),
  }
}

pub spec fn buyer_prefers(ranking: [RankedCategory], this: Addition, that: Addition) -> Bool {
  if this.is_extra(ranking) != that.is_extra(ranking) { return that.is_extra(ranking) }
  if this.category != that.category {
    return place(ranking, this.category) < place(ranking, that.category)
  }

  this.from_exhibitor < that.from_exhibitor
}

pub spec fn Addition.is_extra(self, ranking: [RankedCategory]) -> Bool {
  @in_category >= share(ranking, @category)
}

pub spec fn is_ranked(ranking: [RankedCategory], category: Int) -> Bool {
  any ranked in ranking { ranked.id == category }
}

pub spec fn place(ranking: [RankedCategory], category: Int) -> Int {
  ranking.find_where(ranked => ranked.id == category) else ranking.size
}

pub spec fn share(ranking: [RankedCategory], category: Int) -> Int {
  ranking.get(place(ranking, category))?.share else 0
}

// The pitch has room, or prefers this buyer to one that it has.
pub spec fn pitch_would_take(market: Market, inboxes: [List<Int>], pitch: Int, buyer: Int) -> Bool {
  reached(inboxes, pitch) < market.pitches[pitch].reach or any other in 0..inboxes.size {
    inboxes[other].has(pitch)
      and prefers(market.pitches[pitch].kinds, market.buyers[buyer].kind, market.buyers[other].kind)
  }
}

pub spec fn prefers(ranking: [Int], this: Int, that: Int) -> Bool {
  ranking.find(this) is some(place) and place < (ranking.find(that) else ranking.size)
}

pub spec fn reached(inboxes: [List<Int>], pitch: Int) -> Int {
  inboxes.count(inbox => inbox.has(pitch))
}

pub spec fn has_no_repeats(items: [Int]) -> Bool {
  every i in 0..items.size {
    every j in 0..i { items[i] != items[j] }
  }
}
