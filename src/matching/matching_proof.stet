// Why deferred acceptance keeps its promises: what's true of the Floor after every offer, and why
// that makes it stable once no pitch can make another. None of this runs.
part of matching

spec fn Floor.is_sound(self, market: Market) -> Bool {
  (pitches, buyers) = (market.pitches.size, market.buyers.size)
  @to_ask.size == pitches
    and @holders.size == pitches
    and @inboxes.size == buyers
    and @to_beat.size == buyers
    and (every buyer in 0..buyers { is_inbox(market, buyer, @inboxes[buyer]) })
    and (every buyer in 0..buyers {
      wants_none_of(market, buyer, @inboxes[buyer], @to_beat[buyer])
    })
    and (every pitch in 0..pitches { is_queue(market, pitch, @to_ask[pitch]) })
    and (every pitch in 0..pitches {
      @holders[pitch] == promises.reached(@inboxes, pitch)
        and @holders[pitch] <= market.pitches[pitch].reach
    })
    and every pitch in 0..pitches {
      every buyer in 0..buyers {
        is_accounted_for(market, @to_ask[pitch], @inboxes[buyer], pitch, buyer)
      }
    }
}

spec fn is_inbox(market: Market, buyer: Int, inbox: [Int]) -> Bool {
  inbox.size <= market.buyers[buyer].limit
    and has_no_repeats(inbox)
    and every pitch in inbox { may_meet(market, pitch, buyer) }
}

spec fn is_queue(market: Market, pitch: Int, buyers: [Int]) -> Bool {
  has_no_repeats(buyers)
    and (every buyer in buyers { may_meet(market, pitch, buyer) })
    and every i in 0..buyers.size {
      every j in 0..i {
        market.buyer_rank(pitch, buyers[i]) <= market.buyer_rank(pitch, buyers[j])
      }
    }
}

// A buyer who holds the pitch is as good as any that it has yet to ask. An eligible one who doesn't
// hold it either hasn't been asked, or has no use for it.
spec fn is_accounted_for(
  market: Market,
  to_ask: [Int],
  inbox: [Int],
  pitch: Int,
  buyer: Int,
) -> Bool {
  if inbox.has(pitch) {
    every other in to_ask {
      other != buyer and market.buyer_rank(pitch, buyer) <= market.buyer_rank(pitch, other)
    }
  } else {
    not may_meet(market, pitch, buyer)
      or to_ask.has(buyer)
      or not buyer_would_take(market, inbox, pitch, buyer)
  }
}

spec fn wants_none_of(market: Market, buyer: Int, inbox: [Int], categories: Map<Int, u64>) -> Bool {
  every pitch in 0..market.pitches.size {
    if categories.has(market.pitches[pitch].category) {
      not buyer_would_take(market, inbox, pitch, buyer)
    }
  }
}

// Each offer uses up one of these, so the round ends.
spec fn Floor.offers_left(self) -> Int { @to_ask.sum(buyers => buyers.size) }

// None of the first `count` pitches can make an offer.
spec fn Floor.has_stopped(self, market: Market, count: Int) -> Bool {
  every pitch in 0..count { not @can_offer(market, pitch) }
}

proof fn ends_stable(floor: Floor, market: Market) {
  require floor.is_sound(market) and floor.has_stopped(market, market.pitches.size)
  claim promises.is_stable(market, floor.inboxes)

  prove every pitch in 0..market.pitches.size {
    every buyer in floor.to_ask[pitch] {
      not promises.pitch_would_take(market, floor.inboxes, pitch, buyer)
    }
  } by {
    has_no_use_for_unasked(floor, market, pitch, buyer)
  }
}

// A pitch that stopped before it asked a buyer is full of buyers that it likes as much.
proof fn has_no_use_for_unasked(floor: Floor, market: Market, pitch: Int, buyer: Int) {
  require floor.is_sound(market) and 0 <= pitch < market.pitches.size
  require not floor.can_offer(market, pitch) and floor.to_ask[pitch].has(buyer)
  claim not promises.pitch_would_take(market, floor.inboxes, pitch, buyer)

  prove every other in 0..market.buyers.size {
    if floor.inboxes[other].has(pitch) {
      market.buyer_rank(pitch, other) <= market.buyer_rank(pitch, buyer)
    }
  }
}

// ## Why a buyer never regrets turning a pitch away
// How they judge a pitch depends on the rest of their inbox. So these lemmas say it all in terms of
// the counts in one inbox, `crowded`, which has the new offer and is one over the limit.

spec fn same_category(market: Market, one: Int, other: Int) -> Bool {
  market.pitches[one].category == market.pitches[other].category
}

spec fn same_source(market: Market, one: Int, other: Int) -> Bool {
  same_category(market, one, other)
    and market.pitches[one].exhibitor == market.pitches[other].exhibitor
}

spec fn are_pitches(market: Market, pitches: [Int]) -> Bool {
  every pitch in pitches { 0 <= pitch < market.pitches.size }
}

// The pitch, as an addition to the whole inbox.
spec fn added_to(market: Market, inbox: [Int], pitch: Int) -> Addition {
  Addition {
    category: market.pitches[pitch].category,
    in_category: inbox.count(other => same_category(market, other, pitch)),
    from_exhibitor: inbox.count(other => same_source(market, other, pitch)),
  }
}

// The same pitch's Addition, once `gone` has left the inbox.
spec fn less(market: Market, added: Addition, pitch: Int, gone: Int) -> Addition {
  Addition {
    category: added.category,
    in_category: added.in_category - Int(same_category(market, gone, pitch)),
    from_exhibitor: added.from_exhibitor - Int(same_source(market, gone, pitch)),
  }
}

// `inbox` has all of `crowded` but `gone`.
spec fn is_all_but(market: Market, inbox: [Int], crowded: [Int], gone: Int) -> Bool {
  are_pitches(market, crowded)
    and crowded.has(gone)
    and (every pitch: Int { inbox.has(pitch) == (crowded.has(pitch) and pitch != gone) })
    and every pitch in 0..market.pitches.size {
      added_to(market, inbox, pitch) == less(market, added_to(market, crowded, pitch), pitch, gone)
    }
}

// With `gone` turned away, the buyer prefers `pitch` to `held`.
spec fn would_swap(
  market: Market,
  buyer: Int,
  crowded: [Int],
  gone: Int,
  held: Int,
  pitch: Int,
) -> Bool {
  buyer_prefers(
    market.buyers[buyer].categories,
    less(market, less(market, added_to(market, crowded, pitch), pitch, gone), pitch, held),
    less(market, less(market, added_to(market, crowded, held), held, gone), held, held),
  )
}

spec fn is_no_worse(market: Market, buyer: Int, crowded: [Int], held: Int, worst: Int) -> Bool {
  not buyer_prefers(
    market.buyers[buyer].categories,
    less(market, added_to(market, crowded, worst), worst, worst),
    less(market, added_to(market, crowded, held), held, held),
  )
}

proof fn removes_one(market: Market, crowded: [Int], position: Int) {
  require are_pitches(market, crowded) and has_no_repeats(crowded) and 0 <= position < crowded.size
  claim is_all_but(market, crowded.swap_removed(position), crowded, crowded[position])
}

proof fn sets_aside(market: Market, inbox: [Int], held: Int, pitch: Int) {
  require are_pitches(market, inbox) and has_no_repeats(inbox) and inbox.has(held)
  require 0 <= pitch < market.pitches.size
  claim promises.addition(market, inbox, held, pitch)
    == less(market, added_to(market, inbox, pitch), pitch, held)

  if inbox.find(held) is some(at) {
    count_differs_at(
      inbox,
      at,
      other => same_category(market, other, pitch),
      other => other != held and same_category(market, other, pitch),
    )
    count_differs_at(
      inbox,
      at,
      other => same_source(market, other, pitch),
      other => other != held and same_source(market, other, pitch),
    )
  }
}

proof fn takes_by_swapping(
  market: Market,
  buyer: Int,
  inbox: [Int],
  crowded: [Int],
  gone: Int,
  pitch: Int,
) {
  require 0 <= buyer < market.buyers.size
    and is_inbox(market, buyer, inbox)
    and inbox.size == market.buyers[buyer].limit
  require is_all_but(market, inbox, crowded, gone) and 0 <= pitch < market.pitches.size
  claim buyer_would_take(market, inbox, pitch, buyer)
    == any held in inbox { would_swap(market, buyer, crowded, gone, held, pitch) }

  prove every held in inbox {
    would_swap(market, buyer, crowded, gone, held, pitch) == buyer_prefers(
      market.buyers[buyer].categories,
      promises.addition(market, inbox, held, pitch),
      promises.addition(market, inbox, held, held),
    )
  } by {
    sets_aside(market, inbox, held, pitch)
    sets_aside(market, inbox, held, held)
  }
}

// Whatever they'd swap in after turning away their worst, they'd have swapped in before the offer.
proof fn would_have_swapped(
  market: Market,
  buyer: Int,
  crowded: [Int],
  offered: Int,
  worst: Int,
  held: Int,
  pitch: Int,
) {
  require may_meet(market, offered, buyer)
    and may_meet(market, worst, buyer)
    and may_meet(market, held, buyer)
  require are_pitches(market, crowded) and 0 <= pitch < market.pitches.size
  require is_no_worse(market, buyer, crowded, held, worst)
    and is_no_worse(market, buyer, crowded, offered, worst)
  require would_swap(market, buyer, crowded, worst, held, pitch)
  claim would_swap(market, buyer, crowded, offered, worst, pitch)
    or (held != offered and would_swap(market, buyer, crowded, offered, held, pitch))
}

proof fn turns_away_worst(
  market: Market,
  buyer: Int,
  crowded: [Int],
  before: [Int],
  offered: Int,
  after: [Int],
  worst: Int,
) {
  require may_meet(market, offered, buyer) and may_meet(market, worst, buyer)
  require is_inbox(market, buyer, before) and is_inbox(market, buyer, after)
  require before.size == after.size == market.buyers[buyer].limit
  require is_all_but(market, before, crowded, offered) and is_all_but(market, after, crowded, worst)
  require every held in crowded { is_no_worse(market, buyer, crowded, held, worst) }
  claim not buyer_would_take(market, after, worst, buyer)
  claim every pitch in 0..market.pitches.size {
    if buyer_would_take(market, after, pitch, buyer) {
      buyer_would_take(market, before, pitch, buyer)
    }
  }

  prove not buyer_would_take(market, after, worst, buyer) by {
    takes_by_swapping(market, buyer, after, crowded, worst, worst)
    prove every held in after { not would_swap(market, buyer, crowded, worst, held, worst) } by {
      prove is_no_worse(market, buyer, crowded, held, worst)
    }
  }

  prove every pitch in 0..market.pitches.size {
    if buyer_would_take(market, after, pitch, buyer) {
      buyer_would_take(market, before, pitch, buyer)
    }
  } by {
    takes_by_swapping(market, buyer, after, crowded, worst, pitch)
    takes_by_swapping(market, buyer, before, crowded, offered, pitch)
    prove every held in after {
      if would_swap(market, buyer, crowded, worst, held, pitch) {
        buyer_would_take(market, before, pitch, buyer)
      }
    } by {
      prove crowded.has(held) and crowded.has(offered)
      if worst == offered {
        prove before.has(held)
      } else {
        prove before.has(worst) and (held == offered or before.has(held))
        would_have_swapped(market, buyer, crowded, offered, worst, held, pitch)
      }
    }
  }
}

// The code's order of an inbox agrees with the promise's.
proof fn ranks_as_promised(market: Market, buyer: Int, crowded: [Int], held: Int, worst: Int) {
  require are_pitches(market, crowded)
    and may_meet(market, held, buyer)
    and may_meet(market, worst, buyer)
  require market.pitch_rank(held, buyer, crowded) <= market.pitch_rank(worst, buyer, crowded)
  claim is_no_worse(market, buyer, crowded, held, worst)
}

proof fn closes_category(market: Market, buyer: Int, inbox: [Int], worst: Int) {
  require may_meet(market, worst, buyer) and are_pitches(market, inbox)
  require not buyer_would_take(market, inbox, worst, buyer)
  require every held in inbox { not same_source(market, held, worst) }
  claim every pitch in 0..market.pitches.size {
    if same_category(market, pitch, worst) { not buyer_would_take(market, inbox, pitch, buyer) }
  }
}

// ## Why a stable round wastes no spare pitch

proof fn wastes_nothing(market: Market, inboxes: [List<Int>]) {
  require promises.keeps_inbox_limits(market, inboxes)
    and promises.is_wanted_and_new(market, inboxes)
  require promises.is_stable(market, inboxes)
  claim promises.wastes_no_spare_pitch(market, inboxes)

  prove every pitch in 0..market.pitches.size {
    every buyer in 0..market.buyers.size {
      if may_meet(market, pitch, buyer)
          and not buyer_would_take(market, inboxes[buyer], pitch, buyer) {
        promises.has_no_need_of(market, buyer, inboxes[buyer], pitch)
      }
    }
  } by {
    needs_nothing_it_refuses(market, buyer, inboxes[buyer], pitch)
  }
}

proof fn needs_nothing_it_refuses(market: Market, buyer: Int, inbox: [Int], spare: Int) {
  require may_meet(market, spare, buyer) and is_inbox(market, buyer, inbox)
  require not buyer_would_take(market, inbox, spare, buyer)
  claim promises.has_no_need_of(market, buyer, inbox, spare)

  prove every held in inbox {
    promises.addition(market, inbox, held, spare)
        == less(market, added_to(market, inbox, spare), spare, held)
      and promises.addition(market, inbox, held, held)
        == less(market, added_to(market, inbox, held), held, held)
  } by {
    sets_aside(market, inbox, held, spare)
    sets_aside(market, inbox, held, held)
  }
}
