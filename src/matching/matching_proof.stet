// Why deferred acceptance keeps its promises: what's true of the Floor after every offer, and why
// that makes it stable once no pitch can make another. None of this runs.
part of matching

spec fn Floor.is_sound(self, market: Market) -> Bool {
  (pitches, buyers) = (market.pitches.size, market.buyers.size)
  @to_ask.size == pitches
    and @holders.size == pitches
    and @inboxes.size == buyers
    and (every buyer in 0..buyers { is_inbox(market, buyer, @inboxes[buyer]) })
    and (every pitch in 0..pitches { is_queue(market, pitch, @to_ask[pitch]) })
    and (every pitch in 0..pitches {
      @holders[pitch] == promises.reached(@inboxes, pitch)
        and @holders[pitch] <= market.pitches[pitch].reach
    })
    and every pitch in 0..pitches {
      every buyer in 0..buyers {
        is_accounted_for(market, @to_ask[pitch], @inboxes[buyer], pitch, buyer)
      }
    }
}

spec fn is_inbox(market: Market, buyer: Int, inbox: [Int]) -> Bool {
  inbox.size <= market.buyers[buyer].limit
    and has_no_repeats(inbox)
    and every pitch in inbox { may_meet(market, pitch, buyer) }
}

spec fn is_queue(market: Market, pitch: Int, buyers: [Int]) -> Bool {
  has_no_repeats(buyers)
    and (every buyer in buyers { may_meet(market, pitch, buyer) })
    and every i in 0..buyers.size {
      every j in 0..i {
        market.buyer_rank(pitch, buyers[i]) <= market.buyer_rank(pitch, buyers[j])
      }
    }
}

// A buyer who holds the pitch is as good as any that it has yet to ask. An eligible one who doesn't
// hold it either hasn't been asked, or has no use for it.
spec fn is_accounted_for(
  market: Market,
  to_ask: [Int],
  inbox: [Int],
  pitch: Int,
  buyer: Int,
) -> Bool {
  if inbox.has(pitch) {
    every other in to_ask {
      other != buyer and market.buyer_rank(pitch, buyer) <= market.buyer_rank(pitch, other)
    }
  } else {
    not may_meet(market, pitch, buyer)
      or to_ask.has(buyer)
      or not buyer_would_take(market, inbox, pitch, buyer)
  }
}

// Each offer uses up one of these, so the round ends.
spec fn Floor.offers_left(self) -> Int { @to_ask.sum(buyers => buyers.size) }

// None of the first `count` pitches can make an offer.
spec fn Floor.has_stopped(self, market: Market, count: Int) -> Bool {
  every pitch in 0..count { not @can_offer(market, pitch) }
}

proof fn ends_stable(floor: Floor, market: Market) {
  require floor.is_sound(market) and floor.has_stopped(market, market.pitches.size)
  claim promises.is_stable(market, floor.inboxes)

  prove every pitch in 0..market.pitches.size {
    every buyer in floor.to_ask[pitch] {
      not promises.pitch_would_take(market, floor.inboxes, pitch, buyer)
    }
  } by {
    has_no_use_for_unasked(floor, market, pitch, buyer)
  }
}

// A pitch that stopped before it asked a buyer is full of buyers that it likes as much.
proof fn has_no_use_for_unasked(floor: Floor, market: Market, pitch: Int, buyer: Int) {
  require floor.is_sound(market) and 0 <= pitch < market.pitches.size
  require not floor.can_offer(market, pitch) and floor.to_ask[pitch].has(buyer)
  claim not promises.pitch_would_take(market, floor.inboxes, pitch, buyer)

  prove every other in 0..market.buyers.size {
    if floor.inboxes[other].has(pitch) {
      market.buyer_rank(pitch, other) <= market.buyer_rank(pitch, buyer)
    }
  }
}
