// Deferred acceptance. Each pitch offers itself to buyers, its favorites first. A buyer holds the
// best offers so far and turns the rest away, and a pitch that's turned away tries the next buyer.
part matching_proof

import ./market { Market }
import ./promises { Addition, buyer_prefers, buyer_would_take, has_no_repeats, may_meet }

// `inboxes` has each buyer's pitches. `offers` counts those that were turned away too.
pub data Matching { inboxes: List<List<Int>>, offers: Int }

pub fn match_up(market: Market) -> Matching {
  claim promises.keeps_inbox_limits(market, result.inboxes)
  claim promises.keeps_reach(market, result.inboxes)
  claim promises.is_wanted_and_new(market, result.inboxes)
  claim promises.is_stable(market, result.inboxes)
  claim promises.wastes_no_spare_pitch(market, result.inboxes)
  claim terminates
  claim never panics except [too_many_offers]

  var floor = Floor.new(market), offers = 0
  loop {
    invariant floor.is_sound(market)
    decreases floor.offers_left()

    made = floor.make_offers(market)
    if made == 0 { break }
    offers = offers.checked_add(made) else too_many_offers()
  }

  proof ends_stable(floor, market)
  proof wastes_nothing(market, floor.inboxes)
  Matching { inboxes: floor.inboxes, offers }
}

fn too_many_offers() -> never { panic("a round made over 2^63 offers") }

// A round that's under way.
type Floor {
  to_ask: List<List<Int>>,   // For each pitch, the buyers that it hasn't tried, its favorite last.
  inboxes: List<List<Int>>,  // For each buyer, the pitches that they're holding.
  holders: List<Int>,        // For each pitch, how many buyers are holding it.

  // For each buyer, the categories that only the lottery can still get a pitch into, and the ticket
  // that it would have to beat. Most offers go no further, which saves weighing the whole inbox.
  to_beat: List<Map<Int, u64>>,
}

fn Floor.new(market: Market) -> Floor {
  claim result.is_sound(market)

  Floor {
    to_ask: List.filled_by(market.pitches.size, pitch => eligible_buyers(market, pitch)),
    inboxes: List.filled(market.buyers.size, List<Int>()),
    holders: List.filled(market.pitches.size, 0),
    to_beat: List.filled(market.buyers.size, Map<Int, u64>()),
  }
}

fn eligible_buyers(market: Market, pitch: Int) -> List<Int> {
  proved require 0 <= pitch < market.pitches.size
  claim is_queue(market, pitch, result)
  claim every buyer in 0..market.buyers.size {
    if may_meet(market, pitch, buyer) { result.has(buyer) }
  }

  var buyers = List<Int>()
  for buyer in 0..market.buyers.size {
    invariant has_no_repeats(buyers)
    invariant every found in buyers { found < buyer and may_meet(market, pitch, found) }
    invariant every done in 0..buyer {
      if may_meet(market, pitch, done) { buyers.has(done) }
    }

    if market.is_eligible(pitch, buyer) { buyers.push(buyer) }
  }

  buyers.sort_by(buyer => (-market.buyer_rank(pitch, buyer), market.ticket(pitch, buyer)))
  buyers
}

// Gives each pitch one turn, and returns how many made an offer.
fn Floor.make_offers(edit self, market: Market) -> Size {
  proved require @is_sound(market)
  claim @is_sound(market) and @offers_left() == old @offers_left() - result
  claim if result == 0 { @has_stopped(market, market.pitches.size) }

  var made = 0
  for pitch in 0..market.pitches.size {
    invariant @is_sound(market) and @offers_left() == old @offers_left() - made
    invariant if made == 0 { @has_stopped(market, pitch) }

    if @can_offer(market, pitch) {
      @offer(market, pitch)
      made += 1
    }
  }

  made
}

fn Floor.can_offer(self, market: Market, pitch: Int) -> Bool {
  @holders[pitch] < market.pitches[pitch].reach and not @to_ask[pitch].is_empty()
}

fn Floor.offer(edit self, market: Market, pitch: Int) {
  proved require @is_sound(market)
  proved require 0 <= pitch < market.pitches.size and @can_offer(market, pitch)
  claim @is_sound(market) and @offers_left() == old @offers_left() - 1

  buyer = @to_ask[pitch].pop() else panic("can_offer has found one")
  if @to_beat[buyer].get(market.pitches[pitch].category) is some(ticket)
      and market.ticket(pitch, buyer) < ticket {
    return
  }

  @holders[pitch] += 1
  worst = consider(market, buyer, edit @inboxes[buyer], pitch) else return
  @holders[worst] -= 1

  // If its exhibitor didn't count against it, the buyer prefers no other pitch in its category.
  if market.from_exhibitor(worst, @inboxes[buyer]) == 0 {
    proof closes_category(market, buyer, @inboxes[buyer], worst)
    @to_beat[buyer][market.pitches[worst].category] = market.ticket(worst, buyer)
  }
}

// The buyer holds the pitch. If that's one too many, they turn away their worst, which is returned.
fn consider(market: Market, buyer: Int, edit inbox: List<Int>, pitch: Int) -> Int? {
  proved require is_inbox(market, buyer, inbox)
  proved require may_meet(market, pitch, buyer) and not inbox.has(pitch)
  claim is_inbox(market, buyer, inbox)
  claim every other: Int {
    inbox.has(other) == (((old inbox).has(other) or other == pitch) and result != other)
  }

  claim if result is some(worst) {
    (worst == pitch or (old inbox).has(worst)) and not buyer_would_take(market, inbox, worst, buyer)
  }

  // A buyer only gets choosier, so they never regret turning a pitch away.
  claim every other in 0..market.pitches.size {
    if buyer_would_take(market, inbox, other, buyer) {
      buyer_would_take(market, old inbox, other, buyer)
    }
  }

  inbox.push(pitch)
  if inbox.size <= market.buyers[buyer].limit { return none }
  position = inbox.find_max_by(
    held => (market.pitch_rank(held, buyer, inbox), ~market.ticket(held, buyer))
  ) else panic("it has the new pitch")
  spec crowded = inbox
  prove every held in crowded { is_no_worse(market, buyer, crowded, held, crowded[position]) } by {
    ranks_as_promised(market, buyer, crowded, held, crowded[position])
  }

  proof removes_one(market, crowded, position)
  worst = inbox.swap_remove(position)
  proof turns_away_worst(market, buyer, crowded, old inbox, pitch, inbox, worst)
  worst
}
