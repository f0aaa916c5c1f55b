// Turns the saved rows into a Market, and its matching back into ids.
part draw_proof

import server/members { Members }
import server/private_rows { Private }
import ./matching/market { Market }
import ./matching/matching { Matching }
import ./matching/promises
import ./round_promises { opened, ranked_categories, ranked_kinds }
import ./rows { Buyer, Pitch }
import ./state { State }

// Who takes part in the next round, by id. This doesn't depend on any ranking.
pub data Entrants { buyers: List<(Text, Buyer)>, pitches: List<(Text, Pitch)> }

pub fn entrants(db: State, accounts: Members) -> Entrants {
  claim are_entrants(db, accounts, result)

  Entrants {
    buyers: db.buyers.all()
      .to_list()
      .filter(((id, buyer)) => buyer.inbox_limit > 0 and not is_disabled(accounts, id)),
    pitches: db.pitches.all().to_list().filter(((_, pitch)) => is_live(accounts, pitch)),
  }
}

pub fn is_live(accounts: Members, pitch: Pitch) -> Bool {
  not pitch.is_paused and not pitch.is_retired and not is_disabled(accounts, pitch.exhibitor_id)
}

pub fn is_disabled(accounts: Members, id: Str) -> Bool { accounts.get(id)?.disabled == true }

pub data Inbox { buyer_id: Text, pitch_ids: List<Text> }

// There's an inbox for each buyer who took part, even if it's empty.
pub data Draw { inboxes: List<Inbox>, offers: Int }

pub spec fn Draw.sends(self, buyer_id: Text, pitch_id: Text) -> Bool {
  any inbox in @inboxes { inbox.buyer_id == buyer_id and inbox.pitch_ids.has(pitch_id) }
}

// `after` has a delivery for each pair that `before` has or that this sends, and for no other.
pub spec fn Draw.is_added_to(self, before: State, after: State) -> Bool {
  every pair: (Text, Text) {
    (after.deliveries.row(pair) is not none)
      == (before.deliveries.row(pair) is not none or @sends(pair.0, pair.1))
  }
}

// All that the matching goes by. That includes the rankings, so no other module can look inside.
pub type Wishes { market: Market }

pub fn wishes_of(db: State, accounts: Members, lottery: u64) -> Wishes {
  claim result.market.lottery == lottery

  entered = entrants(db, accounts)
  proof have_their_rows(db, accounts, entered)
  Wishes { market: market_of(db, entered, lottery) }
}

// A matching, with the Market that it was made for.
pub type Matched { market: Market, outcome: Matching }
  claim promises.keeps_inbox_limits(@market, @outcome.inboxes)
  claim promises.keeps_reach(@market, @outcome.inboxes)
  claim promises.is_wanted_and_new(@market, @outcome.inboxes)
  claim promises.is_stable(@market, @outcome.inboxes)

// This is nearly all of a round's work.
pub fn Wishes.match_up(self) -> Matched {
  claim identical(result.market, @market)

  Matched { market: @market, outcome: matching.match_up(@market) }
}

// Turns a finished matching back into ids. Returns none if the rows no longer give the Market that
// was matched.
pub fn from_matching(db: State, accounts: Members, matched: Matched) -> Draw? {
  claim if result is some(drawn) {
    round_promises.keeps_inbox_limits(db, (b, p) => drawn.sends(b, p))
      and round_promises.keeps_reach(db, (b, p) => drawn.sends(b, p))
      and round_promises.is_wanted_and_new(db, accounts, (b, p) => drawn.sends(b, p))
      and round_promises.is_stable(db, accounts, (b, p) => drawn.sends(b, p))
  }

  // Whatever anyone has ranked or set, no buyer is flooded.
  claim if result is some(drawn) {
    every inbox in drawn.inboxes { inbox.pitch_ids.size <= 10 }
  }

  entered = entrants(db, accounts)
  proof have_their_rows(db, accounts, entered)
  (offered, outcome) = (matched.market, matched.outcome)
  if market_of(db, entered, offered.lottery) != offered { return none }
  inboxes = List.filled_by(entered.buyers.size, buyer => Inbox {
    buyer_id: entered.buyers[buyer].0,
    pitch_ids: outcome.inboxes[buyer].map(pitch => copy entered.pitches[pitch].0),
  })

  drawn = Draw { inboxes, offers: outcome.offers }
  proof names_by_id(entered, outcome.inboxes, drawn)
  proof carries_over(
    Both { db, accounts, entered, market: offered, inboxes: outcome.inboxes },
    (b, p) => drawn.sends(b, p),
  )
  drawn
}

fn market_of(db: State, entered: Entrants, lottery: u64) -> Market {
  proved require entered.pitches.all_distinct(pitch => pitch.0)
  claim mirrors(db, entered, result) and result.lottery == lottery

  positions = positions_of(entered.pitches)
  exhibitors = number_exhibitors(entered.pitches)
  pitches = entered.pitches.map(((id, pitch)) => market.Pitch {
    exhibitor: exhibitors.get(pitch.exhibitor_id) else panic("each one has a number"),
    category: pitch.wording.category,
    kinds: open(db.pitch_rankings.get(id)).ids,
    reach: db.reach_of(pitch),
  })

  buyers = entered.buyers.map(((id, buyer)) => market.Buyer {
    kind: buyer.kind,
    categories: open(db.buyer_rankings.get(id)).categories,
    limit: buyer.inbox_limit,
    seen: seen_by(db, id, positions),
  })

  Market { pitches, buyers, lottery }
}

fn positions_of(pitches: [(Text, Pitch)]) -> Map<Text, Int> {
  proved require pitches.all_distinct(pitch => pitch.0)
  claim every position, pitch in pitches { result.get(pitch.0) == position }
  claim every id, position in result { 0 <= position < pitches.size and pitches[position].0 == id }

  var positions = Map<Text, Int>()
  for position, (id, _) in pitches { positions[id] = position }
  positions
}

// An exhibitor's number is the position of their last pitch.
fn number_exhibitors(pitches: [(Text, Pitch)]) -> Map<Text, Int> {
  claim every id, number in result {
    0 <= number < pitches.size and pitches[number].1.exhibitor_id == id
  }

  var numbers = Map<Text, Int>()
  for position, (_, pitch) in pitches { numbers[pitch.exhibitor_id] = position }
  numbers
}

// The positions of the pitches that the buyer has already had.
fn seen_by(db: State, buyer_id: Text, positions: Map<Text, Int>) -> Set<Int> {
  proved require every id, position in positions {
    every other_id, other in positions { id == other_id or position != other }
  }

  claim every id, position in positions {
    result.has(position) == (db.deliveries.row((buyer_id, id)) is not none)
  }

  keys = db.deliveries.all().under(buyer_id).keys()
  prove every key in keys { key.0 == buyer_id and db.deliveries.row(key) is not none }
  prove every id: Text {
    if db.deliveries.row((buyer_id, id)) is not none { keys.has((buyer_id, id)) }
  }

  Set.of(keys.filter_map(key => copy positions.get(key.1)))
}

fn open<T: Owned + Copy>(stored: Private<T>?) -> T {
  claim identical(opened(stored), some(result))

  ranking = stored else panic("a buyer or a pitch is saved with its ranking")
  ranking.read(private_rows.read_as(ranking.owner)) else panic("that's its owner")
}
