// Why what the matching promises of a Market is true of the rows that it came from. None of this
// runs.
part of draw

spec fn are_entrants(db: State, accounts: Members, entered: Entrants) -> Bool {
  entered.buyers == db.buyers.entries().filter(buyer => takes_pitches(accounts, buyer))
    and entered.pitches == db.pitches.entries().filter(pitch => is_on_offer(accounts, pitch))
}

spec fn takes_pitches(accounts: Members, buyer: (Text, Buyer)) -> Bool {
  buyer.1.inbox_limit > 0 and accounts.get(buyer.0)?.disabled != true
}

spec fn is_on_offer(accounts: Members, pitch: (Text, Pitch)) -> Bool {
  not pitch.1.is_paused
    and not pitch.1.is_retired
    and accounts.get(pitch.1.exhibitor_id)?.disabled != true
}

// The Market has each entrant's facts, at that entrant's position.
spec fn mirrors(db: State, entered: Entrants, market: Market) -> Bool {
  market.pitches.size == entered.pitches.size
    and market.buyers.size == entered.buyers.size
    and (every p, (id, pitch) in entered.pitches {
      market.pitches[p].category == pitch.wording.category
        and market.pitches[p].kinds == ranked_kinds(db, id)
        and market.pitches[p].reach == round_promises.reach(db, pitch)
    })
    and (every p, one in entered.pitches {
      every q, other in entered.pitches {
        (market.pitches[p].exhibitor == market.pitches[q].exhibitor)
          == (one.1.exhibitor_id == other.1.exhibitor_id)
      }
    })
    and (every b, (id, buyer) in entered.buyers {
      market.buyers[b].kind == buyer.kind
        and market.buyers[b].categories == ranked_categories(db, id)
        and market.buyers[b].limit == buyer.inbox_limit
    })
    and every b, buyer in entered.buyers {
      every p, pitch in entered.pitches {
        market.buyers[b].seen.has(p) == (db.deliveries.row((buyer.0, pitch.0)) is not none)
      }
    }
}

spec fn has_distinct_ids(entered: Entrants) -> Bool {
  entered.buyers.all_distinct(buyer => buyer.0) and entered.pitches.all_distinct(pitch => pitch.0)
}

proof fn have_their_rows(db: State, accounts: Members, entered: Entrants) {
  require are_entrants(db, accounts, entered)
  claim has_distinct_ids(entered)
  claim every buyer in entered.buyers {
    db.buyers.row(buyer.0) == buyer.1 and takes_pitches(accounts, buyer)
  }

  claim every pitch in entered.pitches {
    db.pitches.row(pitch.0) == pitch.1 and is_on_offer(accounts, pitch)
  }
}

// `sends` has the pairs in `inboxes` and no others, by id where those go by position.
spec fn is_same_round(
  entered: Entrants,
  inboxes: [List<Int>],
  sends: fn(Text, Text) -> Bool,
) -> Bool {
  (every b, buyer in entered.buyers {
    every p, pitch in entered.pitches { sends(buyer.0, pitch.0) == inboxes[b].has(p) }
  })
    and every buyer_id: Text {
      every pitch_id: Text {
        if sends(buyer_id, pitch_id) {
          (any buyer in entered.buyers { buyer.0 == buyer_id })
            and any pitch in entered.pitches { pitch.0 == pitch_id }
        }
      }
    }
}

proof fn names_by_id(entered: Entrants, inboxes: [List<Int>], drawn: Draw) {
  require has_distinct_ids(entered)
  require inboxes.size == entered.buyers.size == drawn.inboxes.size
  require every b, inbox in inboxes {
    drawn.inboxes[b].buyer_id == entered.buyers[b].0
      and drawn.inboxes[b].pitch_ids.size == inbox.size
      and every i, p in inbox {
        0 <= p < entered.pitches.size and drawn.inboxes[b].pitch_ids[i] == entered.pitches[p].0
      }
  }

  claim is_same_round(entered, inboxes, (b, p) => drawn.sends(b, p))
}

// One round, seen from both sides: as rows and ids, and as a Market and positions.
spec data Both {
  db: State,
  accounts: Members,
  entered: Entrants,
  market: Market,
  inboxes: List<List<Int>>,
}

spec fn Both.agree(self, sends: fn(Text, Text) -> Bool) -> Bool {
  are_entrants(@db, @accounts, @entered)
    and mirrors(@db, @entered, @market)
    and is_same_round(@entered, @inboxes, sends)
    and promises.keeps_inbox_limits(@market, @inboxes)
    and promises.is_wanted_and_new(@market, @inboxes)
}

proof fn carries_over(both: Both, sends: fn(Text, Text) -> Bool) {
  require both.agree(sends)
  require promises.keeps_reach(both.market, both.inboxes)
    and promises.is_stable(both.market, both.inboxes)
  claim round_promises.keeps_inbox_limits(both.db, sends)
  claim round_promises.keeps_reach(both.db, sends)
  claim round_promises.is_wanted_and_new(both.db, both.accounts, sends)
  claim round_promises.is_stable(both.db, both.accounts, sends)

  keeps_both_limits(both, sends)
  sends_only_eligible(both, sends)
  leaves_no_pair_apart(both, sends)
}

proof fn counts_agree(both: Both, sends: fn(Text, Text) -> Bool) {
  require both.agree(sends)
  claim every b, buyer in both.entered.buyers {
    round_promises.inbox_size(both.db, buyer.0, sends) == both.inboxes[b].size
  }

  claim every p, pitch in both.entered.pitches {
    round_promises.reached(both.db, pitch.0, sends) == promises.reached(both.inboxes, p)
  }

  Both { db, accounts, entered, inboxes, .. } = both
  have_their_rows(db, accounts, entered)
  prove every b, buyer in entered.buyers {
    round_promises.inbox_size(db, buyer.0, sends) == inboxes[b].size
  } by {
    count_filtered(
      db.pitches.entries(),
      pitch => is_on_offer(accounts, pitch),
      pitch => sends(buyer.0, pitch.0),
    )
    count_picked(entered.pitches, inboxes[b], pitch => sends(buyer.0, pitch.0))
  }

  prove every p, pitch in entered.pitches {
    round_promises.reached(db, pitch.0, sends) == promises.reached(inboxes, p)
  } by {
    count_filtered(
      db.buyers.entries(),
      buyer => takes_pitches(accounts, buyer),
      buyer => sends(buyer.0, pitch.0),
    )
    count_in_step(entered.buyers, inboxes, buyer => sends(buyer.0, pitch.0), inbox => inbox.has(p))
  }
}

proof fn keeps_both_limits(both: Both, sends: fn(Text, Text) -> Bool) {
  require both.agree(sends) and promises.keeps_reach(both.market, both.inboxes)
  claim round_promises.keeps_inbox_limits(both.db, sends)
  claim round_promises.keeps_reach(both.db, sends)

  have_their_rows(both.db, both.accounts, both.entered)
  counts_agree(both, sends)
}

proof fn means_the_same_by_eligible(
  db: State,
  accounts: Members,
  entered: Entrants,
  market: Market,
  b: Int,
  p: Int,
) {
  require are_entrants(db, accounts, entered) and mirrors(db, entered, market)
  require 0 <= b < entered.buyers.size and 0 <= p < entered.pitches.size
  claim round_promises.is_eligible(db, accounts, entered.buyers[b].0, entered.pitches[p].0)
    == promises.may_meet(market, p, b)

  have_their_rows(db, accounts, entered)
}

proof fn sends_only_eligible(both: Both, sends: fn(Text, Text) -> Bool) {
  require both.agree(sends)
  claim round_promises.is_wanted_and_new(both.db, both.accounts, sends)

  Both { db, accounts, entered, market, .. } = both
  prove every b, buyer in entered.buyers {
    every p, pitch in entered.pitches {
      if sends(buyer.0, pitch.0) { round_promises.is_eligible(db, accounts, buyer.0, pitch.0) }
    }
  } by {
    means_the_same_by_eligible(db, accounts, entered, market, b, p)
  }
}

proof fn leaves_no_pair_apart(both: Both, sends: fn(Text, Text) -> Bool) {
  require both.agree(sends) and promises.is_stable(both.market, both.inboxes)
  claim round_promises.is_stable(both.db, both.accounts, sends)

  Both { db, accounts, entered, market, .. } = both
  prove every buyer in db.buyers.entries() {
    every pitch in db.pitches.entries() {
      if round_promises.is_eligible(db, accounts, buyer.0, pitch.0)
          and not sends(buyer.0, pitch.0) {
        not (round_promises.buyer_would_take(db, buyer.0, buyer.1, pitch.1, sends)
          and round_promises.pitch_would_take(db, pitch.0, pitch.1, buyer.1, sends))
      }
    }
  } by {
    prove entered.pitches.has(pitch)
    if entered.buyers.find(buyer) is some(b) and entered.pitches.find(pitch) is some(p) {
      means_the_same_by_eligible(db, accounts, entered, market, b, p)
      buyer_takes_in_market(both, sends, b, p)
      pitch_takes_in_market(both, sends, b, p)
    } else {
      // An eligible buyer who isn't an entrant has a limit of 0, so they'd take nothing.
      prove buyer.1.inbox_limit == 0
      have_their_rows(db, accounts, entered)
      prove every id: Text { not sends(buyer.0, id) }
    }
  }
}

proof fn buyer_takes_in_market(both: Both, sends: fn(Text, Text) -> Bool, b: Int, p: Int) {
  require both.agree(sends)
    and 0 <= b < both.entered.buyers.size
    and 0 <= p < both.entered.pitches.size
  claim if round_promises.buyer_would_take(
    both.db,
    both.entered.buyers[b].0,
    both.entered.buyers[b].1,
    both.entered.pitches[p].1,
    sends,
  ) {
    promises.buyer_would_take(both.market, both.inboxes[b], p, b)
  }

  Both { db, entered, market, inboxes, .. } = both
  have_their_rows(db, both.accounts, entered)
  counts_agree(both, sends)
  (id, ranking) = (entered.buyers[b].0, market.buyers[b].categories)
  prove every held in db.pitches.entries() {
    if sends(id, held.0)
        and promises.buyer_prefers(
          ranking,
          round_promises.addition(db, id, held.0, entered.pitches[p].1, sends),
          round_promises.addition(db, id, held.0, held.1, sends),
        ) {
      promises.buyer_would_take(market, inboxes[b], p, b)
    }
  } by {
    prove entered.pitches.has(held)
    if entered.pitches.find(held) is some(h) {
      prove inboxes[b].has(h)
      additions_agree(both, sends, b, h, p)
      additions_agree(both, sends, b, h, h)
    }
  }
}

proof fn additions_agree(both: Both, sends: fn(Text, Text) -> Bool, b: Int, held: Int, p: Int) {
  require both.agree(sends) and 0 <= b < both.entered.buyers.size
  require 0 <= held < both.entered.pitches.size and 0 <= p < both.entered.pitches.size
  claim round_promises.addition(
    both.db,
    both.entered.buyers[b].0,
    both.entered.pitches[held].0,
    both.entered.pitches[p].1,
    sends,
  ) == promises.addition(both.market, both.inboxes[b], held, p)

  Both { db, accounts, entered, market, inboxes } = both
  (id, held_id, pitch) = (entered.buyers[b].0, entered.pitches[held].0, entered.pitches[p].1)
  have_their_rows(db, accounts, entered)
  in_category = inboxes[b].filter(
    other => other != held and market.pitches[other].category == market.pitches[p].category
  )
  from_exhibitor = inboxes[b].filter(
    other => other != held
      and market.pitches[other].category == market.pitches[p].category
      and market.pitches[other].exhibitor == market.pitches[p].exhibitor
  )
  prove every q, other in entered.pitches {
    sends(id, other.0) == inboxes[b].has(q)
      and (other.0 == held_id) == (q == held)
      and other.1.wording.category == market.pitches[q].category
      and (other.1.exhibitor_id == pitch.exhibitor_id)
        == (market.pitches[q].exhibitor == market.pitches[p].exhibitor)
  }

  count_offered(
    db,
    accounts,
    entered,
    in_category,
    other => sends(id, other.0)
      and other.0 != held_id
      and other.1.wording.category == pitch.wording.category,
  )
  count_offered(
    db,
    accounts,
    entered,
    from_exhibitor,
    other => sends(id, other.0)
      and other.0 != held_id
      and other.1.wording.category == pitch.wording.category
      and other.1.exhibitor_id == pitch.exhibitor_id,
  )
}

// Counts the rows that pass a test, given their positions among the entrants.
proof fn count_offered(
  db: State,
  accounts: Members,
  entered: Entrants,
  picks: [Int],
  test: fn((Text, Pitch)) -> Bool,
) {
  require are_entrants(db, accounts, entered)
  require promises.has_no_repeats(picks)
    and every pick in picks { 0 <= pick < entered.pitches.size }
  require every p, pitch in entered.pitches { test(pitch) == picks.has(p) }
  require every pitch in db.pitches.entries() {
    if test(pitch) { is_on_offer(accounts, pitch) }
  }

  claim db.pitches.entries().count(test) == picks.size

  count_filtered(db.pitches.entries(), pitch => is_on_offer(accounts, pitch), test)
  count_picked(entered.pitches, picks, test)
}

proof fn pitch_takes_in_market(both: Both, sends: fn(Text, Text) -> Bool, b: Int, p: Int) {
  require both.agree(sends)
    and 0 <= b < both.entered.buyers.size
    and 0 <= p < both.entered.pitches.size
  claim if round_promises.pitch_would_take(
    both.db,
    both.entered.pitches[p].0,
    both.entered.pitches[p].1,
    both.entered.buyers[b].1,
    sends,
  ) {
    promises.pitch_would_take(both.market, both.inboxes, p, b)
  }

  have_their_rows(both.db, both.accounts, both.entered)
  counts_agree(both, sends)
}

// ## Saving

// The promises only depend on which pairs are sent, so they survive saving just those.
pub proof fn survive_saving(before: State, after: State, accounts: Members, drawn: Draw) {
  require round_promises.hold(before, accounts, (b, p) => drawn.sends(b, p))
  require drawn.is_added_to(before, after)
  claim round_promises.are_kept(before, after, accounts)

  hold_of_same_pairs(
    before,
    accounts,
    (b, p) => drawn.sends(b, p),
    (b, p) => round_promises.is_new(before, after, b, p),
  )
}

proof fn hold_of_same_pairs(
  db: State,
  accounts: Members,
  one: fn(Text, Text) -> Bool,
  other: fn(Text, Text) -> Bool,
) {
  require round_promises.hold(db, accounts, one)
  require every b: Text {
    every p: Text { one(b, p) == other(b, p) }
  }

  claim round_promises.hold(db, accounts, other)

  prove every id: Text {
    round_promises.inbox_size(db, id, one) == round_promises.inbox_size(db, id, other)
  } by {
    count_same(db.pitches.entries(), pitch => one(id, pitch.0), pitch => other(id, pitch.0))
  }

  prove every id: Text {
    round_promises.reached(db, id, one) == round_promises.reached(db, id, other)
  } by {
    count_same(db.buyers.entries(), buyer => one(buyer.0, id), buyer => other(buyer.0, id))
  }

  prove every (id, buyer) in db.buyers.entries() {
    every (_, pitch) in db.pitches.entries() {
      round_promises.buyer_would_take(db, id, buyer, pitch, one)
        == round_promises.buyer_would_take(db, id, buyer, pitch, other)
    }
  } by {
    prove every (held_id, held) in db.pitches.entries() {
      round_promises.addition(db, id, held_id, pitch, one)
          == round_promises.addition(db, id, held_id, pitch, other)
        and round_promises.addition(db, id, held_id, held, one)
          == round_promises.addition(db, id, held_id, held, other)
    } by {
      additions_of_same_pairs(db, id, held_id, pitch, one, other)
      additions_of_same_pairs(db, id, held_id, held, one, other)
    }
  }
}

proof fn additions_of_same_pairs(
  db: State,
  id: Text,
  held_id: Text,
  pitch: Pitch,
  one: fn(Text, Text) -> Bool,
  other: fn(Text, Text) -> Bool,
) {
  require every p: Text { one(id, p) == other(id, p) }
  claim round_promises.addition(db, id, held_id, pitch, one)
    == round_promises.addition(db, id, held_id, pitch, other)
}

// ## Counting

proof fn count_filtered<T: Exact>(items: [T], keep: fn(T) -> Bool, test: fn(T) -> Bool) {
  require every item in items {
    if test(item) { keep(item) }
  }

  claim items.filter(keep).count(test) == items.count(test)
}

proof fn count_in_step<A: Exact, B: Exact>(
  left: [A],
  right: [B],
  f: fn(A) -> Bool,
  g: fn(B) -> Bool,
) {
  require left.size == right.size and every i in 0..left.size { f(left[i]) == g(right[i]) }
  claim left.count(f) == right.count(g)
}

proof fn count_picked<T: Exact>(items: [T], picks: [Int], test: fn(T) -> Bool) {
  require promises.has_no_repeats(picks) and every pick in picks { 0 <= pick < items.size }
  require every i, item in items { test(item) == picks.has(i) }
  claim items.count(test) == picks.size

  count_in_step(items, range_list(0, items.size), test, i => picks.has(i))
  count_positions(items.size, picks)
}

proof fn count_positions(size: Int, picks: [Int]) {
  require promises.has_no_repeats(picks) and every pick in picks { 0 <= pick < size }
  claim range_list(0, size).count(i => picks.has(i)) == picks.size

  if picks.last() is some(last) {
    rest = picks[..picks.size - 1]
    count_positions(size, rest)
    count_differs_at(range_list(0, size), last, i => picks.has(i), i => rest.has(i))
  }
}
