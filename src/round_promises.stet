// What a round promises, as matching/promises.stet has it, but in terms of the saved rows. These
// are only for proofs, and share no code with the draw that they judge. `db` is the State before
// the round, and `sends` says whether the round gives a buyer a pitch, by their ids.
import server/members { Members }
import server/private_rows { Private }
import ./matching/promises { Addition, buyer_prefers, is_ranked, prefers }
import ./rows { Buyer, Pitch, RankedCategory }
import ./state { State }

// All four promises, about the deliveries that `after` has and `before` doesn't.
pub spec fn are_kept(before: State, after: State, accounts: Members) -> Bool {
  hold(before, accounts, (buyer_id, pitch_id) => is_new(before, after, buyer_id, pitch_id))
}

pub spec fn is_new(before: State, after: State, buyer_id: Text, pitch_id: Text) -> Bool {
  before.deliveries.row((buyer_id, pitch_id)) is none
    and after.deliveries.row((buyer_id, pitch_id)) is not none
}

pub spec fn hold(db: State, accounts: Members, sends: fn(Text, Text) -> Bool) -> Bool {
  keeps_inbox_limits(db, sends)
    and keeps_reach(db, sends)
    and is_wanted_and_new(db, accounts, sends)
    and is_stable(db, accounts, sends)
}

pub spec fn keeps_inbox_limits(db: State, sends: fn(Text, Text) -> Bool) -> Bool {
  every (id, buyer) in db.buyers.entries() { inbox_size(db, id, sends) <= buyer.inbox_limit }
}

pub spec fn keeps_reach(db: State, sends: fn(Text, Text) -> Bool) -> Bool {
  every (id, pitch) in db.pitches.entries() { reached(db, id, sends) <= reach(db, pitch) }
}

// This also shows that the two counts above miss nothing, since a pair has to have its rows.
pub spec fn is_wanted_and_new(db: State, accounts: Members, sends: fn(Text, Text) -> Bool) -> Bool {
  every buyer_id: Text {
    every pitch_id: Text {
      if sends(buyer_id, pitch_id) { is_eligible(db, accounts, buyer_id, pitch_id) }
    }
  }
}

// No eligible pair is left apart when each would take the other.
pub spec fn is_stable(db: State, accounts: Members, sends: fn(Text, Text) -> Bool) -> Bool {
  every (buyer_id, buyer) in db.buyers.entries() {
    every (pitch_id, pitch) in db.pitches.entries() {
      if is_eligible(db, accounts, buyer_id, pitch_id) and not sends(buyer_id, pitch_id) {
        not (buyer_would_take(db, buyer_id, buyer, pitch, sends)
          and pitch_would_take(db, pitch_id, pitch, buyer, sends))
      }
    }
  }
}

pub spec fn is_eligible(db: State, accounts: Members, buyer_id: Text, pitch_id: Text) -> Bool {
  db.buyers.row(buyer_id) is some(buyer)
    and db.pitches.row(pitch_id) is some(pitch)
    and is_ranked(ranked_categories(db, buyer_id), pitch.wording.category)
    and ranked_kinds(db, pitch_id).has(buyer.kind)
    and db.deliveries.row((buyer_id, pitch_id)) is none
    and not pitch.is_paused
    and not pitch.is_retired
    and accounts.get(buyer_id)?.disabled != true
    and accounts.get(pitch.exhibitor_id)?.disabled != true
}

// The buyer has room, or prefers this pitch to one that they were sent.
pub spec fn buyer_would_take(
  db: State,
  id: Text,
  buyer: Buyer,
  pitch: Pitch,
  sends: fn(Text, Text) -> Bool,
) -> Bool {
  inbox_size(db, id, sends) < buyer.inbox_limit or any (other_id, other) in db.pitches.entries() {
    sends(id, other_id)
      and buyer_prefers(
        ranked_categories(db, id),
        addition(db, id, other_id, pitch, sends),
        addition(db, id, other_id, other, sends),
      )
  }
}

// The pitch, as an addition to what this round sends the buyer, with one match set aside.
pub spec fn addition(
  db: State,
  buyer_id: Text,
  set_aside: Text,
  pitch: Pitch,
  sends: fn(Text, Text) -> Bool,
) -> Addition {
  category = pitch.wording.category
  Addition {
    category,
    in_category: db.pitches.entries().count(
      other => sends(buyer_id, other.0)
        and other.0 != set_aside
        and other.1.wording.category == category
    ),
    from_exhibitor: db.pitches.entries().count(
      other => sends(buyer_id, other.0)
        and other.0 != set_aside
        and other.1.wording.category == category
        and other.1.exhibitor_id == pitch.exhibitor_id
    ),
  }
}

// The pitch has room, or prefers this buyer to one that it was sent to.
pub spec fn pitch_would_take(
  db: State,
  id: Text,
  pitch: Pitch,
  buyer: Buyer,
  sends: fn(Text, Text) -> Bool,
) -> Bool {
  reached(db, id, sends) < reach(db, pitch) or any (other_id, other) in db.buyers.entries() {
    sends(other_id, id) and prefers(ranked_kinds(db, id), buyer.kind, other.kind)
  }
}

pub spec fn inbox_size(db: State, buyer_id: Text, sends: fn(Text, Text) -> Bool) -> Int {
  db.pitches.entries().count(pitch => sends(buyer_id, pitch.0))
}

pub spec fn reached(db: State, pitch_id: Text, sends: fn(Text, Text) -> Bool) -> Int {
  db.buyers.entries().count(buyer => sends(buyer.0, pitch_id))
}

pub spec fn reach(db: State, pitch: Pitch) -> Int { min(pitch.reach, db.show.max_reach) }

pub spec fn ranked_categories(db: State, buyer_id: Text) -> [RankedCategory] {
  opened(db.buyer_rankings.row(buyer_id))?.categories else []
}

pub spec fn ranked_kinds(db: State, pitch_id: Text) -> [Int] {
  opened(db.pitch_rankings.row(pitch_id))?.ids else []
}

pub spec fn opened<T: Owned + Copy>(stored: Private<T>?) -> T? {
  ranking = try stored
  ranking.read(private_rows.read_as(ranking.owner))
}
