// An exhibitor's own pitches.
import calls { Edit, Seen }
import server/backend { Tx, User }
import server/private_rows { Private }
import ./access
import ./labels
import ./rows { Body, Headline, Pitch, PitchRanking, Reach, Wording }
import ./state { State }

// How many pitches each exhibitor may retire in a show.
const max_retired = 2

// What the form edits. `kinds` is the pitch's ranking.
pub data Details {
  headline: Headline,
  body: Body,
  category: Int,
  kinds: List<Int> = [],
  reach: Reach,
}

// `reached` and `interested` count buyers, over all the rounds.
pub data OwnPitch {
  key id: Text,
  details: Details,
  is_paused: Bool,
  is_retired: Bool,
  reached: Int,
  interested: Int,
}

export query mine(user: User, db: State) -> List<OwnPitch> {
  access.own_pitches(db, user).map(((id, pitch)) => shown(db, user, id, pitch))
}

export query one(user: User, db: State, id: Text) -> OwnPitch {
  shown(db, user, id, access.own_pitch(db, user, id))
}

export mutation post(user: User, edit db: State, edit tx: Tx, details: Details) -> Text {
  _ = access.exhibitor(db, user)
  if db.count_unretired(user.id) >= db.show.max_pitches {
    allowed = db.show.max_pitches.with_noun("pitch", "pitches")
    fail calls.invalid("Each exhibitor can post {allowed} at this show.")
  }

  (id, (wording, ranking)) = (tx.new_id(), checked(db, details))
  check_new_words(db, user, id, wording)
  db.pitches.insert(id, Pitch { exhibitor_id: user.id, wording, reach: details.reach })
  db.pitch_rankings.put(id, Private(user.id, ranking))
  id
}

export mutation update(user: User, edit db: State, id: Text, change: Edit<Details>) -> Details {
  pitch = access.own_pitch(db, user, id)
  check_unretired(pitch, "edited")
  details = change.over(details_of(db, user, id, pitch))
  (wording, ranking) = checked(db, details)
  if wording != pitch.wording { check_undelivered(db, id, "reworded") }
  if wording.headline != pitch.wording.headline or wording.body != pitch.wording.body {
    check_new_words(db, user, id, wording)
  }

  db.pitches.put(id, Pitch { ..pitch, wording, reach: details.reach })
  db.pitch_rankings.put(id, Private(user.id, ranking))
  Details { ..details, kinds: ranking.ids }
}

export mutation set_paused(user: User, edit db: State, id: Text, is_paused: Bool) {
  pitch = access.own_pitch(db, user, id)
  check_unretired(pitch, if is_paused { "paused" } else { "resumed" })
  db.pitches.put(id, Pitch { ..pitch, is_paused })
}

// This needs no Seen, since a delivered pitch can't be reworded.
export mutation retire(user: User, edit db: State, id: Text) {
  pitch = access.own_pitch(db, user, id)
  if pitch.is_retired { return }
  if db.times_delivered(id) == 0 {
    fail calls.invalid("No buyer has this pitch yet, so it can't be retired. You can delete it.")
  }

  if db.count_retired(user.id) >= max_retired {
    fail calls.invalid(
      "You've already retired {max_retired} pitches, which is all that a show allows. You can pause this one."
    )
  }

  db.pitches.put(id, Pitch { ..pitch, is_retired: true })
}

export mutation delete(user: User, edit db: State, id: Text, seen: Seen<Details>) {
  pitch = access.own_pitch(db, user, id)
  check_unretired(pitch, "deleted")
  seen.check_unchanged(details_of(db, user, id, pitch))
  check_undelivered(db, id, "deleted")
  db.pitches.remove(id)
  db.pitch_rankings.remove(id)
}

fn check_unretired(pitch: Pitch, verb: Str) {
  if pitch.is_retired {
    fail calls.invalid("This pitch is retired, so it can't be {verb}.")
  }
}

// Otherwise a buyer's mark could end up on other words, or the same words could come to them again
// as a new pitch.
fn check_undelivered(db: State, id: Str, verb: Str) {
  if db.times_delivered(id) > 0 {
    fail calls.invalid("Buyers already have this pitch, so it can't be {verb}. You can pause it.")
  }
}

// Refuses a wording for the pitch `id` if another of the user's is in the same words. A retired one
// counts too, since the buyers who have it would get those words again.
fn check_new_words(db: State, user: User, id: Text, wording: Wording) {
  claim if succeeds {
    every (other_id, other) in db.pitches.entries() {
      other_id == id
        or other.exhibitor_id != user.id
        or other.wording.words_key() != wording.words_key()
    }
  }

  wanted = wording.words_key()
  theirs = db.pitches.all_with_key(it => it.exhibitor, user.id).to_list()
  same =
    theirs.filter(((other_id, other)) => other_id != id and other.wording.words_key() == wanted)
  prove every entry in theirs {
    if entry.0 != id and entry.1.wording.words_key() == wanted { same.has(entry) }
  }

  if same.is_empty() { return }
  if same.any(((_, other)) => other.is_retired) {
    fail calls.invalid(
      "Buyers already have those words, in a pitch that you retired. Change the headline or the text."
    )
  }

  fail calls.invalid(
    "You already have a pitch in those words. Edit that one, or say something new."
  )
}

fn shown(db: State, user: User, id: Str, pitch: Pitch) -> OwnPitch {
  OwnPitch {
    id,
    details: details_of(db, user, id, pitch),
    is_paused: pitch.is_paused,
    is_retired: pitch.is_retired,
    reached: db.times_delivered(id),
    interested: db.times_liked(id),
  }
}

fn details_of(db: State, user: User, id: Str, pitch: Pitch) -> Details {
  Wording { headline, body, category } = pitch.wording
  saved = access.own_ranking(user, db.pitch_rankings.get(id))
  kinds = labels.pitch_ranking_of(db, saved?.ids else []).ids
  Details { headline, body, category, kinds, reach: db.reach_of(pitch) }
}

fn checked(db: State, details: Details) -> (Wording, PitchRanking) {
  Details { headline, body, category, kinds, reach } = details
  if not db.has_label(:category, category) {
    fail calls.invalid("Choose a category from the list.", field: "category")
  }

  if reach > db.show.max_reach {
    fail calls.invalid("This show allows a reach of up to {db.show.max_reach}.", field: "reach")
  }

  ranking = labels.pitch_ranking_of(db, kinds)
  if ranking.ids.is_empty() {
    fail calls.invalid("Add at least one kind of buyer to your ranking.", field: "kinds")
  }

  (Wording { headline, body, category }, ranking)
}
