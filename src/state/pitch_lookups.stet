// Lookups and counts for pitches.
part of state

pub fn State.exhibitor_of(self, pitch: Pitch) -> Exhibitor {
  @exhibitors.get(pitch.exhibitor_id) else panic("an exhibitor who has a pitch stays")
}

pub spec fn State.company_on(self, pitch_id: Text) -> rows.Company? {
  pitch = try @pitches.row(pitch_id)
  @exhibitors.row(pitch.exhibitor_id)?.company
}

// The organizer may have lowered the cap since the exhibitor chose a reach.
pub fn State.reach_of(self, pitch: Pitch) -> rows.Reach {
  claim result == min(pitch.reach, @show.max_reach)

  if pitch.reach <= @show.max_reach { pitch.reach } else { @show.max_reach }
}

// Whether its exhibitor has another pitch in the same words.
pub fn State.has_other_in_same_words(self, id: Text, pitch: Pitch) -> Bool {
  claim result == any (other_id, other) in @pitches.entries() {
    other_id != id
      and other.exhibitor_id == pitch.exhibitor_id
      and other.wording.words_key() == pitch.wording.words_key()
  }

  @pitches
    .all_with_key(it => it.exhibitor, pitch.exhibitor_id)
    .to_list()
    .any(
      ((other_id, other)) => other_id != id
        and other.wording.words_key() == pitch.wording.words_key()
    )
}

// The mutations and the rules both count with these two, so their claims go by the rows, and not by
// the index. That stops counting at 2^50.
pub fn State.count_unretired(self, exhibitor_id: Text) -> Int {
  spec theirs = @pitches.contents()
    .filter((_, pitch) => pitch.exhibitor_id == exhibitor_id and not pitch.is_retired)
  claim result == min(theirs.size(), 1 << 50)

  @pitches.count_by(it => it.unretired, exhibitor_id)
}

pub fn State.count_retired(self, exhibitor_id: Text) -> Int {
  spec theirs = @pitches.contents()
    .filter((_, pitch) => pitch.exhibitor_id == exhibitor_id and pitch.is_retired)
  claim result == min(theirs.size(), 1 << 50)

  @pitches.count_by(it => it.retired, exhibitor_id)
}

pub fn State.times_delivered(self, pitch_id: Str) -> Int {
  @deliveries.count_by(it => it.pitch, pitch_id)
}

pub fn State.times_liked(self, pitch_id: Str) -> Int {
  @deliveries.count_by(it => it.pitch_interest, pitch_id)
}

pub fn State.has_delivered_pitch(self, exhibitor_id: Text) -> Bool {
  claim result == any id: Text {
    @pitches.row(id)?.exhibitor_id == exhibitor_id and @times_delivered(id) > 0
  }

  @pitches.all_with_key(it => it.exhibitor, exhibitor_id).keys().any(id => @times_delivered(id) > 0)
}
