// Checks a new round against the saved rows before it's kept. That's proved too, but the proof
// takes the store's word for its tables, and a round can't be taken back. This shares no code with
// the draw or its proof.
import server/members { Members }
import server/private_rows { Private }
import ./state { State }

pub data Verdict {
  keeps_inbox_limits: Bool = true,
  keeps_reach: Bool = true,
  is_wanted: Bool = true,
  is_stable: Bool = true,
}

// A buyer or a pitch. `label` is its kind or its category, and `matches` has the label of each one
// that it was matched with. One that's sitting the round out has no capacity.
data Party { label: Int, ranking: List<Int>, capacity: Int, matches: List<Int> = [] }

pub fn check_round(db: State, accounts: Members, round: Int) -> Verdict {
  var buyers = all_buyers(db, accounts), pitches = all_pitches(db, accounts)
  for (buyer_id, pitch_id) in db.deliveries.all_with_key(it => it.round, round).keys() {
    edit buyer = buyers.get(buyer_id) else return Verdict { is_wanted: false }
    edit pitch = pitches.get(pitch_id) else return Verdict { is_wanted: false }
    buyer.matches.push(pitch.label)
    pitch.matches.push(buyer.label)
  }

  Verdict {
    keeps_inbox_limits: buyers.all((_, buyer) => buyer.matches.size <= buyer.capacity),
    keeps_reach: pitches.all((_, pitch) => pitch.matches.size <= pitch.capacity),
    is_wanted: buyers.all((_, buyer) => buyer.wants_its_matches())
      and pitches.all((_, pitch) => pitch.wants_its_matches()),
    is_stable: is_stable(db, buyers, pitches),
  }
}

// Each pair that would take one another has met, in this round or an earlier one.
fn is_stable(db: State, buyers: Map<Text, Party>, pitches: Map<Text, Party>) -> Bool {
  open_pitches = pitches.map((id, pitch) => (copy id, pitch.label, pitch.would_take()))
  buyers.all((buyer_id, buyer) => {
    categories = buyer.would_take()
    open_pitches.all(((pitch_id, category, kinds)) => {
      not (categories.has(category) and kinds.has(buyer.label))
        or db.deliveries.has((buyer_id, pitch_id))
    })
  })
}

fn Party.wants_its_matches(self) -> Bool { @matches.all(label => @ranking.has(label)) }

// With room, that's all that it ranks. Otherwise it's what it ranks above its worst match.
fn Party.would_take(self) -> [Int] {
  if @matches.size < @capacity { return @ranking }
  worst = @ranking.find_last_where(label => @matches.has(label)) else 0
  @ranking[..worst]
}

fn all_buyers(db: State, accounts: Members) -> Map<Text, Party> {
  Map.of(db.buyers.all().to_list(), ((id, buyer)) => {
    capacity = if accounts.get(id)?.disabled == true { 0 } else { buyer.inbox_limit }
    categories = inside(db.buyer_rankings.get(id))?.categories else []
    (copy id, Party { label: buyer.kind, ranking: categories.map(it => it.id), capacity })
  })
}

fn all_pitches(db: State, accounts: Members) -> Map<Text, Party> {
  Map.of(db.pitches.all().to_list(), ((id, pitch)) => {
    is_out = pitch.is_paused or accounts.get(pitch.exhibitor_id)?.disabled == true
    capacity = if is_out { 0 } else { min(pitch.reach, db.show.max_reach) }
    ranking = inside(db.pitch_rankings.get(id))?.ids else []
    (copy id, Party { label: pitch.wording.category, ranking, capacity })
  })
}

fn inside<T: Owned + Copy>(stored: Private<T>?) -> T? {
  ranking = try stored
  copy ranking.read(private_rows.read_as(ranking.owner))
}
