// Checks a new round against the saved rows before it's kept. That's proved too, but the proof
// takes the store's word for its tables, and a round can't be taken back. This shares no code with
// the draw or its proof.
import server/members { Members }
import server/private_rows { Private }
import ./rows { RankedCategory }
import ./state { State }

pub data Verdict {
  keeps_inbox_limits: Bool = true,
  keeps_reach: Bool = true,
  is_wanted: Bool = true,
  is_stable: Bool = true,
}

// All that a buyer goes by in a pitch.
data Offer { category: Int, exhibitor_id: Text }

// A buyer or a pitch that's sitting the round out has no capacity.
data BuyerSide {
  kind: Int,
  ranking: List<RankedCategory>,
  capacity: Int,
  matches: List<Offer> = [],
}

// `matches` has the kind of each buyer that it was sent to.
data PitchSide { offer: Offer, ranking: List<Int>, capacity: Int, matches: List<Int> = [] }

pub fn check_round(db: State, accounts: Members, round: Int) -> Verdict {
  var buyers = all_buyers(db, accounts), pitches = all_pitches(db, accounts)
  for (buyer_id, pitch_id) in db.deliveries.all_with_key(it => it.round, round).keys() {
    edit buyer = buyers.get(buyer_id) else return Verdict { is_wanted: false }
    edit pitch = pitches.get(pitch_id) else return Verdict { is_wanted: false }
    buyer.matches.push(pitch.offer)
    pitch.matches.push(buyer.kind)
  }

  Verdict {
    keeps_inbox_limits: buyers.all((_, buyer) => buyer.matches.size <= buyer.capacity),
    keeps_reach: pitches.all((_, pitch) => pitch.matches.size <= pitch.capacity),
    is_wanted: buyers.all((_, buyer) => buyer.wants_its_matches())
      and pitches.all((_, pitch) => pitch.wants_its_matches()),
    is_stable: is_stable(db, buyers, pitches),
  }
}

// Each pair that would take one another has met, in this round or an earlier one.
fn is_stable(db: State, buyers: Map<Text, BuyerSide>, pitches: Map<Text, PitchSide>) -> Bool {
  open_pitches = pitches.map((id, pitch) => (copy id, copy pitch.offer, pitch.would_take()))
  buyers.all((buyer_id, buyer) => {
    // No pitch does better than one from an exhibitor they haven't got, so this rules out most.
    categories = buyer.ranking.map(it => it.id).filter(category => buyer.would_take(category, none))
    open_pitches.all(((pitch_id, offer, kinds)) => {
      not (categories.has(offer.category) and kinds.has(buyer.kind))
        or db.deliveries.has((buyer_id, pitch_id))
        or not buyer.would_take(offer.category, offer.exhibitor_id)
    })
  })
}

fn BuyerSide.wants_its_matches(self) -> Bool {
  @matches.all(offer => @ranking.any(it => it.id == offer.category))
}

fn BuyerSide.would_take(self, category: Int, exhibitor_id: Str?) -> Bool {
  if @matches.size < @capacity { return true }
  for i, held in @matches {
    rest = @matches[..i] + @matches[i + 1..]
    if @drawbacks(rest, category, exhibitor_id)
        < @drawbacks(rest, held.category, held.exhibitor_id) {
      return true
    }
  }

  false
}

// What the buyer has against adding such a pitch to `rest`, with what matters most first.
fn BuyerSide.drawbacks(self, rest: [Offer], category: Int, exhibitor_id: Str?) -> (Bool, Int, Int) {
  place = @ranking.find_where(it => it.id == category) else return (true, @ranking.size, 0)
  in_category = rest.filter(offer => offer.category == category)
  (
    in_category.size >= @ranking[place].share,
    place,
    in_category.count(offer => exhibitor_id == offer.exhibitor_id),
  )
}

fn PitchSide.wants_its_matches(self) -> Bool { @matches.all(kind => @ranking.has(kind)) }

// With room, that's all that it ranks. Otherwise it's what it ranks above its worst match.
fn PitchSide.would_take(self) -> [Int] {
  if @matches.size < @capacity { return @ranking }
  worst = @ranking.find_last_where(kind => @matches.has(kind)) else 0
  @ranking[..worst]
}

fn all_buyers(db: State, accounts: Members) -> Map<Text, BuyerSide> {
  Map.of(db.buyers.all().to_list(), ((id, buyer)) => {
    capacity = if accounts.get(id)?.disabled == true { 0 } else { buyer.inbox_limit }
    ranking = inside(db.buyer_rankings.get(id))?.categories else []
    (copy id, BuyerSide { kind: buyer.kind, ranking, capacity })
  })
}

fn all_pitches(db: State, accounts: Members) -> Map<Text, PitchSide> {
  Map.of(db.pitches.all().to_list(), ((id, pitch)) => {
    is_out =
      pitch.is_paused or pitch.is_retired or accounts.get(pitch.exhibitor_id)?.disabled == true
    capacity = if is_out { 0 } else { min(pitch.reach, db.show.max_reach) }
    ranking = inside(db.pitch_rankings.get(id))?.ids else []
    offer = Offer { category: pitch.wording.category, exhibitor_id: pitch.exhibitor_id }
    (copy id, PitchSide { offer, ranking, capacity })
  })
}

fn inside<T: Owned + Copy>(stored: Private<T>?) -> T? {
  ranking = try stored
  copy ranking.read(private_rows.read_as(ranking.owner))
}
