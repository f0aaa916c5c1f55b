// Turns the saved rows into a Market, and its matching back into ids.
import server/members { Members }
import server/private_rows { Private }
import ./matching/market { Market }
import ./matching/matching
import ./rows { Buyer, Pitch, Ranking }
import ./state { State }

// Who takes part in the next round, by id. This doesn't depend on any ranking.
pub data Entrants { buyers: List<(Text, Buyer)>, pitches: List<(Text, Pitch)> }

pub fn entrants(db: State, accounts: Members) -> Entrants {
  Entrants {
    buyers: db.buyers.all()
      .to_list()
      .filter(((id, buyer)) => buyer.inbox_limit > 0 and not is_disabled(accounts, id)),
    pitches: db.pitches.all().to_list().filter(((_, pitch)) => is_live(accounts, pitch)),
  }
}

pub fn is_live(accounts: Members, pitch: Pitch) -> Bool {
  not pitch.is_paused and not is_disabled(accounts, pitch.exhibitor_id)
}

fn is_disabled(accounts: Members, id: Str) -> Bool { accounts.get(id)?.disabled == true }

pub data Inbox { buyer_id: Text, pitch_ids: List<Text> }

// There's an inbox for each buyer who took part, even if it's empty.
pub data Draw { inboxes: List<Inbox>, offers: Int }

pub fn draw_round(db: State, entered: Entrants, lottery: u64) -> Draw {
  // Whatever anyone has ranked or set, no buyer is flooded.
  claim every inbox in result.inboxes { inbox.pitch_ids.size <= 10 }

  outcome = matching.match_up(market_of(db, entered, lottery))
  inboxes = List.filled_by(entered.buyers.size, buyer => Inbox {
    buyer_id: entered.buyers[buyer].0,
    pitch_ids: outcome.inboxes[buyer].map(pitch => copy entered.pitches[pitch].0),
  })

  Draw { inboxes, offers: outcome.offers }
}

fn market_of(db: State, entered: Entrants, lottery: u64) -> Market {
  var positions = Map<Text, Int>()
  for position, (id, _) in entered.pitches { positions[id] = position }

  pitches = entered.pitches.map(((id, pitch)) => market.Pitch {
    category: pitch.wording.category,
    kinds: open(db.pitch_rankings.get(id)),
    reach: db.reach_of(pitch),
  })

  buyers = entered.buyers.map(((id, buyer)) => market.Buyer {
    kind: buyer.kind,
    categories: open(db.buyer_rankings.get(id)),
    limit: buyer.inbox_limit,
    seen: Set.of(db.deliveries.all().under(id).keys().filter_map(key => copy positions.get(key.1))),
  })

  Market { pitches, buyers, lottery }
}

fn open(stored: Private<Ranking>?) -> List<Int> {
  ranking = stored else panic("a buyer or a pitch is saved with its ranking")
  ranking.read(private_rows.read_as(ranking.owner))?.ids else panic("that's its owner")
}
