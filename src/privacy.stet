// Proves that no reply gives away a secret. Each function gets a reply, changes the secret, and
// gets the reply again. Nothing calls this code.
import server/backend { Staff, User }
import server/members { Members }
import server/private_rows { Private }
import ./replies { Query, StaffQuery }
import ./rows { Ranking, Buyer, UserName, Delivery }
import ./state { State }

// ## Rankings

pub type Ranker = buyer | pitch
pub data Reranking { of: Ranker, id: Text, owner: Text, ids: List<Int> }

fn Reranking.apply(self, edit db: State) {
  edit rankings = if @of is :buyer { db.buyer_rankings } else { db.pitch_rankings }
  if rankings.get(@id)?.owner == @owner {
    rankings.put(@id, Private(@owner, Ranking { ids: @ids }))
  }
}

pub fn hides_rankings_from_users(
  edit db: State,
  user: User,
  query: Query,
  reranking: Reranking,
) -> ProofOnly<Bool> fails nothing {
  claim result

  if reranking.owner == user.id { return proof_only(true) }
  before = replies.to_user(db, user, query)
  reranking.apply(edit db)
  after = replies.to_user(db, user, query)
  proof_only(identical(before, after))
}

pub fn hides_rankings_from_staff(
  edit db: State,
  accounts: Members,
  staff: Staff,
  query: StaffQuery,
  reranking: Reranking,
) -> ProofOnly<Bool> fails nothing {
  claim result

  before = replies.to_staff(db, accounts, staff, query)
  reranking.apply(edit db)
  after = replies.to_staff(db, accounts, staff, query)
  proof_only(identical(before, after))
}
