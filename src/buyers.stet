// Joining the show as a buyer, and what a buyer asks of each round.
import calls { Edit }
import server/backend { Tx, User }
import server/private_rows { Private }
import ./access
import ./labels
import ./rows { Buyer, Company, InboxLimit, RankedCategory }
import ./state { State }

// `categories` is their ranking.
pub data Preferences {
  company: Company,
  kind: Int,
  inbox_limit: InboxLimit = 10,
  categories: List<RankedCategory> = [],
}

export query preferences(user: User, db: State) -> Preferences { saved_preferences(db, user) }

export mutation join(user: User, edit db: State, edit tx: Tx, wanted: Preferences) {
  access.check_has_no_side(db, user)
  Preferences { company, kind, inbox_limit, categories } = wanted
  email = tx.members.get(user.id)?.name else panic("a user has an account")
  first_round = db.rounds.size() + 1
  save(edit db, user, Buyer { company, email, kind, inbox_limit, first_round }, categories)
}

export mutation update(user: User, edit db: State, change: Edit<Preferences>) -> Preferences {
  Preferences { company, kind, inbox_limit, categories } = change.over(saved_preferences(db, user))
  save(edit db, user, Buyer { ..access.buyer(db, user), company, kind, inbox_limit }, categories)
  saved_preferences(db, user)
}

pub fn own_categories(db: State, user: User) -> List<RankedCategory> {
  saved = access.own_ranking(user, db.buyer_rankings.get(user.id))
  labels.buyer_ranking_of(db, saved?.categories else []).categories
}

fn saved_preferences(db: State, user: User) -> Preferences {
  Buyer { company, kind, inbox_limit, .. } = access.buyer(db, user)
  Preferences { company, kind, inbox_limit, categories: own_categories(db, user) }
}

fn save(edit db: State, user: User, buyer: Buyer, categories: [RankedCategory]) {
  if not db.has_label(:kind, buyer.kind) {
    fail calls.invalid("Choose what kind of buyer you are.", field: "kind")
  }

  ranking = labels.buyer_ranking_of(db, categories)
  if ranking.categories.is_empty() {
    fail calls.invalid("Add at least one category to your ranking.", field: "categories")
  }

  db.buyers.put(user.id, buyer)
  db.buyer_rankings.put(user.id, Private(user.id, ranking))
}
