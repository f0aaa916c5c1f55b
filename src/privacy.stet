// Proves that no reply gives away a secret. Each function gets a reply, changes the secret, and
// gets the reply again. Nothing calls this code, and main.stet imports it so that it's proved.
import calls { Edit }
import server/backend { Staff, Tx, User }
import server/members { Members }
import server/private_rows { Private }
import ./access { Interest }
import ./buyers { Preferences }
import ./labels
import ./pitches { Details }
import ./replies { Query, Reply, StaffQuery }
import ./rows { Buyer, BuyerRanking, Company, Delivery, Facet, Mark, Note, PitchRanking, UserName }
import ./state { State }
import ./writes { PitchWrite, StaffWrite, Write }

// ## Rankings

// A buyer's ranking has their shares in it, so what's proved here of a ranking is proved of those.
pub data Rankings { of_buyer: BuyerRanking, of_pitch: PitchRanking }

pub type Ranker = buyer | pitch
pub data Reranking { of: Ranker, id: Text, owner: Text, to: Rankings }

fn Reranking.apply(self, edit db: State) {
  if @of is :buyer and db.buyer_rankings.get(@id)?.owner == @owner {
    db.buyer_rankings.put(@id, Private(@owner, @to.of_buyer))
  }

  if @of is :pitch and db.pitch_rankings.get(@id)?.owner == @owner {
    db.pitch_rankings.put(@id, Private(@owner, @to.of_pitch))
  }
}

pub fn hides_rankings_from_users(
  edit db: State,
  user: User,
  query: Query,
  reranking: Reranking,
) -> ProofOnly<Bool> fails nothing {
  claim result

  if reranking.owner == user.id { return proof_only(true) }
  before = replies.to_user(db, user, query)
  reranking.apply(edit db)
  after = replies.to_user(db, user, query)
  proof_only(identical(before, after))
}

pub fn hides_rankings_from_staff(
  edit db: State,
  accounts: Members,
  staff: Staff,
  query: StaffQuery,
  reranking: Reranking,
) -> ProofOnly<Bool> fails nothing {
  claim result

  before = replies.to_staff(db, accounts, staff, query)
  reranking.apply(edit db)
  after = replies.to_staff(db, accounts, staff, query)
  proof_only(identical(before, after))
}

spec fn differ_only_in_rankings(one: State, other: State) -> Bool {
  identical(one, State {
    ..other,
    buyer_rankings: one.buyer_rankings,
    pitch_rankings: one.pitch_rankings,
  })
}

// One world in which to make a write. A Tx can't be copied, so each proof is given two of these.
pub data World { db: State, tx: Tx }

// Someone else's ranking changes neither a write's reply nor what it saves outside the rankings.
// The user's own may get the write refused, but doesn't otherwise change what's saved there.
spec fn ends_alike(
  one: State,
  other: State,
  reply: Reply,
  other_reply: Reply,
  is_own: Bool,
) -> Bool {
  if is_own {
    reply.is_refusal() or other_reply.is_refusal() or differ_only_in_rankings(one, other)
  } else {
    identical(reply, other_reply) and differ_only_in_rankings(one, other)
  }
}

pub fn hides_rankings_from_writes(
  edit one: World,
  edit other: World,
  user: User,
  write: Write,
  reranking: Reranking,
) -> ProofOnly<Bool> fails nothing {
  proved require identical(one, other)
  claim result by { cases write }

  reranking.apply(edit other.db)
  reply = writes.by_user(edit one.db, edit one.tx, user, write)
  other_reply = writes.by_user(edit other.db, edit other.tx, user, write)
  proof_only(ends_alike(one.db, other.db, reply, other_reply, reranking.owner == user.id))
}

pub fn hides_rankings_from_pitch_writes(
  edit one: World,
  edit other: World,
  user: User,
  write: PitchWrite,
  reranking: Reranking,
) -> ProofOnly<Bool> fails nothing {
  proved require identical(one, other)
  claim result by { cases write }

  reranking.apply(edit other.db)
  reply = writes.to_pitch(edit one.db, edit one.tx, user, write)
  other_reply = writes.to_pitch(edit other.db, edit other.tx, user, write)
  proof_only(ends_alike(one.db, other.db, reply, other_reply, reranking.owner == user.id))
}

pub fn hides_rankings_from_staff_writes(
  edit one: State,
  edit other: State,
  staff: Staff,
  write: StaffWrite,
  reranking: Reranking,
) -> ProofOnly<Bool> fails nothing {
  proved require identical(one, other)
  claim result by { cases write }

  reranking.apply(edit other)
  reply = writes.by_staff(edit one, staff, write)
  other_reply = writes.by_staff(edit other, staff, write)
  proof_only(identical(reply, other_reply) and differ_only_in_rankings(one, other))
}

// The forms that have a ranking in them.
pub type Form =
  | join(Preferences)
  | preferences(was: Preferences, now: Preferences)
  | post(Details)
  | pitch(id: Text, was: Details, now: Details)

fn Form.send(self, edit world: World, user: User, rankings: Rankings) -> Reply fails nothing {
  (categories, kinds) = (rankings.of_buyer.categories, rankings.of_pitch.ids)
  match self {
    :join(now) => {
      wanted = Preferences { ..now, categories }
      writes.by_user(edit world.db, edit world.tx, user, :join_as_buyer(wanted))
    }
    :preferences(was, now) => {
      change = Edit.of(was, Preferences { ..now, categories })
      writes.by_user(edit world.db, edit world.tx, user, :update_buyer(change))
    }
    :post(now) => {
      details = Details { ..now, kinds }
      writes.to_pitch(edit world.db, edit world.tx, user, :post(details))
    }
    :pitch(id, was, now) => {
      change = Edit.of(was, Details { ..now, kinds })
      writes.to_pitch(edit world.db, edit world.tx, user, :update_pitch(id, change))
    }
  }
}

// Saving a ranking leaves no trace of it, such as a count, where the proofs above wouldn't look.
pub fn saves_a_ranking_nowhere_else(
  edit one: World,
  edit other: World,
  user: User,
  form: Form,
  rankings: Rankings,
  others: Rankings,
) -> ProofOnly<Bool> fails nothing {
  proved require identical(one, other)
  claim result by { cases form }

  reply = form.send(edit one, user, rankings)
  other_reply = form.send(edit other, user, others)
  proof_only(
    reply.is_refusal() or other_reply.is_refusal() or differ_only_in_rankings(one.db, other.db)
  )
}

// ## Who a buyer is

pub data Identity { buyer_id: Text, name: UserName, company: Company, email: Text }

fn Identity.apply(self, edit db: State) {
  buyer = db.buyers.get(@buyer_id) else return
  db.names.put(@buyer_id, @name)
  db.buyers.put(@buyer_id, Buyer { ..buyer, company: @company, email: @email })
}

// The buyer is someone else, and isn't interested in any pitch of the user's.
spec fn Identity.is_hidden_from(self, db: State, user: User) -> Bool {
  @buyer_id != user.id and every pitch_id: Text {
    not Interest { buyer_id: @buyer_id, pitch_id }.is_shown_to(db, user.id)
  }
}

pub fn hides_who_a_buyer_is(
  edit db: State,
  user: User,
  query: Query,
  identity: Identity,
) -> ProofOnly<Bool> fails nothing {
  proved require identity.is_hidden_from(db, user)
  claim result by { cases query }

  if query is :leads { return hides_buyer_from_leads(edit db, user, identity) }
  if query is :labels { return hides_buyer_from_labels(edit db, user, identity) }
  before = replies.to_user(db, user, query)
  identity.apply(edit db)
  after = replies.to_user(db, user, query)
  proof_only(identical(before, after))
}

// The leads are about the same buyers as before, and this isn't one of them.
fn hides_buyer_from_leads(edit db: State, user: User, identity: Identity) -> ProofOnly<Bool>
    fails nothing {
  proved require identity.is_hidden_from(db, user)
  claim result

  leads = access.own_leads(db, user) catch _ { [] }
  prove every lead in leads { lead.buyer_id != identity.buyer_id }
  before = replies.to_user(db, user, :leads)
  identity.apply(edit db)
  leads_after = access.own_leads(db, user) catch _ { [] }
  prove identical(leads, leads_after)
  after = replies.to_user(db, user, :leads)
  proof_only(identical(before, after))
}

// The lists only count the buyers of each kind.
fn hides_buyer_from_labels(edit db: State, user: User, identity: Identity) -> ProofOnly<Bool>
    fails nothing {
  claim result

  before = replies.to_user(db, user, :labels)
  identity.apply(edit db)
  prove every id: Int { labels.uses(db, id) == labels.uses(old db, id) }
  prove every facet: Facet {
    identical(labels.choices(db, facet), labels.choices(old db, facet))
  }

  after = replies.to_user(db, user, :labels)
  proof_only(identical(before, after))
}

// ## A pass

// Anything that a buyer may make of a pitch, short of being interested.
pub data Answer { buyer_id: Text, pitch_id: Text, is_pass: Bool, marked_at: Moment?, note: Note }

fn Answer.apply(self, edit db: State) {
  delivery = db.deliveries.get((@buyer_id, @pitch_id)) else return
  if delivery.mark is :interested { return }
  mark: Mark = if @is_pass { :passed } else { :unmarked }
  db.deliveries.put((@buyer_id, @pitch_id), Delivery {
    ..delivery,
    mark,
    marked_at: @marked_at,
    note: @note,
  })
}

// This leaves out the leads, since a proof can't tell that a walk of a changed table keeps its
// order. `access.own_leads` claims that they have just the marks of interest.
pub fn hides_a_pass_from_exhibitors(
  edit db: State,
  user: User,
  query: Query,
  answer: Answer,
) -> ProofOnly<Bool> fails nothing {
  claim result by { cases query }

  if db.buyers.has(user.id) or query is :leads { return proof_only(true) }
  before = replies.to_user(db, user, query)
  answer.apply(edit db)
  prove every id: Text {
    db.times_delivered(id) == (old db).times_delivered(id)
      and db.times_liked(id) == (old db).times_liked(id)
  }

  after = replies.to_user(db, user, query)
  proof_only(identical(before, after))
}
