// What the server saves, and the rules that it follows. Rows are held in memory, and each change is
// synced to a log on disk before the reply is sent.
part state/calendar, state/guards, state/pitch_lookups

import server/members
import server/private_rows { Private }
import server/saved_state
import server/store
import ./drawing { Start }
import ./roles { Role }
import ./round_promises
import ./rows {
  Buyer, BuyerIndexes, BuyerRanking, Delivery, DeliveryIndexes, Exhibitor, Facet, Label, Pitch,
  PitchIndexes, PitchRanking, Round, Show, UserName,
}

pub type State {
  pub show: Show = Show {},

  // An id is never used again, so a ranking that has a removed label's id can just ignore it.
  pub labels: store.Table<Int, Label> = store.Table(),
  pub last_label_id: Int = 0,

  // These three are by user id.
  pub names: store.Table<Text, UserName> = store.Table(),
  pub buyers: store.Table<Text, Buyer, store.InMemory, BuyerIndexes> = store.Table(),
  pub exhibitors: store.Table<Text, Exhibitor> = store.Table(),

  // When each invitee was last sent an invitation, by their id.
  pub invited_at: store.Table<Text, Moment> = store.Table(),

  pub pitches: store.Table<Text, Pitch, store.InMemory, PitchIndexes> = store.Table(),

  // Rankings are in tables of their own, and main.stet lists the code that can look inside one.
  pub buyer_rankings: store.Table<Text, Private<BuyerRanking>> = store.Table(),  // by user id
  pub pitch_rankings: store.Table<Text, Private<PitchRanking>> = store.Table(),  // by pitch id

  pub rounds: store.Table<Int, Round> = store.Table(),  // numbered from 1

  // By round. These aren't saved, so a round that a restart cuts short holds up nobody. The top of
  // rounds.stet says what they're for.
  pub starts: store.Table<Int, Start, store.Unsaved> = store.Table(),

  // The key is the buyer's id and then the pitch's, so a pair can only be here once.
  pub deliveries: store.Table<(Text, Text), Delivery, store.InMemory, DeliveryIndexes> =
    store.Table(),
}

pub State is store.Tables

pub const database = saved_state.Database<State>.new()

// Everyone on a hall's Wi-Fi may have the same address, so each hourly limit on one allows for them
// all.
pub const max_people_per_address = 3_000

// Users sign in with an email address that they've shown is theirs. Their session is in a cookie.
pub const store_options: saved_state.Options = saved_state.Options {
  members: members.Options {
    token_transport: :cookie,
    names: :confirmed_emails,
    max_hourly_sign_ups_per_ip: max_people_per_address,
    top_role: Role.admin.rank(),  // so that an admin who leaves can be removed by another
  },
}

pub State is saved_state.Stored {
  keeps_members = true
  keeps_jobs = true
  staff_role = Role.staff.rank()  // Staff and admins are the show's organizers.

  // This runs after every change, whichever mutation, job or sign-up made it. If a rule is broken,
  // nothing is saved. state/guards.stet has each group.
  fn rules(before: State, after: State, edit tx: saved_state.Tx) {
    // A new table won't compile until it's listed here, which is a reminder to give it a rule.
    State {
      show: _,
      labels: _,
      last_label_id: _,
      names: _,
      buyers: _,
      exhibitors: _,
      invited_at: _,
      pitches: _,
      buyer_rankings: _,
      pitch_rankings: _,
      rounds: _,
      starts: _,
      deliveries: _,
    } = after

    guard_accounts(before, after, edit tx)
    guard_drawing(before, after, edit tx)
    guard_show(before, after, edit tx)
    guard_profiles(before, after, edit tx)
    guard_pitches(before, after, edit tx)
    guard_rounds(before, after, edit tx)
    guard_deliveries(before, after, edit tx)

    if after.rounds.size() > before.rounds.size() {
      // The brief's promises, for whichever mutation adds a round. Only tests may skip the proof.
      // Keep this here, since the groups' proofs only pass on to each mutation if this function
      // has one of its own.
      if not tx.skips_proof {
        proved require round_promises.are_kept(before, after, tx.members)
      }

      guard_new_round(after, edit tx)
    }
  }
}

pub fn State.has_label(self, facet: Facet, id: Int) -> Bool { @labels.get(id)?.facet == facet }
