// What the server saves, and the rules that it follows. Rows are held in memory, and each change is
// synced to a log on disk before the reply is sent.
part state/calendar, state/pitch_lookups

import server/members
import server/private_rows { Private }
import server/saved_state
import server/store
import ./audit
import ./drawing { Start }
import ./roles { Role }
import ./round_promises
import ./rows {
  Buyer, BuyerIndexes, BuyerRanking, Delivery, DeliveryIndexes, Exhibitor, Facet, Label, Pitch,
  PitchIndexes, PitchRanking, Round, Show, UserName,
}
import ./rules

pub type State {
  pub show: Show = Show {},

  // An id is never used again, so a ranking that has a removed label's id can just ignore it.
  pub labels: store.Table<Int, Label> = store.Table(),
  pub last_label_id: Int = 0,

  // These three are by user id.
  pub names: store.Table<Text, UserName> = store.Table(),
  pub buyers: store.Table<Text, Buyer, store.InMemory, BuyerIndexes> = store.Table(),
  pub exhibitors: store.Table<Text, Exhibitor> = store.Table(),

  // When each invitee was last sent an invitation, by their id.
  pub invited_at: store.Table<Text, Moment> = store.Table(),

  pub pitches: store.Table<Text, Pitch, store.InMemory, PitchIndexes> = store.Table(),

  // Rankings are in tables of their own, and main.stet lists the code that can look inside one.
  pub buyer_rankings: store.Table<Text, Private<BuyerRanking>> = store.Table(),  // by user id
  pub pitch_rankings: store.Table<Text, Private<PitchRanking>> = store.Table(),  // by pitch id

  pub rounds: store.Table<Int, Round> = store.Table(),  // numbered from 1

  // By round. These aren't saved, so a round that a restart cuts short holds up nobody. The top of
  // rounds.stet says what they're for.
  pub starts: store.Table<Int, Start, store.Unsaved> = store.Table(),

  // The key is the buyer's id and then the pitch's, so a pair can only be here once.
  pub deliveries: store.Table<(Text, Text), Delivery, store.InMemory, DeliveryIndexes> =
    store.Table(),
}

pub State is store.Tables

pub const database = saved_state.Database<State>.new()

// Everyone on a hall's Wi-Fi may have the same address, so each hourly limit on one allows for them
// all.
pub const max_people_per_address = 3_000

// Users sign in with an email address that they've shown is theirs. Their session is in a cookie.
pub const store_options: saved_state.Options = saved_state.Options {
  members: members.Options {
    token_transport: :cookie,
    names: :confirmed_emails,
    max_hourly_sign_ups_per_ip: max_people_per_address,
    top_role: Role.admin.rank(),  // so that an admin who leaves can be removed by another
  },
}

pub State is saved_state.Stored {
  keeps_members = true
  keeps_jobs = true
  staff_role = Role.staff.rank()  // Staff and admins are the show's organizers.

  // This runs after every change, whichever mutation, job or sign-up made it. If a rule is broken,
  // nothing is saved. Where a `proved require` follows a rule, no mutation can even try to break
  // it.
  fn rules(before: State, after: State, edit tx: saved_state.Tx) {
    // A new table won't compile until it's listed here, which is a reminder to give it a rule.
    State {
      show: _,
      labels: _,
      last_label_id: _,
      names,
      buyers: _,
      exhibitors: _,
      invited_at,
      pitches: _,
      buyer_rankings: _,
      pitch_rankings: _,
      rounds: _,
      starts: _,
      deliveries: _,
    } = after

    is_organizer = tx.role >= Role.staff.rank()

    only_own_name = names.all_changes(before.names, (member_id, _, now) => {
      member_id == tx.user_id or (now is none and rules.clears_up_after(member_id, tx))
    })

    tx.guard_rule("only an organizer can set someone else's name", only_own_name or is_organizer)

    dates_nobody = invited_at.all_changes(before.invited_at, (member_id, _, now) => {
      now is none and rules.clears_up_after(member_id, tx)
    })

    tx.guard_rule("only an organizer dates an invitation", dates_nobody or is_organizer)

    tx.guard_rule(
      "nothing that a round goes by changes while it's being drawn",
      drawing.since(before, tx.now) is none or rules.leaves_draw_alone(before, after),
      message: drawing.try_after_the_round,
    )

    kept_starts = tx.keeps_rule(
      "a round's start is dated by the clock",
      after.starts.all_new_values(before.starts, start => start.at, at => at == tx.now),
    )
    proved require kept_starts

    kept_show = tx.keeps_rule(
      "only an organizer runs the show",
      is_organizer or rules.leaves_show_alone(before, after),
    )
    proved require kept_show

    kept_names = tx.keeps_rule(
      "no list has the same words twice",
      rules.adds_no_name_in_same_words(before, after),
    )
    proved require kept_names

    kept_profiles = tx.keeps_rule(
      "only its owner changes a profile or a ranking",
      rules.changes_only_own_profile(before, after, tx.user_id),
    )
    proved require kept_profiles

    kept_sides = tx.keeps_rule(
      "nobody is both a buyer and an exhibitor",
      rules.keeps_sides_apart(before, after),
    )
    proved require kept_sides

    kept_roles = tx.keeps_rule(
      "no organizer becomes an exhibitor",
      rules.adds_no_organizer_as_exhibitor(before, after, tx.members),
    )
    proved require kept_roles

    kept_in_use = tx.keeps_rule(
      "a profile or a label that's in use isn't removed",
      rules.keeps_what_is_in_use(before, after),
    )
    proved require kept_in_use

    kept_pitches = tx.keeps_rule(
      "only its exhibitor changes a pitch or its ranking",
      rules.changes_only_own_pitches(before, after, tx.user_id),
    )
    proved require kept_pitches

    kept_quota = tx.keeps_rule(
      "nobody posts more pitches than the show allows",
      rules.keeps_quota(before, after),
    )
    proved require kept_quota

    kept_retiring = tx.keeps_rule(
      "an exhibitor only retires delivered pitches, and two at most",
      rules.retires_two_delivered_at_most(before, after),
    )
    proved require kept_retiring

    kept_retired =
      tx.keeps_rule("a retired pitch never changes", rules.leaves_retired_alone(before, after))
    proved require kept_retired
    proved require tx.skips_proof or rules.keeps_retired_where_it_is(before, after)

    kept_distinct = tx.keeps_rule(
      "no exhibitor posts the same words twice",
      rules.adds_no_pitch_in_same_words(before, after),
    )
    proved require kept_distinct

    kept_wording = tx.keeps_rule(
      "a delivered pitch isn't reworded or deleted",
      rules.keeps_delivered_wording(before, after),
    )
    proved require kept_wording

    kept_company = tx.keeps_rule(
      "a delivered pitch's company doesn't change",
      rules.keeps_delivered_company(before, after),
    )
    proved require kept_company
    proved require tx.skips_proof or rules.keeps_companies_in_inboxes(before, after)

    kept_rounds = tx.keeps_rule(
      "there's at most one round a day, and it's never changed",
      rules.adds_one_round_a_day(before, after, tx.now),
    )
    proved require kept_rounds

    kept_gap = tx.keeps_rule(
      "no round starts less than 8 hours after another",
      rules.keeps_rounds_apart(before, after),
    )
    proved require kept_gap

    kept_days = tx.keeps_rule(
      "a new zone doesn't put two rounds on one day",
      after.show.zone == before.show.zone or after.has_rounds_on_separate_days(),
    )
    proved require kept_days

    kept_deliveries = tx.keeps_rule(
      "no buyer gets a pitch twice, or outside a round",
      rules.delivers_once(before, after),
    )
    proved require kept_deliveries

    kept_marks = tx.keeps_rule(
      "only its buyer marks a delivery",
      rules.marks_only_own_inbox(before, after, tx.user_id),
    )
    proved require kept_marks

    if after.rounds.size() > before.rounds.size() {
      // The brief's promises, for whichever mutation adds a round. Only tests may skip the proof.
      if not tx.skips_proof {
        proved require round_promises.are_kept(before, after, tx.members)
      }

      verdict = audit.check_round(after, tx.members, after.rounds.size())
      tx.guard_rule("no round exceeds an inbox limit", verdict.keeps_inbox_limits)
      tx.guard_rule("no round exceeds a pitch's reach", verdict.keeps_reach)
      tx.guard_rule("a buyer only gets a pitch that both sides ranked", verdict.is_wanted)
      tx.guard_rule("no round leaves apart a pair who'd take each other", verdict.is_stable)
    }
  }
}

pub fn State.has_label(self, facet: Facet, id: Int) -> Bool { @labels.get(id)?.facet == facet }
