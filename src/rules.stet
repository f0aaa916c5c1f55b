// The tests that `State.rules` makes of every change. Each compares the State before the change
// with the State after it. They're in the same groups as in state/guards.stet, which names them.
import server/members { Members }
import server/saved_state { Tx }
import ./drawing
import ./roles { Role }
import ./state { State }
import ./words

// ## Accounts

pub fn sets_only_own_name(before: State, after: State, tx: Tx) -> Bool {
  after.names.all_changes(before.names, (member_id, _, now) => {
    member_id == tx.user_id or (now is none and clears_up_after(member_id, tx))
  })
}

pub fn dates_no_invitation(before: State, after: State, tx: Tx) -> Bool {
  after.invited_at.all_changes(before.invited_at, (member_id, _, now) => {
    now is none and clears_up_after(member_id, tx)
  })
}

// The server itself removes the rows of an invitee whom it has withdrawn.
fn clears_up_after(member_id: Str, tx: Tx) -> Bool {
  tx.user_id == "" and tx.members.get(member_id) is none
}

// ## A round that's being drawn

// A round also goes by who is disabled, which a rule can't compare. `drawing.check_no_round` covers
// that.
pub fn leaves_draw_alone(before: State, after: State) -> Bool {
  after.show == before.show
    and after.buyers.all_changes(before.buyers, (_, _, _) => false)
    and after.buyer_rankings.all_changes(before.buyer_rankings, (_, _, _) => false)
    and after.pitches.all_changes(before.pitches, (_, _, _) => false)
    and after.pitch_rankings.all_changes(before.pitch_rankings, (_, _, _) => false)
}

pub fn dates_starts_by_the_clock(before: State, after: State, clock: Moment) -> Bool {
  after.starts.all_new_values(before.starts, start => start.at, at => at == clock)
}

// ## The show

pub fn leaves_show_alone(before: State, after: State) -> Bool {
  after.show == before.show
    and after.last_label_id == before.last_label_id
    and after.labels.all_changes(before.labels, (_, _, _) => false)
    and after.rounds.all_changes(before.rounds, (_, _, _) => false)
    and after.starts.all_changes(before.starts, (_, _, _) => false)
}

// Otherwise buyers could rank one while exhibitors post in the other.
pub fn adds_no_name_in_same_words(before: State, after: State) -> Bool {
  after.labels.all_changes(before.labels, (id, _, now) => {
    label = now else return true
    after.labels.all().to_list().all(((other_id, other)) => {
      other_id == id or other.facet != label.facet or words.key(other.name) != words.key(label.name)
    })
  })
}

// ## Buyers and exhibitors

pub fn changes_only_own_profile(before: State, after: State, user_id: Str) -> Bool {
  after.buyers.all_changes(before.buyers, (id, _, _) => id == user_id)
    and after.exhibitors.all_changes(before.exhibitors, (id, _, _) => id == user_id)
    and after.buyer_rankings.all_changes(before.buyer_rankings, (id, _, ranking) => {
      id == user_id and (ranking is none or ranking?.owner == user_id)
    })
}

pub fn keeps_sides_apart(before: State, after: State) -> Bool {
  after.buyers.all_changes(
    before.buyers,
    (id, was, _) => was is not none or not after.exhibitors.has(id),
  )
    and after.exhibitors.all_changes(
      before.exhibitors,
      (id, was, _) => was is not none or not after.buyers.has(id),
    )
}

// A rule can't see what role someone had before, so `people.give_role` covers the other order.
pub fn adds_no_organizer_as_exhibitor(before: State, after: State, accounts: Members) -> Bool {
  after.exhibitors.all_changes(before.exhibitors, (id, was, _) => {
    account = accounts.get(id) else return true
    was is not none or account.role < Role.staff.rank()
  })
}

// Otherwise someone could change sides and leave behind an inbox, a lead or a pitch with no owner.
pub fn keeps_what_is_in_use(before: State, after: State) -> Bool {
  after.buyers.all_changes(
    before.buyers,
    (id, _, now) => now is not none or after.deliveries.count_under(id) == 0,
  )
    and after.exhibitors.all_changes(
      before.exhibitors,
      (id, _, now) => now is not none or after.pitches.count_by(it => it.exhibitor, id) == 0,
    )
    and after.labels.all_changes(before.labels, (id, _, now) => {
      now is not none
        or (after.pitches.count_by(it => it.category, id) == 0
          and after.buyers.count_by(it => it.kind, id) == 0)
    })
}

// ## Pitches

pub fn changes_only_own_pitches(before: State, after: State, user_id: Str) -> Bool {
  after.pitches.all_old_rows(before.pitches, pitch => pitch.exhibitor_id == user_id)
    and after.pitches.all_new_values(
      before.pitches,
      pitch => pitch.exhibitor_id,
      id => id == user_id and after.exhibitors.has(id),
    )
    and after.pitch_rankings.all_changes(before.pitch_rankings, (id, _, ranking) => {
      (after.pitches.get(id)?.exhibitor_id == user_id
          or before.pitches.get(id)?.exhibitor_id == user_id)
        and (ranking is none or ranking?.owner == user_id)
    })
}

pub fn keeps_quota(before: State, after: State) -> Bool {
  after.pitches.all_new_values(
    before.pitches,
    pitch => pitch.exhibitor_id,
    id => after.count_unretired(id) <= after.show.max_pitches,
  )
}

pub fn retires_two_delivered_at_most(before: State, after: State) -> Bool {
  after.pitches.all_changes(before.pitches, (id, _, now) => {
    pitch = now else return true
    not pitch.is_retired
      or (before.times_delivered(id) > 0 and after.count_retired(pitch.exhibitor_id) <= 2)
  })
}

pub fn leaves_retired_alone(before: State, after: State) -> Bool {
  after.pitches.all_old_rows(before.pitches, pitch => not pitch.is_retired)
    and after.pitch_rankings.all_changes(
      before.pitch_rankings,
      (id, _, _) => before.pitches.get(id)?.is_retired != true,
    )
}

// Whichever table a change edits, no buyer gains a retired pitch, and none loses one.
pub spec fn keeps_retired_where_it_is(before: State, after: State) -> Bool {
  every pair: (Text, Text) {
    if after.pitches.row(pair.1)?.is_retired == true {
      (after.deliveries.row(pair) is none) == (before.deliveries.row(pair) is none)
    }
  }
}

// A round only knows a pitch by its id, so it would send a buyer both. Two that an earlier
// release saved in the same words can still change category.
pub fn adds_no_pitch_in_same_words(before: State, after: State) -> Bool {
  after.pitches.all_changes(before.pitches, (id, was, now) => {
    pitch = now else return true
    (was?.wording.headline == pitch.wording.headline and was?.wording.body == pitch.wording.body)
      or not after.has_other_in_same_words(id, pitch)
  })
}

pub fn keeps_delivered_wording(before: State, after: State) -> Bool {
  after.pitches.all_changes(before.pitches, (id, was, now) => {
    was is none or now?.wording == was?.wording or before.times_delivered(id) == 0
  })
}

pub fn keeps_delivered_company(before: State, after: State) -> Bool {
  after.exhibitors.all_changes(before.exhibitors, (id, was, now) => {
    was is none or now?.company == was?.company or not before.has_delivered_pitch(id)
  })
}

// The same from the buyer's side, whichever table a change edits.
pub spec fn keeps_companies_in_inboxes(before: State, after: State) -> Bool {
  every pair: (Text, Text) {
    if before.deliveries.row(pair) is not none and before.company_on(pair.1) is not none {
      after.company_on(pair.1) == before.company_on(pair.1)
    }
  }
}

// ## Rounds

// A round has to be dated by its start, or by the clock if no start is in force, as after the clock
// has jumped. Neither lets a mutation choose the date, since a start is dated by the clock too.
pub fn adds_one_round_a_day(before: State, after: State, clock: Moment) -> Bool {
  after.rounds.all_changes(before.rounds, (number, was, now) => {
    round = now else return false
    moment = drawing.since(before, clock) else clock
    was is none
      and number == before.rounds.size() + 1
      and round.started == moment
      and not before.has_run_today(moment)
      and after.show.zone == before.show.zone
  })
}

pub fn keeps_rounds_apart(before: State, after: State) -> Bool {
  after.rounds.all_new_values(
    before.rounds,
    round => round.started,
    started => {
      before.rounds.all().to_list().all(((_, earlier)) => started - earlier.started >= 8h)
    },
  )
}

pub fn keeps_rounds_on_separate_days(before: State, after: State) -> Bool {
  after.show.zone == before.show.zone or after.has_rounds_on_separate_days()
}

// ## Deliveries

// A delivery stays for good, in the round that added it. Its key is the pair, so that's enough.
pub fn delivers_once(before: State, after: State) -> Bool {
  after.deliveries.all_changes(before.deliveries, (_, was, now) => {
    delivery = now else return false
    match was {
      some(earlier) => delivery.round == earlier.round
      none => after.rounds.has(delivery.round) and not before.rounds.has(delivery.round)
    }
  })
}

pub fn marks_only_own_inbox(before: State, after: State, user_id: Str) -> Bool {
  after.deliveries.all_changes(before.deliveries, (key, was, now) => {
    if was is none { now?.mark == :unmarked and now?.note == "" } else { key.0 == user_id }
  })
}
