// The rules of `State.rules`, in groups. Their conditions are in rules.stet, apart from a new
// round's. Where a `proved require` follows a rule, no mutation can even try to break it.
//
// `tx.skips_proof` is true in a test that breaks a rule on purpose, and package.stet lets nothing
// else set it. `keeps_rule` allows for that by itself, and any other proof has to say so.
part of state

import server/saved_state { Tx }
import ../audit
import ../rules

fn is_by_organizer(tx: Tx) -> Bool { tx.role >= Role.staff.rank() }

fn guard_accounts(before: State, after: State, edit tx: Tx) {
  tx.guard_rule(
    "only an organizer can set someone else's name",
    is_by_organizer(tx) or rules.sets_only_own_name(before, after, tx),
  )

  tx.guard_rule(
    "only an organizer dates an invitation",
    is_by_organizer(tx) or rules.dates_no_invitation(before, after, tx),
  )
}

// The first of these is the only rule that an honest request can break, so it has a message.
fn guard_drawing(before: State, after: State, edit tx: Tx) {
  tx.guard_rule(
    "nothing that a round goes by changes while it's being drawn",
    drawing.since(before, tx.now) is none or rules.leaves_draw_alone(before, after),
    message: drawing.try_after_the_round,
  )

  kept_starts = tx.keeps_rule(
    "a round's start is dated by the clock",
    rules.dates_starts_by_the_clock(before, after, tx.now),
  )
  proved require kept_starts
}

fn guard_show(before: State, after: State, edit tx: Tx) {
  kept_show = tx.keeps_rule(
    "only an organizer runs the show",
    is_by_organizer(tx) or rules.leaves_show_alone(before, after),
  )
  proved require kept_show

  kept_lists = tx.keeps_rule(
    "no list has the same words twice",
    rules.adds_no_name_in_same_words(before, after),
  )
  proved require kept_lists
}

fn guard_profiles(before: State, after: State, edit tx: Tx) {
  kept_profiles = tx.keeps_rule(
    "only its owner changes a profile or a ranking",
    rules.changes_only_own_profile(before, after, tx.user_id),
  )
  proved require kept_profiles

  kept_sides =
    tx.keeps_rule("nobody is both a buyer and an exhibitor", rules.keeps_sides_apart(before, after))
  proved require kept_sides

  kept_roles = tx.keeps_rule(
    "no organizer becomes an exhibitor",
    rules.adds_no_organizer_as_exhibitor(before, after, tx.members),
  )
  proved require kept_roles

  kept_in_use = tx.keeps_rule(
    "a profile or a label that's in use isn't removed",
    rules.keeps_what_is_in_use(before, after),
  )
  proved require kept_in_use
}

fn guard_pitches(before: State, after: State, edit tx: Tx) {
  kept_pitches = tx.keeps_rule(
    "only its exhibitor changes a pitch or its ranking",
    rules.changes_only_own_pitches(before, after, tx.user_id),
  )
  proved require kept_pitches

  kept_quota = tx.keeps_rule(
    "nobody posts more pitches than the show allows",
    rules.keeps_quota(before, after),
  )
  proved require kept_quota

  kept_retiring = tx.keeps_rule(
    "an exhibitor only retires delivered pitches, and two at most",
    rules.retires_two_delivered_at_most(before, after),
  )
  proved require kept_retiring

  kept_retired =
    tx.keeps_rule("a retired pitch never changes", rules.leaves_retired_alone(before, after))
  proved require kept_retired

  // The same from a buyer's side. It's about every delivery, so it's only proved and never run,
  // and it lets off the tests that break a rule on purpose.
  proved require tx.skips_proof or rules.keeps_retired_where_it_is(before, after)

  kept_distinct = tx.keeps_rule(
    "no exhibitor posts the same words twice",
    rules.adds_no_pitch_in_same_words(before, after),
  )
  proved require kept_distinct

  kept_wording = tx.keeps_rule(
    "a delivered pitch isn't reworded or deleted",
    rules.keeps_delivered_wording(before, after),
  )
  proved require kept_wording

  kept_company = tx.keeps_rule(
    "a delivered pitch's company doesn't change",
    rules.keeps_delivered_company(before, after),
  )
  proved require kept_company

  // This too is from a buyer's side, is only proved, and lets off those tests.
  proved require tx.skips_proof or rules.keeps_companies_in_inboxes(before, after)
}

fn guard_rounds(before: State, after: State, edit tx: Tx) {
  kept_rounds = tx.keeps_rule(
    "there's at most one round a day, and it's never changed",
    rules.adds_one_round_a_day(before, after, tx.now),
  )
  proved require kept_rounds

  kept_gap = tx.keeps_rule(
    "no round starts less than 8 hours after another",
    rules.keeps_rounds_apart(before, after),
  )
  proved require kept_gap

  kept_days = tx.keeps_rule(
    "a new zone doesn't put two rounds on one day",
    rules.keeps_rounds_on_separate_days(before, after),
  )
  proved require kept_days
}

fn guard_deliveries(before: State, after: State, edit tx: Tx) {
  kept_deliveries = tx.keeps_rule(
    "no buyer gets a pitch twice, or outside a round",
    rules.delivers_once(before, after),
  )
  proved require kept_deliveries

  kept_marks = tx.keeps_rule(
    "only its buyer marks a delivery",
    rules.marks_only_own_inbox(before, after, tx.user_id),
  )
  proved require kept_marks
}

fn guard_new_round(after: State, edit tx: Tx) {
  verdict = audit.check_round(after, tx.members, after.rounds.size())
  tx.guard_rule("no round exceeds an inbox limit", verdict.keeps_inbox_limits)
  tx.guard_rule("no round exceeds a pitch's reach", verdict.keeps_reach)
  tx.guard_rule("a buyer only gets a pitch that both sides ranked", verdict.is_wanted)
  tx.guard_rule("no round leaves apart a pair who'd take each other", verdict.is_stable)
}
