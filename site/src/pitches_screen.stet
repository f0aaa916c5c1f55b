// An exhibitor's own pitches.
import calls
import icons { Icon }
import widgets/dialog
import ../../src/exhibitors { Booth }
import ../../src/labels { Choice, Lists }
import ../../src/pitches { OwnPitch }
import ../../src/show
import ./layout { Shell }
import ./pitch_card { CategoryBadge, PitchCard }

view PitchesScreen() at "/pitches" in Shell {
  live mine = await Server.pitches.mine()
  live booth = await Server.exhibitors.booth()
  live lists = await Server.labels.all()
  live settings = await Server.show.settings()
  live posted = @mine.count(pitch => not pitch.is_retired)
  live has_room = @posted < @settings.max_pitches

  <title>"Your pitches"</title>
  <header>
    <hgroup>
      <h1>"Your pitches"</h1>
      <p>"You've posted {@posted} of the {@settings.max_pitches} that {@settings.name} allows."</p>
    </hgroup>
    if @has_room {
      <a class="button primary" href="/pitches/new"><Icon name={icons.plus}/>"New pitch"</a>
    }
  </header>
  if @mine.is_empty() {
    <p class="empty">"Post a pitch, and the next round will take it to buyers who want it."</p>
  }
  <div class="pitches">
    for pitch in @mine.sorted_by(it => it.is_retired) {
      <OwnCard pitch={pitch} booth={@booth} lists={@lists} has_room={@has_room}/>
    }
  </div>
}

view OwnCard(pitch: OwnPitch, booth: Booth, lists: Lists, has_room: Bool) {
  live details = pitch.details

  <PitchCard
    headline={@details.headline}
    body={@details.body}
    company={booth.company}
    booth={booth.number}
  >
    view tags() {
      <CategoryBadge id={@details.category} name={name_in(lists.categories, @details.category)}/>
      if pitch.is_retired {
        <span class="status end">"Retired"</span>
      } else if pitch.is_paused {
        <span class="status warning end">"Paused"</span>
      } else if @details.kinds.is_empty() {
        <span class="status danger end">"Needs a ranking"</span>
      } else {
        <span class="status success end">"In the next round"</span>
      }
    }
    <div class="stub">
      <p class="results">
        if pitch.reached == 0 {
          <span class="muted">"Not delivered yet"</span>
        } else {
          "Reached {pitch.reached.with_noun("buyer", "buyers")} · "
          <a href="/leads">"{pitch.interested} interested"</a>
        }
      </p>
      <small class="muted wanted">
        "Up to {@details.reach.with_noun("buyer", "buyers")} a round: "
        {@details.kinds.map(id => name_in(lists.kinds, id)).join(" › ")}
      </small>
      if not pitch.is_retired {
        <Actions pitch={pitch}/>
      } else if has_room {
        <div class="row">
          <a
            class="button small"
            href="/pitches/{pitch.id}/copy"
            aria-label="Post a copy of {@details.headline}"
          >
            "Post a copy"
          </a>
        </div>
      }
    </div>
  </PitchCard>
}

view Actions(pitch: OwnPitch) {
  live headline = pitch.details.headline
  live decision = calls.deciding_on(pitch.details)

  <div class="row">
    <a class="button small" href="/pitches/{pitch.id}" aria-label="Edit {@headline}">"Edit"</a>
    verb = if pitch.is_paused { "Resume" } else { "Pause" }
    <button
      class="small"
      aria-label="{verb} {@headline}"
      on.click={await Server.pitches.set_paused(pitch.id, not pitch.is_paused)}
    >
      {verb}
    </button>
    if pitch.reached == 0 {
      <button
        class="small ghost end"
        aria-label="Delete {@headline}"
        on.click={
          if await dialog.confirm(
            "Delete “{@headline}”?",
            accept: "Delete it",
            is_destructive: true,
          ) {
            await Server.pitches.delete(pitch.id, @decision.seen)
          }
        }
      >
        "Delete"
      </button>
    } else {
      <button
        class="small ghost end"
        aria-label="Retire {@headline}"
        on.click={
          detail =
            "This is for good. No later round will deliver it, but buyers who have it keep it."
          if await dialog.confirm(
            "Retire “{@headline}”?",
            detail: detail,
            accept: "Retire it",
            is_destructive: true,
          ) {
            await Server.pitches.retire(pitch.id)
          }
        }
      >
        "Retire"
      </button>
    }
  </div>
}

fn name_in(choices: [Choice], id: Int) -> Text {
  choices.first_where(choice => choice.id == id)?.name else ""
}
