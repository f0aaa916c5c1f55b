// A buyer's inbox, a day at a time.
import editing { Draft }
import icons { Icon }
import locale
import widgets/tabs
import ../../src/inbox { Day, Received }
import ../../src/rows { Mark }
import ./layout { Shell }
import ./pitch_card { CategoryBadge, CategoryCount, PitchCard }

// With no `round`, this opens on the latest. A later one only adds a tab, since swapping the cards
// could send a press of Interested, and so the buyer's name, to the wrong exhibitor.
view InboxScreen(edit round: Int? = none) at "/inbox" in Shell {
  live mine = await Server.inbox.mine()
  var latest_opened: Int? = none
  live chosen = if @round is none { @latest_opened } else { @round }
  live shown = copy (@mine.days.first_where(day => day.round == @chosen) else @mine.days.last())

  task stay_on_the_day {
    restart on @shown

    if @shown == @mine.days.last() { @latest_opened = @shown?.round }
  }

  // The address leaves out the latest day, so that a reload tomorrow opens tomorrow's.
  fn open(day: Day) {
    is_latest = @mine.days.last() == day
    if is_latest { @latest_opened = day.round }
    @round = if is_latest { none } else { day.round }
  }

  <title>"Your inbox"</title>
  <header>
    <hgroup>
      <h1>"Your inbox"</h1>
      <p>"Say you're interested, and that exhibitor sees your name, company, kind and email."</p>
    </hgroup>
  </header>
  if @mine.limit == 0 {
    <p class="alert warning">
      <span>
        "Your inbox limit is 0, so rounds skip you. " <a href="/preferences">"Change that"</a>
      </span>
    </p>
  }
  if @shown is some(shown) {
    // The newest comes first, where even a phone has room to show it.
    <tabs.Tabs
      id="days"
      aria-label="Days"
      items={@mine.days.reversed()}
      selected={shown}
      on.select={open(value)}
    >
      view label(day) { <DayLabel day={day} pitches={@mine.pitches}/> }
    </tabs.Tabs>
    <tabs.Panel id="days" class="stack">
      <DayInbox day={shown} received={@mine.pitches}/>
    </tabs.Panel>
  } else {
    <p class="empty">"Your first pitches will arrive when the organizer starts the next round."</p>
  }
}

view DayLabel(day: Day, pitches: List<Received>) {
  live unmarked = pitches.count(pitch => pitch.round == day.round and mark_of(pitch) is :unmarked)

  "{locale.date(day.date, :short_weekday)}, {locale.date(day.date, :month_and_day)}"
  if @unmarked > 0 { <span class="badge primary">"{@unmarked} new"</span> }
}

view DayInbox(day: Day, received: List<Received>) {
  live pitches = received.filter(pitch => pitch.round == day.round)

  if @pitches.is_empty() {
    <div class="empty">
      <p>
        "This round had nothing for you. Ranking more categories gives the next one more to offer."
      </p>
      <a class="button" href="/preferences">"Review your ranking"</a>
    </div>
  } else {
    <Tally marks={@pitches.map(pitch => mark_of(pitch))}/>
    <CategoryCounts pitches={@pitches}/>
    <div class="pitches">
      for pitch in @pitches { <InboxCard pitch={pitch}/> }
    </div>
  }
}

// A mark shows at once, and goes back if the server refuses it.
fn mark_of(pitch: Received) -> Mark {
  Server.inbox.set_mark.pending_for(pitch.id)?.mark else pitch.mark
}

// The day's ten slots, each in the color of its pitch's mark.
view Tally(marks: List<Mark>) {
  live left = marks.count(mark => mark is :unmarked)

  <div class="tally">
    <div class="slots" aria-hidden="true">
      for slot in 0..10 {
        <span class="slot {marks.get(slot)?.name else "unused"}"></span>
      }
    </div>
    <p role="status">
      <b>{marks.size.with_noun("pitch", "pitches")}</b>
      " · {marks.count(mark => mark is :interested)} interesting · "
      if @left == 0 { "all done" } else { "{@left} to go" }
    </p>
  </div>
}

// Each category is listed where its first pitch is. Those that are no longer ranked may be mixed
// together, so this can't go by neighbors.
view CategoryCounts(pitches: List<Received>) {
  <ul class="category-counts" aria-label="Pitches by category">
    for i, pitch in pitches if pitches.find_where(it => it.category_id == pitch.category_id) == i {
      <CategoryCount
        id={pitch.category_id}
        name={pitch.category}
        count={pitches.count(it => it.category_id == pitch.category_id)}
      />
    }
  </ul>
}

view InboxCard(pitch: Received) {
  live mark = mark_of(pitch)

  fn toggle(chosen: Mark) {
    Server.inbox.set_mark(pitch.id, if @mark == chosen { :unmarked } else { chosen })
  }

  <PitchCard
    headline={pitch.headline}
    body={pitch.body}
    company={pitch.booth.company}
    booth={pitch.booth.number}
    data-mark={@mark.name}
  >
    view tags() {
      <CategoryBadge id={pitch.category_id} name={pitch.category}/>
      if pitch.place is some(place) { <small class="muted place">"Your #{place}"</small> }
    }
    <div class="stub">
      if @mark is :interested { <NoteLine pitch={pitch}/> }
      <div class="marks">
        <button
          class="keep"
          aria-label="Interested in {pitch.headline}"
          aria-pressed={@mark is :interested}
          on.click={toggle(:interested)}
        >
          <Icon name={icons.star}/>
          "Interested"
        </button>
        <button
          class="ghost"
          aria-label="Pass on {pitch.headline}"
          aria-pressed={@mark is :passed}
          on.click={toggle(:passed)}
        >
          if @mark is :passed { "Passed" } else { "Pass" }
        </button>
      </div>
    </div>
  </PitchCard>
}

view NoteLine(pitch: Received) {
  var is_editing = false

  if @is_editing {
    <NoteForm pitch={pitch} on.close={@is_editing = false}/>
  } else {
    <p class="note">
      if not pitch.note.is_blank() { <q>{pitch.note}</q> }
      <button class="link" aria-label="Note on {pitch.headline}" on.click={@is_editing = true}>
        if pitch.note.is_blank() { "Add a note for them" } else { "Edit" }
      </button>
    </p>
  }
}

view NoteForm(pitch: Received, on.close) {
  var draft = Draft.of(pitch.note)

  <form
    class="row"
    edits={edit @draft}
    key={pitch.id}
    on.submit={
      await Server.inbox.set_note(pitch.id, form)
      on.close()
    }
  >
    <div>
      <input aria-label="Your note" placeholder="I'll come by at 2" value={edit @draft} autofocus/>
    </div>
    <button>"Send"</button>
  </form>
}
