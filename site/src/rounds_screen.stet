// Where an organizer starts the day's round, and sees how the earlier ones went.
import icons { Icon }
import widgets/dialog
import widgets/tabs
import ../../src/desk { NextRound }
import ../../src/labels
import ../../src/rounds
import ../../src/show
import ./layout { Shell }
import ./round_report { RoundReport }

// With no `round`, this reports on the latest.
view RoundsScreen(edit round: Int? = none) at "/rounds" in Shell {
  live settings = await Server.show.settings()
  live lists = await Server.labels.all()
  live next = await Server.desk.next_round()
  live reports = await Server.desk.reports()
  live shown = copy (@reports.first_where(report => report.number == @round) else @reports.last())

  <title>"Rounds"</title>
  <header>
    <hgroup><h1>{@settings.name}</h1><p>"One round a day fills every buyer's inbox."</p></hgroup>
  </header>
  if @lists.categories.is_empty() or @lists.kinds.is_empty() {
    <div class="empty">
      <p>"Buyers and exhibitors can join once there are categories and kinds to rank."</p>
      <a class="button primary" href="/show">"Set up the show"</a>
    </div>
  } else {
    <StartCard next={@next} on.start={@round = none}/>
  }
  if @shown is some(shown) {
    <tabs.Tabs
      id="rounds"
      aria-label="Earlier rounds"
      items={@reports.map(report => report.number)}
      selected={shown.number}
      on.select={@round = value}
    >
      view label(number) { "Round {number}" }
    </tabs.Tabs>
    <tabs.Panel id="rounds" class="stack">
      <RoundReport report={shown} zone={@settings.zone}/>
    </tabs.Panel>
  }
}

view StartCard(next: NextRound, on.start) {
  live obstacle: Text? = next.too_early else next.missing

  <div class="start">
    <div>
      <h2>"Round {next.number}"</h2>
      <p role="status">
        {@obstacle else "Ready when you are. Pitches reach buyers as soon as you start."}
      </p>
    </div>
    <div class="supply">
      <b>{next.buyers.with_noun("buyer", "buyers")}</b>
      <small>"with room for {next.slots.with_commas()}"</small>
    </div>
    <div class="supply">
      <b>{next.pitches.with_noun("pitch", "pitches")}</b>
      <small>"with a reach of {next.reach.with_commas()}"</small>
    </div>
    <button
      class="primary"
      disabled={@obstacle is not none}
      on.click={
        number = next.number
        detail =
          "It can't be undone. The next round has to wait until tomorrow, and at least 8 hours."
        if await dialog.confirm("Start round {number}?", detail: detail, accept: "Start it") {
          await Server.rounds.start(number)
          await on.start()
        }
      }
    >
      <Icon name={icons.play}/>
      "Start round {next.number}"
    </button>
  </div>
}
