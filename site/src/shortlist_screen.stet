// The pitches that interest a buyer, in booth order, as a list to walk the floor with.
import fields
import icons { Icon }
import extra/data_table { Table, column }
import ../../src/inbox { Received }
import ./layout { Shell }
import ./pitch_card { CategoryBadge }

data Stop {
  id: Text,
  booth: Text,
  company: Text,
  headline: Text,
  note: Text,
  category: Text,
  category_id: Int,
}

Stop is fields.Fields

fn stop_at(pitch: Received) -> Stop {
  Received { id, booth, headline, note, category, category_id, .. } = pitch
  Stop { id, booth: booth.number, company: booth.company, headline, note, category, category_id }
}

view ShortlistScreen() at "/shortlist" in Shell {
  live mine = await Server.inbox.mine()
  live stops = @mine.pitches.filter(pitch => pitch.mark is :interested).map(pitch => stop_at(pitch))
  live booths = Set.of(@stops.map(stop => copy stop.booth)).size

  <title>"Your shortlist"</title>
  <header>
    <hgroup>
      <h1>"Your shortlist"</h1>
      <p>"{@booths.with_noun("booth", "booths")} to visit"</p>
    </hgroup>
    if not @stops.is_empty() {
      <button on.click={Window.print()}><Icon name={icons.printer}/>"Print"</button>
    }
  </header>
  if @stops.is_empty() {
    <p class="empty">"The pitches that interest you are gathered here, in booth order."</p>
  } else {
    <StopTable stops={@stops}/>
  }
}

view StopTable(stops: List<Stop>) {
  // shortlist_screen.css gives each column its width on paper, by its heading. So change that too
  // if you add, drop or rename one.
  live columns = [
    column("booth", "Booth", width: 130),
    column("company", "Exhibitor", width: 260),
    column("headline", "Pitch"),
    column("category", "Category", width: 200),
  ]
  live table =
    data_table.table(stops, stop => stop.id, @columns, default_sort: "booth", is_paged: false)

  <Table table={@table} label="Shortlist" class="shortlist">
    view cell(stop, field) {
      match field {
        "booth" => <span class="booth-sign">{stop.booth}</span>
        "company" => <div class="two-lines"><b>{stop.company}</b></div>
        "headline" => <div class="two-lines">
          <span>{stop.headline}</span>
          if not stop.note.is_blank() { <q>{stop.note}</q> }
        </div>
        else => <CategoryBadge id={stop.category_id} name={stop.category}/>
      }
    }
  </Table>
}
