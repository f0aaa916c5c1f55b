// The buyers who are interested in an exhibitor's pitches.
import icons { Icon }
import extra/data_table { DataTable, column }
import widgets/relative_time { RelativeTime }
import ../../src/leads { Lead }
import ../../src/pitches
import ./layout { Shell, Stat, percentage }

view LeadsScreen() at "/leads" in Shell {
  live found = await Server.leads.mine()
  live posted = await Server.pitches.mine()
  live delivered = @posted.sum(pitch => pitch.reached)

  <title>"Your leads"</title>
  <header>
    <hgroup>
      <h1>"Your leads"</h1>
      <p>"These buyers are interested, and have agreed to hear from you."</p>
    </hgroup>
    if not @found.is_empty() {
      <a class="button" href="/leads.csv" download="">
        <Icon name={icons.download}/>"Download CSV"
      </a>
    }
  </header>
  <dl class="stats">
    <Stat label="Pitches delivered" figure={@delivered.with_commas()}/>
    <Stat label="Leads" figure={@found.size.with_commas()}/>
    <Stat label="Interest" figure={percentage(@found.size, @delivered)}/>
  </dl>
  if @found.is_empty() {
    <p class="empty">"A buyer shows up here as soon as they mark one of your pitches."</p>
  } else {
    <LeadTable found={@found}/>
  }
}

view LeadTable(found: List<Lead>) {
  live columns = [
    column("name", "Buyer", also_shows: ["company"]),
    column("kind", "Kind", filter: true),
    column("pitch", "Pitch", filter: true, also_shows: ["note"]),
    column("email", "Email"),
    column("marked_at", "When", searchable: false),
  ]
  live table = data_table.table(found, lead => lead.id, @columns)

  <DataTable table={@table} label="Leads">
    view cell(lead, field) {
      match field {
        "name" => <div class="two-lines"><b>{lead.name}</b><small>{lead.company}</small></div>
        "pitch" => <div class="two-lines">
          <span>{lead.pitch}</span>
          if not lead.note.is_blank() { <q>{lead.note}</q> }
        </div>
        "email" => <a href="mailto:{lead.email}">{lead.email}</a>
        "marked_at" => <RelativeTime at={lead.marked_at} is_past={true}/>
        else => "{@table.cell_text(lead, field)}"
      }
    }
  </DataTable>
}
