// Every pitch at the show, for an organizer to read.
import extra/data_table { DataTable, column }
import ../../src/desk
import ./layout { Shell }
import ./pitch_card { CategoryBadge }

view CatalogScreen() at "/catalog" in Shell {
  live pitches = await Server.desk.catalog()
  live columns = [
    column("headline", "Pitch", also_shows: ["body"]),
    column("company", "Exhibitor", also_shows: ["booth"]),
    column("category", "Category", filter: true),
    column("status", "Status", searchable: false),
    column("reached", "Reached", numeric: true),
    column("interested", "Leads", numeric: true),
  ]
  live table = data_table.table(@pitches, pitch => pitch.id, @columns, default_sort: "company")

  <title>"Catalog"</title>
  <header>
    <hgroup>
      <h1>"Catalog"</h1>
      <p>
        "To keep an exhibitor out of the rounds, disable them under "
        <a href="/people">"People"</a> "."
      </p>
    </hgroup>
  </header>
  <DataTable table={@table} label="Pitches" empty="Nobody has posted a pitch yet.">
    view cell(pitch, field) {
      match field {
        "headline" => <div class="two-lines">
          <b>{pitch.headline}</b><small class="body">{pitch.body}</small>
        </div>
        "company" => <div class="two-lines">
          {pitch.company}<small>"Booth {pitch.booth}"</small>
        </div>
        "category" => <CategoryBadge id={pitch.category_id} name={pitch.category}/>
        "status" => <span class="status" class.success={pitch.status is :live}>
          match pitch.status {
            :live => "Live"
            :paused => "Paused"
            :exhibitor_disabled => "Exhibitor disabled"
            :retired => "Retired"
          }
        </span>
        "reached" => <span class="reached">{pitch.reached.with_commas()}</span>
        else => <span class="interested">{pitch.interested.with_commas()}</span>
      }
    }
  </DataTable>
}
