// Where an organizer sets up the show.
import editing { Draft }
import locale
import text_search
import widgets/combobox { Combobox }
import widgets/toasts
import ../../src/labels
import ../../src/show { Settings }
import ./label_lists { LabelList, StarterLists }
import ./layout { Field, Shell }

view ShowScreen() at "/show" in Shell {
  live settings = await Server.show.settings()
  live zones = await Server.show.zones()
  live lists = await Server.labels.all()

  <title>"Setup"</title>
  <header>
    <hgroup><h1>"Set up the show"</h1><p>"Changes here apply from the next round."</p></hgroup>
  </header>
  <SettingsForm settings={@settings} zones={@zones}/>
  if @lists.categories.is_empty() and @lists.kinds.is_empty() { <StarterLists/> }
  <div class="columns">
    <LabelList facet={:category} choices={@lists.categories}/>
    <LabelList facet={:kind} choices={@lists.kinds}/>
  </div>
}

view SettingsForm(settings: Settings, zones: List<Text>) {
  var draft = Draft.of(settings)

  <form
    class="card full"
    edits={edit @draft}
    key={1}
    on.submit={
      await Server.show.update(form)
      toasts.show("The settings are saved.", kind: :success)
    }
  >
    <div class="field-pairs">
      <Field label="Show name" value={edit @draft.name} required/>
      <ZoneField zone={edit @draft.zone} zones={zones}/>
      <Field
        label="Pitches per exhibitor"
        hint="For the whole show, leaving out retired ones. Pitches that are already posted stay if you lower this."
        type="number"
        value={edit @draft.max_pitches}
        required
      />
      <Field
        label="Highest reach"
        hint="The most buyers that one pitch may go to in a round."
        type="number"
        value={edit @draft.max_reach}
        required
      />
    </div>
    <footer><button class="primary">"Save settings"</button></footer>
  </form>
}

view ZoneField(edit zone: Draft<Text>, zones: List<Text>) {
  var device_zone = locale.zone_name()
  live typed = @zone.text().replace(" ", "_")

  <div>
    <label>
      "Time zone"
      <Combobox
        form-part={edit @zone}
        text={@zone.text()}
        options={zones.filter(name => text_search.contains(name, @typed))}
        on.input={@zone.set(value)}
        on.pick={@zone.set(value)}
      >
        view row(name) { {name} }
      </Combobox>
    </label>
    <small class="hint">
      "There's one round a day, and the day changes at midnight here. "
      if @device_zone is some(device_zone) and device_zone != @zone.text() {
        <button type="button" class="link" on.click={@zone.set(device_zone)}>
          "Use {device_zone}"
        </button>
      }
    </small>
  </div>
}
