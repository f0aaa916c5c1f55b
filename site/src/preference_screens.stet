// Where a buyer says who they are and what they want, when they join and afterward.
import editing { Draft }
import router
import widgets/toasts
import ../../src/buyers { Preferences }
import ../../src/labels { Lists }
import ./layout { Field, Shell }
import ./shopping_list { ShoppingList }

view JoinAsBuyer() at "/join/buyer" in Shell {
  live lists = await Server.labels.all()
  var draft = Draft<Preferences>.blank()

  <title>"Join as a buyer"</title>
  <header>
    <hgroup><h1>"What are you shopping for?"</h1><p>"You can change all this later."</p></hgroup>
  </header>
  <form
    id="ranking-form"
    class="full"
    edits={edit @draft}
    key={1}
    on.submit={
      await Server.buyers.join(form)
      router.push("/")
    }
  >
    <PreferenceFields lists={@lists} draft={edit @draft}/>
    <footer><button class="primary">"Join as a buyer"</button></footer>
  </form>
}

view PreferencesScreen() at "/preferences" in Shell {
  live lists = await Server.labels.all()
  live saved = await Server.buyers.preferences()
  var draft = Draft.of(@saved)

  <title>"Your preferences"</title>
  <header>
    <hgroup><h1>"Your preferences"</h1><p>"Changes apply from the next round."</p></hgroup>
  </header>
  <form
    id="ranking-form"
    class="full"
    edits={edit @draft}
    key={1}
    on.submit={
      await Server.buyers.update(form)
      toasts.show("Your preferences are saved.", kind: :success)
    }
  >
    <PreferenceFields lists={@lists} draft={edit @draft}/>
    <footer><button class="primary">"Save preferences"</button></footer>
  </form>
}

view PreferenceFields(lists: Lists, edit draft: Draft<Preferences>) {
  live limit = @draft.inbox_limit.value() else 0

  <div class="columns">
    <div class="card stack">
      <hgroup>
        <h2>"About you"</h2>
        <p>"An exhibitor only learns who you are if you're interested in their pitch."</p>
      </hgroup>
      <Field label="Company" value={edit @draft.company} required autocomplete="organization"/>
      <div>
        <label>
          "Kind of buyer"
          <select value={edit @draft.kind} required>
            <option value="">"Choose one"</option>
            for kind in lists.kinds { <option value={kind.id}>{kind.name}</option> }
          </select>
        </label>
      </div>
      <div>
        <label>
          "Inbox limit"
          <input type="range" min="0" max="10" value={edit @draft.inbox_limit}/>
        </label>
        <output class="hint">
          match @limit {
            0 => "No new pitches until you raise this"
            else => "Up to {@limit.with_noun("pitch", "pitches")} a day"
          }
        </output>
      </div>
    </div>
    <ShoppingList choices={lists.categories} limit={@limit} ranking={edit @draft.categories}/>
  </div>
}
