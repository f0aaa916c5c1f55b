// Where an exhibitor writes a pitch or edits one, beside a preview of it.
import editing { Draft }
import router
import widgets/toasts
import ../../src/exhibitors { Booth }
import ../../src/labels { Lists }
import ../../src/pitches { Details }
import ../../src/rows { Reach }
import ../../src/show
import ./layout { Field, Shell }
import ./pitch_card { CategoryBadge, PitchCard }
import ./ranking_editor { RankingEditor }

view NewPitch() at "/pitches/new" in Shell {
  live lists = await Server.labels.all()
  live booth = await Server.exhibitors.booth()
  live settings = await Server.show.settings()

  <NewPitchForm lists={@lists} booth={@booth} max_reach={@settings.max_reach}/>
}

view CopyPitch(id: Text) at "/pitches/{id}/copy" in Shell {
  live lists = await Server.labels.all()
  live booth = await Server.exhibitors.booth()
  live settings = await Server.show.settings()
  live pitch = await Server.pitches.one(id)

  <NewPitchForm
    lists={@lists}
    booth={@booth}
    max_reach={@settings.max_reach}
    original={@pitch.details}
  />
}

// This starts as a copy of `original`, if there is one.
view NewPitchForm(lists: Lists, booth: Booth, max_reach: Reach, original: Details? = none) {
  var draft = Draft<Details>.blank().preset((edit new) => match original {
    some(details) => new.set(details)
    none => new.reach.set(max_reach)
  })

  <title>"New pitch"</title>
  <header>
    <hgroup>
      <h1>"New pitch"</h1>
      <p>"You can reword it until a round has delivered it."</p>
    </hgroup>
  </header>
  if original is not none {
    <p class="alert">
      "Change the headline or the text, since no buyer gets the same pitch twice."
    </p>
  }
  <form
    id="ranking-form"
    class="full"
    edits={edit @draft}
    key={1}
    on.submit={
      _ = await Server.pitches.post(form)
      toasts.show("Your pitch is in the next round.", kind: :success)
      router.push("/pitches")
    }
  >
    <PitchFields lists={lists} booth={booth} max_reach={max_reach} draft={edit @draft}/>
    <Buttons save="Post pitch"/>
  </form>
}

view EditPitch(id: Text) at "/pitches/{id}" in Shell {
  live lists = await Server.labels.all()
  live booth = await Server.exhibitors.booth()
  live settings = await Server.show.settings()
  live pitch = await Server.pitches.one(id)
  var draft = Draft.of(@pitch.details)

  // A round may deliver the pitch while it's being reworded, and those fields then go.
  task put_back_wording {
    run while @pitch.reached > 0

    @draft.headline.set(@pitch.details.headline)
    @draft.body.set(@pitch.details.body)
    @draft.category.set(@pitch.details.category)
  }

  <title>"Edit a pitch"</title>
  <header>
    <hgroup><h1>"Edit a pitch"</h1><p>"Changes apply from the next round."</p></hgroup>
  </header>
  if @pitch.is_retired {
    <p class="alert">"This pitch is retired, so it can't be edited."</p>
    <p><a href="/pitches">"Back to your pitches"</a></p>
  } else {
    <form
      id="ranking-form"
      class="full"
      edits={edit @draft}
      key={@pitch.id}
      on.submit={
        await Server.pitches.update(@pitch.id, form)
        toasts.show("Your pitch is saved.", kind: :success)
        router.push("/pitches")
      }
    >
      <PitchFields
        lists={@lists}
        booth={@booth}
        max_reach={@settings.max_reach}
        is_delivered={@pitch.reached > 0}
        draft={edit @draft}
      />
      <Buttons save="Save pitch"/>
    </form>
  }
}

view Buttons(save: Str) {
  <footer>
    <button type="button" class="ghost" on.click={router.push("/pitches")}>"Cancel"</button>
    <button class="primary">{save}</button>
  </footer>
}

view PitchFields(
  lists: Lists,
  booth: Booth,
  max_reach: Int,
  is_delivered: Bool = false,
  edit draft: Draft<Details>,
) {
  <div class="columns">
    <div class="stack">
      if is_delivered {
        <p class="alert">
          "Buyers already have this pitch, so only its ranking and reach can change."
        </p>
      } else {
        <WordingFields lists={lists} draft={edit @draft}/>
      }
      <Preview lists={lists} booth={booth} draft={@draft}/>
    </div>
    <div class="card stack">
      <RankingEditor
        title="Buyers you want to meet"
        facet={:kind}
        choices={lists.kinds}
        ids={@draft.kinds.value() else []}
        on.rank={@draft.kinds.set(value)}
        form-part={edit @draft.kinds}
      />
      <Field
        label="Reach"
        hint="The most buyers that get this pitch in one round. This show allows up to {max_reach}."
        type="number"
        value={edit @draft.reach}
        required
      />
    </div>
  </div>
}

view WordingFields(lists: Lists, edit draft: Draft<Details>) {
  <div class="card stack">
    <Field label="Headline" value={edit @draft.headline} required/>
    <div>
      <label>"Pitch" <textarea rows="4" value={edit @draft.body} required></textarea></label>
      <small class="hint">"{@draft.body.text().char_count()} of 400 characters"</small>
    </div>
    <div>
      <label>
        "Category"
        <select value={edit @draft.category} required>
          <option value="">"Choose one"</option>
          for category in lists.categories { <option value={category.id}>{category.name}</option> }
        </select>
      </label>
    </div>
  </div>
}

view Preview(lists: Lists, booth: Booth, draft: Draft<Details>) {
  <p class="eyebrow">"What buyers see"</p>
  <PitchCard
    headline={or_else(draft.headline.text(), "Your headline")}
    body={or_else(draft.body.text(), "Why should a buyer walk over to your booth?")}
    company={booth.company}
    booth={booth.number}
  >
    view tags() {
      if lists.categories.first_where(it => draft.category.value() == it.id) is some(category) {
        <CategoryBadge id={category.id} name={category.name}/>
      } else {
        <span class="badge">"Your category"</span>
      }
    }
  </PitchCard>
}

fn or_else(typed: Str, placeholder: Str) -> Text {
  if typed.is_blank() { placeholder } else { typed }
}
