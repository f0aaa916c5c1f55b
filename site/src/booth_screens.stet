// Where an exhibitor says who and where they are, when they join and afterward.
import editing { Draft }
import router
import widgets/toasts
import ../../src/exhibitors { Booth }
import ./layout { Field, Shell }

view JoinAsExhibitor() at "/join/exhibitor" in Shell {
  var draft = Draft<Booth>.blank()

  <title>"Join as an exhibitor"</title>
  <Heading/>
  <form
    class="card slim"
    edits={edit @draft}
    key={1}
    on.submit={
      await Server.exhibitors.join(form)
      router.push("/")
    }
  >
    <BoothFields draft={edit @draft}/>
    <footer><button class="primary">"Join as an exhibitor"</button></footer>
  </form>
}

view BoothScreen() at "/booth" in Shell {
  live saved = await Server.exhibitors.booth()
  var draft = Draft.of(@saved)

  <title>"Your booth"</title>
  <Heading/>
  <form
    class="card slim"
    edits={edit @draft}
    key={1}
    on.submit={
      await Server.exhibitors.update(form)
      toasts.show("Your booth is saved.", kind: :success)
    }
  >
    <BoothFields draft={edit @draft}/>
    <footer><button class="primary">"Save booth"</button></footer>
  </form>
}

view Heading() {
  <header>
    <hgroup><h1>"Your booth"</h1><p>"Buyers see this on each of your pitches."</p></hgroup>
  </header>
}

view BoothFields(edit draft: Draft<Booth>) {
  <Field label="Company" value={edit @draft.company} required autocomplete="organization"/>
  <Field
    label="Booth number"
    hint="As on the floor plan, such as B12."
    value={edit @draft.number}
    required
  />
}
