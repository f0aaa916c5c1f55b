// Where an exhibitor says who and where they are, when they join and afterward.
import editing { Draft }
import router
import widgets/toasts
import ../../src/exhibitors { Booth }
import ../../src/pitches
import ./layout { Field, Shell }

view JoinAsExhibitor() at "/join/exhibitor" in Shell {
  var draft = Draft<Booth>.blank()

  <title>"Join as an exhibitor"</title>
  <Heading/>
  <form
    class="card slim"
    edits={edit @draft}
    key={1}
    on.submit={
      await Server.exhibitors.join(form)
      router.push("/")
    }
  >
    <BoothFields draft={edit @draft}/>
    <footer><button class="primary">"Join as an exhibitor"</button></footer>
  </form>
}

view BoothScreen() at "/booth" in Shell {
  live saved = await Server.exhibitors.booth()
  live posted = await Server.pitches.mine()
  live fixed_company: Text? = if @posted.any(pitch => pitch.reached > 0) {
    @saved.company
  } else {
    none
  }

  var draft = Draft.of(@saved)

  // A round may lock the company while it's being retyped. A new name stays until its save has been
  // refused, so that nobody takes it for saved. But text that doesn't fit would never be sent.
  task put_back_unfit_company {
    run while @fixed_company is not none and @draft.company.value() is none

    @draft.company.set(@saved.company)
  }

  <title>"Your booth"</title>
  <Heading/>
  <form
    class="card slim"
    edits={edit @draft}
    key={1}
    on.submit={
      await Server.exhibitors.update(form) catch e {
        if e.code == "company_is_fixed" { @draft.company.set(@saved.company) }
        fail e
      }
      toasts.show("Your booth is saved.", kind: :success)
    }
  >
    <BoothFields draft={edit @draft} fixed_company={@fixed_company}/>
    <footer><button class="primary">"Save booth"</button></footer>
  </form>
}

view Heading() {
  <header>
    <hgroup><h1>"Your booth"</h1><p>"Buyers see this on each of your pitches."</p></hgroup>
  </header>
}

view BoothFields(edit draft: Draft<Booth>, fixed_company: Text? = none) {
  live hint = match fixed_company {
    some(company) => "This can't change, since buyers already have a pitch from {company}."
    none => "Check the spelling. Once a buyer has one of your pitches, this name can't change."
  }

  <Field
    label="Company"
    hint={@hint}
    value={edit @draft.company}
    disabled={fixed_company is not none}
    required
    autocomplete="organization"
  />
  <Field
    label="Booth number"
    hint="As on the floor plan, such as B12."
    value={edit @draft.number}
    required
  />
}
