// The organizer's two lists: the categories of product, and the kinds of buyer.
import calls
import editing { Draft }
import icons { Icon }
import widgets/dialog
import ../../src/labels { Choice }
import ../../src/rows { Facet, LabelName }
import ./ranking_editor { describe_count }

pub view LabelList(facet: Facet, choices: List<Choice>) {
  live noun = if facet is :category { "category" } else { "kind" }

  <section class="card stack {facet.name}-list">
    <hgroup>
      match facet {
        :category => {
          <h2>"Product categories"</h2>
          <p>"Each pitch is in one, and buyers rank them."</p>
        }
        :kind => {
          <h2>"Kinds of buyer"</h2>
          <p>"Each buyer is one, and pitches rank them."</p>
        }
      }
    </hgroup>
    if choices.is_empty() {
      <p class="empty">"Nobody can take part until there's at least one {@noun}."</p>
    } else {
      <ul class="list compact">
        for choice in choices { <LabelRow facet={facet} choice={choice}/> }
      </ul>
    }
    <form
      class="row"
      on.submit={
        await Server.labels.add(facet, form)
        form.reset()
      }
    >
      <div><input name="name" aria-label="New {@noun}" placeholder="New {@noun}" required/></div>
      <button>"Add {@noun}"</button>
    </form>
  </section>
}

view LabelRow(facet: Facet, choice: Choice) {
  live decision = calls.deciding_on(choice.name)
  var is_renaming = false

  <li tabindex="-1">
    if @is_renaming {
      <RenameForm choice={choice} on.close={@is_renaming = false}/>
    } else {
      <div><span class="name">{choice.name}</span></div>
      <small class="muted">{describe_count(facet, choice.count)}</small>
      <button
        class="ghost icon"
        aria-label="Rename {choice.name}"
        data-tip="Rename"
        on.click={@is_renaming = true}
      >
        <Icon name={icons.pencil}/>
      </button>
      <button
        class="ghost icon"
        disabled={choice.count > 0}
        aria-label="Remove {choice.name}"
        data-tip="Remove"
        on.click={
          detail = "It will drop out of any ranking that has it."
          if await dialog.confirm(
            "Remove {choice.name}?",
            detail: detail,
            accept: "Remove",
            is_destructive: true,
          ) {
            await Server.labels.remove(choice.id, @decision.seen)
          }
        }
      >
        <Icon name={icons.trash_2}/>
      </button>
    }
  </li>
}

view RenameForm(choice: Choice, on.close) {
  var draft = Draft.of(choice.name)

  <form
    class="row"
    edits={edit @draft}
    key={choice.id}
    on.submit={
      await Server.labels.rename(choice.id, form)
      on.close()
    }
  >
    <div><input aria-label="New name" value={edit @draft} required autofocus/></div>
    <button>"Rename"</button>
    <button type="button" class="ghost" on.click={on.close()}>"Cancel"</button>
  </form>
}

data Starter { key title: Text, categories: List<LabelName>, kinds: List<LabelName> }

const starters: List<Starter> = [
  Starter {
    title: "Food and drink",
    categories: ["Bakery", "Cheese", "Coffee and tea", "Packaging", "Snacks", "Wine and spirits"],
    kinds: ["Café", "Distributor", "Grocer", "Hotel", "Restaurant"],
  },
  Starter {
    title: "Gift and home",
    categories: [
      "Candles", "Furniture", "Jewelry", "Kitchenware", "Stationery", "Textiles", "Toys",
    ],
    kinds: ["Boutique", "Department store", "Interior designer", "Museum shop", "Online shop"],
  },
  Starter {
    title: "Technology",
    categories: ["Analytics", "Cloud", "Devices", "Networking", "Payments", "Security"],
    kinds: ["Enterprise", "Public sector", "Reseller", "Small business", "Startup"],
  },
]

pub view StarterLists() {
  <div class="card row">
    <p>"Start from ready-made lists, which you can change afterward."</p>
    <div class="row end">
      for starter in starters {
        <button on.click={await Server.labels.start(starter.categories, starter.kinds)}>
          {starter.title}
        </button>
      }
    </div>
  </div>
}
