// The control with which a buyer ranks categories, and an exhibitor ranks kinds of buyer.
import form_state
import icons { Icon }
import router
import extra/sortable { Sortable }
import ../../src/labels { Choice }
import ../../src/rows { Facet }

// `ids` is the ranking, and `on.rank` is given its new order. `beside` is drawn in each ranked row.
// The form that it's in needs the id "ranking-form".
pub view RankingEditor(
  title: Str,
  facet: Facet,
  choices: List<Choice>,
  ids: List<Int>,
  on.rank: List<Int>,
  beside: view(Choice) = view(_choice) {},
  ...div,
) {
  live ranked = ids.filter_map(id => copy choices.first_where(choice => choice.id == id))
  live unranked = choices.filter(choice => not ids.has(choice.id))

  // The page keeps what's typed in a field, but not a ranking. A saved draft would leave it on a
  // device that others may use.
  task ask_before_leaving {
    run while form_state.is_dirty("ranking-form")

    await router.ask_before_leaving("Leave without saving your changes?")
  }

  fn reorder(move: sortable.Move<Int>) {
    var reordered = copy ids
    move.apply(edit reordered, id => id)
    on.rank(reordered)
  }

  <div class="ranking" role="group" aria-label={title} tabindex="-1" ...>
    <hgroup>
      <h2>{title}</h2>
      <p><Icon name={icons.lock}/>"Only you can see this. Drag your favorite to the top."</p>
    </hgroup>
    if @ranked.is_empty() {
      <p class="empty">"Pick from the list below, starting with your favorite."</p>
    } else {
      <Sortable
        items={@ranked}
        id={choice => choice.id}
        name={choice => choice.name}
        label={title}
        on.move={reorder(value)}
      >
        view row(choice) {
          <div class="ranked">
            <span class="place">"{(@ranked.find(choice) else 0) + 1}"</span>
            <div class="name {facet.name}">
              <b>{choice.name}</b>
              <small class="muted wide-only">{describe_count(facet, choice.count)}</small>
            </div>
            beside(choice)
            <button
              type="button"
              class="ghost icon"
              aria-label="Drop {choice.name}"
              data-tip="Take off your ranking"
              on.click={on.rank(ids.filter(id => id != choice.id))}
            >
              <Icon name={icons.x}/>
            </button>
          </div>
        }
      </Sortable>
    }
    if not @unranked.is_empty() {
      <div class="unranked">
        <small class="muted">"Not ranked, so never matched with you"</small>
        for choice in @unranked {
          <button
            type="button"
            class="small"
            aria-label="Rank {choice.name}"
            on.click={on.rank(ids + [choice.id])}
          >
            <Icon name={icons.plus}/>
            {choice.name}
          </button>
        }
      </div>
    }
  </div>
}

pub fn describe_count(facet: Facet, count: Int) -> Text {
  match facet {
    :category => count.with_noun("pitch", "pitches")
    :kind => count.with_noun("buyer", "buyers")
  }
}
