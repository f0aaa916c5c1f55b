// The part of a buyer's form where they rank the categories, and give each a share of their inbox.
import editing { Draft }
import locale
import ../../share/shares
import ../../src/labels { Choice }
import ../../src/rows { InboxLimit, RankedCategory, Share }
import ./pitch_card { CategoryCount }
import ./ranking_editor { RankingEditor }

pub view ShoppingList(
  choices: List<Choice>,
  limit: InboxLimit,
  edit ranking: Draft<List<RankedCategory>>,
) {
  live ids = @ranking.filter_map(category => category.id.value())

  // A removed category's row isn't drawn, so a wrong share in it would stop the form for good.
  task drop_removed {
    restart on choices

    @ranking.retain(category => choices.any(choice => category.id.value() == choice.id))
  }

  // A category's share moves with it, and a new one gets the default.
  fn rank(order: List<Int>) {
    earlier = copy @ranking
    @ranking.clear()
    for id in order {
      @ranking.push(earlier.first_where(it => it.id.value() == id)
        else Draft.of(RankedCategory { id }))
    }
  }

  fn spread_evenly() {
    for place, share in shares.spread_evenly(@ranking.size, limit) {
      @ranking[place].share.set(Share.of(share) else panic("a limit is at most 10"))
    }
  }

  <div class="card stack">
    <RankingEditor
      title="Categories you're shopping for"
      facet={:category}
      choices={choices}
      ids={@ids}
      on.rank={rank(value)}
      form-part={edit @ranking}
    >
      view beside(choice) {
        if @ids.find(choice.id) is some(place) {
          <label class="share">
            "Share"
            <input
              type="number"
              inputmode="numeric"
              min="1"
              max="10"
              aria-label="Share of {choice.name}"
              aria-describedby="about-shares"
              data-never-store=""
              value={edit @ranking[place].share}
            />
          </label>
        }
      }
    </RankingEditor>
    <div class="about-shares">
      <p id="about-shares" class="muted">
        "A category's share, from 1 to 10, is how many of its pitches you want in a day "
        "before the others have their turn."
      </p>
      <button type="button" class="small" disabled={@ids.is_empty()} on.click={spread_evenly()}>
        "Spread evenly"
      </button>
    </div>
    if not @ids.is_empty() {
      <div class="preview" role="status">
        <h3>"If every category had plenty, a day would bring"</h3>
        if @ranking.value() is some(categories) {
          <Preview choices={choices} categories={categories} limit={limit}/>
        } else {
          <p>"Give each category a share from 1 to 10 to see this."</p>
        }
      </div>
    }
  </div>
}

data Portion { key id: Int, name: Text, count: Int }

fn portions(choices: [Choice], categories: [RankedCategory], limit: InboxLimit) -> List<Portion> {
  listed = categories.filter_map(category => {
    choice = try choices.first_where(it => it.id == category.id)
    (copy choice, category.share)
  })

  counts = shares.preview(listed.map(it => Size(it.1)), limit)
  List.filled_by(listed.size, place => Portion {
    id: listed[place].0.id,
    name: listed[place].0.name,
    count: counts[place],
  })
}

view Preview(choices: List<Choice>, categories: List<RankedCategory>, limit: InboxLimit) {
  live day = portions(choices, categories, limit)
  live left_out = @day.filter(portion => portion.count == 0).map(portion => copy portion.name)

  if limit > 0 {
    <ul class="category-counts">
      for portion in @day if portion.count > 0 {
        <CategoryCount id={portion.id} name={portion.name} count={portion.count}/>
      }
    </ul>
  }
  if not @left_out.is_empty() { <p>"{locale.list(@left_out)} would get none."</p> }
}
