// The part of a buyer's form where they rank the categories, and give each a share of their inbox.
import editing { Draft }
import ../../src/labels { Choice }
import ../../src/rows { RankedCategory }
import ./ranking_editor { RankingEditor }

pub view ShoppingList(choices: List<Choice>, edit ranking: Draft<List<RankedCategory>>) {
  live ids = @ranking.filter_map(category => category.id.value())

  // A removed category's row isn't drawn, so a wrong share in it would stop the form for good.
  task drop_removed {
    restart on choices

    @ranking.retain(category => choices.any(choice => category.id.value() == choice.id))
  }

  // A category's share moves with it, and a new one gets the default.
  fn rank(order: List<Int>) {
    earlier = copy @ranking
    @ranking.clear()
    for id in order {
      @ranking.push(
        earlier.first_where(it => it.id.value() == id) else Draft.of(RankedCategory { id })
      )
    }
  }

  <div class="card stack">
    <RankingEditor
      title="Categories you're shopping for"
      facet={:category}
      choices={choices}
      ids={@ids}
      on.rank={rank(value)}
      form-part={edit @ranking}
    >
      view beside(choice) {
        if @ids.find(choice.id) is some(place) {
          <label class="share">
            "Share"
            <input
              type="number"
              inputmode="numeric"
              min="1"
              max="10"
              aria-label="Share of {choice.name}"
              aria-describedby="about-shares"
              data-never-store=""
              value={edit @ranking[place].share}
            />
          </label>
        }
      }
    </RankingEditor>
    <p id="about-shares" class="muted">
      "A category's share, from 1 to 10, is how many of its pitches you want in a day before the others have their turn."
    </p>
  </div>
}
