// The show's product categories and kinds of buyer, which an organizer keeps and everyone ranks.
import calls { Edit, Seen }
import unicode
import server/backend { Staff, User }
import ./rows { BuyerRanking, Facet, Label, LabelName, RankedCategory, PitchRanking }
import ./state { State }
import ./words

// A longer list would be a chore to rank.
const max_labels = 40

// `count` is how many pitches are in this category, or how many buyers are of this kind. It says
// nothing of who has ranked it.
pub data Choice { key id: Int, name: LabelName, count: Int }

// Each list is in alphabetical order.
pub data Lists { categories: List<Choice>, kinds: List<Choice> }

export query all(_user: User, db: State) -> Lists {
  Lists { categories: choices(db, :category), kinds: choices(db, :kind) }
}

pub fn choices(db: State, facet: Facet) -> List<Choice> {
  on_list = db.labels.all().to_list().filter(((_, label)) => label.facet == facet)
  found = on_list.map(((id, label)) => Choice { id, name: label.name, count: uses(db, id) })
  found.sorted_by(choice => unicode.name_key(choice.name))
}

pub fn uses(db: State, id: Int) -> Int {
  db.pitches.count_by(it => it.category, id) + db.buyers.count_by(it => it.kind, id)
}

pub fn name_of(db: State, id: Int) -> Text {
  db.labels.get(id)?.name else panic("a label that's in use isn't removed")
}

export mutation add(_: Staff, edit db: State, facet: Facet, name: LabelName) {
  add_label(edit db, facet, name)
}

// Fills both lists at once, for a new show.
export mutation start(
  _: Staff,
  edit db: State,
  categories: List<LabelName>,
  kinds: List<LabelName>,
) {
  if db.labels.size() > 0 {
    fail calls.invalid("Someone has already started these lists.")
  }

  for name in categories {
    invariant has_no_names_in_same_words(db)

    add_label(edit db, :category, name)
  }

  for name in kinds {
    invariant has_no_names_in_same_words(db)

    add_label(edit db, :kind, name)
  }
}

spec fn has_no_names_in_same_words(db: State) -> Bool {
  every (id, label) in db.labels.entries() {
    every (other_id, other) in db.labels.entries() {
      other_id == id or other.facet != label.facet or words.key(other.name) != words.key(label.name)
    }
  }
}

export mutation rename(_: Staff, edit db: State, id: Int, change: Edit<LabelName>) -> LabelName {
  label = db.labels.get(id) else fail calls.not_found("That has been removed from the list.")
  name = change.over(label.name)
  put_unique(edit db, id, Label { ..label, name })
  name
}

// Whether anyone has ranked the label makes no difference, since a refusal would give that away.
export mutation remove(_: Staff, edit db: State, id: Int, name: Seen<LabelName>) {
  label = db.labels.get(id) else return
  name.check_unchanged(label.name)
  if uses(db, id) > 0 {
    fail calls.invalid("{label.name} is in use, so it can only be renamed.")
  }

  db.labels.remove(id)
}

// Keeps the kinds that are on the list, once each. A form may have one that has since been removed.
pub fn pitch_ranking_of(db: State, ids: [Int]) -> PitchRanking {
  var kept = List<Int>()
  for id in ids {
    if db.has_label(:kind, id) { kept.push_unique(id) }
  }

  PitchRanking { ids: kept }
}

// The same for categories. One that's given twice keeps its first share.
pub fn buyer_ranking_of(db: State, categories: [RankedCategory]) -> BuyerRanking {
  var kept = List<RankedCategory>()
  for category in categories {
    if db.has_label(:category, category.id) and kept.all(other => other.id != category.id) {
      kept.push(category)
    }
  }

  BuyerRanking { categories: kept }
}

fn add_label(edit db: State, facet: Facet, name: LabelName) {
  if choices(db, facet).size >= max_labels {
    fail calls.invalid("A list can have up to {max_labels} entries.")
  }

  db.last_label_id += 1
  put_unique(edit db, db.last_label_id, Label { facet, name })
}

fn put_unique(edit db: State, id: Int, label: Label) {
  same = db.labels.all().to_list().first_where(((other_id, other)) => {
    other_id != id and other.facet == label.facet and words.key(other.name) == words.key(label.name)
  })

  if same is some((_, other)) { fail calls.invalid("{other.name} is already on this list.") }
  db.labels.put(id, label)
}
