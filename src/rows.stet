// The types of the saved rows. A form shows the message that follows each `where`.
import server/store
import ./words

pub type UserName = Text
  where not it.is_blank() and it.char_count() <= 100, "Enter a name of up to 100 characters."

// ## The show

pub type ShowName = Text
  where not it.is_blank() and it.char_count() <= 60, "Enter a name of up to 60 characters."

// How many buyers a pitch may go to in one round.
pub type Reach = Int where 1 <= it <= 500, "Choose a number from 1 to 500."

pub type PitchQuota = Int where 1 <= it <= 10, "Choose a number from 1 to 10."

pub data Show {
  name: ShowName = "The trade show",
  zone: Text = "UTC",  // A day, and so a round, ends at midnight here.
  max_reach: Reach = 50,
  max_pitches: PitchQuota = 3,  // for each exhibitor
}

// The organizer keeps two lists of labels: the categories of product, and the kinds of buyer.
pub type Facet = category | kind

pub type LabelName = Text
  where not it.is_blank() and it.char_count() <= 40, "Enter a name of up to 40 characters."

pub data Label { facet: Facet, name: LabelName }

// ## Buyers and exhibitors

pub type Company = Text
  where not it.is_blank() and it.char_count() <= 60, "Enter a company of up to 60 characters."

// How many pitches a buyer may get in one round. With 0, they're taking a break.
pub type InboxLimit = Int where 0 <= it <= 10, "Choose a number from 0 to 10."

// `first_round` is the first that came after they joined.
pub data Buyer {
  company: Company,
  email: Text,
  kind: Int,
  inbox_limit: InboxLimit,
  first_round: Int = 1,
}

pub data BuyerIndexes { kind: store.Index<Int> }

pub BuyerIndexes is store.Indexes<Text, Buyer> {
  fn add_keys(edit self, _id: Text, buyer: Buyer) { @kind.add(buyer.kind) }
}

pub type BoothNumber = Text
  where not it.is_blank() and it.char_count() <= 12, "Enter a booth of up to 12 characters."

pub data Exhibitor { company: Company, booth: BoothNumber }

// The ids of the kinds of buyer that a pitch is for, with the favorite first. Any that's left out
// isn't wanted at all.
pub data PitchRanking { ids: List<Int> }

// How many of a category's pitches a buyer wants in a round, before the others have their turn.
pub type Share = Int where 1 <= it <= 10, "Choose a share from 1 to 10."

pub data RankedCategory { key id: Int, share: Share = 2 }

// A buyer's ranking has a share for each category.
pub data BuyerRanking { categories: List<RankedCategory> }

// What was saved before there were shares.
data BuyerRankingV1 { ids: List<Int> }

pub BuyerRanking is store.Row {
  version = 2

  // Before there were shares, a buyer's favorite category could fill their inbox.
  fn upgrade(take old: BuyerRankingV1) -> BuyerRanking {
    BuyerRanking { categories: old.ids.map(id => RankedCategory { id, share: 10 }) }
  }
}

// ## Pitches

pub type Headline = Text
  where not it.is_blank() and it.char_count() <= 80, "Write a headline of up to 80 characters."

pub type Body = Text
  where not it.is_blank() and it.char_count() <= 400, "Write a pitch of up to 400 characters."

// The part of a pitch that a buyer reads.
pub data Wording { headline: Headline, body: Body, category: Int }

// Two pitches are in the same words if they have the same key, whatever their categories.
pub fn Wording.words_key(self) -> Text { words.key("{@headline}{@body}") }

// Once a pitch is retired, it makes no difference whether it was paused.
pub data Pitch {
  exhibitor_id: Text,
  wording: Wording,
  reach: Reach,
  is_paused: Bool = false,
  is_retired: Bool = false,
}

pub data PitchIndexes {
  exhibitor: store.Index<Text>,
  category: store.Index<Int>,

  // These two divide up each exhibitor's pitches.
  retired: store.Index<Text>,
  unretired: store.Index<Text>,
}

pub PitchIndexes is store.Indexes<Text, Pitch> {
  fn add_keys(edit self, _id: Text, pitch: Pitch) {
    @exhibitor.add(pitch.exhibitor_id)
    @category.add(pitch.wording.category)
    if pitch.is_retired {
      @retired.add(pitch.exhibitor_id)
    } else {
      @unretired.add(pitch.exhibitor_id)
    }
  }
}

// ## Rounds

// `inbox_sizes` counts the buyers who got no pitches, one, two and so on. `offers` is how many
// times a pitch was offered to a buyer on the way, whether or not they kept it.
pub data Round { started: Moment, pitches: Int, offers: Int, inbox_sizes: List<Int> }

pub type Mark = unmarked | interested | passed
pub type Note = Text where it.char_count() <= 200, "Keep the note to 200 characters."

// The exhibitor only sees any of this while the buyer is interested.
pub data Delivery { round: Int, mark: Mark = :unmarked, marked_at: Moment? = none, note: Note = "" }

pub data DeliveryIndexes {
  round: store.Index<Int>,
  pitch: store.Index<Text>,

  // The same two, for just the deliveries that interest their buyer.
  round_interest: store.Index<Int>,
  pitch_interest: store.Index<Text>,
}

pub DeliveryIndexes is store.Indexes<(Text, Text), Delivery> {
  fn add_keys(edit self, key: (Text, Text), delivery: Delivery) {
    @round.add(delivery.round)
    @pitch.add(key.1)
    if delivery.mark is :interested {
      @round_interest.add(delivery.round)
      @pitch_interest.add(key.1)
    }
  }
}
