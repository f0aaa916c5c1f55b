// A buyer's inbox, and what they make of each pitch in it.
import calls { Edit }
import time
import server/backend { Tx, User }
import ./access
import ./buyers
import ./exhibitors { Booth }
import ./labels
import ./rows { Delivery, Mark, Note, Wording }
import ./state { State }

// `place` is where the buyer now ranks its category, from 1, if they still do.
pub data Received {
  key id: Text,
  round: Int,
  headline: Text,
  body: Text,
  category_id: Int,
  category: Text,
  place: Int?,
  booth: Booth,
  mark: Mark,
  note: Note,
}

pub data Day { key round: Int, date: time.Date }

// `days` has every round since they joined. `pitches` has those from all of them, with the best
// first.
pub data Inbox { days: List<Day>, pitches: List<Received>, limit: Int }

export query mine(user: User, db: State) -> Inbox {
  buyer = access.buyer(db, user)
  ranking = buyers.own_categories(db, user).map(category => category.id)
  pitches =
    access.own_deliveries(db, user).map(((id, delivery)) => received(db, ranking, id, delivery))
  Inbox {
    days: db.rounds.all()
      .from(buyer.first_round)
      .to_list()
      .map(((number, round)) => Day { round: number, date: db.day_at(round.started) }),
    pitches: pitches.sorted_by(pitch => pitch.place else Int.max_value()),
    limit: buyer.inbox_limit,
  }
}

// This needs no Seen, since a delivered pitch can't be reworded.
export mutation set_mark(user: User, edit db: State, edit tx: Tx, id: Text, mark: Mark) {
  delivery = access.own_delivery(db, user, id)
  if mark == delivery.mark { return }
  db.deliveries.put((user.id, id), Delivery { ..delivery, mark, marked_at: tx.now })
}

export mutation set_note(user: User, edit db: State, id: Text, change: Edit<Note>) -> Note {
  delivery = access.own_delivery(db, user, id)
  if delivery.mark != :interested {
    fail calls.invalid("Mark this pitch as interesting first, or its exhibitor won't see the note.")
  }

  note = change.over(delivery.note)
  db.deliveries.put((user.id, id), Delivery { ..delivery, note })
  note
}

fn received(db: State, ranking: [Int], id: Str, delivery: Delivery) -> Received {
  pitch = db.pitches.get(id) else panic("a delivered pitch isn't deleted")
  Wording { headline, body, category } = pitch.wording
  Received {
    id,
    round: delivery.round,
    headline,
    body,
    category_id: category,
    category: labels.name_of(db, category),
    place: ranking.find(category).map(position => position + 1),
    booth: exhibitors.booth_of(db.exhibitor_of(pitch)),
    mark: delivery.mark,
    note: delivery.note,
  }
}
