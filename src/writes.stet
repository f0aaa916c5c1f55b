// Every mutation that edits the saved data, so that privacy.stet can prove a rule of them all. It
// leaves out starting a round, those that manage accounts, and `labels.start`, which only repeats
// `labels.add`. Add a case for each new one. Nothing calls this code.
import calls { Edit, Seen }
import server/backend { Staff, Tx, User }
import ./account
import ./buyers { Preferences }
import ./exhibitors { Booth }
import ./inbox
import ./labels
import ./pitches { Details }
import ./replies { Reply }
import ./rows { Facet, LabelName, Mark, Note }
import ./show { Settings }
import ./state { State }

pub type Write =
  | leave_side
  | join_as_buyer(Preferences)
  | update_buyer(Edit<Preferences>)
  | join_as_exhibitor(Booth)
  | update_booth(Edit<Booth>)
  | set_mark(Text, Mark)
  | set_note(Text, Edit<Note>)

// These are apart from the rest, since one proof of them all is too long to find.
pub type PitchWrite =
  | post(Details)
  | update_pitch(Text, Edit<Details>)
  | set_paused(Text, Bool)
  | retire(Text)
  | delete(Text, Seen<Details>)

pub type StaffWrite =
  | add_label(Facet, LabelName)
  | rename_label(Int, Edit<LabelName>)
  | remove_label(Int, Seen<LabelName>)
  | update_show(Edit<Settings>)

pub fn by_user(edit db: State, edit tx: Tx, user: User, write: Write) -> Reply fails nothing {
  replies.or_refusal(() => {
    match write {
      :leave_side => account.leave_side(user, edit db)
      :join_as_buyer(wanted) => buyers.join(user, edit db, edit tx, wanted)
      :update_buyer(change) => return :preferences(buyers.update(user, edit db, change))
      :join_as_exhibitor(booth) => exhibitors.join(user, edit db, edit tx, booth)
      :update_booth(change) => return :booth(exhibitors.update(user, edit db, change))
      :set_mark(id, mark) => inbox.set_mark(user, edit db, edit tx, id, mark)
      :set_note(id, change) => return :text(inbox.set_note(user, edit db, id, change))
    }

    :done
  })
}

pub fn to_pitch(edit db: State, edit tx: Tx, user: User, write: PitchWrite) -> Reply fails nothing {
  replies.or_refusal(() => {
    match write {
      :post(details) => return :text(pitches.post(user, edit db, edit tx, details))
      :update_pitch(id, change) => return :details(pitches.update(user, edit db, id, change))
      :set_paused(id, is_paused) => pitches.set_paused(user, edit db, id, is_paused)
      :retire(id) => pitches.retire(user, edit db, id)
      :delete(id, seen) => pitches.delete(user, edit db, id, seen)
    }

    :done
  })
}

pub fn by_staff(edit db: State, staff: Staff, write: StaffWrite) -> Reply fails nothing {
  replies.or_refusal(() => {
    match write {
      :add_label(facet, name) => labels.add(staff, edit db, facet, name)
      :rename_label(id, change) => return :text(labels.rename(staff, edit db, id, change))
      :remove_label(id, name) => labels.remove(staff, edit db, id, name)
      :update_show(change) => return :settings(show.update(staff, edit db, change))
    }

    :done
  })
}
