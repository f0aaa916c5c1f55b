// The buyers who are interested in an exhibitor's pitches.
import csv
import error
import fields
import server/backend { Request, User }
import server/sheets
import server/verbs { Verbs }
import ./access { Interest }
import ./account
import ./labels
import ./state { State, database }

pub data Lead {
  key id: Text,
  name: Text,
  company: Text,
  kind: Text,
  email: Text,
  pitch: Text,
  note: Text,
  marked_at: Moment,
}

pub Lead is fields.Fields

// The newest come first.
export query mine(user: User, db: State) -> List<Lead> { leads_of(db, user) }

pub fn add_download(edit router: backend.Router) {
  router.read("GET /leads.csv", (user: User, request: Request) => database.read(request, db => {
    leads = leads_of(db, user) catch _ { fail error.forbidden("Only exhibitors have leads.") }
    var sheet = csv.Writer.for_people(',', List.filled(6, csv.ColumnFormat.words))
    sheet.write_row(["Name", "Company", "Kind", "Email", "Pitch", "Note"])
    for lead in leads {
      sheet.write_row([lead.name, lead.company, lead.kind, lead.email, lead.pitch, lead.note])
    }

    sheets.download("leads.csv", sheet)
  }))
}

fn leads_of(db: State, user: User) -> List<Lead> {
  claim if succeeds {
    every found in result {
      any interest: Interest {
        interest.is_shown_to(db, user.id) and found.id == "{interest.pitch_id}/{interest.buyer_id}"
      }
    }
  }

  leads = access.own_leads(db, user).map(interest => lead(db, interest))
  leads.sorted_by(found => found.marked_at).reversed()
}

fn lead(db: State, interest: Interest) -> Lead {
  Interest { buyer_id, pitch_id } = interest
  buyer = db.buyers.get(buyer_id) else panic("a buyer who has received a pitch stays")
  pitch = db.pitches.get(pitch_id) else panic("a delivered pitch isn't deleted")
  delivery = db.deliveries.get((buyer_id, pitch_id)) else panic("interest comes from a delivery")
  Lead {
    id: "{pitch_id}/{buyer_id}",
    name: account.name_of(db, buyer_id),
    company: buyer.company,
    kind: labels.name_of(db, buyer.kind),
    email: buyer.email,
    pitch: pitch.wording.headline,
    note: delivery.note,
    marked_at: delivery.marked_at else panic("a mark is saved with its time"),
  }
}
