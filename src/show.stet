// The show's settings, which an organizer chooses and everyone signed in may read.
import calls { Edit }
import tzdata
import server/backend { Staff, User }
import ./rows { PitchQuota, Reach, Show, ShowName }
import ./state { State }

pub data Settings { name: ShowName, zone: Text, max_reach: Reach, max_pitches: PitchQuota }

fn settings_of(show: Show) -> Settings {
  Show { name, zone, max_reach, max_pitches } = show
  Settings { name, zone, max_reach, max_pitches }
}

// The sign-in screen shows this.
export query name(_user: User?, db: State) -> Text by anyone { db.show.name }

export query settings(_user: User, db: State) -> Settings { settings_of(db.show) }

export query zones(_: Staff) -> List<Text> { tzdata.names() }

export mutation update(_: Staff, edit db: State, change: Edit<Settings>) -> Settings {
  Settings { name, zone, max_reach, max_pitches } = change.over(settings_of(db.show))
  if tzdata.load(zone) is none {
    fail calls.invalid("Choose a time zone from the list, such as Europe/Berlin.", field: "zone")
  }

  is_new_zone = zone != db.show.zone
  db.show = Show { name, zone, max_reach, max_pitches }
  if is_new_zone and not db.has_rounds_on_separate_days() {
    fail calls.invalid(
      "Two of the rounds so far would fall on the same day in {zone}.",
      field: "zone",
    )
  }

  settings_of(db.show)
}
