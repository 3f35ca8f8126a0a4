// The shelter's name, and the time zone that decides what day it is there.
import calls { Edit }
import time
import tzdata
import server/backend { Now, Staff, User }
import ./state { Name, Shelter, State }

pub data Settings { name: Name, time_zone: Text? }

// `is_set_up` is false until a coordinator has saved the settings.
pub data About { settings: Settings, is_set_up: Bool, today: time.Date }

export query about(_user: User, db: State, now: Now) -> About {
  About { settings: settings_of(db), is_set_up: db.shelter.is_set_up, today: db.date_at(now) }
}

export query time_zones(_: Staff) -> List<Text> { tzdata.names() }

export mutation update(_: Staff, edit db: State, now: Now, change: Edit<Settings>) -> Settings {
  settings = change.over(settings_of(db))
  time_zone = settings.time_zone else ""
  if tzdata.load(time_zone) is none {
    fail calls.invalid("Choose a time zone from the list.", field: "time_zone")
  }

  db.shelter = Shelter { name: settings.name, time_zone, is_set_up: true }
  check_opens_no_old_confirmations(db, now)
  settings
}

// A day that had passed when it was put back on may not be over yet in a new time zone.
fn check_opens_no_old_confirmations(db: State, now: Moment) {
  coming = db.days.all().from(db.date_at(now)).to_list()
  (date, _) =
    coming.first_where(((_, day)) => day.has_old_confirmations and not day.is_canceled) else return
  fail calls.invalid(
    "That would open {date} again, with confirmations from before it was canceled. Cancel that day again first, or wait until it's over in that time zone.",
    field: "time_zone",
  )
}

fn settings_of(db: State) -> Settings {
  Settings { name: db.shelter.name, time_zone: db.shelter.time_zone }
}
