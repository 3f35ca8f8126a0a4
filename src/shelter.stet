// The shelter's name, and the time zone that decides what day it is there.
import calls { Edit }
import time
import tzdata
import server/backend { Now, Staff, User }
import ./state { Name, Shelter, State }

pub data Settings { name: Name, time_zone: Text? }

// `is_set_up` is false until a coordinator has saved the settings.
pub data About { settings: Settings, is_set_up: Bool, today: time.Date }

export query about(_user: User, db: State, now: Now) -> About {
  About { settings: settings_of(db), is_set_up: db.shelter.is_set_up, today: db.date_at(now) }
}

export query time_zones(_: Staff) -> List<Text> { tzdata.names() }

export mutation update(_: Staff, edit db: State, change: Edit<Settings>) -> Settings {
  settings = change.over(settings_of(db))
  time_zone = settings.time_zone else ""
  if tzdata.load(time_zone) is none {
    fail calls.invalid("Choose a time zone from the list.", field: "time_zone")
  }

  db.shelter = Shelter { name: settings.name, time_zone, is_set_up: true }
  settings
}

fn settings_of(db: State) -> Settings {
  Settings { name: db.shelter.name, time_zone: db.shelter.time_zone }
}
