// Where each barber stands now, worked out from what's been logged.
import ./rest { Availability }
import ./state { Barber, State }

// Every helper may see all of this.
pub data Volunteer {
  key id: Text,
  name: Text,
  note: Text,
  rest_days: Int,
  last_asked: Moment?,
  availability: Availability,
}

// Gives them in the order that they were added.
pub fn everyone(db: State, now: Moment) -> List<Volunteer> {
  db.barbers.all().to_list().map(((id, barber)) => describe(db, id, barber, now))
}

pub fn describe(db: State, id: Str, barber: Barber, now: Moment) -> Volunteer {
  last_asked = rest.last_asked(db, id)
  Volunteer {
    id,
    name: barber.name,
    note: barber.note,
    rest_days: barber.rest_days,
    last_asked,
    availability: rest.availability(barber, last_asked, now),
  }
}
