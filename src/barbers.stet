// The list of volunteer barbers, which a coordinator keeps.
import calls { Edit, Seen }
import email { Email }
import time { Date }
import server/backend { Now, Staff, Tx, User }
import server/private_rows { Private }
import ./access
import ./earlier { Earlier }
import ./state { Barber, Contact, Name, Note, Phone, RestDays, State }
import ./volunteers { Volunteer }

// How to reach a barber, as the page sees and sets it. Stet won't send or accept a stored row, such
// as a Contact, so that a field which is added to the row stays private until it's added here too.
pub data Reach { phone: Phone = "", email: Email? = none }

// Returns none if that's hidden from this user.
pub fn reach(db: State, user: User, now: Moment, id: Str) -> Reach? {
  Contact { phone, email } = try access.contact(db, user, now, id)
  Reach { phone, email }
}

// What a coordinator types about a barber.
pub data Details {
  name: Name,
  rest_days: RestDays = 28,
  note: Note = "",
  contact: Reach = Reach {},
  earlier: Earlier = Earlier {},
}

export query list(_user: User, db: State, now: Now) -> List<Volunteer> {
  spec today = db.date_at(now)
  claim succeeds and volunteers.is_everyone(db, result)
  claim succeeds and every barber in result { barber.is_true(db, now, today) }

  volunteers.everyone(db, now)
}

// Returns the new barber's id.
export mutation add(_: Staff, edit db: State, edit tx: Tx, details: Details) -> Text {
  claim if succeeds {
    is_saved(db, result, details) and db.barbers.row(result)?.is_on_list == true
  }

  claim if succeeds { has_name_alone(db, result, details.name) }
  claim if succeeds { db.barbers.differs_only_at(old db.barbers, result) }

  id = tx.new_id()
  save(edit db, id, details, db.date_at(tx.now), is_on_list: true)
  id
}

export mutation update(
  staff: Staff,
  edit db: State,
  now: Now,
  id: Text,
  change: Edit<Details>,
) -> Details {
  claim if succeeds {
    is_saved(db, id, result) and has_name_alone(db, id, result.name)
  }

  claim if succeeds {
    any seen: Details { change.over(seen) returns typed and typed == result }
  }

  claim db.barbers.row(id)?.is_on_list == (old db.barbers).row(id)?.is_on_list
  claim db.barbers.differs_only_at(old db.barbers, id)

  barber = find(db, id)
  details = change.over(details_of(db, staff, now, id, barber))
  save(edit db, id, details, db.date_at(now), barber.is_on_list)
  details
}

pub fn details_of(db: State, staff: Staff, now: Moment, id: Str, barber: Barber) -> Details {
  proved require db.barbers.row(id) == barber

  claim is_saved(db, id, result)

  contact = reach(db, User.of_staff(staff), now, id) else panic("a coordinator sees every contact")
  Details.of(barber, contact)
}

// What the form that edits this barber starts from.
pub fn Details.of(barber: Barber, contact: Reach) -> Details {
  Barber { name, rest_days, note, .. } = barber
  Details { name, rest_days, note, contact, earlier: earlier.as_entered(barber.earlier) }
}

export mutation set_on_list(_: Staff, edit db: State, id: Text, is_on_list: Bool) {
  // A barber who comes back has the rest period that they left with.
  claim if succeeds {
    (old db.barbers).row(id) is some(was) and db.barbers.row(id) == Barber { ..was, is_on_list }
  }

  claim db.barbers.differs_only_at(old db.barbers, id)

  db.barbers.put(id, Barber { ..find(db, id), is_on_list })
}

export mutation delete(_: Staff, edit db: State, id: Text, seen_name: Seen<Name>) {
  barber = db.barbers.get(id) else return
  seen_name.check_unchanged(barber.name)
  if db.has_history(id) {
    fail calls.invalid("{barber.name} has a record to keep. Take them off the list instead.")
  }

  db.barbers.remove(id)
  db.contacts.remove(id)
  _ = db.take_backs.remove_range(:under(id))
}

pub fn find(db: State, id: Str) -> Barber {
  db.barbers.get(id)
    else fail calls.not_found("There's no such barber. They may have been deleted.")
}

// The rule on rests goes by the saved period, so that has to be the one that the barber chose.
pub spec fn is_saved(db: State, id: Str, details: Details) -> Bool {
  db.barbers.row(id) is some(barber)
    and (barber.name, barber.rest_days, barber.note)
      == (details.name, details.rest_days, details.note)
    and (barber.earlier.last_asked, barber.earlier.asked, barber.earlier.came)
      == (details.earlier.last_asked, details.earlier.asked, details.earlier.came)
    and db.contacts.row(id)
      == Private(id, Contact { phone: details.contact.phone, email: details.contact.email })
}

pub spec fn has_name_alone(db: State, id: Str, name: Str) -> Bool {
  every other_id: Text {
    if other_id != id and db.barbers.row(other_id) is some(other) {
      state.name_key(other.name) != state.name_key(name)
    }
  }
}

pub fn save(edit db: State, id: Str, details: Details, today: Date, is_on_list: Bool) {
  check_name_is_free(db, id, details.name)
  Details { name, rest_days, note, contact, .. } = details
  record = details.earlier.checked(db.barbers.get(id)?.earlier, today)
  db.barbers.put(id, Barber { name, rest_days, note, is_on_list, earlier: record })
  db.contacts.put(id, Private(id, Contact { phone: contact.phone, email: contact.email }))
}

// If one person were listed twice, they could be asked under one entry while resting under the
// other.
fn check_name_is_free(db: State, id: Str, name: Str) {
  claim succeeds == has_name_alone(db, id, name)

  namesakes = db.barbers.all_with_key(it => it.name, state.name_key(name)).to_list()
  (_, other) = namesakes.first_where(((other_id, _)) => other_id != id) else return
  fail calls.invalid(
    "There's already a barber called {other.name}. If this is someone else, add something to tell them apart.",
    field: "name",
  )
}
