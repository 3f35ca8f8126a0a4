// Where each barber stands now, worked out from what's been logged.
import time { Date }
import zone { LocalTime }
import server/backend { Now }
import ../share/shares { Share }
import ./brief
import ./days
import ./lemmas
import ./records { Outcome, Record }
import ./rest { Availability }
import ./state { Barber, Booking, Invitation, Name, Note, RestDays, State }

// When a barber was last asked and when their rest ends, as the shelter's clocks show those. The
// page can't work that out, since a browser may have old rules for the shelter's zone.
pub data AtShelter { last_asked: Date, rest_end: LocalTime }

// Every helper may see all of this.
pub data Volunteer {
  key id: Text,
  name: Name,
  note: Note,
  rest_days: RestDays,
  last_asked: Moment?,
  availability: Availability,
  record: Record,
  rate: Share,

  // Only if `last_asked` is from their earlier record. The screens then go by this, since 11:59 PM
  // is already the next day for a reader who is further east.
  at_shelter: AtShelter? = none,
}

// Whether this is what the saved rows say of the barber who has this id.
pub spec fn Volunteer.is_true(self, db: State, now: Moment, today: Date) -> Bool {
  barber = db.barbers.row(@id) else return false
  (@name, @note, @rest_days) == (barber.name, barber.note, barber.rest_days)
    and brief.was_last_asked(db, @id, @last_asked)
    and (@availability is :free) == brief.is_free(db, @id, barber, now)
    and @has_true_record(db, today)
}

pub spec fn Volunteer.has_true_record(self, db: State, today: Date) -> Bool {
  @record.came == brief.times_came(db, @id, today)
    and @record.asked == brief.times_asked(db, @id, today)
    and @rate == brief.rate(db, @id, today)
}

// Whether these are the saved barbers, once each.
pub spec fn is_everyone(db: State, listed: [Volunteer]) -> Bool {
  rows = db.barbers.entries()
  listed.size == rows.size and every at in 0..rows.size { listed[at].id == rows[at].0 }
}

// Gives them in the order that they were added.
pub fn everyone(db: State, now: Now) -> List<Volunteer> {
  claim is_everyone(db, result)
  claim result.all_distinct(it => it.id)
  spec date = db.date_at(now)
  claim every barber in result { barber.is_true(db, now, date) }

  today = db.date_at(now)
  db.barbers.all().to_list().map(((id, barber)) => describe(db, id, barber, now, today))
}

pub fn describe(db: State, id: Str, barber: Barber, now: Now, today: Date) -> Volunteer {
  proved require db.barbers.row(id) == barber

  claim result.id == id and result.is_true(db, now, today)

  (last_asked, record) = (rest.last_asked(db, id), record_for(db, id, barber, today))
  Volunteer {
    id,
    name: barber.name,
    note: barber.note,
    rest_days: barber.rest_days,
    last_asked,
    availability: rest.availability(barber, last_asked, now),
    record,
    rate: record.rate(),
    at_shelter: at_shelter(db, id, barber, last_asked),
  }
}

fn at_shelter(db: State, id: Str, barber: Barber, last_asked: Moment?) -> AtShelter? {
  date = try barber.earlier.last_asked
  if last_asked == rest.last_invited(db, id) { return none }
  AtShelter { last_asked: date, rest_end: db.zone().to_local(rest.end(barber, try last_asked)) }
}

fn record_for(db: State, id: Str, barber: Barber, today: Date) -> Record {
  proved require db.barbers.row(id) == barber

  claim result.came == brief.times_came(db, id, today)
  claim result.asked == brief.times_asked(db, id, today)

  invitations = invitations_of(db, id)
  outcomes = invitations.map(((booking, it)) => outcome_of(db, booking.1, it, today))
  prove every at, (booking, it) in invitations {
    (outcomes[at].stage is :past) == brief.was_held(db, booking.1, today)
      and outcomes[at].reply == it.reply
      and outcomes[at].turnout == it.turnout
  }

  in_app = records.record_of(outcomes)
  Record {
    came: in_app.came + (barber.earlier.came else 0),
    asked: in_app.asked + (barber.earlier.asked else 0),
  }
}

fn invitations_of(db: State, id: Str) -> List<(Booking, Invitation)> {
  claim is_permutation(result, brief.invitations_of(db, id))

  found = db.invitations.all().under(id).to_list()
  spec saved = brief.invitations_of(db, id)
  prove found.all_distinct(row => row.0)
  prove saved.all_distinct(row => row.0)
  prove every row in found { saved.has(row) }
  prove every row in saved { found.has(row) }
  proof lemmas.same_rows_are_a_permutation(found, saved)
  found
}

pub fn outcome_of(db: State, date: Date, invitation: Invitation, today: Date) -> Outcome {
  day = db.days.get(date) else panic("an invitation's day exists")
  Outcome {
    stage: days.stage_of(date, day, today),
    reply: invitation.reply,
    turnout: invitation.turnout,
  }
}
