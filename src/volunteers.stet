// Where each barber stands now, worked out from what's been logged.
import time { Date }
import server/backend { Now }
import ../share/shares { Share }
import ./brief
import ./days
import ./records { Outcome, Record }
import ./rest { Availability }
import ./state { Barber, Invitation, Name, Note, RestDays, State }

// Every helper may see all of this.
pub data Volunteer {
  key id: Text,
  name: Name,
  note: Note,
  rest_days: RestDays,
  last_asked: Moment?,
  availability: Availability,
  record: Record,
  rate: Share,
}

// Whether this is what the saved rows say of the barber who has this id.
pub spec fn Volunteer.is_true(self, db: State, now: Moment) -> Bool {
  barber = db.barbers.row(@id) else return false
  (@name, @note, @rest_days) == (barber.name, barber.note, barber.rest_days)
    and brief.was_last_asked(db, @id, @last_asked)
    and (@availability is :free) == brief.is_free(db, @id, barber, now)
}

pub spec fn is_everyone(db: State, now: Moment, listed: [Volunteer]) -> Bool {
  rows = db.barbers.entries()
  listed.size == rows.size
    and every at in 0..rows.size { listed[at].id == rows[at].0 and listed[at].is_true(db, now) }
}

// Gives them in the order that they were added.
pub fn everyone(db: State, now: Now) -> List<Volunteer> {
  claim is_everyone(db, now, result)
  claim result.all_distinct(it => it.id)

  today = db.date_at(now)
  db.barbers.all().to_list().map(((id, barber)) => describe(db, id, barber, now, today))
}

pub fn describe(db: State, id: Str, barber: Barber, now: Now, today: Date) -> Volunteer {
  proved require db.barbers.row(id) == barber

  claim result.id == id and result.is_true(db, now)

  last_asked = rest.last_asked(db, id)
  invitations = db.invitations.all().under(id).to_list()
  record =
    records.record_of(invitations.map(((booking, it)) => outcome_of(db, booking.1, it, today)))
  Volunteer {
    id,
    name: barber.name,
    note: barber.note,
    rest_days: barber.rest_days,
    last_asked,
    availability: rest.availability(barber, last_asked, now),
    record,
    rate: record.rate(),
  }
}

pub fn outcome_of(db: State, date: Date, invitation: Invitation, today: Date) -> Outcome {
  day = db.days.get(date) else panic("an invitation's day exists")
  Outcome {
    stage: days.stage_of(date, day, today),
    reply: invitation.reply,
    turnout: invitation.turnout,
  }
}
