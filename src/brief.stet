// What the words in SPEC.md and NOTES.md mean, in terms of the saved rows. Only claims use these.
// They don't call the code that they judge, so that one slip can't change both.
import time { Date }
import ./state { Barber, State }

// ## Asking

pub spec fn is_open(db: State, date: Date, today: Date) -> Bool {
  db.days.row(date) is some(day) and not day.is_canceled and date >= today
}

pub spec fn is_on(db: State, id: Str, date: Date) -> Bool {
  db.invitations.row((id, date)) is not none or db.walk_ins.row((id, date)) is not none
}

// They're on the list, and their rest has passed since each invitation, whichever day that was for.
pub spec fn is_free(db: State, id: Str, barber: Barber, now: Moment) -> Bool {
  barber.is_on_list and every date: Date {
    if db.invitations.row((id, date)) is some(invitation) {
      now.micros() - invitation.asked_at.micros() >= barber.rest_days * 86_400_000_000
    }
  }
}

// `invitations.invite` accepts just these barbers, and a day's line has just these.
pub spec fn can_be_invited(db: State, id: Str, date: Date, now: Moment) -> Bool {
  barber = db.barbers.row(id) else return false
  is_open(db, date, db.date_at(now)) and is_free(db, id, barber, now) and not is_on(db, id, date)
}

// `latest` is the time of their latest invitation, or none if they have none.
pub spec fn was_last_asked(db: State, id: Str, latest: Moment?) -> Bool {
  moment = latest else return every date: Date { db.invitations.row((id, date)) is none }
  (any date: Date { db.invitations.row((id, date))?.asked_at == moment }) and every date: Date {
    if db.invitations.row((id, date)) is some(invitation) { invitation.asked_at <= moment }
  }
}
