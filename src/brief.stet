// What the words in SPEC.md and NOTES.md mean, in terms of the saved rows. Only claims use these.
// They don't call the code that they judge, so that one slip can't change both.
import time { Date }
import ../share/shares { one }
import ./state { Barber, Booking, Invitation, State }

// ## Asking

pub spec fn is_open(db: State, date: Date, today: Date) -> Bool {
  db.days.row(date) is some(day) and not day.is_canceled and date >= today
}

pub spec fn is_on(db: State, id: Str, date: Date) -> Bool {
  db.invitations.row((id, date)) is not none or db.walk_ins.row((id, date)) is not none
}

// When the request in their earlier record counts as made, if it has a date.
pub spec fn asked_earlier(db: State, id: Str) -> Moment? {
  db.last_minute_of(try db.barbers.row(id)?.earlier.last_asked)
}

// They're on the list, and their rest has passed since their earlier record and since each
// invitation, whichever day that was for.
pub spec fn is_free(db: State, id: Str, barber: Barber, now: Moment) -> Bool {
  rested_from_earlier = if asked_earlier(db, id) is some(moment) {
    now.micros() - moment.micros() >= barber.rest_days * 86_400_000_000
  }

  barber.is_on_list and rested_from_earlier and every date: Date {
    if db.invitations.row((id, date)) is some(invitation) {
      now.micros() - invitation.asked_at.micros() >= barber.rest_days * 86_400_000_000
    }
  }
}

// Their rest period is no shorter, and each request that it ran from is still there, or later.
pub spec fn rests_as_long(was: State, db: State, id: Str) -> Bool {
  old_barber = was.barbers.row(id) else return true
  barber = db.barbers.row(id) else return false
  keeps_date = if old_barber.earlier.last_asked is some(old_date) {
    barber.earlier.last_asked is some(date) and date >= old_date
  }

  barber.rest_days >= old_barber.rest_days
    and keeps_date
    and db.shelter.time_zone == was.shelter.time_zone
    and every day: Date {
      db.invitations.row((id, day)) == was.invitations.row((id, day))
    }
}

// `invitations.invite` accepts just these barbers, and a day's line has just these.
pub spec fn can_be_invited(db: State, id: Str, date: Date, now: Moment) -> Bool {
  barber = db.barbers.row(id) else return false
  is_open(db, date, db.date_at(now)) and is_free(db, id, barber, now) and not is_on(db, id, date)
}

// The day is open, and the invitation has never had a reply or a turnout.
pub spec fn can_be_taken_back(db: State, id: Str, date: Date, now: Moment) -> Bool {
  invitation = db.invitations.row((id, date)) else return false
  is_open(db, date, db.date_at(now))
    and invitation.reply is :unanswered
    and invitation.turnout is :unknown
    and not invitation.was_followed_up
}

// `latest` is the time of their latest invitation, or none if they have none.
pub spec fn was_last_invited(db: State, id: Str, latest: Moment?) -> Bool {
  moment = latest else return every date: Date { db.invitations.row((id, date)) is none }
  (any date: Date { db.invitations.row((id, date))?.asked_at == moment }) and every date: Date {
    if db.invitations.row((id, date)) is some(invitation) { invitation.asked_at <= moment }
  }
}

// `latest` is the latest of their invitations and their earlier record, or none if they have
// neither.
pub spec fn was_last_asked(db: State, id: Str, latest: Moment?) -> Bool {
  earlier = asked_earlier(db, id) else return was_last_invited(db, id, latest)
  moment = latest else return false
  if moment != earlier { return moment > earlier and was_last_invited(db, id, latest) }
  every date: Date {
    if db.invitations.row((id, date)) is some(invitation) { invitation.asked_at <= moment }
  }
}

// ## Counting

pub spec fn invitations_of(db: State, id: Str) -> List<(Booking, Invitation)> {
  db.invitations.entries().filter(((booking, _)) => booking.0 == id)
}

pub spec fn was_held(db: State, date: Date, today: Date) -> Bool {
  db.days.row(date) is some(day) and not day.is_canceled and date < today
}

pub spec fn times_came(db: State, id: Str, today: Date) -> Int {
  in_app = invitations_of(db, id)
    .count(((booking, it)) => was_held(db, booking.1, today) and it.turnout is :came)
  in_app + (db.barbers.row(id)?.earlier.came else 0)
}

// A day is left out if they didn't refuse, and nobody has recorded whether they came.
pub spec fn times_asked(db: State, id: Str, today: Date) -> Int {
  in_app = invitations_of(db, id).count(((booking, it)) => {
    was_held(db, booking.1, today) and (it.reply is :refused or it.turnout is not :unknown)
  })

  in_app + (db.barbers.row(id)?.earlier.asked else 0)
}

// Their past attendance rate, rounded up to a billionth, or half if they're new.
pub spec fn rate(db: State, id: Str, today: Date) -> Int {
  asked = times_asked(db, id, today)
  if asked == 0 { one / 2 } else { (times_came(db, id, today) * one).ceil_div(asked) }
}

// They've come, or they've confirmed and their turnout isn't recorded yet.
pub spec fn is_certain(db: State, id: Str, date: Date) -> Bool {
  if db.walk_ins.row((id, date)) is not none { return true }
  invitation = db.invitations.row((id, date)) else return false
  invitation.turnout is :came or (invitation.turnout is :unknown and invitation.reply is :confirmed)
}

pub spec fn count_certain(db: State, date: Date) -> Int {
  db.barbers.entries().count(((id, _)) => is_certain(db, id, date))
}

pub spec fn counts_as(db: State, id: Str, date: Date, today: Date) -> Int {
  if is_certain(db, id, date) { return one }
  invitation = db.invitations.row((id, date)) else return 0
  if invitation.turnout is :unknown and invitation.reply is :unanswered {
    rate(db, id, today)
  } else {
    0
  }
}

pub spec fn estimate(db: State, date: Date, today: Date) -> Int {
  db.barbers.entries().sum(((id, _)) => counts_as(db, id, date, today))
}
