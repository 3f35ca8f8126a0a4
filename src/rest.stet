// Whether a barber may be asked.
import server/backend { Now }
import ./brief
import ./state { Barber, State }

pub type Availability = free | resting(until: Moment) | off_list

pub fn availability(barber: Barber, last_asked: Moment?, now: Now) -> Availability {
  // The rules would hold if nobody could ever be asked, so this says exactly when they can.
  spec has_rested = if last_asked is some(asked) {
    now.micros() - asked.micros() >= barber.rest_days * 86_400_000_000
  }

  claim (result is :free) == (barber.is_on_list and has_rested)

  if not barber.is_on_list { return :off_list }
  until = end(barber, last_asked else return :free)
  if now < until { :resting(until) } else { :free }
}

pub fn end(barber: Barber, last_asked: Moment) -> Moment { last_asked + 24h * barber.rest_days }

// When the barber was last asked, in the app or before it, whichever day that was for, and whatever
// came of it.
pub fn last_asked(db: State, barber_id: Str) -> Moment? {
  claim brief.was_last_asked(db, barber_id, result)

  invited = last_invited(db, barber_id)
  date = db.barbers.get(barber_id)?.earlier.last_asked else return invited
  earlier = db.last_minute_of(date)
  max(earlier, invited else earlier)
}

pub fn last_invited(db: State, barber_id: Str) -> Moment? {
  claim brief.was_last_invited(db, barber_id, result)

  invitations = db.invitations.all().under(barber_id).to_list()
  ((_, date), latest) = try invitations.max_by(((_, invitation)) => invitation.asked_at)
  prove db.invitations.row((barber_id, date))?.asked_at == latest.asked_at
  latest.asked_at
}
