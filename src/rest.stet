// Whether a barber may be asked.
import ./state { Barber, State }

pub type Availability = free | resting(until: Moment) | off_list

pub fn availability(barber: Barber, last_asked: Moment?, now: Moment) -> Availability {
  if not barber.is_on_list { return :off_list }
  until = (last_asked else return :free) + 24h * barber.rest_days
  if now < until { :resting(until) } else { :free }
}

// When the barber was last asked, whichever day that was for, and whatever came of it.
pub fn last_asked(db: State, barber_id: Str) -> Moment? {
  db.invitations.all().under(barber_id).values().map(invitation => invitation.asked_at).max()
}
