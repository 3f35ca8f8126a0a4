// Who may see and do what. Every account is a helper's or a coordinator's, and they all work on the
// same list. An export that's only for coordinators takes `Staff`, and every other test of who the
// user is goes here.
import time { Date }
import server/backend { User }
import server/private_rows
import ./follow_ups
import ./roles { Role }
import ./state { Booking, Contact, Invitation, State }

pub fn is_coordinator(user: User) -> Bool { user.role >= Role.coordinator.rank() }

// Returns none if the user may not see how to reach this barber. A helper has to log an invitation
// to see that, so they aren't led to phone someone who is resting.
pub fn contact(db: State, user: User, now: Moment, barber_id: Str) -> Contact? {
  claim if result is not none { may_see_contact(db, user, barber_id, db.date_at(now)) }

  if not (is_expected(db, barber_id, db.date_at(now)) or is_coordinator(user)) { return none }
  stored = try db.contacts.get(barber_id)
  stored.read(private_rows.read_as(barber_id))
}

fn is_expected(db: State, barber_id: Str, today: Date) -> Bool {
  db.invitations.all().under(barber_id).keys().any(booking => booking.1 >= today)
}

pub spec fn may_see_contact(db: State, user: User, barber_id: Str, today: Date) -> Bool {
  user.role >= Role.coordinator.rank() or any date: Date {
    date >= today and db.invitations.row((barber_id, date)) is not none
  }
}

// Only the helper who logged an invitation is offered it to send, or the barber could be asked
// twice.
pub fn may_send(
  db: State,
  user: User,
  now: Moment,
  booking: Booking,
  invitation: Invitation,
) -> Bool {
  invitation.asked_by == user.id and follow_ups.can_be_sent(db, now, booking, invitation)
}
