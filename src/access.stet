// Who may see and do what. Every account is a helper's or a coordinator's, and they all work on the
// same list. An export that's only for coordinators takes `Staff`, and every other test of who the
// user is goes here.
import time { Date }
import server/backend { User }
import server/private_rows
import ./days
import ./roles { Role }
import ./state { Booking, Contact, Invitation, State }

pub fn is_coordinator(user: User) -> Bool { user.role >= Role.coordinator.rank() }

// Returns none if the user may not see how to reach this barber. A helper has to log an invitation
// to see that, so they aren't led to phone someone who is resting.
pub fn contact(db: State, user: User, now: Moment, barber_id: Str) -> Contact? {
  claim if result is not none { may_see_contact(db, user, barber_id, db.date_at(now)) }

  if not (is_expected(db, barber_id, db.date_at(now)) or is_coordinator(user)) { return none }
  stored = try db.contacts.get(barber_id)
  stored.read(private_rows.read_as(barber_id))
}

fn is_expected(db: State, barber_id: Str, today: Date) -> Bool {
  db.invitations.all().under(barber_id).keys().any(booking => booking.1 >= today)
}

pub spec fn may_see_contact(db: State, user: User, barber_id: Str, today: Date) -> Bool {
  user.role >= Role.coordinator.rank() or any date: Date {
    date >= today and db.invitations.row((barber_id, date)) is not none
  }
}

// Whether the user should be offered this invitation to send. Only the helper who logged it is, and
// only until there's news of the barber, or they could be asked twice.
pub fn may_send(db: State, user: User, now: Moment, booking: Booking) -> Bool {
  invitation = db.invitations.get(booking) else return false
  invitation.asked_by == user.id
    and not has_had_news(invitation)
    and not invitation.needs_telling
    and is_wanted(db, now, booking)
}

// Whether to mark the barber as needing to be told that the day is back on. Any helper may do that.
pub fn may_tell(db: State, now: Moment, booking: Booking) -> Bool {
  db.invitations.get(booking)?.needs_telling == true and is_wanted(db, now, booking)
}

fn is_wanted(db: State, now: Moment, booking: Booking) -> Bool {
  db.barbers.get(booking.0)?.is_on_list == true
    and days.find_open(db, booking.1, db.date_at(now)) is not none
}

// Whether a coordinator may take this invitation back. News of the barber shows that they were
// contacted, and so have to get their rest.
pub fn can_be_taken_back(db: State, now: Moment, date: Date, invitation: Invitation) -> Bool {
  not has_had_news(invitation) and days.find_open(db, date, db.date_at(now)) is not none
}

// Whether it has ever had a reply or a turnout. A row from before `was_followed_up` was added may
// have one without it.
fn has_had_news(invitation: Invitation) -> Bool {
  invitation.was_followed_up
    or invitation.reply is not :unanswered
    or invitation.turnout is not :unknown
}
