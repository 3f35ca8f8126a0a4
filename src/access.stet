// Who may see and do what. Every account is a helper's or a coordinator's, and they all work on the
// same list. An export that's only for coordinators takes `Staff`, and every other test of who the
// user is goes here.
import time { Date }
import server/backend { User }
import server/private_rows
import ./days
import ./roles { Role }
import ./state { Booking, Contact, Invitation, State }

pub fn is_coordinator(user: User) -> Bool { user.role >= Role.coordinator.rank() }

// Returns none if the user may not see how to reach this barber. A helper has to log an invitation
// to see that, so they aren't led to phone someone who is resting.
pub fn contact(db: State, user: User, now: Moment, barber_id: Str) -> Contact? {
  claim if result is not none { may_see_contact(db, user, barber_id, db.date_at(now)) }

  if not (is_expected(db, barber_id, db.date_at(now)) or is_coordinator(user)) { return none }
  stored = try db.contacts.get(barber_id)
  stored.read(private_rows.read_as(barber_id))
}

fn is_expected(db: State, barber_id: Str, today: Date) -> Bool {
  db.invitations.all().under(barber_id).keys().any(booking => booking.1 >= today)
}

pub spec fn may_see_contact(db: State, user: User, barber_id: Str, today: Date) -> Bool {
  user.role >= Role.coordinator.rank() or any date: Date {
    date >= today and db.invitations.row((barber_id, date)) is not none
  }
}

// Whether the user should be offered this invitation to send. Only the helper who logged it is, and
// only until there's news of the barber, or they could be asked twice.
pub fn may_send(db: State, user: User, now: Moment, booking: Booking) -> Bool {
  invitation = db.invitations.get(booking) else return false
  invitation.asked_by == user.id
    and not has_had_news(invitation)
    and db.barbers.get(booking.0)?.is_on_list == true
    and days.find_open(db, booking.1, db.date_at(now)) is not none
}

// Returns why the user may not take back this invitation, or none if they may. Taking one back ends
// the barber's rest, so it's only for a slip that's noticed at once.
pub fn take_back_refusal(user_id: Str, invitation: Invitation, now: Moment) -> Str? {
  if invitation.asked_by != user_id { return "Only whoever logged an invitation can take it back." }
  if has_had_news(invitation) {
    return "That barber's reply or turnout has been recorded, so the invitation stands."
  }

  if now - invitation.asked_at > 10m {
    "An invitation can only be taken back within ten minutes."
  } else {
    none
  }
}

// Whether it has ever had a reply or a turnout. A row from before `was_followed_up` was added may
// have one without it.
fn has_had_news(invitation: Invitation) -> Bool {
  invitation.was_followed_up
    or invitation.reply is not :unanswered
    or invitation.turnout is not :unknown
}
