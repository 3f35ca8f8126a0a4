// What can still be done about an invitation, whoever the user is. access.stet says who may do it.
import time { Date }
import ./days
import ./state { Booking, Invitation, State }

// Whether the invitation's own message is still the one to send. Once there's news of the barber,
// it could ask them twice.
pub fn can_be_sent(db: State, now: Moment, booking: Booking, invitation: Invitation) -> Bool {
  not has_had_news(invitation) and not invitation.needs_telling and is_wanted(db, now, booking)
}

// Whether to mark the barber as needing to be told that the day is back on.
pub fn needs_telling(db: State, now: Moment, booking: Booking, invitation: Invitation) -> Bool {
  invitation.needs_telling and is_wanted(db, now, booking)
}

// News of the barber shows that they were contacted, and so have to get their rest.
pub fn can_be_taken_back(db: State, now: Moment, date: Date, invitation: Invitation) -> Bool {
  not has_had_news(invitation) and days.find_open(db, date, db.date_at(now)) is not none
}

fn is_wanted(db: State, now: Moment, booking: Booking) -> Bool {
  db.barbers.get(booking.0)?.is_on_list == true
    and days.find_open(db, booking.1, db.date_at(now)) is not none
}

// Whether it has ever had a reply or a turnout. A row from before `was_followed_up` was added may
// have one without it.
fn has_had_news(invitation: Invitation) -> Bool {
  invitation.was_followed_up
    or invitation.reply is not :unanswered
    or invitation.turnout is not :unknown
}
