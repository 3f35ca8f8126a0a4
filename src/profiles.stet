// What a barber's screen shows: where they stand, and each day that they've been on.
import time { Date }
import server/backend { Now, User }
import ./access
import ./account
import ./barbers { Reach }
import ./records { Outcome }
import ./state { Invitation, State }
import ./volunteers { Volunteer }

pub data Request { asked_at: Moment, asked_by: Text, outcome: Outcome, is_in_record: Bool }

// `request` is none if the barber came without being asked.
pub data Entry { key date: Date, request: Request? }

// `contact` is none if it's hidden from this user. `history` begins with the latest day.
pub data Profile { volunteer: Volunteer, contact: Reach?, history: List<Entry>, may_edit: Bool }

export query one(user: User, db: State, now: Now, id: Text) -> Profile {
  claim fails == (db.barbers.row(id) is none)
  claim if succeeds {
    result.volunteer.id == id and result.volunteer.is_true(db, now, db.date_at(now))
  }

  today = db.date_at(now)
  Profile {
    volunteer: volunteers.describe(db, id, barbers.find(db, id), now, today),
    contact: barbers.reach(db, user, now, id),
    history: history(db, id, today),
    may_edit: access.is_coordinator(user),
  }
}

fn history(db: State, id: Str, today: Date) -> List<Entry> {
  asked = db.invitations.all().under(id).to_list().map((((_, date), invitation)) => Entry {
    date,
    request: request_for(db, date, invitation, today),
  })

  unasked = db.walk_ins.all().under(id).keys().map(((_, date)) => Entry { date, request: none })
  (asked + unasked).sorted_by(entry => entry.date).reversed()
}

fn request_for(db: State, date: Date, invitation: Invitation, today: Date) -> Request {
  outcome = volunteers.outcome_of(db, date, invitation, today)
  Request {
    asked_at: invitation.asked_at,
    asked_by: account.name_of(db, invitation.asked_by),
    outcome,
    is_in_record: outcome.is_in_record(),
  }
}
