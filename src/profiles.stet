// What a barber's screen shows: where they stand, each day that they've been on, and each
// invitation that was taken back.
import time { Date }
import server/backend { Now, User }
import ./access
import ./account
import ./barbers { Details, Reach }
import ./earlier { Earlier }
import ./records { Outcome }
import ./state { Invitation, State, TakeBack }
import ./volunteers { Volunteer }

pub data Request { asked_at: Moment, asked_by: Text, outcome: Outcome, is_in_record: Bool }

// `request` is none if the barber came without being asked.
pub data HistoryDay { key date: Date, request: Request? }

pub data TakenBack {
  key id: Text,
  date: Date,
  asked_at: Moment,
  asked_by: Text,
  taken_at: Moment,
  taken_by: Text,
}

// Whether these are all of the barber's take-backs, as they were saved.
spec fn are_the_take_backs(db: State, barber_id: Str, listed: [TakenBack]) -> Bool {
  (every shown in listed { shown.is_true(db, barber_id) }) and every id: Text {
    if db.take_backs.row((barber_id, id)) is not none { listed.any(it => it.id == id) }
  }
}

spec fn TakenBack.is_true(self, db: State, barber_id: Str) -> Bool {
  saved = db.take_backs.row((barber_id, @id)) else return false
  (@date, @asked_at, @taken_at) == (saved.date, saved.asked_at, saved.taken_at)
    and @asked_by == (db.names.row(saved.asked_by) else "")
    and @taken_by == (db.names.row(saved.taken_by) else "")
}

pub data Profile {
  volunteer: Volunteer,
  earlier: Earlier,
  contact: Reach?,              // none if it's hidden from this user
  history: List<HistoryDay>,    // with the latest day first
  take_backs: List<TakenBack>,  // with the latest first
  may_edit: Bool,
  details: Details?,  // for the form that edits them, and none if `contact` is
}

export query one(user: User, db: State, now: Now, id: Text) -> Profile {
  claim fails == (db.barbers.row(id) is none)
  claim if succeeds {
    result.volunteer.id == id and result.volunteer.is_true(db, now, db.date_at(now))
  }

  claim if succeeds { are_the_take_backs(db, id, result.take_backs) }
  claim if succeeds and db.barbers.row(id)?.earlier is some(saved) {
    (result.earlier.last_asked, result.earlier.asked, result.earlier.came)
      == (saved.last_asked, saved.asked, saved.came)
  }

  (today, barber) = (db.date_at(now), barbers.find(db, id))
  contact = barbers.reach(db, user, now, id)
  Profile {
    volunteer: volunteers.describe(db, id, barber, now, today),
    earlier: earlier.as_entered(barber.earlier),
    contact,
    history: history(db, id, today),
    take_backs: take_backs(db, id),
    may_edit: access.is_coordinator(user),
    details: contact.map(it => Details.of(barber, it)),
  }
}

fn history(db: State, id: Str, today: Date) -> List<HistoryDay> {
  asked = db.invitations.all().under(id).to_list().map((((_, date), invitation)) => HistoryDay {
    date,
    request: request_for(db, date, invitation, today),
  })

  unasked =
    db.walk_ins.all().under(id).keys().map(((_, date)) => HistoryDay { date, request: none })
  (asked + unasked).sorted_by(day => day.date).reversed()
}

fn request_for(db: State, date: Date, invitation: Invitation, today: Date) -> Request {
  outcome = volunteers.outcome_of(db, date, invitation, today)
  Request {
    asked_at: invitation.asked_at,
    asked_by: account.name_of(db, invitation.asked_by),
    outcome,
    is_in_record: outcome.is_in_record(),
  }
}

fn take_backs(db: State, barber_id: Str) -> List<TakenBack> {
  claim are_the_take_backs(db, barber_id, result)

  saved = db.take_backs.all().under(barber_id).to_list().reversed()
  prove every (key, take_back) in saved { db.take_backs.row((barber_id, key.1)) == take_back }
  saved.map((((_, id), take_back)) => TakenBack {
    id,
    date: take_back.date,
    asked_at: take_back.asked_at,
    asked_by: account.name_of(db, take_back.asked_by),
    taken_at: take_back.taken_at,
    taken_by: account.name_of(db, take_back.taken_by),
  })
}
