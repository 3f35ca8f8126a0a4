// Proves that a barber's phone number and email address make no difference to what a helper is
// sent, refusals included, unless that barber has an invitation for today or later. Each proof runs
// a query, changes the secret, and runs it again. Nothing calls them.
import time { Date }
import server/backend { Now, User }
import server/private_rows { Private }
import ./access
import ./barbers
import ./phone_book
import ./plans
import ./profiles
import ./state { Contact, State }
import ./volunteers

pub data Secret { barber_id: Text, contact: Private<Contact> }

pub fn barber_screen_keeps_secret(
  edit db: State,
  user: User,
  now: Now,
  id: Text,
  other: Secret,
) -> ProofOnly<Bool> fails nothing {
  claim result

  today = db.date_at(now)
  before = outcome(() => profiles.one(user, db, now, id))
  spec original = db
  db.contacts.put(other.barber_id, other.contact)
  proof reach_is_the_same(original, db, user, now, id, other.barber_id)
  after = outcome(() => profiles.one(user, db, now, id))
  proof_only(access.may_see_contact(db, user, other.barber_id, today) or identical(before, after))
}

pub fn day_screen_keeps_secret(
  edit db: State,
  user: User,
  now: Now,
  date: Date,
  other: Secret,
) -> ProofOnly<Bool> fails nothing {
  claim result

  // The query only refuses a date that has no haircut day.
  if not db.days.has(date) {
    refusal = outcome(() => plans.for_day(user, db, now, date))
    db.contacts.put(other.barber_id, other.contact)
    refusal_again = outcome(() => plans.for_day(user, db, now, date))
    return proof_only(identical(refusal, refusal_again))
  }

  (today, everyone) = (db.date_at(now), volunteers.everyone(db, now))
  before = plans.for_day(user, db, now, date) catch _ { return proof_only(false) }
  spec original = db
  db.contacts.put(other.barber_id, other.contact)
  spec may_see = access.may_see_contact(db, user, other.barber_id, today)
  prove every id: Text {
    may_see or barbers.reach(original, user, now, id) == barbers.reach(db, user, now, id)
  } by {
    reach_is_the_same(original, db, user, now, id, other.barber_id)
  }

  everyone_again = volunteers.everyone(db, now)
  prove identical(everyone, everyone_again)
  after = plans.for_day(user, db, now, date) catch _ { return proof_only(false) }
  proof_only(may_see or identical(before, after))
}

pub fn phone_book_keeps_secret(
  edit db: State,
  user: User,
  now: Now,
  other: Secret,
) -> ProofOnly<Bool> fails nothing {
  claim result

  today = db.date_at(now)
  before = phone_book.list(user, db, now) catch _ { return proof_only(false) }
  spec original = db
  db.contacts.put(other.barber_id, other.contact)
  spec may_see = access.may_see_contact(db, user, other.barber_id, today)
  prove every id: Text {
    may_see or barbers.reach(original, user, now, id) == barbers.reach(db, user, now, id)
  } by {
    reach_is_the_same(original, db, user, now, id, other.barber_id)
  }

  after = phone_book.list(user, db, now) catch _ { return proof_only(false) }
  proof_only(may_see or identical(before, after))
}

type Outcome<T, E> = replied(T) | refused(E)

fn outcome<T, E>(query: fn() -> T fails E) -> Outcome<T, E> {
  :replied(query() catch failure { return :refused(failure) })
}

proof fn reach_is_the_same(
  db: State,
  changed: State,
  user: User,
  now: Moment,
  id: Text,
  hidden_id: Text,
) {
  require identical(changed, State { ..db, contacts: changed.contacts })
  require changed.contacts.differs_only_at(db.contacts, hidden_id)

  claim access.may_see_contact(db, user, hidden_id, db.date_at(now))
      or barbers.reach(db, user, now, id) == barbers.reach(changed, user, now, id) by {
    cases id == hidden_id
  }
}
