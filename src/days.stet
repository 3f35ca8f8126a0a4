// The haircut days, which a coordinator sets.
import calls { Edit }
import time { Date }
import server/backend { Now, Staff, Tx }
import ../share/stages { Stage }
import ./state { Booking, Chairs, Day, Hours, Invitation, State }

// What a coordinator types about a day.
pub data Setup { chairs: Chairs, hours: Hours = "" }

pub fn stage_of(date: Date, day: Day, today: Date) -> Stage {
  if day.is_canceled { return :canceled }
  if date < today { :past } else if date == today { :today } else { :upcoming }
}

pub fn setup_of(day: Day) -> Setup { Setup { chairs: day.chairs, hours: day.hours } }

pub fn find(db: State, date: Date) -> Day {
  db.days.get(date) else fail calls.not_found("There's no haircut day on that date.")
}

// Returns none unless barbers can still be asked to this day.
pub fn find_open(db: State, date: Date, today: Date) -> Day? {
  day = try db.days.get(date)
  if stage_of(date, day, today).is_open() { day } else { none }
}

// Fails unless barbers can still be asked to this day.
pub fn check_is_open(db: State, date: Date, now: Moment) {
  stage = stage_of(date, find(db, date), db.date_at(now))
  if stage is :canceled { fail calls.invalid("That day has been canceled.") }
  if not stage.is_open() { fail calls.invalid("That day has passed.") }
}

// Fails unless this day's turnout can be recorded.
pub fn check_has_begun(db: State, date: Date, now: Moment) {
  stage = stage_of(date, find(db, date), db.date_at(now))
  if stage is :canceled { fail calls.invalid("That day has been canceled.") }
  if not stage.has_begun() { fail calls.invalid("That day hasn't come yet.") }
}

export mutation add(_: Staff, edit db: State, edit tx: Tx, date: Date, setup: Setup) {
  claim if succeeds {
    db.days.row(date) == Day { chairs: setup.chairs, hours: setup.hours }
  }

  claim db.days.differs_only_at(old db.days, date)

  if date < db.date_at(tx.now) { fail calls.invalid("That date has passed.", field: "date") }
  if db.days.get(date) is some(day) {
    advice = if day.is_canceled { " It's canceled, and you can put it back on." } else { "" }
    fail calls.invalid("There's already a haircut day on that date.{advice}", field: "date")
  }

  db.days.insert(date, Day { chairs: setup.chairs, hours: setup.hours })
}

export mutation update(_: Staff, edit db: State, date: Date, change: Edit<Setup>) -> Setup {
  claim if succeeds {
    (old db.days).row(date) is some(was)
      and db.days.row(date) == Day { ..was, chairs: result.chairs, hours: result.hours }
  }

  claim if succeeds and (old db.days).row(date) is some(was) {
    change.over(Setup { chairs: was.chairs, hours: was.hours }) returns typed and typed == result
  }

  claim db.days.differs_only_at(old db.days, date)

  day = find(db, date)
  setup = change.over(setup_of(day))
  db.days.put(date, Day { ..day, chairs: setup.chairs, hours: setup.hours })
  setup
}

export mutation set_canceled(_: Staff, edit db: State, now: Now, date: Date, is_canceled: Bool) {
  claim if succeeds { (old db.days).row(date) is not none }
  claim if succeeds and (old db.days).row(date) is some(was) {
    has_old_confirmations = if was.is_canceled and not is_canceled {
      any id: Text { db.invitations.row((id, date))?.reply == :confirmed }
    } else {
      was.has_old_confirmations
    }

    db.days.row(date) == Day { ..was, is_canceled, has_old_confirmations }
  }

  claim db.days.differs_only_at(old db.days, date)

  // Nobody's rest or turn changes, and nor does who asked them or whether they came.
  claim identical(db, State { ..old db, days: db.days, invitations: db.invitations })
  claim every booking: Booking {
    (was, saved) = ((old db.invitations).row(booking), db.invitations.row(booking))
    saved?.asked_at == was?.asked_at
      and saved?.asked_by == was?.asked_by
      and saved?.turnout == was?.turnout
  }

  // The only replies that change are the confirmations for a day that this opens again.
  spec reopens = not is_canceled
    and (old db.days).row(date)?.is_canceled == true
    and date >= (old db).date_at(now)
  claim every booking: Booking {
    if (old db.invitations).row(booking) is some(was) {
      lapses = reopens and booking.1 == date and was.reply is :confirmed
      db.invitations.row(booking) is some(saved)
        and saved.reply == (if lapses { :unanswered } else { was.reply })
        and saved.was_followed_up == (lapses or was.was_followed_up)
    }
  }

  // Just that day's barbers are marked, if they're now unanswered and have no turnout.
  claim every booking: Booking {
    if db.invitations.row(booking) is some(saved) {
      if reopens and booking.1 == date {
        saved.needs_telling == (saved.reply is :unanswered and saved.turnout is :unknown)
      } else {
        (old db.invitations).row(booking) == saved
      }
    }
  }

  if not is_canceled { return put_back_on(edit db, date, now) }
  if db.count_who_came(date) > 0 {
    fail calls.invalid("Barbers are recorded as having come, so this day can't be canceled.")
  }

  db.days.put(date, Day { ..find(db, date), is_canceled })
}

// Its barbers were told that the day was off, so those who had confirmed may have other plans now.
pub fn put_back_on(edit db: State, date: Date, now: Moment) {
  day = find(db, date)
  if not day.is_canceled { return }
  has_passed = date < db.date_at(now)
  has_old_confirmations = has_passed and db.invitations_to(date).any(it => it.reply is :confirmed)
  db.days.put(date, Day { ..day, is_canceled: false, has_old_confirmations })
  if has_passed { return }
  spec original = db.invitations
  guests = db.invitations.all_with_key(it => it.day, date).to_list()
  for done, (booking, invitation) in guests {
    invariant every key: Booking {
      db.invitations.row(key)
        == if guests[..done].any(it => it.0 == key) {
          original.row(key).map(it => reopened(it))
        } else {
          original.row(key)
        }
    }

    db.invitations.put(booking, reopened(invitation))
  }
}

fn reopened(invitation: Invitation) -> Invitation {
  needs_telling = invitation.reply is not :refused and invitation.turnout is :unknown
  if invitation.reply is not :confirmed { return Invitation { ..invitation, needs_telling } }
  Invitation { ..invitation, reply: :unanswered, was_followed_up: true, needs_telling }
}

export mutation remove(_: Staff, edit db: State, date: Date) {
  if db.has_anyone_on(date) {
    fail calls.invalid("There are barbers on this day, so it can't be removed. Cancel it instead.")
  }

  db.days.remove(date)
}
