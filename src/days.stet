// The haircut days, which a coordinator sets.
import calls { Edit }
import time { Date }
import server/backend { Staff, Tx }
import ./state { Chairs, Day, Hours, State }

// What a coordinator types about a day.
pub data Setup { chairs: Chairs, hours: Hours = "" }

pub type Stage = upcoming | today | past | canceled

pub fn stage_of(date: Date, day: Day, today: Date) -> Stage {
  if day.is_canceled { return :canceled }
  if date < today { :past } else if date == today { :today } else { :upcoming }
}

pub fn setup_of(day: Day) -> Setup { Setup { chairs: day.chairs, hours: day.hours } }

pub fn find(db: State, date: Date) -> Day {
  db.days.get(date) else fail calls.not_found("There's no haircut day on that date.")
}

// Returns none unless barbers can still be asked to this day.
pub fn find_open(db: State, date: Date, today: Date) -> Day? {
  day = try db.days.get(date)
  if stage_of(date, day, today) is :upcoming | :today { day } else { none }
}

// Fails unless barbers can still be asked to this day.
pub fn check_is_open(db: State, date: Date, now: Moment) {
  match stage_of(date, find(db, date), db.date_at(now)) {
    :canceled => fail calls.invalid("That day has been canceled.")
    :past => fail calls.invalid("That day has passed.")
    :upcoming | :today => {}
  }
}

// Fails unless this day's turnout can be recorded.
pub fn check_has_begun(db: State, date: Date, now: Moment) {
  match stage_of(date, find(db, date), db.date_at(now)) {
    :canceled => fail calls.invalid("That day has been canceled.")
    :upcoming => fail calls.invalid("That day hasn't come yet.")
    :today | :past => {}
  }
}

export mutation add(_: Staff, edit db: State, edit tx: Tx, date: Date, setup: Setup) {
  claim if succeeds {
    db.days.row(date) == Day { chairs: setup.chairs, hours: setup.hours }
  }

  claim db.days.differs_only_at(old db.days, date)

  if date < db.date_at(tx.now) { fail calls.invalid("That date has passed.", field: "date") }
  if db.days.get(date) is some(day) {
    advice = if day.is_canceled { " It's canceled, and you can put it back on." } else { "" }
    fail calls.invalid("There's already a haircut day on that date.{advice}", field: "date")
  }

  db.days.insert(date, Day { chairs: setup.chairs, hours: setup.hours })
}

export mutation update(_: Staff, edit db: State, date: Date, change: Edit<Setup>) -> Setup {
  claim if succeeds {
    (old db.days).row(date) is some(was)
      and db.days.row(date) == Day { ..was, chairs: result.chairs, hours: result.hours }
  }

  claim if succeeds and (old db.days).row(date) is some(was) {
    change.over(Setup { chairs: was.chairs, hours: was.hours }) returns typed and typed == result
  }

  claim db.days.differs_only_at(old db.days, date)

  day = find(db, date)
  setup = change.over(setup_of(day))
  db.days.put(date, Day { ..day, chairs: setup.chairs, hours: setup.hours })
  setup
}

export mutation set_canceled(_: Staff, edit db: State, date: Date, is_canceled: Bool) {
  claim if succeeds {
    (old db.days).row(date) is some(was) and db.days.row(date) == Day { ..was, is_canceled }
  }

  claim db.days.differs_only_at(old db.days, date)

  if is_canceled and db.count_who_came(date) > 0 {
    fail calls.invalid("Barbers are recorded as having come, so this day can't be canceled.")
  }

  db.days.put(date, Day { ..find(db, date), is_canceled })
}

export mutation remove(_: Staff, edit db: State, date: Date) {
  if db.has_anyone_on(date) {
    fail calls.invalid("There are barbers on this day, so it can't be removed. Cancel it instead.")
  }

  db.days.remove(date)
}
