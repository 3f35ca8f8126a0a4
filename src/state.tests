// These tests break each rule on purpose. The mutations never do, so nothing else would notice if a
// rule were weakened or removed.

import ../share/news { Reply }
import ./helpers { march }

// The rules are tried at 9:00 on March 10.
fn hours_ago(hours: Int) -> Moment { march(10).start_of_day() + 9h - 1h * hours }

fn asked(hours: Int = 0, by_user: Str = "ann") -> Invitation {
  Invitation { asked_at: hours_ago(hours), asked_by: by_user }
}

// Each barber wants a week between requests. Malik was asked an hour less than that ago, and Rosa
// exactly a week ago. Theo is off the list, and March 27 is canceled.
fn sample_state() -> State {
  var sample = State {}
  for name in ["malik", "rosa", "theo"] {
    sample.barbers.insert(name, Barber { name, rest_days: 7, is_on_list: name != "theo" })
  }

  for day in [6, 9, 13, 20, 27] {
    sample.days.insert(march(day), Day { chairs: 2, is_canceled: day == 27 })
  }

  sample.invitations.insert(("malik", march(6)), asked(hours: 167))
  sample.invitations.insert(("rosa", march(6)), asked(hours: 168))
  sample
}

// Returns whether the rules let Ann make this edit to the sample, in this role.
fn is_allowed(role: Role, make_edit: fn(edit State)) -> Bool {
  is_allowed_from(sample_state(), role, make_edit)
}

fn is_allowed_from(before: State, role: Role, make_edit: fn(edit State)) -> Bool {
  var after = copy before, tx = saved_state.fake_tx("ann", hours_ago(0), role.rank())
  make_edit(edit after)
  saved_state.run_rules(before, after, edit tx)
  tx.broken_rule is none
}

test "only a coordinator sets someone else's name" {
  expect is_allowed(:helper, db => db.names.put("ann", "Ann"))
  expect not is_allowed(:helper, db => db.names.put("bo", "Bo"))
  expect is_allowed(:coordinator, db => db.names.put("bo", "Bo"))
}

test "an invitation to the team names the coordinator who sent it" {
  expect is_allowed(:coordinator, db => db.inviters.put("cy", "ann"))
  expect not is_allowed(:coordinator, db => db.inviters.put("cy", "bo"))
  expect not is_allowed(:helper, db => db.inviters.put("cy", "ann"))
}

test "an invitation to the team doesn't outlast its sender's role" {
  (role, is_disabled) = (each(Role.helper, Role.coordinator), each(true, false))
  var db = State {}, tx = saved_state.fake_tx("ann", hours_ago(0), Role.coordinator.rank())
  dee = members.add_account(edit tx, "dee@example.com", members.no_password(), database)
  cy = members.add_account(edit tx, "cy@example.com", members.no_password(), database)
  members.set_role(edit tx, dee.id, role.rank(), members.allowed_by_app(), database)
  if is_disabled {
    members.disable(edit tx, dee.id, members.allowed_by_app(), database)
  }

  db.inviters.put(cy.id, dee.id)
  saved_state.run_rules(db, db, edit tx)
  expect (tx.broken_rule is none) == (role is :coordinator and not is_disabled)
}

test "only a coordinator changes the barbers" {
  never_rests = Barber { name: "Malik", rest_days: 0 }
  expect is_allowed(:coordinator, db => db.barbers.put("malik", never_rests))
  expect not is_allowed(:helper, db => db.barbers.put("malik", never_rests))
  expect not is_allowed(:helper, db => db.contacts.put("malik", Private("malik", Contact {})))
}

test "a barber isn't given a name that another has" {
  id = each("rosa", "new")
  expect is_allowed(:coordinator, db => db.barbers.put(id, Barber { name: "Nina", rest_days: 7 }))
  expect not is_allowed(:coordinator, db => db.barbers.put(id, Barber {
    name: "MALIK",
    rest_days: 7,
  }))
}

test "a barber who was already listed twice can still be taken off the list" {
  twin = Barber { name: "ma\u{200b}lik", rest_days: 7 }
  var before = sample_state()
  before.barbers.insert("twin", twin)
  expect is_allowed_from(before, :coordinator, db => db.barbers.put("twin", Barber {
    ..twin,
    is_on_list: false,
  }))
}

fn last_asked_on(day: Int) -> Barber {
  Barber { name: "nina", rest_days: 7, earlier: EarlierRecord { last_asked: march(day) } }
}

test "an earlier record isn't given a date after today, but may keep one" {
  expect is_allowed(:coordinator, db => db.barbers.put("nina", last_asked_on(10)))
  expect not is_allowed(:coordinator, db => db.barbers.put("nina", last_asked_on(11)))

  var before = sample_state()
  before.barbers.insert("nina", last_asked_on(11))
  expect is_allowed_from(before, :coordinator, db => db.barbers.put("nina", Barber {
    ..last_asked_on(11),
    note: "Mornings",
  }))
}

test "only a coordinator sets up the shelter" {
  expect is_allowed(:coordinator, db => db.shelter.time_zone = "Europe/Berlin")
  expect not is_allowed(:helper, db => db.shelter.time_zone = "Europe/Berlin")
}

test "only a coordinator changes the days" {
  expect is_allowed(:coordinator, db => db.days.put(march(6), Day { chairs: 9 }))
  expect not is_allowed(:helper, db => db.days.put(march(6), Day { chairs: 9 }))
}

test "the shelter's time zone is a real one" {
  expect not is_allowed(:coordinator, db => db.shelter.time_zone = each("Mars/Olympus", ""))
}

test "a day isn't added in the past, by the shelter's calendar" {
  expect is_allowed(:coordinator, db => db.days.put(march(10), Day { chairs: 2 }))
  expect not is_allowed(:coordinator, db => db.days.put(march(8), Day { chairs: 2 }))

  // It's still March 9 in Hawaii.
  in_hawaii = State { shelter: Shelter { time_zone: "Pacific/Honolulu" } }
  expect is_allowed_from(in_hawaii, :coordinator, db => db.days.put(march(9), Day { chairs: 2 }))
  expect not is_allowed_from(State {}, :coordinator, db => db.days.put(march(9), Day { chairs: 2 }))
}

fn may_cancel_march_6(prepare: fn(edit State)) -> Bool {
  var before = sample_state()
  prepare(edit before)
  is_allowed_from(before, :coordinator, db => db.days.put(march(6), Day {
    chairs: 2,
    is_canceled: true,
  }))
}

test "a day isn't canceled while someone is recorded as having come" {
  (came, walk_in) = (Invitation { ..asked(), turnout: :came }, WalkIn { logged_by: "ann" })
  expect not may_cancel_march_6(db => db.invitations.put(("rosa", march(6)), came))
  expect not may_cancel_march_6(db => db.walk_ins.put(("theo", march(6)), walk_in))
  expect may_cancel_march_6(db => {
    db.invitations.put(("rosa", march(6)), Invitation { ..came, turnout: :absent })
    db.invitations.put(("rosa", march(9)), came)
    db.walk_ins.put(("theo", march(9)), walk_in)
  })
}

test "no confirmation outlives a cancellation on an open day" {
  (day, reply) = (each(9, 10, 13), each(Reply.confirmed, Reply.unanswered, Reply.refused))
  var before = sample_state()
  before.days.put(march(day), Day { chairs: 2, is_canceled: true })
  before.invitations.insert(("rosa", march(day)), Invitation { ..asked(), reply })
  before.invitations.insert(("rosa", march(20)), Invitation { ..asked(), reply: :confirmed })
  back_on = Day { chairs: 2, has_old_confirmations: each(true, false) }
  expect is_allowed_from(before, :coordinator, db => db.days.put(march(day), back_on))
    == (reply is not :confirmed or (day == 9 and back_on.has_old_confirmations))
}

test "a day that has kept old confirmations goes on saying so, and no time zone opens it" {
  var before = sample_state()
  before.days.put(march(9), Day { chairs: 2, has_old_confirmations: true })
  before.invitations.insert(("rosa", march(9)), Invitation { ..asked(), reply: :confirmed })
  expect not is_allowed_from(before, :coordinator, db => db.days.put(march(9), Day { chairs: 2 }))

  // It's still March 9 in Hawaii.
  expect not is_allowed_from(before, :coordinator, db => db.shelter.time_zone = "Pacific/Honolulu")
  expect is_allowed_from(before, :coordinator, db => db.shelter.time_zone = "America/New_York")
}

test "nobody is invited during their rest period, whoever asks" {
  role = each(Role.helper, Role.coordinator)
  expect is_allowed(role, db => db.invitations.put(("rosa", march(13)), asked()))
  expect not is_allowed(role, db => db.invitations.put(("malik", march(13)), asked()))
  expect not is_allowed(role, db => {
    db.invitations.put(("rosa", march(13)), asked())
    db.invitations.put(("rosa", march(20)), asked())
  })
}

test "nobody is invited during a rest that runs from their earlier record" {
  // A week from 11:59 PM on March 2 is over in UTC, but has 59 minutes to go in Hawaii.
  (day, time_zone) = (each(2, 3), each("UTC", "Pacific/Honolulu"))
  var before = sample_state()
  before.shelter.time_zone = time_zone
  before.barbers.insert("nina", last_asked_on(day))
  expect is_allowed_from(
    before,
    :coordinator,
    db => db.invitations.put(("nina", march(13)), asked()),
  ) == (day == 2 and time_zone == "UTC")
}

test "only barbers on the list are invited, and to an open day" {
  expect not is_allowed(
    :helper,
    db => db.invitations.put((each("theo", "nobody"), march(13)), asked()),
  )
  expect not is_allowed(
    :helper,
    db => db.invitations.put(("rosa", march(each(9, 14, 27))), asked()),
  )
}

test "an invitation says who logged it and when" {
  untrue = each(asked(hours: 500), asked(by_user: "bo"))
  expect not is_allowed(
    :coordinator,
    db => db.invitations.put(("rosa", march(each(6, 13))), untrue),
  )
}

fn may_remove(invitation: Invitation, day: Int = 13, role: Role = :coordinator) -> Bool {
  var before = sample_state()
  before.days.insert(march(10), Day { chairs: 2 })
  before.invitations.insert(("rosa", march(day)), invitation)
  is_allowed_from(before, role, db => {
    db.invitations.remove(("rosa", march(day)))
    db.take_backs.insert(("rosa", "1"), record_of(invitation, day))
  })
}

fn record_of(invitation: Invitation, day: Int = 13) -> TakeBack {
  Invitation { asked_at, asked_by, .. } = invitation
  TakeBack { date: march(day), asked_at, asked_by, taken_at: hours_ago(0), taken_by: "ann" }
}

test "a helper can't remove an invitation, even one that they've just logged" {
  expect may_remove(asked()) and not may_remove(asked(), role: :helper)
}

test "an invitation is only removed while its day is open, and before any reply or turnout" {
  slip = asked(hours: 100, by_user: "bo")
  expect may_remove(slip, day: 10) and may_remove(slip, day: 13)
  expect not may_remove(slip, day: each(9, 27))
  expect not may_remove(Invitation { ..slip, reply: each(:refused, :confirmed) })
  expect not may_remove(Invitation { ..slip, turnout: :came })
  expect not may_remove(Invitation { ..slip, was_followed_up: true })
}

test "an invitation is only removed with a true record, and an earlier one won't do" {
  slip = asked(hours: 1, by_user: "bo")
  record = record_of(slip)
  var before = sample_state()
  before.invitations.insert(("rosa", march(13)), slip)
  before.take_backs.insert(("rosa", "1"), record_of(asked(hours: 2)))
  key: (Text, Text) = each(("rosa", "2"), ("rosa", "1"), ("malik", "2"))
  saved: TakeBack? = each(
    some(record),
    none,
    some(TakeBack { ..record, date: march(6) }),
    some(TakeBack { ..record, asked_at: hours_ago(0) }),
    some(TakeBack { ..record, asked_by: "ann" }),
    some(TakeBack { ..record, taken_at: hours_ago(1) }),
    some(TakeBack { ..record, taken_by: "bo" }),
  )

  was_allowed = is_allowed_from(before, :coordinator, db => {
    db.invitations.remove(("rosa", march(13)))
    if saved is some(take_back) { db.take_backs.put(key, take_back) }
  })

  expect was_allowed == (key == ("rosa", "2") and saved == record)
  expect not is_allowed_from(before, :coordinator, db => db.take_backs.put(("rosa", "2"), record))
}

test "a take-back's record goes just when its barber is deleted" {
  var before = sample_state()
  before.take_backs.insert(("theo", "1"), record_of(asked()))
  (removes_barber, removes_record) = (each(true, false), each(true, false))
  was_allowed = is_allowed_from(before, :coordinator, db => {
    if removes_barber { db.barbers.remove("theo") }
    if removes_record { db.take_backs.remove(("theo", "1")) }
  })

  expect was_allowed == (removes_barber == removes_record)
}

// Returns whether Rosa's invitation to that day of March may go from `was` to `saved`.
fn may_change(was: Invitation, saved: Invitation, day: Int = 10) -> Bool {
  var before = sample_state()
  before.days.insert(march(10), Day { chairs: 2 })
  before.invitations.insert(("rosa", march(day)), was)
  is_allowed_from(before, :coordinator, db => db.invitations.put(("rosa", march(day)), saved))
}

test "a reply doesn't change once its day has passed, or while it's canceled" {
  was = Invitation { ..asked(), reply: each(Reply.unanswered, Reply.confirmed, Reply.refused) }

  saved = Invitation {
    ..was,
    reply: each(Reply.unanswered, Reply.confirmed, Reply.refused),
    was_followed_up: true,
  }

  expect may_change(was, saved, day: 10) and may_change(was, saved, day: 13)
  expect may_change(was, saved, day: each(9, 27)) == (saved.reply == was.reply)
}

test "an invitation that has had a reply or a turnout never looks like a slip again" {
  was = each(
    Invitation { ..asked(), reply: :refused },
    Invitation { ..asked(), turnout: :absent },
    Invitation { ..asked(), was_followed_up: true },
  )

  expect may_change(was, Invitation { ..asked(), was_followed_up: true })
  expect not may_change(was, asked())
}

test "a barber with a reply or a turnout isn't marked" {
  marked = Invitation { ..asked(), needs_telling: true }
  answered = each(Invitation { ..marked, reply: :refused }, Invitation { ..marked, turnout: :came })
  expect may_change(asked(), marked) and may_change(marked, answered.followed_up())
  expect not may_change(marked, answered)
}

test "an old invitation isn't removed, and nor is its barber or its day" {
  expect not is_allowed(:coordinator, db => db.invitations.remove(("malik", march(6))))
  expect not is_allowed(:coordinator, db => db.barbers.remove("malik"))
  expect not is_allowed(:coordinator, db => db.days.remove(march(6)))
  expect is_allowed(:coordinator, db => db.barbers.remove("theo"))
  expect is_allowed(:coordinator, db => db.days.remove(march(9)))
}

test "turnout is only recorded for a day that has begun" {
  came = Invitation { ..asked(hours: 168), turnout: :came }
  expect is_allowed(:helper, db => db.invitations.put(("rosa", march(6)), came))
  expect not is_allowed(:coordinator, db => {
    db.days.put(march(6), Day { chairs: 2, is_canceled: true })
    db.invitations.put(("rosa", march(6)), came)
  })

  will_come = Invitation { ..asked(), turnout: :came }
  expect not is_allowed(:helper, db => db.invitations.put(("rosa", march(13)), will_come))
}

test "a walk-in is a known barber who wasn't invited, on a day that has begun" {
  walk_in = WalkIn { logged_by: "ann" }
  expect is_allowed(:helper, db => db.walk_ins.put(("malik", march(9)), walk_in))
  expect not is_allowed(:helper, db => db.walk_ins.put(("malik", march(each(6, 7, 13))), walk_in))
  expect not is_allowed(:helper, db => db.walk_ins.put(("nobody", march(9)), walk_in))
}
