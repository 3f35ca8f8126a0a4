// These tests break each rule on purpose. The mutations never do, so nothing else would notice if a
// rule were weakened or removed.

import ./days { march }

// Malik wants a week between requests.
fn sample_state() -> State {
  var sample = State {}
  sample.barbers.insert("malik", Barber { name: "Malik", rest_days: 7 })
  sample
}

// Returns whether the rules let Ann make this edit to the sample, in this role.
fn is_allowed(role: Role, make_edit: fn(edit State)) -> Bool {
  before = sample_state()
  var after = copy before, tx = saved_state.fake_tx("ann", Moment.epoch(), role.rank())
  make_edit(edit after)
  saved_state.run_rules(before, after, edit tx)
  tx.broken_rule is none
}

test "only a coordinator sets someone else's name" {
  expect is_allowed(:helper, db => db.names.put("ann", "Ann"))
  expect not is_allowed(:helper, db => db.names.put("bo", "Bo"))
  expect is_allowed(:coordinator, db => db.names.put("bo", "Bo"))
}

test "only a coordinator changes the barbers" {
  never_rests = Barber { name: "Malik", rest_days: 0 }
  expect is_allowed(:coordinator, db => db.barbers.put("malik", never_rests))
  expect not is_allowed(:helper, db => db.barbers.put("malik", never_rests))
  expect not is_allowed(:helper, db => db.contacts.put("malik", Private("malik", Contact {})))
}

test "only a coordinator sets up the shelter" {
  expect is_allowed(:coordinator, db => db.shelter.time_zone = "Europe/Berlin")
  expect not is_allowed(:helper, db => db.shelter.time_zone = "Europe/Berlin")
}

test "only a coordinator changes the days" {
  expect is_allowed(:coordinator, db => db.days.put(march(6), Day { chairs: 9 }))
  expect not is_allowed(:helper, db => db.days.put(march(6), Day { chairs: 9 }))
}
