import test_tabs { css }
import server/scenarios { TestClient, wait }
import ./helpers { add_barber, add_day, ask, joined, march, set_up_shelter, signed_in }
import ./main { play }

with scenarios

test "today is the date at the shelter" with test_tabs {
  play(() => {
    coordinator = signed_in("admin")
    expect "{coordinator.send(Server.shelter.about()).today}" == "2027-03-01"

    // The scene starts at 09:00 UTC, which is still the evening before in Hawaii.
    tab = coordinator.open_tab("/shelter")
    tab.type("Name", "Harbor House")
    tab.type("Time zone", "honol")
    tab.click("Pacific/Honolulu")
    tab.click("Save")
    expect tab.is_visible("It's Sunday, February 28, 2027 at the shelter.")
  })
}

test "a time zone has to be a real one, and only a coordinator sets it" {
  play(() => {
    expect set_up_shelter(signed_in("admin"), each("Mars/Olympus", "")) fails e
      and e.message == "Choose a time zone from the list."
    expect set_up_shelter(joined("ann"), "Europe/Berlin") fails e and e.kind is :forbidden
  })
}

test "a new coordinator is shown what's left to set up" with test_tabs {
  play(() => {
    coordinator = signed_in("admin")
    _ = add_barber(coordinator, "Malik")
    tab = coordinator.open_tab("/")
    expect tab.count(css(".steps .done")) == 1
      and tab.has_text(css(".steps .done"), "Add the barbers")
    expect not joined("ann").open_tab("/").is_visible("Getting started")
    add_day(coordinator, march(6))
    set_up_shelter(coordinator, "UTC")
    tab.reload()
    expect not tab.is_visible("Getting started")
  })
}

test "a day stays open until midnight at the shelter" {
  play(() => {
    coordinator = signed_in("admin")
    set_up_shelter(coordinator, "America/Los_Angeles")
    add_day(coordinator, march(1))
    (malik, rosa) = (add_barber(coordinator, "Malik"), add_barber(coordinator, "Rosa"))

    // It's 1 AM there when the scene starts.
    wait(22h + 58m)
    ask(coordinator, march(1), malik)
    wait(2m)
    expect ask(coordinator, march(1), rosa) fails e and e.message == "That day has passed."
  })
}

// The claims get today's date from the same function as the code, so only a test can check it.
test "a date begins at the shelter's midnight, whatever its clocks are doing" {
  (time_zone, date, midnight): (Str, Str, Str) = each(
    ("America/New_York", "2027-03-14", "2027-03-14T05:00:00Z"),
    ("America/New_York", "2027-03-15", "2027-03-15T04:00:00Z"),
    ("America/New_York", "2027-11-08", "2027-11-08T05:00:00Z"),
    ("America/New_York", "2099-07-01", "2099-07-01T04:00:00Z"),
    ("Australia/Sydney", "2027-01-10", "2027-01-09T13:00:00Z"),
    ("Asia/Kolkata", "2028-02-29", "2028-02-28T18:30:00Z"),
    ("America/Havana", "2026-03-08", "2026-03-08T05:00:00Z"),  // Its clocks skip midnight.
  )

  (db, moment) = (State { shelter: Shelter { time_zone } }, time.parse(midnight) else never)
  expect "{db.date_at(moment)}" == date
  expect db.date_at(moment - 1s).plus_days(1) == db.date_at(moment)
}

// The claims share this function with the code too.
test "an earlier record's request is in its date's last minute, whatever the clocks are doing" {
  (time_zone, date, expected): (Str, Str, Str) = each(
    ("UTC", "2027-02-20", "2027-02-20T23:59:00Z"),
    ("America/New_York", "2027-02-15", "2027-02-16T04:59:00Z"),
    ("America/New_York", "2027-03-14", "2027-03-15T03:59:00Z"),
    ("Asia/Kolkata", "2028-02-29", "2028-02-29T18:29:00Z"),
    ("America/Santiago", "2024-04-06", "2024-04-07T03:59:00Z"),  // Its clocks show 11:59 PM twice.
    ("America/Nuuk", "2025-03-29", "2025-03-30T00:59:00Z"),      // Its clocks skip it.
    ("UTC", "0000-01-01", "0000-01-01T23:59:00Z"),
  )

  db = State { shelter: Shelter { time_zone } }
  expect db.last_minute_of(time.Date.parse(date) else never) == time.parse(expected)
}

// That an import ends no rest sooner is proved of dates, and rests on this.
test "a later date's last minute is never sooner, at any change of any zone's clocks" {
  set_time_limit(2m)
  for time_zone in tzdata.names() {
    db = State { shelter: Shelter { time_zone } }
    var moment = time.parse("2010-01-01T00:00:00Z") else never
    while db.zone().next_change(moment) is some(change) and time.date(change).year < 2030 {
      minutes =
        [-2, -1, 0, 1].map(days => db.last_minute_of(db.date_at(change).plus_days(days) else never))
      expect (time_zone, minutes) == (time_zone, minutes.sorted())
      moment = change
    }
  }
}
