import ./records { Record }
import ./rest { Availability }

fn barber(
  name: Str = "someone",
  came: Size = 0,
  asked: Size = 0,
  asked_at: Int? = none,
  availability: Availability = :free,
) -> Volunteer {
  record = Record { came, asked }
  last_asked = asked_at.map(seconds => Moment.from_seconds(seconds))
  Volunteer {
    id: name,
    name,
    note: "",
    rest_days: 0,
    last_asked,
    availability,
    record,
    rate: record.rate(),
  }
}

test "those never asked come first, then those who have waited longest, and nobody who can't be asked" {
  barbers = [
    barber("recent", asked_at: 90),
    barber("resting", asked_at: 1, availability: :resting(Moment.from_seconds(500))),
    barber("first added"),
    barber("long ago", asked_at: -10),
    barber("left", availability: :off_list),
    barber("added later"),
  ]

  expect in_turn(barbers).map(it => copy it.name)
    == ["first added", "added later", "long ago", "recent"]
}

test "it takes two new barbers to fill each chair" {
  newcomers = List.filled(7, barber())
  expect how_many(2, 0, newcomers) == 4
  expect how_many(2, one + one / 2, newcomers) == 1
  expect how_many(2, each(2, 3) * one, newcomers) == 0
  expect how_many(4, 0, newcomers) == 7
  expect how_many(4, 0, []) == 0
}

test "fractions that add up to a whole chair fill it" {
  parts = each(1..=40)
  expect how_many(1, 0, List.filled(50, barber(came: 1, asked: parts))) == parts
}

test "a barber who has never turned up keeps their turn, and counts as none" {
  expect how_many(1, 0, [barber(asked: 2), barber(came: 1, asked: 1), barber()]) == 2
}

type Few = Int where 0 <= it <= 6

// Every rate here is a whole number of 27,720ths, so the model needs no rounding.
test "it agrees with exact fractions" (spare_chairs: Few, records: List<(Few, Few)>) {
  (chairs, whole) = (spare_chairs + 1, 27_720)
  var total = 0, needed = 0
  for (came, missed) in records {
    if total >= chairs * whole { break }
    total += if came + missed == 0 { whole / 2 } else { whole * came / (came + missed) }
    needed += 1
  }

  queue = records.map(((came, missed)) => barber(came: came, asked: came + missed))
  expect how_many(chairs, 0, queue) == needed
}
