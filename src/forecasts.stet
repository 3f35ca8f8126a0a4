// How many barbers to expect on a day, and whom to ask to fill its chairs.
import time { Date }
import zone { LocalTime }
import ../share/shares { Share, one }
import ./brief
import ./days
import ./records
import ./state { Invitation, State }
import ./suggestions
import ./volunteers { Volunteer }

pub data Forecast {
  certain: Int,   // in shares, from those who have confirmed or arrived
  expected: Int,  // with the unanswered invitations too
  if_asked: Int,  // with the suggested barbers too
  to_ask: Size,   // how many are suggested, from the front of the day's queue
}

pub spec fn Forecast.is_true(self, db: State, date: Date, today: Date) -> Bool {
  @expected == brief.estimate(db, date, today) and @certain == brief.count_certain(db, date) * one
}

// The suggested barbers are the fewest from the front of `queue` that would fill the chairs, or all
// of them if that's still too few.
pub spec fn Forecast.is_just_enough(self, chairs: Int, queue: [Volunteer]) -> Bool {
  @to_ask <= queue.size
    and @if_asked == @expected + queue[..@to_ask].sum(it => it.rate)
    and (@to_ask == queue.size or @if_asked >= chairs * one)
    and every fewer in 0..@to_ask { @expected + queue[..fewer].sum(it => it.rate) < chairs * one }
}

// Everyone who can be asked to this day, in turn.
pub fn queue_for(db: State, date: Date, today: Date, everyone: [Volunteer]) -> List<Volunteer> {
  spec is_open = brief.is_open(db, date, today)
  claim every barber in result {
    is_open and everyone.has(barber) and is_in_line(db, date, barber)
  }

  claim every barber in everyone {
    if is_open and is_in_line(db, date, barber) { result.has(barber) }
  }

  claim if everyone.all_distinct(it => it.id) { result.all_distinct(it => it.id) }
  claim suggestions.is_in_turn(result)

  if days.find_open(db, date, today) is none { return [] }
  suggestions.in_turn(everyone.filter(barber => not db.is_on(barber.id, date)))
}

spec fn is_in_line(db: State, date: Date, barber: Volunteer) -> Bool {
  barber.availability is :free and not brief.is_on(db, barber.id, date)
}

// Returns none unless the day is still open to invitations.
pub fn for_day(db: State, date: Date, today: Date, everyone: [Volunteer]) -> Forecast? {
  proved require volunteers.is_everyone(db, everyone)
  proved require every barber in everyone { barber.has_true_record(db, today) }

  claim (result is not none) == brief.is_open(db, date, today)
  claim if result is some(forecast) { forecast.is_true(db, date, today) }
  claim if result is some(forecast) and db.days.row(date) is some(day) {
    forecast.is_just_enough(day.chairs, queue_for(db, date, today, everyone))
  }

  // No more are ever called certain than are expected, and nobody is bothered for a full day.
  claim if result is some(forecast) { forecast.certain <= forecast.expected }
  claim if result is some(forecast) and db.days.row(date) is some(day) {
    forecast.certain < day.chairs * one or forecast.to_ask == 0
  }

  day = try days.find_open(db, date, today)
  parts = everyone.map(barber => part_of(db, date, barber))
  prove every at, (id, _) in db.barbers.entries() {
    parts[at].share == brief.counts_as(db, id, date, today)
  }

  expected = parts.sum(part => part.share)
  queue = queue_for(db, date, today, everyone)
  to_ask = suggestions.how_many(day.chairs, expected, queue)
  Forecast {
    certain: parts.count(part => part.is_certain) * one,
    expected,
    if_asked: expected + queue[..to_ask].sum(barber => barber.rate),
    to_ask,
  }
}

// The resting barbers who could still be asked to a day that's short.
pub data ComingFree { count: Size, first: Moment, first_at_shelter: LocalTime }

// `others` are those who aren't on the day. Returns none unless asking everyone who can be asked
// would leave it short, and one of them comes free before its date begins.
pub fn coming_free(db: State, date: Date, forecast: Forecast?, others: [Volunteer]) -> ComingFree? {
  if (try forecast).if_asked >= (try db.days.get(date)).chairs * one { return none }
  time_zone = db.zone()
  in_time = others
    .filter_map(it => if it.availability is :resting(until) { some(until) } else { none })
    .filter(until => time_zone.to_local(until).date < date)
  first = try in_time.min()
  ComingFree { count: in_time.size, first, first_at_shelter: time_zone.to_local(first) }
}

// What one barber adds to a day's estimate.
data Part { share: Share, is_certain: Bool }

fn part_of(db: State, date: Date, barber: Volunteer) -> Part {
  claim every today: Date {
    if barber.has_true_record(db, today) {
      result.share == brief.counts_as(db, barber.id, date, today)
    }
  }

  claim result.is_certain == brief.is_certain(db, barber.id, date)

  if db.walk_ins.has((barber.id, date)) { return Part { share: one, is_certain: true } }
  Invitation { reply, turnout, .. } = db.invitations.get((barber.id, date))
    else return Part { share: 0, is_certain: false }
  Part {
    share: records.counts_as(reply, turnout, barber.record),
    is_certain: turnout is :came or (turnout is :unknown and reply is :confirmed),
  }
}
