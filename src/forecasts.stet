// How many barbers to expect on a day, and whom to ask to fill its chairs.
import time { Date }
import ../share/shares { Share, one }
import ./brief
import ./days
import ./records
import ./state { State }
import ./suggestions
import ./volunteers { Volunteer }

pub data Forecast {
  certain: Int,   // in shares, from those who have confirmed or arrived
  expected: Int,  // with the unanswered invitations too
  if_asked: Int,  // with the suggested barbers too
  to_ask: Size,   // how many are suggested, from the front of the day's queue
}

// Everyone who can be asked to this day, in turn.
pub fn queue_for(db: State, date: Date, today: Date, everyone: [Volunteer]) -> List<Volunteer> {
  spec is_open = brief.is_open(db, date, today)
  claim every barber in result {
    is_open and everyone.has(barber) and is_in_line(db, date, barber)
  }

  claim every barber in everyone {
    if is_open and is_in_line(db, date, barber) { result.has(barber) }
  }

  claim if everyone.all_distinct(it => it.id) { result.all_distinct(it => it.id) }
  claim suggestions.is_in_turn(result)

  if days.find_open(db, date, today) is none { return [] }
  suggestions.in_turn(everyone.filter(barber => not db.is_on(barber.id, date)))
}

spec fn is_in_line(db: State, date: Date, barber: Volunteer) -> Bool {
  barber.availability is :free and not brief.is_on(db, barber.id, date)
}

// Returns none unless the day is still open to invitations.
pub fn for_day(db: State, date: Date, today: Date, everyone: [Volunteer]) -> Forecast? {
  day = try days.find_open(db, date, today)
  expected = everyone.sum(barber => share_of(db, date, barber))
  queue = queue_for(db, date, today, everyone)
  to_ask = suggestions.how_many(day.chairs, expected, queue)
  Forecast {
    certain: count_certain(db, date) * one,
    expected,
    if_asked: expected + queue[..to_ask].sum(barber => barber.rate),
    to_ask,
  }
}

fn share_of(db: State, date: Date, barber: Volunteer) -> Share {
  if db.walk_ins.has((barber.id, date)) { return one }
  invitation = db.invitations.get((barber.id, date)) else return 0
  records.counts_as(invitation.reply, invitation.turnout, barber.record)
}

fn count_certain(db: State, date: Date) -> Int {
  awaited = db.invitations_to(date).count(it => it.turnout is :unknown and it.reply is :confirmed)
  awaited + db.count_who_came(date)
}
