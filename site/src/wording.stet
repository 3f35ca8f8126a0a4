// How the screens put things into words.
import locale
import time { Date }
import zone { LocalTime }
import ../../share/news { Reply, Turnout }
import ../../share/shares { Share, one }
import ../../src/plans { Summary }
import ../../src/records { Record }
import ../../src/volunteers { Volunteer }

pub fn rest_period(days: Int) -> Text {
  if days == 0 { return "None" }
  if days % 7 == 0 { (days / 7).with_noun("week", "weeks") } else { days.with_noun("day", "days") }
}

expect [0, 1, 7, 10, 28].map(rest_period) == ["None", "1 day", "1 week", "10 days", "4 weeks"]

// Gives "Saturday, March 6", with the year if it isn't this one.
pub fn day_title(date: Date, today: Date) -> Text {
  if date.year != today.year { return locale.date(date, :full) }
  "{locale.date(date, :weekday)}, {locale.date(date, :month)} {date.day}"
}

// Gives "In 5 days · 4 chairs · 10 AM to 2 PM".
pub fn day_facts(day: Summary, today: Date) -> Text {
  when = if day.stage is :canceled {
    "Canceled"
  } else {
    days_away(day.date.day_number() - today.day_number())
  }

  facts: List<Text> = [when, day.setup.chairs.with_noun("chair", "chairs"), day.setup.hours]
  facts.filter(fact => not fact.is_blank()).join(" · ")
}

fn days_away(days: Int) -> Text {
  match days {
    0 => "Today"
    1 => "Tomorrow"
    -1 => "Yesterday"
    else => if days > 0 { "In {days} days" } else { "{days.abs()} days ago" }
  }
}

// `clock` is what the shelter's clocks show at `moment`.
pub fn shelter_time(moment: Moment, clock: LocalTime) -> Text {
  shown = locale.date_time(clock.date.at(clock.time), zone: "UTC")
  if shown == locale.date_time(moment) { shown } else { "{shown} shelter time" }
}

pub fn rest_end_time(barber: Volunteer, until: Moment) -> Text {
  shelter_time(until, barber.at_shelter?.rest_end else return locale.date_time(until))
}

pub fn rest_end_date(barber: Volunteer, until: Moment) -> Text {
  locale.date(barber.at_shelter?.rest_end.date else return locale.moment_date(until))
}

pub fn last_asked_on(barber: Volunteer) -> Text {
  moment = barber.last_asked else return "Never"
  locale.date(barber.at_shelter?.last_asked else return locale.moment_date(moment))
}

pub fn last_asked(barber: Volunteer) -> Text {
  if barber.last_asked is none { "Never asked" } else { "Last asked {last_asked_on(barber)}" }
}

pub fn record(record: Record) -> Text {
  if record.asked == 0 { "New" } else { "Came to {record.came} of {record.asked}" }
}

pub fn percent(share: Int) -> Text { "{hundredths(share)}%" }

fn hundredths(shares: Int) -> Int { (shares + one / 200) / (one / 100) }

// Gives a number of shares as barbers, such as "2.75". It's never rounded up to a whole number, or
// a day that's a little short would look full.
pub fn barbers(shares: Int) -> Text {
  (whole, cents) = (shares / one, min(99, hundredths(shares % one)))
  if cents == 0 { return "{whole}" }
  if cents % 10 == 0 { "{whole}.{cents / 10}" } else { "{whole}.{cents.zero_pad(2)}" }
}

expect [0, one / 2, one / 20, 666_666_667, 3 * one + 2, 4 * one - 1].map(barbers)
  == ["0", "0.5", "0.05", "0.67", "3", "3.99"]

test "an estimate is shown to within a hundredth, and never as a whole number that it hasn't reached" (
  whole: u8,
  part: Share,
) {
  shares = Int(whole) * one + part
  shown = barbers(shares).to_float() else panic("it isn't a number")
  expect shown.floor() == F64(shares / one)
  expect (shown - F64(shares) / F64(one)).abs() < 0.01
}

pub table turnout(what: Turnout) -> Str {
  :came    => "Came"
  :absent  => "Didn't come"
  :unknown => "Not recorded"
}

pub table reply(what: Reply) -> Str {
  :confirmed  => "Confirmed"
  :unanswered => "No answer"
  :refused    => "Said no"
}
