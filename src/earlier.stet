// A barber's record from before the app, as a coordinator enters it.
import calls
import time { Date }
import ./state { DayCount, EarlierRecord }

// A saved EarlierRecord has the same fields, but can only be made if they agree with each other.
// This can hold whatever was typed, so that a form or a sheet can be told of each flaw.
pub data Earlier { last_asked: Date? = none, asked: DayCount? = none, came: DayCount? = none }

pub fn as_entered(record: EarlierRecord) -> Earlier {
  Earlier { last_asked: record.last_asked, asked: record.asked, came: record.came }
}

// `field` is the one to correct.
pub table Flaw  | field: Str   | message: Str {
  future_date   | "last_asked" | "The date they were last asked can't be after today."
  missing_date  | "last_asked" | "They've been asked, so enter the date they were last asked."
  missing_asked | "asked"      | "Enter both counts, asked and came, or neither."
  missing_came  | "came"       | "Enter both counts, asked and came, or neither."
  came_too_much | "came"       | "They can't have come to more days than they were asked to."
}

pub fn Earlier.flaws(self, today: Date) -> List<Flaw> {
  var flaws = List<Flaw>()
  if @last_asked is some(date) and date > today { flaws.push(:future_date) }
  if @last_asked is none and (@asked else 0) > 0 { flaws.push(:missing_date) }
  match (@asked, @came) {
    (none, some(_)) => flaws.push(:missing_asked)
    (some(_), none) => flaws.push(:missing_came)
    (some(asked), some(came)) if came > asked => flaws.push(:came_too_much)
    else => {}
  }

  flaws
}

// Returns the record to save in place of `saved`, or refuses each field that has a flaw.
pub fn Earlier.checked(self, saved: EarlierRecord?, today: Date) -> EarlierRecord {
  // A change of time zone can leave a saved date after today, which mustn't stop other edits.
  is_same_date = @last_asked == saved?.last_asked
  flaws = @flaws(today).filter(it => it is not :future_date or not is_same_date)
  if not flaws.is_empty() {
    fail calls.invalid_fields(
      flaws.map(it => calls.invalid(it.message, field: "earlier.{it.field}"))
    )
  }

  EarlierRecord { last_asked: @last_asked, asked: @asked, came: @came }
}
