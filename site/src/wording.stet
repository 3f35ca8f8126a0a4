// How the screens put things into words.

pub fn rest_period(days: Int) -> Text {
  if days == 0 { return "None" }
  if days % 7 == 0 { (days / 7).with_noun("week", "weeks") } else { days.with_noun("day", "days") }
}

expect [0, 1, 7, 10, 28].map(rest_period) == ["None", "1 day", "1 week", "10 days", "4 weeks"]
