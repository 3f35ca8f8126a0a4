test "a record counts refusals and no-shows, and leaves out what isn't settled" {
  counted = [
    Outcome { stage: :past, reply: :confirmed, turnout: :came },
    Outcome { stage: :past, reply: :refused, turnout: :came },
    Outcome { stage: :past, reply: :confirmed, turnout: :absent },
    Outcome { stage: :past, reply: :unanswered, turnout: :absent },
    Outcome { stage: :past, reply: :refused, turnout: :unknown },
  ]

  left_out = [
    Outcome { stage: :past, reply: :confirmed, turnout: :unknown },
    Outcome { stage: :canceled, reply: :refused, turnout: :absent },
    Outcome { stage: :today, reply: :confirmed, turnout: :came },
    Outcome { stage: :upcoming, reply: :refused, turnout: :unknown },
  ]

  expect record_of(counted[..] + left_out) == Record { came: 2, asked: 5 }
  expect record_of(left_out) == Record { came: 0, asked: 0 }
}

expect Record { came: 0, asked: 0 }.rate() == 500_000_000
expect Record { came: 0, asked: 1 }.rate() == 0
expect Record { came: 3, asked: 4 }.rate() == 750_000_000
expect Record { came: 1, asked: 3 }.rate() * 3 >= one
