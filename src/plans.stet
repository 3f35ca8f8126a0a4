// What the screens show about the haircut days.
import time { Date }
import server/backend { Now, User }
import ../share/news { Reply, Turnout }
import ../share/shares { Share }
import ../share/stages { Stage }
import ./access
import ./account
import ./barbers { Reach }
import ./brief
import ./days { Setup }
import ./follow_ups
import ./forecasts { ComingFree, Forecast }
import ./records
import ./state { Day, State }
import ./suggestions
import ./volunteers { Volunteer }

// `unrecorded` counts those whose turnout someone still has to record.
pub data Summary {
  key date: Date,
  setup: Setup,
  stage: Stage,
  asked: Int,
  came: Int,
  unrecorded: Int,
}

// `forecast` is none if the day is canceled.
pub data ComingDay { summary: Summary, forecast: Forecast? }

// `coming` begins with the soonest, and `past` with the latest.
pub data Overview { today: Date, coming: List<ComingDay>, past: List<Summary> }

export query overview(user: User, db: State, now: Now) -> Overview {
  claim succeeds and result.today == db.date_at(now)
  claim succeeds and every day in result.coming {
    (day.forecast is not none) == brief.is_open(db, day.summary.date, result.today)
  }

  claim succeeds and every day in result.coming {
    if day.forecast is some(forecast) { forecast.is_true(db, day.summary.date, result.today) }
  }

  // Each day has the figures that its own screen has.
  claim succeeds and every day in result.coming {
    if for_day(user, db, now, day.summary.date) returns plan { plan.forecast == day.forecast }
  }

  (today, everyone) = (db.date_at(now), volunteers.everyone(db, now))
  coming = db.days.all().from(today).to_list().map(((date, day)) => ComingDay {
    summary: summarize(db, date, day, today),
    forecast: forecasts.for_day(db, date, today, everyone),
  })

  past = db.days.all().before(today).reversed().to_list()
  Overview { today, coming, past: past.map(((date, day)) => summarize(db, date, day, today)) }
}

// A barber who has been asked to a day.
pub data Guest {
  volunteer: Volunteer,
  asked_at: Moment,
  asked_by: Text,
  is_asked_by_me: Bool,
  reply: Reply,
  turnout: Turnout,
  counts_as: Share,
  contact: Reach?,
  may_send: Bool,
  needs_telling: Bool,      // that the day is back on
  can_be_taken_back: Bool,  // by a coordinator
  may_take_back: Bool,
}

pub data Plan {
  summary: Summary,
  today: Date,
  shelter_name: Text,
  guests: List<Guest>,  // in the order that they were asked
  walk_ins: List<Volunteer>,
  others: List<Volunteer>,  // everyone else
  forecast: Forecast?,      // none if the day has passed or is canceled
  queue: List<Volunteer>,   // those of the others who can be asked, in turn
  coming_free: ComingFree?,
  sooner_day: Date?,
}

export query for_day(user: User, db: State, now: Now, date: Date) -> Plan {
  claim fails == (db.days.row(date) is none)
  claim if succeeds { result.today == db.date_at(now) }

  // The line has everyone whom `invitations.invite` would accept, once each, and nobody else.
  claim if succeeds {
    every barber in result.queue { brief.can_be_invited(db, barber.id, date, now) }
  }

  claim if succeeds {
    every id: Text {
      if brief.can_be_invited(db, id, date, now) { result.queue.any(it => it.id == id) }
    }
  }

  claim if succeeds { result.queue.all_distinct(it => it.id) }

  // Those who have gone longest without being asked come first.
  claim if succeeds { suggestions.is_in_turn(result.queue) }
  claim if succeeds {
    every barber in result.queue { barber.is_true(db, now, result.today) }
  }

  // An open day has an estimate, which counts the saved rows as the brief says, and just enough
  // suggestions.
  claim if succeeds {
    (result.forecast is not none) == brief.is_open(db, date, result.today)
  }

  claim if succeeds and result.forecast is some(forecast) {
    forecast.is_true(db, date, result.today)
  }

  claim if succeeds and result.forecast is some(forecast) {
    db.days.row(date)?.chairs == result.summary.setup.chairs
      and forecast.is_just_enough(result.summary.setup.chairs, result.queue)
  }

  // Each guest is shown with what they add to that estimate. The rules keep a guest from being a
  // walk-in too.
  claim if succeeds {
    every guest in result.guests {
      if db.walk_ins.row((guest.volunteer.id, date)) is none {
        guest.counts_as == brief.counts_as(db, guest.volunteer.id, date, result.today)
      }
    }
  }

  // The haircuts may be over at any hour of their date. So nobody is sent to today from another
  // day, or told to count on a rest that ends on the day.
  claim if succeeds and result.sooner_day is some(sooner) { result.today < sooner < date }
  claim if succeeds and result.coming_free is some(free) { db.date_at(free.first) < date }

  (today, everyone) = (db.date_at(now), volunteers.everyone(db, now))

  // The proof in privacy.stet can follow a contact through `map`, but not through `filter_map`.
  guests = everyone.map(it => as_guest(db, user, now, date, it)).filter_map(it => it)
  others = everyone.filter(it => not db.is_on(it.id, date))
  forecast = forecasts.for_day(db, date, today, everyone)
  Plan {
    summary: summarize(db, date, days.find(db, date), today),
    today,
    shelter_name: db.shelter.name,
    guests: guests.sorted_by(it => it.asked_at),
    walk_ins: everyone.filter(it => db.walk_ins.has((it.id, date))),
    coming_free: forecasts.coming_free(db, date, forecast, others),
    others,
    forecast,
    queue: forecasts.queue_for(db, date, today, everyone),
    sooner_day: sooner_day(db, date, today, everyone),
  }
}

// The first day between today and `date` that still needs invitations, and so competes for the same
// barbers.
fn sooner_day(db: State, date: Date, today: Date, everyone: [Volunteer]) -> Date? {
  proved require volunteers.is_everyone(db, everyone)
  proved require every barber in everyone { barber.has_true_record(db, today) }

  claim if result is some(sooner) { today < sooner < date }

  for sooner in db.days.all().keys().filter(it => today < it < date) {
    if forecasts.for_day(db, sooner, today, everyone) is some(it) and it.to_ask > 0 {
      return sooner
    }
  }

  none
}

fn as_guest(db: State, user: User, now: Moment, date: Date, volunteer: Volunteer) -> Guest? {
  claim if result is some(guest) and db.walk_ins.row((volunteer.id, date)) is none {
    every today: Date {
      if volunteer.has_true_record(db, today) {
        guest.counts_as == brief.counts_as(db, volunteer.id, date, today)
      }
    }
  }

  claim if result is some(guest) { guest.volunteer == volunteer }

  booking = (volunteer.id, date)
  invitation = try db.invitations.get(booking)
  can_be_taken_back = follow_ups.can_be_taken_back(db, now, date, invitation)
  Guest {
    volunteer,
    asked_at: invitation.asked_at,
    asked_by: account.name_of(db, invitation.asked_by),
    is_asked_by_me: invitation.asked_by == user.id,
    reply: invitation.reply,
    turnout: invitation.turnout,
    counts_as: records.counts_as(invitation.reply, invitation.turnout, volunteer.record),
    contact: barbers.reach(db, user, now, volunteer.id),
    may_send: access.may_send(db, user, now, booking, invitation),
    needs_telling: follow_ups.needs_telling(db, now, booking, invitation),
    can_be_taken_back,
    may_take_back: can_be_taken_back and access.is_coordinator(user),
  }
}

fn summarize(db: State, date: Date, day: Day, today: Date) -> Summary {
  invitations = db.invitations_to(date)
  Summary {
    date,
    setup: days.setup_of(day),
    stage: days.stage_of(date, day, today),
    asked: invitations.size,
    came: db.count_who_came(date),
    unrecorded: invitations.count(it => news.is_unrecorded(it.reply, it.turnout)),
  }
}
