// What the screens show about the haircut days.
import time { Date }
import server/backend { Now, User }
import ./account
import ./days { Setup, Stage }
import ./state { Day, Reply, State, Turnout }
import ./volunteers { Volunteer }

// `unrecorded` counts those who didn't refuse, and whose turnout nobody has recorded.
pub data Summary {
  key date: Date,
  setup: Setup,
  stage: Stage,
  asked: Int,
  came: Int,
  unrecorded: Int,
}

// `coming` begins with the soonest, and `past` with the latest.
pub data Overview { today: Date, coming: List<Summary>, past: List<Summary> }

export query overview(_user: User, db: State, now: Now) -> Overview {
  today = db.date_at(now)
  all = db.days.all().to_list().map(((date, day)) => summarize(db, date, day, today))
  Overview {
    today,
    coming: all.filter(day => day.date >= today),
    past: all.filter(day => day.date < today).reversed(),
  }
}

// A barber who has been asked to a day.
pub data Guest {
  volunteer: Volunteer,
  asked_at: Moment,
  asked_by: Text,
  reply: Reply,
  turnout: Turnout,
}

// `free` and `resting` are the barbers on the list who aren't guests.
pub data Plan {
  summary: Summary,
  today: Date,
  guests: List<Guest>,
  free: List<Volunteer>,
  resting: List<Volunteer>,
}

export query for_day(_user: User, db: State, now: Now, date: Date) -> Plan {
  (today, everyone) = (db.date_at(now), volunteers.everyone(db, now))
  others = everyone.filter(it => not db.invitations.has((it.id, date)))
  Plan {
    summary: summarize(db, date, days.find(db, date), today),
    today,
    guests: everyone.filter_map(it => as_guest(db, date, it)).sorted_by(it => it.asked_at),
    free: others.filter(it => it.availability is :free),
    resting: others
      .filter(it => it.availability is :resting(_))
      .sorted_by(it => it.availability.rest_end() else now),
  }
}

fn as_guest(db: State, date: Date, volunteer: Volunteer) -> Guest? {
  invitation = try db.invitations.get((volunteer.id, date))
  Guest {
    volunteer,
    asked_at: invitation.asked_at,
    asked_by: account.name_of(db, invitation.asked_by),
    reply: invitation.reply,
    turnout: invitation.turnout,
  }
}

fn summarize(db: State, date: Date, day: Day, today: Date) -> Summary {
  invitations = db.invitations_to(date)
  Summary {
    date,
    setup: days.setup_of(day),
    stage: days.stage_of(date, day, today),
    asked: invitations.size,
    came: db.count_who_came(date),
    unrecorded: invitations.count(it => it.turnout is :unknown and it.reply is not :refused),
  }
}
