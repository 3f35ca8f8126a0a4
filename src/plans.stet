// What the screens show about the haircut days.
import time { Date }
import server/backend { Now, User }
import ./days { Setup, Stage }
import ./state { Day, State }

pub data Summary { key date: Date, setup: Setup, stage: Stage }

// `coming` begins with the soonest, and `past` with the latest.
pub data Overview { today: Date, coming: List<Summary>, past: List<Summary> }

export query overview(_user: User, db: State, now: Now) -> Overview {
  today = db.date_at(now)
  all = db.days.all().to_list().map(((date, day)) => summarize(date, day, today))
  Overview {
    today,
    coming: all.filter(day => day.date >= today),
    past: all.filter(day => day.date < today).reversed(),
  }
}

pub data Plan { summary: Summary, today: Date }

export query for_day(_user: User, db: State, now: Now, date: Date) -> Plan {
  today = db.date_at(now)
  Plan { summary: summarize(date, days.find(db, date), today), today }
}

fn summarize(date: Date, day: Day, today: Date) -> Summary {
  Summary { date, setup: days.setup_of(day), stage: days.stage_of(date, day, today) }
}
