// The first screen, which lists the haircut days.
import icons { Icon }
import time { Date }
import ../../src/account
import ../../src/days { Setup }
import ../../src/forecasts { Forecast }
import ../../src/plans { Summary }
import ./day_forms { NewDayDialog }
import ./gauge { Gauge, Verdict }
import ./getting_started { GettingStarted }
import ./layout { Shell }
import ./past_days { PastDays }
import ./wording

view DaysScreen() at "/" in Shell {
  live overview = await Server.plans.overview()
  live is_coordinator = await Server.account.is_coordinator()
  var is_adding = false

  <title>"Haircut days"</title>
  <header>
    <h1>"Haircut days"</h1>
    if @is_coordinator {
      <button class="primary" on.click={@is_adding = true}>
        <Icon name={icons.plus}/>"Add a day"
      </button>
    }
  </header>
  if @is_adding {
    usual = @overview.coming.last()?.summary.setup
      else @overview.past.first()?.setup
      else Setup { chairs: 4 }
    <NewDayDialog usual={usual} on.close={@is_adding = false}/>
  }
  if @is_coordinator {
    <GettingStarted has_days={@overview.coming.size + @overview.past.size > 0}/>
  }
  for day in @overview.past if day.stage is :past and day.unrecorded > 0 {
    <p class="alert warning">
      <Icon name={icons.clipboard_check}/>
      <span>
        <a href="/days/{day.date}">
          "Record who came on {wording.day_title(day.date, @overview.today)}"
        </a>
        ". The estimates rely on it."
      </span>
    </p>
  }
  <h2>"Coming up"</h2>
  if @overview.coming.is_empty() {
    <p class="empty">"No haircut days are planned. A coordinator sets the dates."</p>
  }
  <ul class="day-cards">
    for day in @overview.coming key day.summary.date {
      <DayCard day={day.summary} forecast={day.forecast} today={@overview.today}/>
    }
  </ul>
  if not @overview.past.is_empty() {
    <PastDays days={@overview.past} today={@overview.today}/>
  }
}

view DayCard(day: Summary, forecast: Forecast?, today: Date) {
  <li class="card stack day-card" class.canceled={day.stage is :canceled}>
    <hgroup>
      <h3><a href="/days/{day.date}">{wording.day_title(day.date, today)}</a></h3>
      <p>{wording.day_facts(day, today)}</p>
    </hgroup>
    if forecast is some(it) {
      <Gauge chairs={day.setup.chairs} certain={it.certain} expected={it.expected}/>
      <div>
        <Verdict day={day} forecast={it}/>
        <p class="muted tally">
          "{wording.barbers(it.expected)} expected · {wording.barbers(it.certain)} confirmed"
        </p>
      </div>
    }
  </li>
}
