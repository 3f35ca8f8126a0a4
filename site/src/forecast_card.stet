// The top of a day's screen, which says how full the day is and how that was worked out.
import ../../share/shares { one }
import ../../src/forecasts { ComingFree, Forecast }
import ../../src/plans { Summary }
import ./gauge { Gauge, Verdict }
import ./past_days
import ./wording

pub view ForecastCard(day: Summary, forecast: Forecast, coming_free: ComingFree?) {
  live chairs = day.setup.chairs

  <div class="card forecast">
    <div class="stack">
      <hgroup role="status">
        <Verdict day={day} forecast={forecast}/>
        <p>{gauge.advice(@chairs, forecast, coming_free is not none)}</p>
        if coming_free is some(it) { <p class="coming-free">{coming_free_note(it)}</p> }
      </hgroup>
      <Gauge chairs={@chairs} certain={forecast.certain} expected={forecast.expected}/>
    </div>
    <dl class="sum">
      <div>
        <dt>
          <span class="swatch certain"></span>
          if day.stage is :today { "Confirmed or here" } else { "Confirmed" }
        </dt>
        <dd>{wording.barbers(forecast.certain)}</dd>
      </div>
      <div>
        <dt><span class="swatch"></span>"Likely, from the unanswered"</dt>
        <dd>{wording.barbers(forecast.expected - forecast.certain)}</dd>
      </div>
      <div class="total">
        <dt>"Expected"</dt><dd>"{wording.barbers(forecast.expected)} of {@chairs}"</dd>
      </div>
    </dl>
  </div>
}

fn coming_free_note(it: ComingFree) -> Text {
  when = wording.shelter_time(it.first, it.first_at_shelter)
  if it.count == 1 { return "1 resting barber comes free in time, on {when}." }
  "{it.count} resting barbers come free in time, the first on {when}."
}

pub view OutcomeCard(day: Summary) {
  <div class="card forecast">
    <div class="stack">
      <hgroup role="status">
        <strong class="verdict">{past_days.outcome(day)}</strong>
        <p>"{day.came.with_noun("barber", "barbers")} came, and {day.asked} had been asked."</p>
      </hgroup>
      <Gauge chairs={day.setup.chairs} certain={day.came * one} expected={day.came * one}/>
    </div>
  </div>
}
