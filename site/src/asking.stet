// The barbers who haven't been asked to a day, with the buttons to ask them.
import ../../src/forecasts { Forecast }
import ../../src/plans { Plan }
import ../../src/volunteers { Volunteer }
import ./barber_row { BarberRow }
import ./wording

pub view WhomToAsk(plan: Plan, forecast: Forecast, on.ask: Volunteer) {
  live suggested: List<Volunteer> = plan.queue[..forecast.to_ask]
  live in_reserve: List<Volunteer> = plan.queue[forecast.to_ask..]

  <section class="asking">
    <hgroup>
      <h2>"Ask next"</h2>
      <p>
        if plan.summary.stage is :today { "Only ask if there's still time. " }
        "Those who have gone longest without being asked come first."
      </p>
    </hgroup>
    if @suggested.is_empty() { <p class="muted">"Nobody is suggested for now."</p> }
    <ol class="people suggested">
      for barber in @suggested {
        <Candidate on.ask={await on.ask(barber)} barber={barber} is_suggested={true}/>
      }
    </ol>
    if not @in_reserve.is_empty() {
      <details>
        <summary>"Others who can be asked ({@in_reserve.size})"</summary>
        <ol class="people reserve">
          for barber in @in_reserve {
            <Candidate on.ask={await on.ask(barber)} barber={barber} is_suggested={false}/>
          }
        </ol>
      </details>
    }
    <Resting barbers={plan.others}/>
  </section>
}

view Candidate(barber: Volunteer, is_suggested: Bool, on.ask) {
  <BarberRow
    barber={barber}
    detail="{wording.last_asked(barber)} · {wording.record(barber.record)}"
    share="+{wording.barbers(barber.rate)}"
  >
    <button class.primary={is_suggested} aria-label="Ask {barber.name}" on.click={await on.ask()}>
      "Ask"
    </button>
  </BarberRow>
}

// Whoever can be asked soonest comes first.
view Resting(barbers: List<Volunteer>) {
  live resting = barbers.filter_map(with_rest_end).sorted_by(it => it.1)

  if not @resting.is_empty() {
    <details>
      <summary>"Resting ({@resting.size})"</summary>
      <ul class="people resting">
        for (barber, until) in @resting key barber.id {
          <BarberRow
            barber={barber}
            detail="Can be asked from {wording.rest_end_time(barber, until)}"
          />
        }
      </ul>
    </details>
  }
}

fn with_rest_end(barber: Volunteer) -> (Volunteer, Moment)? {
  if barber.availability is :resting(until) { (barber, until) } else { none }
}
