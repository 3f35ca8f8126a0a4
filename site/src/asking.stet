// The barbers who haven't been asked to a day, with the buttons to ask them.
import avatar { Avatar }
import locale
import time { Date }
import ../../src/forecasts { Forecast }
import ../../src/plans { Plan }
import ../../src/volunteers { Volunteer }
import ./wording
import ../../src/invitations

pub view WhomToAsk(plan: Plan, forecast: Forecast) {
  <section class="asking">
    <h2>"Ask next"</h2>
    <ul class="list suggested">
      for barber in forecast.suggested + forecast.in_reserve {
        <Candidate date={plan.summary.date} barber={barber}/>
      }
    </ul>
    if not plan.resting.is_empty() {
      <details>
        <summary>"Resting ({plan.resting.size})"</summary>
        <ul class="list resting">
          for barber in plan.resting { <RestingRow barber={barber}/> }
        </ul>
      </details>
    }
  </section>
}

view Candidate(date: Date, barber: Volunteer) {
  <li>
    <Avatar name={barber.name}/>
    <div>
      <a class="name" href="/barbers/{barber.id}">{barber.name}</a>
      <small>{wording.last_asked(barber.last_asked)}</small>
    </div>
    <button
      aria-label="Ask {barber.name}"
      on.click={await Server.invitations.invite(date, barber.id)}
    >
      "Ask"
    </button>
  </li>
}

view RestingRow(barber: Volunteer) {
  :resting(until) = barber.availability else return

  <li>
    <Avatar name={barber.name}/>
    <div>
      <a class="name" href="/barbers/{barber.id}">{barber.name}</a>
      <small>"Can be asked from {locale.date_time(until)}"</small>
    </div>
  </li>
}
