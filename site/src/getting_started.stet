// What a coordinator has to do on a new server, which is shown until it's all done.
import icons { Icon }
import ../../src/barbers
import ../../src/shelter

pub view GettingStarted(has_days: Bool) {
  live about = Server.shelter.about()
  live listed = Server.barbers.list()

  is_set_up = @about?.is_set_up else return
  has_barbers = not (@listed else return).is_empty()

  if is_set_up and has_barbers and has_days { return }

  <div class="card stack">
    <h2>"Getting started"</h2>
    <ol class="steps">
      <Step is_done={is_set_up}><a href="/shelter">"Set the shelter's name and time zone"</a></Step>
      <Step is_done={has_barbers}>
        <a href="/barbers">"Add the barbers, with how long each wants between requests"</a>
      </Step>
      <Step is_done={has_days}>"Add a haircut day"</Step>
    </ol>
    <p class="muted">
      "Then " <a href="/people">"invite your helpers"</a> ", or do the asking yourself."
    </p>
  </div>
}

view Step(is_done: Bool, children: view()) {
  <li class.done={is_done}>
    if is_done {
      <Icon name={icons.circle_check}/><span class="sr-only">"Done: "</span>
    } else {
      <Icon name={icons.circle}/>
    }
    children()
  </li>
}
