// One barber's details and record.
import calls
import icons { Icon }
import router
import widgets/dialog
import widgets/menus
import ../../src/barbers { Details }
import ../../src/profiles
import ../../src/volunteers { Volunteer }
import ./barber_forms { EditBarberDialog }
import ./barber_history { BarberHistory }
import ./contact { ContactLinks }
import ./layout { BackLink, Shell }
import ./status { StatusBadge }
import ./take_backs { TakeBacks }
import ./wording

view BarberScreen(id: Text) at "/barbers/{id}" in Shell {
  live profile = await Server.profiles.one(id)
  live barber = @profile.volunteer

  <title>{@barber.name}</title>
  <BackLink href="/barbers">"All barbers"</BackLink>
  <header>
    <hgroup>
      <h1>{@barber.name}</h1>
      if not @barber.note.is_blank() { <p class="note">{@barber.note}</p> }
    </hgroup>
    if @profile.may_edit and @profile.details is some(details) {
      <BarberActions barber={@barber} details={details} may_delete={@profile.history.is_empty()}/>
    }
  </header>
  if @profile.contact is some(contact) {
    <ContactLinks contact={contact}/>
  } else {
    <p class="muted">"You'll see how to reach them once they've been asked to a coming day."</p>
  }
  <Standing barber={@barber}/>
  <BarberHistory history={@profile.history} earlier={@profile.earlier}/>
  if not @profile.take_backs.is_empty() { <TakeBacks take_backs={@profile.take_backs}/> }
}

view Standing(barber: Volunteer) {
  <dl class="stats">
    <div>
      <dt>"Attendance rate"</dt>
      <dd>{wording.percent(barber.rate)}</dd>
      <dd>{wording.record(barber.record)}</dd>
    </div>
    <div>
      <dt>"Rest period"</dt>
      <dd>{wording.rest_period(barber.rest_days)}</dd>
      <dd>"between requests"</dd>
    </div>
    <div>
      <dt>"Last asked"</dt>
      <dd>{wording.last_asked_on(barber)}</dd>
      <dd><StatusBadge barber={barber}/></dd>
    </div>
  </dl>
}

view BarberActions(barber: Volunteer, details: Details, may_delete: Bool) {
  live is_on_list = barber.availability is not :off_list
  live decision = calls.deciding_on(barber.name)
  var is_editing = false

  action delete() {
    skip if running

    (question, accept) = ("Delete {barber.name} for good?", "Delete {barber.name}")
    if await dialog.confirm(question, accept: accept, is_destructive: true) {
      await Server.barbers.delete(barber.id, @decision.seen)
      router.replace("/barbers")
    }
  }

  <button on.click={@is_editing = true}><Icon name={icons.pencil}/>"Edit"</button>
  <menus.Menu class="icon" aria-label="More">
    view label() { <Icon name={icons.ellipsis}/> }
    <menus.MenuItem on.click={await Server.barbers.set_on_list(barber.id, not @is_on_list)}>
      if @is_on_list { "Take off the list" } else { "Put back on the list" }
    </menus.MenuItem>
    if may_delete {
      <menus.MenuItem on.click={delete()}>"Delete"</menus.MenuItem>
    }
  </menus.Menu>
  if @is_editing {
    <EditBarberDialog id={barber.id} details={details} on.close={@is_editing = false}/>
  }
}
