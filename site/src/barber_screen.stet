// One barber's details.
import calls
import icons { Icon }
import router
import widgets/dialog
import widgets/menus
import ../../src/barbers { Details, Profile }
import ./barber_forms { EditBarberDialog }
import ./contact { ContactLinks }
import ./layout { BackLink, Shell }
import ./wording

view BarberScreen(id: Text) at "/barbers/{id}" in Shell {
  live barber = await Server.barbers.profile(id)

  <title>{@barber.name}</title>
  <BackLink href="/barbers">"All barbers"</BackLink>
  <header>
    <hgroup>
      <h1>{@barber.name}</h1>
      if not @barber.note.is_blank() { <p class="note">{@barber.note}</p> }
    </hgroup>
    if not @barber.is_on_list { <span class="badge">"Off the list"</span> }
    if @barber.may_edit { <BarberActions barber={@barber}/> }
  </header>
  if @barber.contact is some(contact) { <ContactLinks contact={contact}/> }
  <dl class="stats">
    <div><dt>"Rest period"</dt><dd>{wording.rest_period(@barber.rest_days)}</dd></div>
  </dl>
}

view BarberActions(barber: Profile) {
  live decision = calls.deciding_on(barber.name)
  var is_editing = false

  action delete() {
    skip if running

    (question, accept) = ("Delete {barber.name} for good?", "Delete {barber.name}")
    if await dialog.confirm(question, accept: accept, is_destructive: true) {
      await Server.barbers.delete(barber.id, @decision.seen)
      router.replace("/barbers")
    }
  }

  <button on.click={@is_editing = true}><Icon name={icons.pencil}/>"Edit"</button>
  <menus.Menu class="icon" aria-label="More">
    view label() { <Icon name={icons.ellipsis}/> }
    <menus.MenuItem on.click={await Server.barbers.set_on_list(barber.id, not barber.is_on_list)}>
      if barber.is_on_list { "Take off the list" } else { "Put back on the list" }
    </menus.MenuItem>
    <menus.MenuItem on.click={delete()}>"Delete"</menus.MenuItem>
  </menus.Menu>
  if @is_editing and barber.contact is some(contact) {
    details = Details { name: barber.name, rest_days: barber.rest_days, note: barber.note, contact }
    <EditBarberDialog id={barber.id} details={details} on.close={@is_editing = false}/>
  }
}
