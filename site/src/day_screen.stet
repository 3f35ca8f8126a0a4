// One haircut day, where helpers do most of their work.
import icons { Icon }
import time { Date }
import widgets/dialog
import ../../src/account
import ../../src/invitations
import ../../src/plans { Plan }
import ../../src/volunteers { Volunteer }
import ./asking { WhomToAsk }
import ./call_dialog { CallDialog }
import ./day_forms { DayActions }
import ./forecast_card { ForecastCard, OutcomeCard }
import ./layout { BackLink, Shell }
import ./roster { Roster }
import ./wording

view DayScreen(date: Date) at "/days/{date}" in Shell {
  live plan = await Server.plans.for_day(date)
  live is_coordinator = await Server.account.is_coordinator()
  live title = wording.day_title(date, @plan.today)
  live is_today = @plan.summary.stage is :today

  // The id of the barber whose dialog is open.
  var calling: Text? = none
  live called = @plan.guests.first_where(it => @calling == it.volunteer.id)

  // If the invitation is taken back, the dialog mustn't open again when someone else asks them.
  task end_call {
    restart on @called

    if @called is none { @calling = none }
  }

  fn ask(barber: Volunteer) {
    if @is_today and not await is_still_time(barber, @plan.summary.setup.hours) { return }
    await Server.invitations.invite(date, barber.id)
    @calling = barber.id
  }

  <title>{@title}</title>
  <BackLink href="/">"All days"</BackLink>
  <header>
    <hgroup><h1>{@title}</h1><p>{wording.day_facts(@plan.summary, @plan.today)}</p></hgroup>
    if @is_coordinator { <DayActions plan={@plan}/> }
  </header>
  <Headline plan={@plan}/>
  <div class="columns two-lists" class.roster-first={@is_today}>
    if @is_today { <Roster plan={@plan} on.call={@calling = value}/> }
    if @plan.forecast is some(forecast) {
      <WhomToAsk plan={@plan} forecast={forecast} on.ask={await ask(value)}/>
    }
    if not @is_today { <Roster plan={@plan} on.call={@calling = value}/> }
  </div>
  if @called is some(guest) {
    <CallDialog key={guest.volunteer.id} plan={@plan} guest={guest} on.close={@calling = none}/>
  }
}

// The hours are free text, so only the helper can tell whether today's haircuts are over.
fn is_still_time(barber: Volunteer, hours: Str) -> Bool {
  cost = "Asking them begins their rest, even if it's too late."
  await dialog.confirm(
    "Is there still time for {barber.name} to come today?",
    detail: if hours.is_blank() { cost } else { "Today's hours are “{hours}”. {cost}" },
    accept: "Yes, ask them",
    decline: "Don't ask",
  )
}

view Headline(plan: Plan) {
  if plan.forecast is some(forecast) {
    <ForecastCard day={plan.summary} forecast={forecast} coming_free={plan.coming_free}/>
    if plan.sooner_day is some(sooner) {
      <p class="alert">
        <Icon name={icons.info}/>
        <span>
          <a href="/days/{sooner}">{wording.day_title(sooner, plan.today)}</a>
          " is sooner, and still needs barbers. Anyone you ask here may be resting when you turn to that day."
        </span>
      </p>
    }
  } else if plan.summary.stage is :past {
    <OutcomeCard day={plan.summary}/>
  } else {
    <p class="alert warning">
      <Icon name={icons.calendar_x}/>
      <span>"This day is canceled. The app doesn't tell the barbers, so let them know."</span>
    </p>
  }
}
