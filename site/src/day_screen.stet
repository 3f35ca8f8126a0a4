// One haircut day, where helpers do most of their work.
import time { Date }
import ../../src/account
import ../../src/plans
import ./asking { WhomToAsk }
import ./day_forms { DayActions }
import ./layout { BackLink, Shell }
import ./roster { Roster }
import ./wording

view DayScreen(date: Date) at "/days/{date}" in Shell {
  live plan = await Server.plans.for_day(date)
  live is_coordinator = await Server.account.is_coordinator()
  live title = wording.day_title(date, @plan.today)

  <title>{@title}</title>
  <BackLink href="/">"All days"</BackLink>
  <header>
    <hgroup><h1>{@title}</h1><p>{wording.day_facts(@plan.summary, @plan.today)}</p></hgroup>
    if @is_coordinator { <DayActions day={@plan.summary}/> }
  </header>
  <div class="columns">
    if @plan.forecast is some(forecast) { <WhomToAsk plan={@plan} forecast={forecast}/> }
    <Roster day={@plan.summary} guests={@plan.guests}/>
  </div>
}
