// The barbers who are on a day, with the buttons for their replies and their turnout.
import calls
import icons { Icon }
import locale
import widgets/dialog
import ../../share/news { Reply, Turnout }
import ../../src/invitations
import ../../src/plans { Guest, Plan, Summary }
import ../../src/turnouts
import ../../src/volunteers { Volunteer }
import ./barber_row { BarberRow }
import ./walk_ins { WalkIns }
import ./wording

pub view Roster(plan: Plan, on.call: Text) {
  (day, guests) = (plan.summary, plan.guests)

  <section class="larger roster">
    <hgroup>
      <h2>"Asked"</h2>
      if day.stage.is_open() {
        <p>
          "Until they answer, each counts at their past attendance rate, or as half if they're new."
        </p>
      }
    </hgroup>
    if guests.is_empty() { <p class="empty">"Nobody has been asked to this day."</p> }
    <ul class="people">
      for guest in guests key guest.volunteer.id {
        <GuestRow day={day} guest={guest} on.call={on.call(guest.volunteer.id)}/>
      }
    </ul>
    if day.stage.has_begun() and day.unrecorded > 0 {
      <MarkTheRest day={day} guests={guests}/>
    }
    if day.stage.has_begun() { <WalkIns plan={plan}/> }
  </section>
}

view GuestRow(day: Summary, guest: Guest, on.call) {
  live is_open = day.stage.is_open()
  live asked_on = locale.moment_date(guest.asked_at, :month_and_day)

  <BarberRow
    barber={guest.volunteer}
    detail="Asked {@asked_on} by {guest.asked_by} · {wording.record(guest.volunteer.record)}"
    share={if @is_open { "counts {wording.barbers(guest.counts_as)}" } else { "" }}
    mark={if guest.needs_telling { "Needs to be told it's back on" } else { "" }}
  >
    if guest.contact is not none and day.stage is not :past {
      <button
        class="ghost icon"
        aria-label="Get in touch with {guest.volunteer.name}"
        on.click={on.call()}
      >
        <Icon name={icons.phone}/>
      </button>
    }
    <div class="choices" class.below={day.stage is :today}>
      if @is_open {
        <ReplyButtons day={day} guest={guest}/>
      } else {
        <span class="badge">{wording.reply(guest.reply)}</span>
      }
      if day.stage.has_begun() { <TurnoutButtons day={day} guest={guest}/> }
    </div>
  </BarberRow>
}

pub view ReplyButtons(day: Summary, guest: Guest) {
  live decision = calls.deciding_on(guest.reply)

  <div class="segmented" role="group" aria-label="Reply from {guest.volunteer.name}">
    for reply in [Reply.confirmed, Reply.unanswered, Reply.refused] key reply {
      <button
        class="choice-{reply.name}"
        aria-label="{guest.volunteer.name}: {wording.reply(reply)}"
        aria-pressed={guest.reply == reply}
        on.click={
          await Server.invitations.set_reply(day.date, guest.volunteer.id, @decision.seen, reply)
        }
      >
        {wording.reply(reply)}
      </button>
    }
  </div>
}

// Pressing the chosen one again clears it.
view TurnoutButtons(day: Summary, guest: Guest) {
  live decision = calls.deciding_on(guest.turnout)

  <div class="segmented" role="group" aria-label="Whether {guest.volunteer.name} came">
    for turnout in [Turnout.came, Turnout.absent] key turnout {
      <button
        class="choice-{turnout.name}"
        aria-label="{guest.volunteer.name}: {wording.turnout(turnout)}"
        aria-pressed={guest.turnout == turnout}
        on.click={
          chosen = if guest.turnout == turnout { Turnout.unknown } else { turnout }
          await Server.turnouts.set(day.date, guest.volunteer.id, @decision.seen, chosen)
        }
      >
        {wording.turnout(turnout)}
      </button>
    }
  </div>
}

// Rates would come out too high if helpers only ticked off those who came.
view MarkTheRest(day: Summary, guests: List<Guest>) {
  live unrecorded = guests.filter(it => news.is_unrecorded(it.reply, it.turnout))

  action mark(barbers: List<Volunteer>) {
    skip if running

    names = locale.list(barbers.map(it => it.name))
    if await dialog.confirm("Record that {names} didn't come?", accept: "Record it") {
      await Server.turnouts.mark_absent(day.date, barbers.map(it => it.id))
    }
  }

  <button class="mark-the-rest" on.click={mark(@unrecorded.map(it => it.volunteer))}>
    "Mark {@unrecorded.size} more as not having come"
  </button>
}
