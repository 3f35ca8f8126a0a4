// What a helper needs while they get in touch with a barber whom they've logged an invitation for.
import calls
import icons { Icon }
import locale
import widgets/dialog { Dialog }
import widgets/toasts
import ../../src/account
import ../../src/barbers { Reach }
import ../../src/plans { Guest, Plan }
import ./contact { ContactLinks }
import ./roster { ReplyButtons }
import ./wording
import ../../src/invitations

pub view CallDialog(plan: Plan, guest: Guest, on.close) {
  live barber = guest.volunteer
  live my_name = Server.account.my_name()

  <Dialog class="form-dialog" aria-label="Get in touch with {@barber.name}" on.close={on.close()}>
    <div class="stack">
      <hgroup>
        <h2>"Get in touch with {@barber.name}"</h2>
        <p>{situation(plan, guest)}</p>
      </hgroup>
      if not @barber.note.is_blank() { <p class="note">{@barber.note}</p> }
      if guest.contact is some(contact) {
        <ContactLinks contact={contact}/>
        if @my_name is some(sender) and needs_message(plan, guest) {
          <Message text={message(plan, guest, sender)} contact={contact}/>
        }
      }
      <footer class="row">
        if plan.forecast is not none { <ReplyButtons day={plan.summary} guest={guest}/> }
        <button class="primary end" autofocus on.click={on.close()}>"Done"</button>
      </footer>
      if guest.may_take_back {
        <TakeBack plan={plan} guest={guest}/>
      } else if guest.can_be_taken_back and guest.is_asked_by_me {
        <p class="muted">
          "Wrong barber, and you haven't been in touch? Ask a coordinator to take it back."
        </p>
      }
    </div>
  </Dialog>
}

view TakeBack(plan: Plan, guest: Guest) {
  live decision = calls.deciding_on(guest.asked_at)

  action take_back() {
    skip if running

    is_sure = await dialog.confirm(
      "Are you sure that {guest.volunteer.name} wasn't contacted?",
      detail: "{guest.asked_by} logged this invitation on {locale.date_time(guest.asked_at)}. Once it's taken back, it gives the barber no rest.",
      accept: "They weren't contacted",
      decline: "Keep the invitation",
      is_destructive: true,
    )
    if is_sure {
      await Server.invitations.take_back(plan.summary.date, guest.volunteer.id, @decision.seen)
    }
  }

  <p class="muted">
    "Logged by mistake, and nobody has been in touch? "
    <button class="link" on.click={take_back()}>"Take it back"</button>
  </p>
}

fn needs_message(plan: Plan, guest: Guest) -> Bool {
  if plan.summary.stage is :canceled { return guest.reply is not :refused }
  guest.may_send or guest.needs_telling
}

fn situation(plan: Plan, guest: Guest) -> Text {
  if guest.may_send {
    return "The invitation is logged. Now phone or write to them, since the app sends nothing itself."
  }

  if guest.needs_telling {
    return "The day was canceled, and they may not know that it's back on. Please tell them."
  }

  if guest.turnout is :came { return "They're recorded as having come." }
  if guest.reply is :refused {
    return "They've said no to this day, so please don't ask again."
  }

  if plan.summary.stage is :canceled { return "They may not know that the day is canceled." }
  if plan.summary.stage is :past { return "That day has passed." }
  if guest.turnout is :absent { return "They're recorded as not having come." }
  if guest.reply is :confirmed { return "They've confirmed." }
  if guest.volunteer.availability is :off_list {
    return "They've been taken off the list, so please don't ask them."
  }

  if guest.is_asked_by_me {
    "A reply or a turnout was recorded and then cleared, so they may have been asked already."
  } else {
    "{guest.asked_by} has already asked them, so please don't ask again."
  }
}

view Message(text: Str, contact: Reach) {
  action copy_text() {
    skip if running

    if await Clipboard.write(text) {
      toasts.show("Copied.", kind: :success)
    } else {
      toasts.show("This browser wouldn't copy it.", kind: :error)
    }
  }

  <div class="stack message">
    <p>{text}</p>
    <div class="row">
      // `Href.sms` accepts an empty number, and `Href.tel` doesn't.
      if Href.tel(contact.phone) is not none and Href.sms(contact.phone, body: text) is some(link) {
        <a class="button small" href={link}><Icon name={icons.message_square}/>"Send as a text"</a>
      }
      <button class="small" on.click={copy_text()}><Icon name={icons.clipboard}/>"Copy"</button>
    </div>
  </div>
}

fn message(plan: Plan, guest: Guest, sender: Str) -> Text {
  day = wording.day_title(plan.summary.date, plan.today)
  greeting = "Hi {guest.volunteer.name}, this is {sender} from {plan.shelter_name}."
  if plan.summary.stage is :canceled {
    return "{greeting} We're sorry, but the haircut day on {day} has been canceled."
  }

  hours = plan.summary.setup.hours
  when = if hours.is_blank() { day } else { "{day} ({hours})" }
  question = if guest.needs_telling {
    "The haircut day on {when} is back on. Can you still come?"
  } else {
    "Could you cut hair with us on {when}?"
  }

  "{greeting} {question} Either way, thank you for letting us know."
}
