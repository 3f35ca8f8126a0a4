// What a helper needs while they get in touch with a barber whom they've logged an invitation for.
import calls
import icons { Icon }
import locale
import widgets/dialog { Dialog }
import widgets/toasts
import ../../src/account
import ../../src/barbers { Reach }
import ../../src/invitations
import ../../src/plans { Guest, Plan }
import ./contact { ContactLinks }
import ./roster { ReplyButtons }
import ./situation

pub view CallDialog(plan: Plan, guest: Guest, on.close) {
  live barber = guest.volunteer
  live advice = situation.advice_for(plan, guest)
  live my_name = Server.account.my_name()

  <Dialog class="form-dialog" aria-label="Get in touch with {@barber.name}" on.close={on.close()}>
    <div class="stack">
      <hgroup>
        <h2>"Get in touch with {@barber.name}"</h2>
        <p>{@advice.sentence}</p>
      </hgroup>
      if not @barber.note.is_blank() { <p class="note">{@barber.note}</p> }
      if guest.contact is some(contact) {
        <ContactLinks contact={contact}/>
        if @my_name is some(sender) and @advice.message is some(message) {
          greeting = "Hi {@barber.name}, this is {sender} from {plan.shelter_name}."
          <Message text="{greeting} {message}" contact={contact}/>
        }
      }
      <footer class="row">
        if plan.summary.stage.is_open() { <ReplyButtons day={plan.summary} guest={guest}/> }
        <button class="primary end" autofocus on.click={on.close()}>"Done"</button>
      </footer>
      if guest.may_take_back {
        <TakeBack plan={plan} guest={guest}/>
      } else if guest.can_be_taken_back and guest.is_asked_by_me {
        <p class="muted">
          "Wrong barber, and you haven't been in touch? Ask a coordinator to take it back."
        </p>
      }
    </div>
  </Dialog>
}

view TakeBack(plan: Plan, guest: Guest) {
  live decision = calls.deciding_on(guest.asked_at)

  action take_back() {
    skip if running

    is_sure = await dialog.confirm(
      "Are you sure that {guest.volunteer.name} wasn't contacted?",
      detail: "{guest.asked_by} logged this invitation on {locale.date_time(guest.asked_at)}. Once it's taken back, it gives the barber no rest.",
      accept: "They weren't contacted",
      decline: "Keep the invitation",
      is_destructive: true,
    )
    if is_sure {
      await Server.invitations.take_back(plan.summary.date, guest.volunteer.id, @decision.seen)
    }
  }

  <p class="muted">
    "Logged by mistake, and nobody has been in touch? "
    <button class="link" on.click={take_back()}>"Take it back"</button>
  </p>
}

view Message(text: Str, contact: Reach) {
  action copy_text() {
    skip if running

    if await Clipboard.write(text) {
      toasts.show("Copied.", kind: :success)
    } else {
      toasts.show("This browser wouldn't copy it.", kind: :error)
    }
  }

  <div class="stack message">
    <p>{text}</p>
    <div class="row">
      // `Href.sms` accepts an empty number, and `Href.tel` doesn't.
      if Href.tel(contact.phone) is not none and Href.sms(contact.phone, body: text) is some(link) {
        <a class="button small" href={link}><Icon name={icons.message_square}/>"Send as a text"</a>
      }
      <button class="small" on.click={copy_text()}><Icon name={icons.clipboard}/>"Copy"</button>
    </div>
  </div>
}
