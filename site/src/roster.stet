// The barbers who are on a day, with the buttons for their replies.
import avatar { Avatar }
import calls
import locale
import ../../src/plans { Guest, Summary }
import ../../src/state { Reply }
import ../../src/invitations

pub view Roster(day: Summary, guests: List<Guest>) {
  <section class="wide roster">
    <h2>"Asked so far"</h2>
    if guests.is_empty() { <p class="empty">"Nobody has been asked to this day."</p> }
    <ul class="list">
      for guest in guests key guest.volunteer.id { <GuestRow day={day} guest={guest}/> }
    </ul>
  </section>
}

view GuestRow(day: Summary, guest: Guest) {
  <li>
    <Avatar name={guest.volunteer.name}/>
    <div>
      <a class="name" href="/barbers/{guest.volunteer.id}">{guest.volunteer.name}</a>
      <small>
        "Asked {locale.moment_date(guest.asked_at, :month_and_day)} by {guest.asked_by}"
      </small>
    </div>
    if day.stage is :upcoming | :today {
      <ReplyButtons day={day} guest={guest}/>
    } else {
      <span class="badge">{reply_label(guest.reply)}</span>
    }
  </li>
}

view ReplyButtons(day: Summary, guest: Guest) {
  live decision = calls.deciding_on(guest.reply)

  <div class="segmented" role="group" aria-label="Reply from {guest.volunteer.name}">
    for reply in [Reply.confirmed, Reply.unanswered, Reply.refused] key reply {
      <button
        class="choice-{reply.name}"
        aria-label="{guest.volunteer.name}: {reply_label(reply)}"
        aria-pressed={guest.reply == reply}
        on.click={
          await Server.invitations.set_reply(day.date, guest.volunteer.id, @decision.seen, reply)
        }
      >
        {reply_label(reply)}
      </button>
    }
  </div>
}

pub table reply_label(reply: Reply) -> Str {
  :confirmed  => "Confirmed"
  :unanswered => "No answer"
  :refused    => "Said no"
}
