// What a helper is told when they get in touch with a barber, and what they're given to send.
import calls { Seen }
import test_tabs { BrowserTab, css }
import server/scenarios { TestClient, wait }
import ../share/news { Reply, Turnout }
import ./barbers { Details, Reach }
import ./days { Setup }
import ./helpers {
  add_day, ask, barber_id_of, barber_names, import_sheet, is_accepted, joined, log_reply,
  log_turnout, march, set_up_shelter, signed_in,
}
import ./invitations
import ./main { play }
import ./model { Model, Slot, Step, Wishes }

with scenarios, test_tabs

fn add_malik(coordinator: TestClient, phone: Str = "555 0101") -> Text {
  coordinator.send(Server.barbers.add(Details { name: "Malik", contact: Reach { phone } }))
}

test "asking a barber brings up their number and a message, which changes if the day is canceled" {
  play(() => {
    coordinator = signed_in("admin")
    set_up_shelter(coordinator, "UTC")
    _ = add_malik(coordinator)
    coordinator.send(Server.days.add(march(6), Setup { chairs: 1, hours: "10 to 2" }))
    tab = joined("ann").open_tab("/days/2027-03-06")
    tab.click("Ask Malik")
    expect tab.attribute("555 0101", "href") == "tel:5550101"
    tab.click("Copy")
    expect tab.copied()
      == "Hi Malik, this is ann from Harbor House. Could you cut hair with us on Saturday, March 6 (10 to 2)? Either way, thank you for letting us know."
    tab.click(css("dialog button", text: "Confirmed"))
    tab.click("Done")
    expect tab.is_visible("Every chair is taken")

    coordinator.send(Server.days.set_canceled(march(6), true))
    tab.reload()
    tab.click("Get in touch with Malik")
    expect tab.has_text(css("dialog"), "the haircut day on Saturday, March 6 has been canceled.")
  })
}

test "a helper isn't offered a message that would ask a barber a second time" {
  play(() => {
    (coordinator, ann) = (signed_in("admin"), joined("ann"))
    malik = add_malik(coordinator)
    add_day(coordinator, march(6))
    ask(ann, march(6), malik)
    (anns, bos) = (ann.open_tab("/days/2027-03-06"), joined("bo").open_tab("/days/2027-03-06"))
    bos.click("Get in touch with Malik")
    expect bos.is_visible("ann has already asked them, so please don't ask again.")
    expect not bos.is_visible("Copy") and not bos.is_visible("Take it back")

    anns.click("Get in touch with Malik")
    expect anns.is_visible("Copy")
    anns.click(css("dialog button", text: "Said no"))
    expect not anns.is_visible("Copy")
  })
}

test "a message can only be sent as a text to a barber who has a phone number" {
  play(() => {
    (coordinator, phone) = (signed_in("admin"), each("555 0101", "", " ", "-", "none"))
    _ = add_malik(coordinator, phone)
    add_day(coordinator, march(6))
    tab = joined("ann").open_tab("/days/2027-03-06")
    tab.click("Ask Malik")
    expect tab.is_visible("Copy") and tab.is_visible("Send as a text") == (phone == "555 0101")
  })
}

table Development | notice: Str {
  taken_off_list  | "They've been taken off the list"
  refusal_cleared | "was recorded and then cleared"
  came            | "They're recorded as having come."
}

test "a helper isn't told to invite a barber who has left the list, said no or come" {
  play(() => {
    (coordinator, ann) = (signed_in("admin"), joined("ann"))
    malik = add_malik(coordinator)
    add_day(coordinator, march(1))
    ask(ann, march(1), malik)
    development = each(Development.taken_off_list, Development.refusal_cleared, Development.came)
    match development {
      :taken_off_list => coordinator.send(Server.barbers.set_on_list(malik, false))
      :refusal_cleared => {
        log_reply(ann, march(1), malik, :refused)
        ann.send(Server.invitations.set_reply(march(1), malik, Seen.of(Reply.refused), :unanswered))
      }
      :came => log_turnout(ann, march(1), malik, :came)
    }

    tab = ann.open_tab("/days/2027-03-01")
    tab.click("Get in touch with Malik")
    expect not tab.has_text(css("dialog"), "Could you cut hair")
    expect not tab.has_text(css("dialog"), "Now phone or write")
    expect tab.has_text(css("dialog"), development.notice)
  })
}

// What the dialog says of a barber. `message` is "" if there's none to send.
data Shown { sentence: Text, message: Text = "", has_reply_buttons: Bool }

fn open_dialog(tab: BrowserTab) -> Shown {
  Shown {
    sentence: tab.texts(css("dialog hgroup p")).join(""),
    message: tab.texts(css("dialog .message p")).join(""),
    has_reply_buttons: tab.count(css("dialog .segmented")) > 0,
  }
}

fn dialog_for(tab: BrowserTab, name: Str) -> Shown {
  tab.click("Get in touch with {name}")
  shown = open_dialog(tab)
  tab.click("Done")
  shown
}

// Gives the scene Ann's tab on March 1, a day with four chairs to which she has asked four barbers.
// Malik has confirmed, Rosa has refused, and Theo has confirmed but is recorded as not having come.
// Nina hasn't answered, and has no number or address.
fn play_with_four_asked(scene: fn(BrowserTab)) {
  play(() => {
    (coordinator, ann) = (signed_in("admin"), joined("ann"))
    add_day(coordinator, march(1), chairs: 4)
    import_sheet(coordinator, "Name,Phone\nMalik,555 0101\nRosa,555 0102\nTheo,555 0103\nNina,")
    for name in barber_names(ann) { ask(ann, march(1), barber_id_of(ann, name)) }
    tab = ann.open_tab("/days/2027-03-01")
    for button in ["Malik: Confirmed", "Rosa: Said no", "Theo: Confirmed", "Theo: Didn't come"] {
      tab.click(button)
    }

    scene(tab)
  })
}

const said_no = "They've said no to this day, so please don't ask again."
const stayed_away = "They're recorded as not having come."

test "a helper is told each barber's news, and has a message only for one who has none" {
  play_with_four_asked(tab => {
    for (name, sentence) in [
      ("Malik", "They've confirmed."),
      ("Rosa", said_no),
      ("Theo", stayed_away),
    ] {
      expect dialog_for(tab, name) == Shown { sentence, has_reply_buttons: true }
    }

    tab.click("Get in touch with Nina")
    expect tab.is_visible("There's no phone number or email address on the list.")
    expect open_dialog(tab) == Shown {
      sentence: "The invitation is logged. Now phone or write to them, since the app sends nothing itself.",
      message: "Hi Nina, this is ann from the shelter. Could you cut hair with us on Monday, March 1? Either way, thank you for letting us know.",
      has_reply_buttons: true,
    }
  })
}

test "all but those who refused are to be told of a cancellation, and the awaited that it's back on" {
  play_with_four_asked(tab => {
    signed_in("admin").send(Server.days.set_canceled(march(1), true))
    tab.reload()
    expect dialog_for(tab, "Rosa") == Shown { sentence: said_no, has_reply_buttons: false }
    for name in ["Malik", "Theo", "Nina"] {
      expect dialog_for(tab, name) == Shown {
        sentence: "They may not know that the day is canceled.",
        message: "Hi {name}, this is ann from the shelter. We're sorry, but the haircut day on Monday, March 1 has been canceled.",
        has_reply_buttons: false,
      }
    }

    signed_in("admin").send(Server.days.set_canceled(march(1), false))
    tab.reload()
    expect dialog_for(tab, "Rosa") == Shown { sentence: said_no, has_reply_buttons: true }
    expect dialog_for(tab, "Theo") == Shown { sentence: stayed_away, has_reply_buttons: true }
    for name in ["Malik", "Nina"] {
      expect dialog_for(tab, name) == Shown {
        sentence: "The day was canceled, and they may not know that it's back on. Please tell them.",
        message: "Hi {name}, this is ann from the shelter. The haircut day on Monday, March 1 is back on. Can you still come? Either way, thank you for letting us know.",
        has_reply_buttons: true,
      }
    }
  })
}

test "a dialog that's left open overnight says that its day has passed, and has no message" {
  play_with_four_asked(anns => {
    anns.close()
    wait(14h + 58m)
    tab = signed_in("admin").open_tab("/days/2027-03-01")
    (name, sentence): (Str, Text) =
      each(("Malik", "That day has passed."), ("Theo", "That day has passed."), ("Rosa", said_no))
    tab.click("Get in touch with {name}")
    wait(5m)
    expect open_dialog(tab) == Shown { sentence, has_reply_buttons: false }
  })
}

type Event = reply(Reply) | turnout(Turnout) | on_list(Bool) | canceled(Bool)
type Events = List<Event> where 2 <= it.size <= 6

const slot = Slot { barber: 0, day: 1 }

fn step_for(event: Event) -> Step {
  match event {
    :reply(reply) => :set_reply(slot, reply)
    :turnout(turnout) => :set_turnout(slot, turnout)
    :on_list(is_on_list) => :set_barber(slot.barber, Wishes { rest_days: 28, is_on_list })
    :canceled(is_canceled) => :set_canceled(slot.day, is_canceled)
  }
}

test "whatever happens after Ask, a helper is told to send the invitation just while it's theirs to send" (
  events: Events,
) {
  set_time_limit(2m)
  play(() => {
    (coordinator, ann) = (signed_in("admin"), joined("ann"))
    malik = add_malik(coordinator)
    add_day(coordinator, march(1))
    ask(ann, march(1), malik)
    var model = Model { now: 0, barbers: [Wishes { rest_days: 28 }] }
    model.apply(:add_day(1, 2))
    model.apply(:ask("ann", slot))

    (helpers, tabs) = (
      ["ann", "admin"],
      [ann.open_tab("/days/2027-03-01"), coordinator.open_tab("/days/2027-03-01")],
    )
    for tab in tabs { tab.click("Get in touch with Malik") }
    for step in events.map(step_for) {
      if not model.allows(step) { continue }
      expect is_accepted(coordinator, malik, step, seen: model.request(slot))
      model.apply(step)
      wait(3s)
      for at, tab in tabs {
        may_send = model.may_send_invitation(helpers[at], slot)
        expect tab.has_text(css("dialog"), "Could you cut hair") == may_send
        expect tab.has_text(css("dialog"), "Now phone or write") == may_send
        expect tab.has_text(css("dialog"), "Can you still come?") == model.needs_telling(slot)
      }
    }
  })
}
