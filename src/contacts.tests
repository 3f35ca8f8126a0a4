// Who can see a barber's phone number, and what a helper is given to send to it.
import calls { Edit }
import test_tabs { css }
import server/scenarios { TestClient, anonymous, wait }
import server/two_worlds
import ./account { joined, signed_in }
import ./barbers { Details, Reach }
import ./days { Setup, add_day, march }
import ./invitations { ask }
import ./main { play }
import ./profiles
import ./shelter { set_up_shelter }
import ./plans

with scenarios

fn malik_at(phone: Str) -> Details { Details { name: "Malik", contact: Reach { phone } } }

fn phone_seen_by(user: TestClient, id: Str) -> Text? {
  user.send(Server.profiles.one(id)).contact?.phone
}

test "a helper sees a number from when the barber is asked until that day has passed" {
  play(() => {
    (coordinator, ann) = (signed_in("admin"), joined("ann"))
    malik = coordinator.send(Server.barbers.add(malik_at("555 0101")))
    add_day(coordinator, march(1))
    expect phone_seen_by(ann, malik) is none
    ask(coordinator, march(1), malik)
    expect phone_seen_by(ann, malik) == "555 0101"
    wait(15h)
    expect phone_seen_by(ann, malik) is none and phone_seen_by(coordinator, malik) == "555 0101"
    expect ann.send(Server.plans.for_day(march(1))).guests[0].contact is none
  })
}

// Asking a barber is meant to reveal their number, so this one is resting and can't be asked.
test "nothing that a helper or a visitor can call tells them a resting barber's number" {
  set_time_limit(5m)
  two_worlds.run(play, worlds => {
    (coordinator, ann) = (signed_in("admin"), joined("ann"))
    malik = coordinator.send(Server.barbers.add(malik_at("")))
    for day in [1, 6] { add_day(coordinator, march(day)) }
    ask(ann, march(1), malik)
    wait(15h)
    _ = worlds.secretly_either(
      owner: coordinator,
      outsiders: [copy ann, anonymous()],
      () => coordinator.post_call(
        Server.barbers.update(malik, Edit.of(malik_at(""), malik_at("555 0101")))
      ),
      () => coordinator.post_call(
        Server.barbers.update(malik, Edit.of(malik_at(""), malik_at("555 0202")))
      ),
    )
    for day in [1, 6] { _ = ann.send(Server.plans.for_day(march(day))) }
  })
}

test "asking a barber brings up their number and a message, which changes if the day is canceled"
    with test_tabs {
  play(() => {
    coordinator = signed_in("admin")
    set_up_shelter(coordinator, "UTC")
    _ = coordinator.send(Server.barbers.add(malik_at("555 0101")))
    coordinator.send(Server.days.add(march(6), Setup { chairs: 1, hours: "10 to 2" }))
    tab = joined("ann").open_tab("/days/2027-03-06")
    tab.click("Ask Malik")
    expect tab.attribute("555 0101", "href") == "tel:5550101"
    tab.click("Copy")
    expect tab.copied()
      == "Hi Malik, this is ann from Harbor House. Could you cut hair with us on Saturday, March 6 (10 to 2)? Either way, thank you for letting us know."
    tab.click(css("dialog button", text: "Confirmed"))
    tab.click("Done")
    expect tab.is_visible("Every chair is taken")

    coordinator.send(Server.days.set_canceled(march(6), true))
    tab.reload()
    tab.click("Get in touch with Malik")
    expect tab.has_text(css("dialog"), "the haircut day on Saturday, March 6 has been canceled.")
  })
}

test "a helper isn't offered a message that would ask a barber a second time" with test_tabs {
  play(() => {
    (coordinator, ann) = (signed_in("admin"), joined("ann"))
    malik = coordinator.send(Server.barbers.add(malik_at("555 0101")))
    add_day(coordinator, march(6))
    ask(ann, march(6), malik)
    (anns, bos) = (ann.open_tab("/days/2027-03-06"), joined("bo").open_tab("/days/2027-03-06"))
    bos.click("Get in touch with Malik")
    expect bos.is_visible("ann has already asked them, so please don't ask again.")
    expect not bos.is_visible("Copy") and not bos.is_visible("Take it back")

    anns.click("Get in touch with Malik")
    expect anns.is_visible("Copy")
    anns.click(css("dialog button", text: "Said no"))
    expect not anns.is_visible("Copy")
  })
}
