// Who can see a barber's phone number and email address.
import calls { Edit }
import email { Email }
import server/scenarios { TestClient, anonymous, checkpoint, wait }
import server/two_worlds
import ./barbers { Details, Reach }
import ./helpers {
  add_day, ask, invited, joined, march, post_empty_import, set_up_shelter, signed_in,
  take_back_call,
}
import ./imports
import ./main { play }
import ./plans
import ./profiles

with scenarios

fn malik_at(phone: Str, address: Str = "") -> Details {
  Details { name: "Malik", contact: Reach { phone, email: Email.read(address) } }
}

fn phone_seen_by(user: TestClient, id: Str) -> Text? {
  user.send(Server.profiles.one(id)).contact?.phone
}

test "a helper sees a number from when the barber is asked until that day has passed" {
  play(() => {
    (coordinator, ann) = (signed_in("admin"), joined("ann"))
    malik = coordinator.send(Server.barbers.add(malik_at("555 0101")))
    add_day(coordinator, march(1))
    expect phone_seen_by(ann, malik) is none
    ask(coordinator, march(1), malik)
    expect phone_seen_by(ann, malik) == "555 0101"
    wait(15h)
    expect phone_seen_by(ann, malik) is none and phone_seen_by(coordinator, malik) == "555 0101"
    expect ann.send(Server.plans.for_day(march(1))).guests[0].contact is none
  })
}

test "taking an invitation back hides the number again, and the log says who had seen it" {
  play(() => {
    (coordinator, (ann, ann_id)) = (signed_in("admin"), invited("ann"))
    malik = coordinator.send(Server.barbers.add(malik_at("555 0101")))
    add_day(coordinator, march(6))
    since = checkpoint()
    ask(ann, march(6), malik)
    expect phone_seen_by(ann, malik) == "555 0101"
    coordinator.send(take_back_call(coordinator, march(6), malik))
    expect phone_seen_by(ann, malik) is none

    // The log has a line for the helper and one for the barber, which share a request's number.
    attempt = since.log_lines().first_where(line => line.contains("invite caller {ann_id}")) else ""
    request = attempt.cut_text("attempt ").1?.cut(' ').0 else ""
    expect since.was_logged("target {request} {malik}")
    expect since.places_reached("555 0101").is_empty()
  })
}

test "a helper sees a number until midnight at the shelter" {
  play(() => {
    (coordinator, ann) = (signed_in("admin"), joined("ann"))
    set_up_shelter(coordinator, "Asia/Tokyo")
    malik = coordinator.send(Server.barbers.add(malik_at("555 0101")))
    add_day(coordinator, march(1))
    ask(ann, march(1), malik)

    // It's 6 PM there when the scene starts.
    wait(5h + 58m)
    expect phone_seen_by(ann, malik) == "555 0101"
    wait(2m)
    expect phone_seen_by(ann, malik) is none
  })
}

// Asking a barber is meant to reveal their number, so this one is resting and can't be asked.
test "nothing that a helper or a visitor can call tells them a resting barber's number or address" {
  set_time_limit(5m)
  two_worlds.run(play, worlds => {
    (coordinator, ann) = (signed_in("admin"), joined("ann"))
    malik = coordinator.send(Server.barbers.add(malik_at("")))
    for day in [1, 6] { add_day(coordinator, march(day)) }
    ask(ann, march(1), malik)
    wait(15h)
    _ = worlds.secretly_either(
      owner: coordinator,
      outsiders: [copy ann, anonymous()],
      () => coordinator.post_call(
        Server.barbers.update(
          malik,
          Edit.of(malik_at(""), malik_at("555 0101", "malik@example.com")),
        )
      ),
      () => coordinator.post_call(
        Server.barbers.update(
          malik,
          Edit.of(malik_at(""), malik_at("555 0202", "cuts@example.com")),
        )
      ),
    )
    for day in [1, 6] { _ = ann.send(Server.plans.for_day(march(day))) }
    _ = ann.post_call(take_back_call(ann, march(1), malik))
    _ = ann.post_call(Server.imports.preview("Name,Phone\nMalik,\nMal,555 0101"))
    post_empty_import(ann)
  })
}
