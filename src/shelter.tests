import test_tabs { css }
import server/scenarios { TestClient, wait }
import ./account { joined, signed_in }
import ./barbers { add_barber }
import ./days { add_day, march }
import ./invitations { ask }
import ./main { play }

with scenarios

pub fn set_up_shelter(coordinator: TestClient, time_zone: Text) {
  was = coordinator.send(Server.shelter.about()).settings
  settings = Settings { name: "Harbor House", time_zone }
  _ = coordinator.send(Server.shelter.update(Edit.of(was, settings)))
}

test "today is the date at the shelter" with test_tabs {
  play(() => {
    coordinator = signed_in("admin")
    expect "{coordinator.send(Server.shelter.about()).today}" == "2027-03-01"

    // The scene starts at 09:00 UTC, which is still the evening before in Hawaii.
    tab = coordinator.open_tab("/shelter")
    tab.type("Name", "Harbor House")
    tab.type("Time zone", "honol")
    tab.click("Pacific/Honolulu")
    tab.click("Save")
    expect tab.is_visible("It's Sunday, February 28, 2027 at the shelter.")
  })
}

test "a time zone has to be a real one, and only a coordinator sets it" {
  play(() => {
    expect set_up_shelter(signed_in("admin"), each("Mars/Olympus", "")) fails e
      and e.message == "Choose a time zone from the list."
    expect set_up_shelter(joined("ann"), "Europe/Berlin") fails e and e.kind is :forbidden
  })
}

test "a new coordinator is shown what's left to set up" with test_tabs {
  play(() => {
    coordinator = signed_in("admin")
    _ = add_barber(coordinator, "Malik")
    tab = coordinator.open_tab("/")
    expect tab.count(css(".steps .done")) == 1
      and tab.has_text(css(".steps .done"), "Add the barbers")
    expect not joined("ann").open_tab("/").is_visible("Getting started")
    add_day(coordinator, march(6))
    set_up_shelter(coordinator, "UTC")
    tab.reload()
    expect not tab.is_visible("Getting started")
  })
}

test "a day stays open until midnight at the shelter" {
  play(() => {
    coordinator = signed_in("admin")
    set_up_shelter(coordinator, "America/Los_Angeles")
    add_day(coordinator, march(1))
    (malik, rosa) = (add_barber(coordinator, "Malik"), add_barber(coordinator, "Rosa"))

    // It's 1 AM there when the scene starts.
    wait(22h + 58m)
    ask(coordinator, march(1), malik)
    wait(2m)
    expect ask(coordinator, march(1), rosa) fails e and e.message == "That day has passed."
  })
}
