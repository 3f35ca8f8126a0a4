import test_tabs { browser_only, css, role }
import server/scenarios { TestClient, wait }
import ./barbers
import ./days
import ./helpers { add_barber, add_day, ask, joined, log_reply, log_turnout, march, signed_in }
import ./main { play }
import ./plans

with scenarios

// Adds a day on March 2, and asks Malik, Rosa and Theo to it. Returns their ids.
fn set_up(coordinator: TestClient) -> List<Text> {
  add_day(coordinator, march(2))
  ids = ["Malik", "Rosa", "Theo"].map(name => add_barber(coordinator, name))
  for id in ids { ask(coordinator, march(2), id) }
  ids
}

test "turnout can't be recorded before the day, or for one that's canceled" {
  play(() => {
    coordinator = signed_in("admin")
    malik = set_up(coordinator)[0]
    expect log_turnout(coordinator, march(2), malik, :came) fails e
      and e.message == "That day hasn't come yet."
    expect coordinator.send(Server.turnouts.mark_absent(march(2), [malik])) fails e
      and e.message == "That day hasn't come yet."
    wait(15h)
    coordinator.send(Server.days.set_canceled(march(2), true))
    expect log_turnout(coordinator, march(2), malik, :came) fails e
      and e.message == "That day has been canceled."
  })
}

test "an old screen can't undo that someone came, and their day can't be canceled" {
  play(() => {
    (coordinator, ann) = (signed_in("admin"), joined("ann"))
    ids = set_up(coordinator)
    wait(15h)
    log_turnout(ann, march(2), ids[0], :came)
    expect log_turnout(coordinator, march(2), ids[0], :absent) fails e
      and e.code == "changed_elsewhere"
    coordinator.send(Server.turnouts.mark_absent(march(2), ids))
    guests = ann.send(Server.plans.for_day(march(2))).guests
    expect guests.map(guest => guest.turnout) == [:came, :absent, :absent]
    expect coordinator.send(Server.days.set_canceled(march(2), true)) fails e
      and e.message.contains("recorded as having come")
  })
}

test "a helper is reminded of a day's turnout until it's all recorded" with test_tabs {
  play(() => {
    (ids, ann) = (set_up(signed_in("admin")), joined("ann"))
    log_reply(ann, march(2), ids[2], :refused)
    wait(40h)
    tab = ann.open_tab("/")
    tab.click("Record who came on Tuesday, March 2")
    tab.click("Malik: Didn't come")
    tab.click("Malik: Didn't come")
    expect tab.count(css(".roster [aria-pressed=true]")) == 0
    tab.click("Malik: Came")

    // Theo said no, so there's nothing to record about him.
    tab.click("Mark 1 more as not having come")
    expect tab.is_visible("Record that Rosa didn't come?")
    tab.click("Record it")
    expect tab.texts(css(".roster [aria-pressed=true]")) == ["Came", "Didn't come"]
    tab.click("All days")
    expect not tab.has_text(css("main"), "Record who came")
    expect tab.texts(css("tbody td")) == ["Tuesday, March 2", "2", "3", "1", "1 chair empty"]
  })
}

test "a walk-in fills a chair, and their rate and their rest are as they were" with test_tabs {
  play(() => {
    coordinator = signed_in("admin")
    malik = set_up(coordinator)[0]
    nina = add_barber(coordinator, "Nina")
    expect coordinator.send(Server.turnouts.add_walk_in(march(2), nina)) fails e
      and e.message == "That day hasn't come yet."
    wait(15h)

    tab = joined("ann").open_tab("/days/2027-03-02")
    tab.type("Barber who came without being asked", "Ni")
    tab.click(role(:option, "Nina"))
    tab.click("Add")
    expect tab.texts(css(".sum dd")) == ["1", "1.5", "2.5 of 2"]
    expect tab.count(css(".asking .name")) == 0
    expect ask(coordinator, march(2), nina) fails e and e.message == "Nina is already here."
    expect coordinator.send(Server.turnouts.add_walk_in(march(2), malik)) fails e
      and e.message.contains("was asked to this day")
    expect coordinator.send(Server.barbers.delete(nina, Seen.of("Nina"))) fails e
      and e.message.contains("off the list instead")
    tab.close()

    wait(24h)
    listed = copy coordinator.send(Server.barbers.list())[3]
    expect listed.name == "Nina" and listed.record.asked == 0 and listed.last_asked is none
    later = coordinator.open_tab("/days/2027-03-02")
    expect later.is_visible("1 barber came, and 3 had been asked.")
    later.click("Remove Nina")
    expect later.is_visible("0 barbers came, and 3 had been asked.")
  })
}

test "a day's barbers come before the suggestions on the day itself, and after them until then"
    with test_tabs {
  play(() => {
    _ = set_up(signed_in("admin"))
    tab = joined("ann").open_tab("/days/2027-03-02")
    expect tab.texts(css("main h2")) == ["Ask next", "Asked"]
    wait(15h)
    tab.reload()
    expect tab.texts(css("main h2")) == ["Asked", "Ask next"]
  })
}

test "on the day itself, the barbers are never below the suggestions, however wide the screen"
    with test_tabs {
  browser_only()
  play(() => {
    _ = set_up(signed_in("admin"))
    wait(15h)
    tab = joined("ann").open_tab("/days/2027-03-02")
    for width in [320, 390, 600, 820, 1024, 1280] {
      tab.resize(width, 800)
      (roster, asking) = (tab.bounding_box(css(".roster")), tab.bounding_box(css(".asking")))
      expect roster.y < asking.y or (roster.y == asking.y and asking.x < roster.x)
    }
  })
}
