import calls { ExportCall }
import tasks
import test_tabs { css }
import server/scenarios { TestClient, becomes_true, kill, start, wait }
import ./barbers
import ./days
import ./helpers { add_barber, add_day, ask, joined, log_reply, march, signed_in }
import ./main { play }
import ./plans

with scenarios

// Adds days on March 6, 13 and 20, and Malik, who wants two days between requests. Returns his id.
fn set_up(coordinator: TestClient) -> Text {
  for day in [6, 13, 20] { add_day(coordinator, march(day)) }
  add_barber(coordinator, "Malik", rest_days: 2)
}

test "a barber can't be asked to another day until their rest is over, even after a restart" {
  play(() => {
    (malik, ann) = (set_up(signed_in("admin")), joined("ann"))
    ask(ann, march(13), malik)
    kill()
    start([])
    wait(47h + 58m)
    expect ask(ann, march(each(6, 20)), malik) fails e
      and e.message
        == "Malik has been asked recently, and is resting until March 3, 2027 at 9:00 AM UTC."
    wait(2m)
    expect ask(ann, march(13), malik) fails e
      and e.message == "ann has already asked Malik to this day."
    ask(ann, march(6), malik)

    // The rest runs from the latest request, though that was for the earlier day.
    expect ask(ann, march(20), malik) fails e and e.message.contains("resting until March 5")
  })
}

test "of four helpers who ask one barber at once, for the same day or not, one succeeds" {
  play(() => {
    malik = set_up(signed_in("admin"))
    team = ["ann", "bo", "cy", "di"].map(name => joined(name))
    dates = [march(6), march(6), march(13), march(20)]
    simulate(only: [], () => {
      replies =
        tasks.map_index(4, i => team[i].post_call(Server.invitations.invite(dates[i], malik)))
      expect replies.count(reply => reply.status() == 200) == 1
    })
  })
}

test "an invitation that's sent again is saved once, even if the server crashes or its disk fails" {
  play(() => {
    (malik, ann) = (set_up(signed_in("admin")), joined("ann"))
    same_call = ann.with_header("idempotency-key", "first")
    _ = simulate(() => same_call.post_call(Server.invitations.invite(march(6), malik)))
    ask(same_call, march(6), malik)
    expect ask(ann, march(13), malik) fails e and e.message.contains("is resting")
  })
}

test "canceling a day stops its invitations, and doesn't end anyone's rest" {
  play(() => {
    coordinator = signed_in("admin")
    (malik, rosa) = (set_up(coordinator), add_barber(coordinator, "Rosa"))
    ask(coordinator, march(6), malik)
    coordinator.send(Server.days.set_canceled(march(6), true))
    expect ask(coordinator, march(6), rosa) fails e and e.message == "That day has been canceled."
    expect ask(coordinator, march(13), malik) fails e and e.message.contains("is resting")
  })
}

test "a rest can't be lost by removing the day or deleting the barber" {
  play(() => {
    coordinator = signed_in("admin")
    malik = set_up(coordinator)
    ask(coordinator, march(6), malik)
    expect coordinator.send(Server.days.remove(march(6))) fails e
      and e.message.contains("Cancel it instead")
    expect coordinator.send(Server.barbers.delete(malik, Seen.of("Malik"))) fails e
      and e.message.contains("off the list instead")
  })
}

test "a longer rest period applies at once" {
  play(() => {
    coordinator = signed_in("admin")
    malik = set_up(coordinator)
    ask(coordinator, march(6), malik)
    wait(49h)
    was = barbers.Details { name: "Malik", rest_days: 2 }
    change = calls.Edit.of(was, barbers.Details { ..was, rest_days: 10 })
    _ = coordinator.send(Server.barbers.update(malik, change))
    expect ask(coordinator, march(13), malik) fails e and e.message.contains("until March 11")
  })
}

test "nobody is asked while off the list, or to a day that has passed or doesn't exist" {
  play(() => {
    coordinator = signed_in("admin")
    malik = set_up(coordinator)
    add_day(coordinator, march(1))
    wait(15h)
    expect ask(coordinator, march(1), malik) fails e and e.message == "That day has passed."
    expect ask(coordinator, march(7), malik) fails e and e.kind is :not_found
    coordinator.send(Server.barbers.set_on_list(malik, false))
    expect ask(coordinator, march(6), malik) fails e and e.message.contains("off the list")
  })
}

test "nobody is in line for a day that has passed or is canceled" {
  play(() => {
    coordinator = signed_in("admin")
    _ = set_up(coordinator)
    add_day(coordinator, march(1))
    coordinator.send(Server.days.set_canceled(march(6), true))
    wait(15h)
    lines = [1, 6, 13].map(day => coordinator.send(Server.plans.for_day(march(day))).queue.size)
    expect lines == [0, 0, 1]
  })
}

test "a reply from an old screen doesn't undo a newer one, or come after the day" {
  play(() => {
    coordinator = signed_in("admin")
    (malik, ann) = (set_up(coordinator), joined("ann"))
    add_day(coordinator, march(1))
    ask(ann, march(1), malik)
    log_reply(ann, march(1), malik, :refused)
    log_reply(coordinator, march(1), malik, :refused)
    expect log_reply(coordinator, march(1), malik, :confirmed) fails e
      and e.code == "changed_elsewhere"
    expect log_reply(ann, march(6), malik, :confirmed) fails e and e.kind is :not_found
    expect ask(ann, march(6), malik) fails e and e.message.contains("is resting")
    wait(15h)
    expect log_reply(ann, march(1), malik, :confirmed) fails e
      and e.message == "That day has passed."
  })
}

// ## Through the page

test "a helper asks a barber and logs the reply, and another helper sees it" with test_tabs {
  play(() => {
    _ = set_up(signed_in("admin"))
    (ann, bo) =
      (joined("ann").open_tab("/days/2027-03-06"), joined("bo").open_tab("/days/2027-03-06"))
    ann.click("Ask Malik")
    ann.click("Done")
    ann.click("Malik: Confirmed")
    expect becomes_true(3s, () => bo.texts(css(".roster [aria-pressed=true]")) == ["Confirmed"])
    expect bo.has_text(css(".roster"), "Asked Mar 1 by ann") and not bo.is_visible("Ask Malik")

    bo.visit("/days/2027-03-13")
    bo.click("Resting (1)")
    expect bo.has_text(css(".resting"), "Can be asked from Mar 3, 2027")
      and not bo.is_visible("Ask Malik")
  })
}

test "a helper who is overtaken by another is told that the barber is now resting" with test_tabs {
  play(() => {
    _ = set_up(signed_in("admin"))
    (ann, bo) =
      (joined("ann").open_tab("/days/2027-03-06"), joined("bo").open_tab("/days/2027-03-13"))
    bo.set_network(:late_request(2s))
    bo.click("Ask Malik")
    ann.click("Ask Malik")
    expect becomes_true(5s, () => bo.has_text(css("body"), "Malik has been asked recently"))
    expect bo.is_visible("Nobody has been asked to this day.")
  })
}

test "an invitation is logged once, with no refusal, whatever the network does" with test_tabs {
  play(() => {
    (_, ann) = (set_up(signed_in("admin")), joined("ann"))
    tab = ann.open_tab("/days/2027-03-06")
    tab.set_network(
      each(:lost_request(1), :lost_reply(1), :repeat(5s)),
      only: "/_calls/invitations/invite",
    )
    tab.click("Ask Malik")
    wait(45s)
    expect tab.has_text(css("dialog"), "The invitation is logged")
    expect not tab.has_text(css("body"), "already asked")
    expect ann.send(Server.plans.for_day(march(6))).guests.size == 1
  })
}
