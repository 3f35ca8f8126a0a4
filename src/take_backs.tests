// Taking back an invitation that was logged by mistake.
import calls { Edit, Seen }
import test_tabs { BrowserTab, css }
import server/scenarios { kill, start, wait }
import ../share/news { Reply, Turnout }
import ./barbers { Details, Reach }
import ./days
import ./helpers {
  add_barber, add_day, april, ask, figures, joined, log_reply, log_turnout, march, signed_in,
  suggested, table_rows, take_back_call,
}
import ./history { add_newcomers }
import ./invitations
import ./main { play }
import ./plans
import ./profiles
import ./turnouts

with scenarios, test_tabs

test "a helper can't take an invitation back, and is told to ask a coordinator" {
  play(() => {
    (malik, ann) = (add_newcomers().malik, joined("ann"))
    tab = ann.open_tab("/days/2027-03-13")
    tab.click("Ask Malik")
    expect ann.send(take_back_call(ann, march(13), malik)) fails e and e.kind is :forbidden
    expect not tab.is_visible("Take it back")
    expect tab.has_text(css("dialog"), "Ask a coordinator to take it back.")

    tab.reload()
    expect figures(tab) == "Ask 3 more | 0 | 0.5 | 0.5 of 2"
    expect suggested(tab) == ["Rosa", "Theo", "Nina"]
    tab.visit("/barbers/{malik}")
    expect tab.is_visible("Resting until Mar 31, 2027")
  })
}

test "a coordinator takes back a helper's invitation days later, once they've confirmed it" {
  play(() => {
    (malik, ann) = (add_newcomers().malik, joined("ann"))
    ask(ann, march(13), malik)
    wait(48h)
    tab = signed_in("admin").open_tab("/days/2027-03-13")
    tab.click("Get in touch with Malik")
    tab.click("Take it back")
    expect tab.is_visible("Are you sure that Malik wasn't contacted?")
    tab.click("Keep the invitation")
    expect figures(tab) == "Ask 3 more | 0 | 0.5 | 0.5 of 2"
    tab.click("Take it back")
    tab.click("They weren't contacted")
    expect tab.count(css("dialog")) == 0 and figures(tab) == "Ask 4 more | 0 | 0 | 0 of 2"
    expect suggested(tab) == ["Malik", "Rosa", "Theo", "Nina"]
  })
}

test "a slip that's taken back leaves the barber where they were in the line" {
  play(() => {
    (coordinator, ann) = (signed_in("admin"), joined("ann"))
    for day in [6, 13, 20] { add_day(coordinator, march(day)) }
    malik = add_barber(coordinator, "Malik", rest_days: 2)
    ask(ann, march(6), malik)
    wait(49h)
    tab = signed_in("admin").open_tab("/days/2027-03-13")
    tab.click("Ask Malik")
    tab.click("Take it back")
    tab.click("They weren't contacted")
    expect tab.count(css("dialog")) == 0 and tab.is_visible("Nobody has been asked to this day.")
    expect tab.has_text(css(".suggested"), "Last asked Mar 1, 2027")
  })
}

test "clearing a reply or a turnout doesn't let the invitation be taken back, even after a restart" {
  play(() => {
    (coordinator, ann, bo) = (signed_in("admin"), joined("ann"), joined("bo"))
    for day in [1, 6] { add_day(coordinator, march(day)) }
    (today, malik) = (march(1), add_barber(coordinator, "Malik", rest_days: 28))
    ask(ann, today, malik)
    if each(true, false) {
      reply = each(Reply.refused, Reply.confirmed)
      log_reply(ann, today, malik, reply)
      ann.send(Server.invitations.set_reply(today, malik, Seen.of(reply), :unanswered))
    } else {
      turnout = each(Turnout.came, Turnout.absent)
      log_turnout(ann, today, malik, turnout)
      ann.send(Server.turnouts.set(today, malik, Seen.of(turnout), :unknown))
    }

    kill()
    start([])
    expect not coordinator.send(Server.plans.for_day(today)).guests[0].may_take_back
    expect coordinator.send(take_back_call(coordinator, today, malik)) fails e
      and e.message.contains("stands")
    expect ask(bo, march(6), malik) fails e and e.message.contains("resting until March 29")
  })
}

test "an invitation stands after a cleared reply, while its day is canceled, and once that has passed" {
  play(() => {
    (ids, ann, coordinator) = (add_newcomers(), joined("ann"), signed_in("admin"))
    for id in [copy ids.malik, copy ids.rosa] { ask(ann, march(13), id) }
    log_reply(ann, march(13), ids.malik, :confirmed)
    ann.send(
      Server.invitations.set_reply(march(13), ids.malik, Seen.of(Reply.confirmed), :unanswered)
    )
    expect coordinator.send(take_back_call(ann, march(13), ids.malik)) fails e
      and e.message.contains("stands")

    take_back_rosas = take_back_call(ann, march(13), ids.rosa)
    coordinator.send(Server.days.set_canceled(march(13), true))
    expect coordinator.send(take_back_rosas) fails e and e.message == "That day has been canceled."
    coordinator.send(Server.days.set_canceled(march(13), false))
    expect coordinator.send(Server.plans.for_day(march(13))).guests.map(it => it.may_take_back)
      == [false, true]
    wait(24h * 13)
    expect signed_in("admin").send(take_back_rosas) fails e and e.message == "That day has passed."
  })
}

test "old screens don't take a later invitation for the one that was taken back" {
  play(() => {
    (malik, coordinator) = (add_newcomers().malik, signed_in("admin"))
    anns = joined("ann").open_tab("/days/2027-03-13")
    anns.click("Ask Malik")
    take_back_anns = take_back_call(coordinator, march(13), malik)
    coordinator.send(take_back_anns)
    wait(1m)
    ask(joined("bo"), march(13), malik)
    wait(1m)
    expect coordinator.send(take_back_anns) fails e and e.code == "changed_elsewhere"
    expect anns.has_text(css(".roster"), "Asked Mar 1 by bo") and anns.count(css("dialog")) == 0
  })
}

// ## The record

fn take_back_rows(tab: BrowserTab) -> List<Text> { table_rows(tab, within: ".take-backs") }

test "a take-back is listed on the barber's screen for good, and counts for nothing else" {
  play(() => {
    malik = add_newcomers().malik
    ask(joined("ann"), march(13), malik)
    wait(48h)
    coordinator = signed_in("admin")
    coordinator.send(take_back_call(coordinator, march(13), malik))
    tab = signed_in("ann").open_tab("/barbers/{malik}")
    expect tab.texts(css(".stats dd"))
      == ["50%", "New", "30 days", "between requests", "Never", "Can be asked"]
    expect not tab.is_visible("555 0101")
    record: List<Text> = [
      "Mar 13, 2027 | Mar 1, 2027, 9:00 AM by ann | Mar 3, 2027, 9:00 AM by Coordinator",
    ]
    expect take_back_rows(tab) == record

    ask(joined("bo"), march(13), malik)
    kill()
    start([])
    tab.reload()
    expect tab.is_visible("Mar 3 by bo") and take_back_rows(tab) == record
  })
}

test "a rest goes by the invitations that remain, and a take-back outlasts its day" {
  play(() => {
    malik = add_newcomers().malik
    ask(joined("ann"), march(13), malik)
    wait(24h * 31)
    (coordinator, ann) = (signed_in("admin"), signed_in("ann"))
    add_day(coordinator, april(17))
    ask(ann, april(17), malik)
    was = Details { name: "Malik", rest_days: 30, contact: Reach { phone: "555 0101" } }
    _ = coordinator.send(Server.barbers.update(malik, Edit.of(was, Details {
      ..was,
      rest_days: 40,
    })))

    coordinator.send(take_back_call(coordinator, april(17), malik))
    coordinator.send(Server.days.remove(april(17)))

    add_day(coordinator, april(24))
    expect ask(ann, april(24), malik) fails e
      and e.message.contains("resting until April 10, 2027 at 9:00 AM UTC")
    expect take_back_rows(ann.open_tab("/barbers/{malik}"))
      == ["Apr 17, 2027 | Apr 1, 2027, 9:00 AM by ann | Apr 1, 2027, 9:00 AM by Coordinator"]
  })
}

test "the latest take-back is listed first, and they don't stop their barber's deletion" {
  play(() => {
    (ids, coordinator) = (add_newcomers(), signed_in("admin"))
    add_day(coordinator, march(6))
    for (day, id) in [
      (13, copy ids.malik),
      (6, copy ids.malik),
      (13, copy ids.rosa),
      (13, copy ids.malik),
    ] {
      ask(coordinator, march(day), id)
      wait(1h)
      coordinator.send(take_back_call(coordinator, march(day), id))
    }

    tab = coordinator.open_tab("/barbers/{ids.malik}")
    expect take_back_rows(tab) == [
      "Mar 13, 2027 | Mar 1, 2027, 12:00 PM by Coordinator | Mar 1, 2027, 1:00 PM by Coordinator",
      "Mar 6, 2027 | Mar 1, 2027, 10:00 AM by Coordinator | Mar 1, 2027, 11:00 AM by Coordinator",
      "Mar 13, 2027 | Mar 1, 2027, 9:00 AM by Coordinator | Mar 1, 2027, 10:00 AM by Coordinator",
    ]
    tab.click("More")
    tab.click("Delete")
    tab.click("Delete Malik")
    expect tab.address() == "/barbers" and not tab.is_visible("Malik")
    expect coordinator.send(Server.profiles.one(ids.rosa)).take_backs.size == 1
  })
}
