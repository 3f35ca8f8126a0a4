// Putting a canceled day back on.
import calls { Seen }
import tasks
import test_tabs { BrowserTab, css }
import server/scenarios { kill, start, wait }
import ../share/news { Reply, Turnout }
import ./barbers
import ./days
import ./helpers {
  ask, figures, invited, joined, log_reply, log_turnout, march, set_up_shelter, signed_in,
  suggested,
}
import ./history { Newcomers, add_newcomers }
import ./invitations
import ./main { play }
import ./plans
import ./turnouts

with scenarios, test_tabs

// Ann asks Malik, Rosa and Theo. Malik and Rosa confirm, Theo refuses, and the day is canceled.
fn fill_and_cancel() -> Newcomers {
  (ids, ann) = (add_newcomers(), joined("ann"))
  for id in [copy ids.malik, copy ids.rosa, copy ids.theo] {
    ask(ann, march(13), id)
    log_reply(ann, march(13), id, if id == ids.theo { :refused } else { :confirmed })
  }

  signed_in("admin").send(Server.days.set_canceled(march(13), true))
  ids
}

fn put_back_on() {
  signed_in("admin").send(Server.days.set_canceled(march(13), false))
}

fn pressed(tab: BrowserTab) -> List<Text> { tab.texts(css(".roster [aria-pressed=true]")) }

test "confirmations from before a cancellation don't count, but refusals and rests stand" {
  play(() => {
    _ = fill_and_cancel()
    wait(72h)
    put_back_on()
    tab = signed_in("ann").open_tab("/days/2027-03-13")
    expect figures(tab) == "Ask 1 more, and still short | 0 | 1 | 1 of 2"
    expect suggested(tab) == ["Nina"] and tab.has_text(css(".forecast"), "the estimate to 1.5.")
    expect pressed(tab) == ["No answer", "No answer", "Said no"]
    expect tab.texts(css(".roster small")) == List.filled(3, Text("Asked Mar 1 by ann · New"))
    tab.visit("/barbers")
    expect tab.count(css(".badge", text: "Resting until Mar 31, 2027")) == 3
  })
}

test "a coordinator is first told how many confirmations will go" {
  play(() => {
    _ = fill_and_cancel()
    wait(72h)
    tab = signed_in("admin").open_tab("/days/2027-03-13")
    tab.click("More")
    tab.click("Put this day back on")
    expect tab.has_text(css("dialog"), "2 confirmations will go.")
    tab.click("Leave it canceled")
    expect tab.is_visible("Canceled · 2 chairs")
    tab.click("More")
    tab.click("Put this day back on")
    tab.click("Put it back on")
    expect tab.is_visible("In 9 days · 2 chairs")
      and pressed(tab) == ["No answer", "No answer", "Said no"]
  })
}

test "a new confirmation stays when a coordinator with an old screen puts the day back on again" {
  play(() => {
    ids = fill_and_cancel()
    wait(72h)
    old_screen = invited("cy", :coordinator).0.open_tab("/days/2027-03-13")
    old_screen.set_network(:offline)
    put_back_on()
    log_reply(signed_in("ann"), march(13), ids.malik, :confirmed)
    old_screen.click("More")
    old_screen.click("Put this day back on")
    old_screen.set_network(:ok)
    old_screen.click("Put it back on")
    expect pressed(old_screen) == ["Confirmed", "No answer", "Said no"]
    expect figures(old_screen) == "Ask 1 more | 1 | 0.5 | 1.5 of 2"
  })
}

test "on the day itself, a confirmation goes and its turnout stands" {
  play(() => {
    ids = fill_and_cancel()
    put_back_on()
    wait(24h * 12)
    coordinator = signed_in("admin")
    log_reply(coordinator, march(13), ids.malik, :confirmed)
    log_turnout(coordinator, march(13), ids.malik, :absent)
    coordinator.send(Server.days.set_canceled(march(13), true))
    put_back_on()
    tab = coordinator.open_tab("/days/2027-03-13")
    expect pressed(tab) == ["No answer", "Didn't come", "No answer", "Said no"]
  })
}

test "a day that has passed is put back on with its replies, and with no warning" {
  play(() => {
    _ = fill_and_cancel()
    wait(24h * 13)
    tab = signed_in("admin").open_tab("/days/2027-03-13")
    tab.click("More")
    tab.click("Put this day back on")
    expect tab.is_visible("Yesterday · 2 chairs")
    expect tab.texts(css(".roster .badge")) == ["Confirmed", "Confirmed", "Said no"]
    expect marked(tab) == []
  })
}

test "a change of time zone doesn't open a day that has kept its old confirmations" {
  play(() => {
    _ = fill_and_cancel()

    // That's 1 AM on March 14 in UTC, and 3 PM on March 13 in Hawaii.
    wait(24h * 12 + 16h)
    put_back_on()
    coordinator = signed_in("admin")
    expect set_up_shelter(coordinator, "Pacific/Honolulu") fails e
      and e.message.contains("Cancel that day again")

    coordinator.send(Server.days.set_canceled(march(13), true))
    set_up_shelter(coordinator, "Pacific/Honolulu")
    put_back_on()
    tab = coordinator.open_tab("/days/2027-03-13")
    expect figures(tab) == "Ask 1 more if there's still time, and still short | 0 | 1 | 1 of 2"
  })
}

// ## Telling the barbers

fn marked(tab: BrowserTab) -> List<Text> { tab.texts(css(".who:has(.mark) .name")) }

test "any helper is offered the message for each marked barber, until that barber replies" {
  play(() => {
    _ = fill_and_cancel()
    wait(72h)
    put_back_on()
    kill()
    start([])
    tab = joined("bo").open_tab("/days/2027-03-13")
    expect marked(tab) == ["Malik", "Rosa"]
    for name in ["Malik", "Rosa"] {
      tab.click("Get in touch with {name}")
      tab.click("Copy")
      expect tab.copied()
        == "Hi {name}, this is bo from the shelter. The haircut day on Saturday, March 13 is back on. Can you still come? Either way, thank you for letting us know."
      tab.click("Done")
    }

    tab.click("Get in touch with Theo")
    expect not tab.is_visible("Copy")
    tab.click("Done")

    tab.click("Malik: Confirmed")
    expect marked(tab) == ["Rosa"] and figures(tab) == "Ask 1 more | 1 | 0.5 | 1.5 of 2"
    tab.click("Ask Nina")
    expect tab.has_text(css("dialog"), "Could you cut hair")
    expect tab.is_visible("Copy") and not tab.is_visible("Send as a text")
    tab.click("Done")
    expect marked(tab) == ["Rosa"] and figures(tab) == "Enough have been asked | 1 | 1 | 2 of 2"
    tab.click("Malik: No answer")
    expect marked(tab) == ["Rosa"]
  })
}

test "the message takes the place of the invitation's, for a barber who never answered" {
  play(() => {
    (malik, ann) = (add_newcomers().malik, joined("ann"))
    ask(ann, march(13), malik)
    signed_in("admin").send(Server.days.set_canceled(march(13), true))
    put_back_on()
    tab = ann.open_tab("/days/2027-03-13")
    tab.click("Get in touch with Malik")
    expect tab.has_text(css(".message"), "is back on")
      and not tab.has_text(css("dialog"), "Could you cut")
  })
}

test "a mark doesn't show while the barber is off the list, or the day isn't open" {
  play(() => {
    (ids, coordinator) = (fill_and_cancel(), signed_in("admin"))
    coordinator.send(Server.barbers.set_on_list(ids.rosa, false))
    put_back_on()
    tab = coordinator.open_tab("/days/2027-03-13")
    expect marked(tab) == ["Malik"]
    coordinator.send(Server.barbers.set_on_list(ids.rosa, true))
    tab.reload()
    expect marked(tab) == ["Malik", "Rosa"]

    if each(true, false) {
      coordinator.send(Server.days.set_canceled(march(13), true))
    } else {
      tab.close()
      wait(24h * 13)
    }

    later = signed_in("admin").open_tab("/days/2027-03-13")
    expect later.texts(css(".roster .name")).size == 3 and marked(later) == []
  })
}

test "a turnout ends a mark, even if it's cleared again" {
  play(() => {
    ids = fill_and_cancel()
    put_back_on()
    wait(24h * 12)
    ann = signed_in("ann")
    ann.send(Server.turnouts.mark_absent(march(13), [ids.malik]))
    ann.send(Server.turnouts.set(march(13), ids.malik, Seen.of(Turnout.absent), :unknown))
    tab = ann.open_tab("/days/2027-03-13")
    expect marked(tab) == ["Rosa"]
    tab.click("Rosa: Came")
    tab.click("Rosa: Came")
    expect marked(tab) == []
  })
}

// ## At once

test "if two coordinators put a day back on as a helper logs a confirmation, only the old ones go" {
  play(() => {
    ids = fill_and_cancel()
    team = [signed_in("admin"), invited("cy", :coordinator).0, signed_in("ann")]
    confirm = Server.invitations.set_reply(march(13), ids.theo, Seen.of(Reply.refused), :confirmed)
    statuses = simulate(only: [], () => tasks.map_index(3, i => {
      team[i].post_call(if i < 2 { Server.days.set_canceled(march(13), false) } else { confirm })
        .status()
    }))

    theos = if statuses[2] == 200 { Reply.confirmed } else { Reply.refused }
    expect statuses[..2] == [200, 200] and statuses[2] < 500
    expect team[2].send(Server.plans.for_day(march(13))).guests
        .map(it => (it.reply, it.needs_telling))
      == [(Reply.unanswered, true), (Reply.unanswered, true), (theos, false)]
  })
}
