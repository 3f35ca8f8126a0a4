// Putting a canceled day back on.
import test_tabs { BrowserTab, css }
import server/scenarios { wait }
import ./account { joined, signed_in }
import ./days { march }
import ./forecasts { figures, suggested }
import ./history { Newcomers, add_newcomers }
import ./invitations { ask, log_reply }
import ./main { play }
import ./people { invited }
import ./turnouts { log_turnout }

with scenarios, test_tabs

// Ann asks Malik, Rosa and Theo. Malik and Rosa confirm, Theo refuses, and the day is canceled.
fn fill_and_cancel() -> Newcomers {
  (ids, ann) = (add_newcomers(), joined("ann"))
  for id in [copy ids.malik, copy ids.rosa, copy ids.theo] {
    ask(ann, march(13), id)
    log_reply(ann, march(13), id, if id == ids.theo { :refused } else { :confirmed })
  }

  signed_in("admin").send(Server.days.set_canceled(march(13), true))
  ids
}

fn put_back_on() {
  signed_in("admin").send(Server.days.set_canceled(march(13), false))
}

fn pressed(tab: BrowserTab) -> List<Text> { tab.texts(css(".roster [aria-pressed=true]")) }

test "confirmations from before a cancellation don't count, but refusals and rests stand" {
  play(() => {
    _ = fill_and_cancel()
    wait(72h)
    put_back_on()
    tab = signed_in("ann").open_tab("/days/2027-03-13")
    expect figures(tab) == "Ask 1 more, and still short | 0 | 1 | 1 of 2"
    expect suggested(tab) == ["Nina"] and tab.has_text(css(".forecast"), "the estimate to 1.5.")
    expect pressed(tab) == ["No answer", "No answer", "Said no"]
    expect tab.texts(css(".roster small")) == List.filled(3, Text("Asked Mar 1 by ann · New"))
    tab.visit("/barbers")
    expect tab.count(css(".badge", text: "Resting until Mar 31, 2027")) == 3
  })
}

test "a coordinator is first told how many confirmations will go" {
  play(() => {
    _ = fill_and_cancel()
    wait(72h)
    tab = signed_in("admin").open_tab("/days/2027-03-13")
    tab.click("More")
    tab.click("Put this day back on")
    expect tab.has_text(css("dialog"), "2 confirmations will go.")
    tab.click("Leave it canceled")
    expect tab.is_visible("Canceled · 2 chairs")
    tab.click("More")
    tab.click("Put this day back on")
    tab.click("Put it back on")
    expect tab.is_visible("In 9 days · 2 chairs")
      and pressed(tab) == ["No answer", "No answer", "Said no"]
  })
}

test "a new confirmation stays when a coordinator with an old screen puts the day back on again" {
  play(() => {
    ids = fill_and_cancel()
    wait(72h)
    old_screen = invited("cy", :coordinator).0.open_tab("/days/2027-03-13")
    old_screen.set_network(:offline)
    put_back_on()
    log_reply(signed_in("ann"), march(13), ids.malik, :confirmed)
    old_screen.click("More")
    old_screen.click("Put this day back on")
    old_screen.set_network(:ok)
    old_screen.click("Put it back on")
    expect pressed(old_screen) == ["Confirmed", "No answer", "Said no"]
    expect figures(old_screen) == "Ask 1 more | 1 | 0.5 | 1.5 of 2"
  })
}

test "on the day itself, a confirmation goes and its turnout stands" {
  play(() => {
    ids = fill_and_cancel()
    put_back_on()
    wait(24h * 12)
    coordinator = signed_in("admin")
    log_reply(coordinator, march(13), ids.malik, :confirmed)
    log_turnout(coordinator, march(13), ids.malik, :absent)
    coordinator.send(Server.days.set_canceled(march(13), true))
    put_back_on()
    tab = coordinator.open_tab("/days/2027-03-13")
    expect pressed(tab) == ["No answer", "Didn't come", "No answer", "Said no"]
  })
}

test "a day that has passed is put back on with its replies, and with no warning" {
  play(() => {
    _ = fill_and_cancel()
    wait(24h * 13)
    tab = signed_in("admin").open_tab("/days/2027-03-13")
    tab.click("More")
    tab.click("Put this day back on")
    expect tab.is_visible("Yesterday · 2 chairs")
    expect tab.texts(css(".roster .badge")) == ["Confirmed", "Confirmed", "Said no"]
  })
}
