import test_tabs
import server/access_test { Customer }
import server/scenarios { TestClient, anonymous }
import server/two_worlds
import ../share/news { Reply, Turnout }
import ./barbers { Details }
import ./earlier { Earlier }
import ./helpers {
  add_barber, add_day, ask, import_sheet, invited, joined, log_reply, log_turnout, march,
  post_empty_import, signed_in, take_back_call,
}
import ./main { play }
import ./people
import ./plans
import ./profiles
import ./turnouts

// This fails if a visitor can use what needs an account, or a helper what's only for coordinators.
// It finds each export by itself. All the accounts work on the same list, so that's shared.
test "each route refuses those whom it isn't for" with scenarios {
  set_time_limit(5m)
  access_test.run(play_on_a_haircut_day, set_up_users, [:shared("/*")])
}

// The test above lets a `:shared` route send anything. This one plays a scene twice, changing only
// a secret, and fails if any route then sends an outsider something different.
test "only a coordinator can tell what a helper's email address is" with scenarios {
  set_time_limit(5m)
  two_worlds.run(play, worlds => {
    (admin, (bo, _)) = (signed_in("admin"), invited("bo"))
    (malik, rosa) = (add_barber(admin, "Malik"), add_barber(admin, "Rosa"))
    add_day(admin, march(1))
    _ = worlds.secretly_either(
      owner: admin,
      outsiders: [copy bo, anonymous()],
      () => admin.post_call(Server.people.invite("Ann", "ann@example.com", :helper)),
      () => admin.post_call(Server.people.invite("Ann", "amy@example.com", :helper)),
    )

    // two_worlds can't make up arguments for these by itself.
    ask(bo, march(1), malik)
    _ = bo.post_call(take_back_call(bo, march(1), malik))
    post_empty_import(bo)
    log_turnout(bo, march(1), malik, :came)
    bo.send(Server.turnouts.mark_absent(march(1), [malik]))
    bo.send(Server.turnouts.add_walk_in(march(1), rosa))
  })
}

test "a stranger or a helper who has left can't see the list or ask anyone" with scenarios {
  play(() => {
    (coordinator, (leaver, leaver_id)) = (signed_in("admin"), invited("ann"))
    malik = add_barber(coordinator, "Malik")
    add_day(coordinator, march(6))
    _ = coordinator.send(Server.people.set_disabled(leaver_id, true))
    for outsider in [anonymous(), leaver] {
      expect outsider.send(Server.barbers.list()) fails e and e.kind is :signed_out
      expect outsider.send(Server.profiles.one(malik)) fails e and e.kind is :signed_out
      expect outsider.send(Server.plans.overview()) fails e and e.kind is :signed_out
      expect outsider.send(Server.plans.for_day(march(6))) fails e and e.kind is :signed_out
      expect ask(outsider, march(6), malik) fails e and e.kind is :signed_out
    }
  })
}

test "a screen that's refused says why, and offers the way back" with scenarios, test_tabs {
  play(() => {
    anns = joined("ann").open_tab("/people")
    expect anns.is_visible("You don't have permission to do that.")
    coordinators = signed_in("admin").open_tab("/days/2027-03-07")
    expect coordinators.is_visible("There's no haircut day on that date.")
    for tab in [anns, coordinators] { expect tab.attribute("Back to the start", "href") == "/" }
  })
}

const open_to_visitors = "/_calls/account/join /_calls/account/sign_in /_calls/reset/* /_calls/live /_calls/session /_calls/sign_out"

fn play_on_a_haircut_day(scene: fn()) {
  play(() => {
    add_day(signed_in("admin"), march(1))
    scene()
  })
}

// This is called for each of two users, on one server.
fn set_up_users(name: Str) -> Customer {
  (user, signed_out, coordinator) = (joined(name), joined("old-{name}"), signed_in("admin"))
  expect signed_out.post("/_calls/sign_out", "").status() == 204
  (leaver, leaver_id) = invited("left-{name}", :coordinator)
  (gone, gone_id) = invited("gone-{name}", :coordinator)
  _ = coordinator.send(Server.people.set_disabled(gone_id, true))
  log_a_day(coordinator, user, name)
  Customer {
    people: [user],
    staff: [copy coordinator],
    staff_only: [
      "/_calls/people/*",
      "/_calls/barbers/add",
      "/_calls/barbers/update",
      "/_calls/barbers/set_on_list",
      "/_calls/barbers/delete",
      "/_calls/days/*",
      "/_calls/imports/*",
      "/_calls/invitations/take_back",
      "/_calls/shelter/time_zones",
      "/_calls/shelter/update",
    ],
    // `leavers` may use what's shared, which is everything, so someone who has left is here too.
    refused: [
      (signed_out, "/_calls/account/my_name"),
      (gone, "/_calls/* except {open_to_visitors}"),
    ],
    leavers: [(leaver, coordinator.new_call(Server.people.set_disabled(leaver_id, true)))],
  }
}

// access_test can't be relied on to make up arguments for these by itself.
fn log_a_day(coordinator: TestClient, helper: TestClient, name: Str) {
  today = march(1)
  for (reply, turnout) in [(Reply.confirmed, Turnout.came), (Reply.refused, Turnout.absent)] {
    guest = add_barber(coordinator, "{name} {reply.name}")
    ask(helper, today, guest)
    log_reply(helper, today, guest, reply)
    log_turnout(helper, today, guest, turnout)
    helper.send(Server.turnouts.mark_absent(today, [guest]))
  }

  earlier = Earlier { last_asked: today, asked: 2, came: 1 }
  _ = coordinator.send(Server.barbers.add(Details { name: "{name} of old", earlier }))
  import_sheet(coordinator, "Name\n{name} imported")

  slip = add_barber(coordinator, "{name} slip")
  ask(helper, today, slip)
  coordinator.send(take_back_call(coordinator, today, slip))
  helper.send(Server.turnouts.add_walk_in(today, add_barber(coordinator, "{name} unasked")))
}
