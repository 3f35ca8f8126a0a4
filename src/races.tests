// Several people act on one barber at the same time.
import calls { CallError, Seen }
import concurrency_check { Timing }
import system { FakeDisk }
import tasks
import time { Date }
import server/backend { fake_user }
import server/http
import server/saved_state
import server/scenarios { TestClient }
import ./helpers { add_barber, add_day, is_accepted, joined, march, signed_in }
import ./invitations
import ./main { play }
import ./model { Model, Request, Slot, Step, Wishes }
import ./plans
import ./roles { Role }
import ./state { Barber, Day, database }

fn add_malik_and_days() {
  http.as_staff(Role.coordinator.rank(), coordinator => {
    database.change(coordinator, (db, _) => {
      db.barbers.insert("malik", Barber { name: "Malik", rest_days: 2 })
      for day in [6, 13, 20] { db.days.insert(march(day), Day { chairs: 2 }) }
    }) catch e {
      panic("{e}")
    }
  })
}

// invitations.tests has this race through the whole server. With only the store, each run is short
// enough for many more orders to be tried.
test "of four helpers who ask one barber at once, one succeeds, in whatever order they run"
    with Fs, Disk, FileInfo, FileControl = FakeDisk.new() {
  with saved_state.Store = database.open_in("data") {
    add_malik_and_days()
    dates = [march(6), march(6), march(13), march(20)]
    were_saved =
      simulate(only: [], () => tasks.map_index(4, i => asks_malik("helper {i}", dates[i])))
    expect were_saved.count(it => it) == 1
    winner = were_saved.find(true) else never
    saved = database.state().invitations.all().to_list()
    expect saved.map(((booking, it)) => (booking.1, it.asked_by))
      == [(dates[winner], "helper {winner}")]
  }
}

// Returns false if `invite` refuses. If it's left to the rules to do that, the test fails.
fn asks_malik(helper_id: Text, date: Date) -> Bool {
  helper = fake_user(helper_id)
  database.change(helper, (db, tx) => {
    saved_state.act_as(edit tx, helper_id)
    invitations.invite(helper, edit db, edit tx, date, "malik")
  }) catch CallError(_) {
    return false
  }

  true
}

// ## Different things at once

// Each is about Malik and today, apart from `ask_to_later_day`.
type HelperAct = ask | ask_to_later_day | take_back | log_refusal | log_came | add_walk_in
type CoordinatorAct = cancel | put_back_on | take_back | take_off_list
type HelperActs = List<HelperAct> where 2 <= it.size <= 3
type CoordinatorActs = List<CoordinatorAct> where it.size <= 2

test "whatever two helpers and a coordinator do at once, it's as if they had taken turns" (
  anns: HelperActs,
  bos: HelperActs,
  graces: CoordinatorActs,
  is_asked: Bool,
) with scenarios {
  set_time_limit(2m)
  play(() => {
    team = [joined("ann"), joined("bo"), signed_in("admin")]
    for day in [1, 6] { add_day(team[2], march(day)) }
    malik = add_barber(team[2], "Malik", rest_days: 2)
    var start = Model { now: 0, barbers: [Wishes { rest_days: 2 }] }
    for day in [1, 6] { start.apply(:add_day(day, 2)) }
    if is_asked {
      expect is_accepted(team[0], malik, :ask("ann", today))
      start.apply(:ask("ann", today))
    }

    steps = [
      anns.map(it => helper_step("ann", it)),
      bos.map(it => helper_step("bo", it)),
      graces.map(coordinator_step),
    ]
    pace = Timing { gaps: [0s, 1ms, 3ms] }
    made = concurrency_check.merge(tasks.map_index(3, i => {
      steps[i].map(
        step => concurrency_check.call(step, pace, it => is_accepted(team[i], malik, it))
      )
    }))

    expect made.all(call => call.result is not none)
    unexplained = concurrency_check.find_violation(start, made, (model, call) => {
      is_allowed = model.allows(call.request)
      if is_allowed { model.apply(call.request) }
      call.result == is_allowed
    })

    expect unexplained is none

    // Malik was asked at most once, and didn't come to a day that's canceled.
    (first, later) =
      (team[0].send(Server.plans.for_day(march(1))), team[0].send(Server.plans.for_day(march(6))))
    expect first.guests.size + later.guests.size <= 1
    expect first.summary.stage is not :canceled or first.summary.came == 0
  })
}

const today = Slot { barber: 0, day: 1 }

fn helper_step(helper: Text, act: HelperAct) -> Step {
  match act {
    :ask => :ask(helper, today)
    :ask_to_later_day => :ask(helper, Slot { ..today, day: 6 })
    :take_back => :take_back(helper, today)
    :log_refusal => :set_reply(today, :refused)
    :log_came => :set_turnout(today, :came)
    :add_walk_in => :add_walk_in(today)
  }
}

fn coordinator_step(act: CoordinatorAct) -> Step {
  match act {
    :cancel => :set_canceled(today.day, true)
    :put_back_on => :set_canceled(today.day, false)
    :take_back => :take_back(model.coordinator, today)
    :take_off_list => :set_barber(today.barber, Wishes { rest_days: 2, is_on_list: false })
  }
}
