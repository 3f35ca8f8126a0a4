// Putting a canceled day back on.
import test_tabs { css }
import server/scenarios { wait }
import ./account { joined, signed_in }
import ./days { march }
import ./forecasts { figures, suggested }
import ./history { Newcomers, add_newcomers }
import ./invitations { ask, log_reply }
import ./main { play }

with scenarios, test_tabs

// Ann asks Malik, Rosa and Theo. Malik and Rosa confirm, Theo refuses, and the day is canceled.
fn fill_and_cancel() -> Newcomers {
  (ids, ann) = (add_newcomers(), joined("ann"))
  for id in [copy ids.malik, copy ids.rosa, copy ids.theo] {
    ask(ann, march(13), id)
    log_reply(ann, march(13), id, if id == ids.theo { :refused } else { :confirmed })
  }

  signed_in("admin").send(Server.days.set_canceled(march(13), true))
  ids
}

fn put_back_on() {
  signed_in("admin").send(Server.days.set_canceled(march(13), false))
}

test "confirmations from before a cancellation don't count, but refusals and rests stand" {
  play(() => {
    _ = fill_and_cancel()
    wait(72h)
    put_back_on()
    tab = signed_in("ann").open_tab("/days/2027-03-13")
    expect figures(tab) == "Ask 1 more, and still short | 0 | 1 | 1 of 2"
    expect suggested(tab) == ["Nina"] and tab.has_text(css(".forecast"), "the estimate to 1.5.")
    expect tab.texts(css(".roster [aria-pressed=true]")) == ["No answer", "No answer", "Said no"]
    expect tab.texts(css(".roster small")) == List.filled(3, Text("Asked Mar 1 by ann · New"))
    tab.visit("/barbers")
    expect tab.count(css(".badge", text: "Resting until Mar 31, 2027")) == 3
  })
}
