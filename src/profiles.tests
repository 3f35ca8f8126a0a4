import test_tabs { css }
import server/scenarios
import ./days
import ./helpers { add_barber, add_day, ask, joined, march, signed_in, table_rows }
import ./history { play_four_days }
import ./main { play }
import ./turnouts

test "a barber's screen shows their rate, and which days went into it" with scenarios, test_tabs {
  play(() => {
    (ids, ann) = (play_four_days(chairs: 2), joined("ann"))
    rosa = ids.get("Rosa") else never
    ann.send(Server.turnouts.add_walk_in(march(4), rosa))
    ask(ann, march(13), rosa)
    tab = ann.open_tab("/barbers/{rosa}")
    expect tab.texts(css(".stats dd"))
      == ["33%", "Came to 1 of 3", "None", "between requests", "Mar 5, 2027", "Can be asked"]
    expect table_rows(tab) == [
      "Mar 13, 2027 | Mar 5 by ann | No answer | Still to come | No",
      "Mar 4, 2027 | Not asked | – | Came | No",
      "Mar 3, 2027 | Mar 3 by Coordinator | Said no | Didn't come | Yes",
      "Mar 2, 2027 | Mar 2 by Coordinator | No answer | Didn't come | Yes",
      "Mar 1, 2027 | Mar 1 by Coordinator | No answer | Came | Yes",
    ]
    expect not tab.is_visible("Edit")

    signed_in("admin").send(Server.days.set_canceled(march(13), true))
    tab.reload()
    expect tab.texts(css("td"))[3] == "Day canceled"
  })
}

test "a rest that ends next year isn't shown as ending next month" with scenarios, test_tabs {
  play(() => {
    coordinator = signed_in("admin")
    malik = add_barber(coordinator, "Malik", rest_days: 400)
    add_day(coordinator, march(6))
    ask(coordinator, march(6), malik)
    for address in [Text("/barbers"), "/barbers/{malik}"] {
      expect coordinator.open_tab(address).texts(css(".badge")) == ["Resting until Apr 4, 2028"]
    }
  })
}
