import test_tabs { css }
import server/scenarios { TestClient }
import ./account { joined, signed_in }
import ./main { play }

with scenarios

pub fn add_barber(coordinator: TestClient, name: Str, rest_days: Int = 7) -> Text {
  coordinator.send(Server.barbers.add(Details { name, rest_days }))
}

test "a helper sees the barbers by name, but can't add one" with test_tabs {
  play(() => {
    (coordinator, ann) = (signed_in("admin"), joined("ann"))
    _ = (add_barber(coordinator, "Rosa", 30), add_barber(coordinator, "Malik", 14))
    expect ann.open_tab("/").texts(css("td")) == ["Malik", "2 weeks", "Rosa", "30 days"]
    expect add_barber(ann, "Theo") fails e and e.kind is :forbidden
  })
}

test "a barber can't be listed twice, however their name is typed" {
  play(() => {
    coordinator = signed_in("admin")
    _ = add_barber(coordinator, "José Ruiz")
    expect add_barber(coordinator, each("José Ruiz", " JOSÉ  ruiz ")) fails e
      and e.message.contains("already a barber called José Ruiz")
  })
}
