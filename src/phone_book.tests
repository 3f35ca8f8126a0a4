import server/scenarios { TestClient, anonymous, wait }
import ./helpers { ask, joined, march, signed_in, take_back_call }
import ./history { add_newcomers }
import ./main { play }

with scenarios

fn numbers(user: TestClient) -> List<(Text, Text)> {
  user.send(Server.phone_book.list()).map(it => (it.barber_id, Text(it.contact.phone)))
}

test "a coordinator is sent every number, and a helper those of the barbers who are expected" {
  play(() => {
    (ids, coordinator, ann) = (add_newcomers(), signed_in("admin"), joined("ann"))
    everyone: List<(Text, Text)> = [
      (ids.malik, "555 0101"),
      (ids.rosa, "555 0102"),
      (ids.theo, "555 0103"),
      (ids.nina, ""),
    ]
    expect numbers(coordinator) == everyone and numbers(ann) == []
    expect numbers(anonymous()) fails e and e.kind is :signed_out

    for id in [ids.rosa, ids.theo] { ask(coordinator, march(13), id) }
    expect numbers(ann) == everyone[1..3]
    coordinator.send(take_back_call(coordinator, march(13), ids.theo))
    expect numbers(ann) == everyone[1..2]

    // It's then 11:58 PM on March 13.
    wait(24h * 12 + 14h + 58m)
    expect numbers(ann) == everyone[1..2]
    wait(2m)
    expect numbers(ann) == [] and numbers(coordinator) == everyone
  })
}
