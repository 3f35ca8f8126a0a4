import calls { Edit }
import test_tabs { css }
import server/scenarios { TestClient, wait }
import ./barbers { Details, Reach }
import ./helpers {
  add_day, ask, barber_id_of, barber_names, barbers_screen_in, february, figures, joined,
  listed_barbers, log_turnout, march, previewed_rows, previewing, set_up_shelter, signed_in,
  suggested, take_back_call,
}
import ./history { first_sheet, start_with_first_sheet }
import ./main { play }
import ./profiles
import ./shelter

with scenarios, test_tabs

fn malik_with(earlier: Earlier) -> Details {
  Details { name: "Malik", rest_days: 30, contact: Reach { phone: "555 0101" }, earlier }
}

fn add_malik(coordinator: TestClient, earlier: Earlier) -> Text {
  coordinator.send(Server.barbers.add(malik_with(earlier)))
}

test "a coordinator enters, corrects and clears an earlier record on the barber's form" {
  play(() => {
    tab = signed_in("admin").open_tab("/barbers")
    tab.click("Add a barber")
    tab.type("Name", "Malik")
    tab.type("Days asked", "4")
    tab.type("Days came", "5")
    tab.click("Save")
    expect tab.texts(css("fieldset .field-error"))
      == [Flaw.missing_date.message, Flaw.came_too_much.message]
    tab.type("Last asked", "2027-02-20")
    tab.type("Days came", "3")
    tab.click("Save")
    tab.click("Malik")
    expect tab.texts(css(".earlier"))
      == ["From before the app: Last asked Feb 20, 2027 · Came to 3 of 4"]
    expect tab.is_visible("They haven't been asked through the app yet.")

    // Unlike an import, the form can put the date back.
    tab.click("Edit")
    tab.type("Last asked", "2027-01-05")
    tab.click("Save")
    expect tab.has_text(css(".earlier"), "Last asked Jan 5, 2027 · Came to 3 of 4")

    tab.click("Edit")
    tab.click("Clear the earlier record")
    tab.click("Save")
    expect tab.count(css(".earlier")) == 0 and tab.is_visible("They haven't been asked yet.")
  })
}

test "an earlier record has both counts or neither, and a date that has come if they were asked" {
  (earlier, flaw): (Earlier, Flaw?) = each(
    (Earlier { last_asked: march(1) }, none),
    (Earlier { asked: 0, came: 0 }, none),
    (Earlier { last_asked: march(1), asked: 999, came: 999 }, none),
    (Earlier { last_asked: march(2) }, some(Flaw.future_date)),
    (Earlier { asked: 1, came: 0 }, some(Flaw.missing_date)),
    (Earlier { last_asked: march(1), came: 0 }, some(Flaw.missing_asked)),
    (Earlier { last_asked: march(1), asked: 0 }, some(Flaw.missing_came)),
    (Earlier { last_asked: march(1), asked: 2, came: 3 }, some(Flaw.came_too_much)),
  )

  play(() => {
    coordinator = signed_in("admin")
    if flaw is some(expected) {
      expect add_malik(coordinator, earlier) fails e and e.message == expected.message
    } else {
      expect coordinator.send(Server.profiles.one(add_malik(coordinator, earlier))).earlier
        == earlier
    }
  })
}

test "a helper sees an earlier record but no number, and can't change it" {
  play(() => {
    earlier = Earlier { last_asked: march(1), asked: 4, came: 3 }
    (malik, ann) = (add_malik(signed_in("admin"), earlier), joined("ann"))
    tab = ann.open_tab("/barbers/{malik}")
    expect tab.has_text(css(".earlier"), "Last asked Mar 1, 2027 · Came to 3 of 4")
    expect not tab.received_text().contains("555 0101") and not tab.is_visible("Edit")
    clearing = Server.barbers.update(malik, Edit.of(malik_with(earlier), malik_with(Earlier {})))
    expect ann.send(clearing) fails e and e.kind is :forbidden
  })
}

test "a date that a new time zone has put after today doesn't stop other edits" {
  play(() => {
    (coordinator, earlier) = (signed_in("admin"), Earlier { last_asked: march(1) })
    malik = add_malik(coordinator, earlier)
    set_up_shelter(coordinator, "Pacific/Honolulu")
    was = malik_with(earlier)
    _ = coordinator.send(Server.barbers.update(malik, Edit.of(was, Details { ..was, note: "Hi" })))
    rosa = Details { name: "Rosa", earlier }
    expect coordinator.send(Server.barbers.add(rosa)) fails e
      and e.message == Flaw.future_date.message
  })
}

test "an earlier record gives a rate and a rest, even of no days" {
  play(() => {
    coordinator = signed_in("admin")
    add_day(coordinator, march(13))
    earlier = Earlier { last_asked: march(1), asked: 4, came: 3 }
    malik = coordinator.send(Server.barbers.add(Details { name: "Malik", rest_days: 0, earlier }))
    tab = coordinator.open_tab("/days/2027-03-13")
    expect suggested(tab) == []
    expect ask(coordinator, march(13), malik) fails e
      and e.message.ends_with("resting until March 1, 2027 at 11:59 PM UTC.")
    tab.close()

    wait(15h)
    later = coordinator.open_tab("/days/2027-03-13")
    expect later.is_visible("Last asked Mar 1, 2027 · Came to 3 of 4")
    later.click("Ask Malik")
    expect figures(later) == "Short, with nobody to ask | 0 | 0.75 | 0.75 of 2"
  })
}

test "an earlier record's date and rest are the shelter's, wherever the reader is" {
  play(() => {
    coordinator = signed_in("admin")
    add_day(coordinator, march(13))
    malik = add_malik(coordinator, Earlier { last_asked: february(1) })
    set_up_shelter(coordinator, "America/New_York")
    reader_zone = each("America/New_York", "UTC", "Asia/Tokyo")
    tab = barbers_screen_in(reader_zone)
    expect tab.texts(css("td"))[1..3] == ["Resting until Mar 3, 2027", "Feb 1, 2027"]
    tab.visit("/barbers/{malik}")
    expect tab.texts(css(".stats dd"))[4..] == ["Feb 1, 2027", "Resting until Mar 3, 2027"]
    tab.visit("/days/2027-03-13")
    tab.click("Resting (1)")
    remark = if reader_zone == "America/New_York" { "" } else { " shelter time" }
    expect tab.texts(css(".resting small")) == ["Can be asked from Mar 3, 2027, 11:59 PM{remark}"]
  })
}

// A browser's rules for a zone may differ from the server's.
test "an earlier record's date is shown as it was entered, whatever the shelter's time zone" {
  set_time_limit(2m)
  play(() => {
    coordinator = signed_in("admin")
    _ = add_malik(coordinator, Earlier { last_asked: february(1) })
    tab = coordinator.open_tab("/barbers")
    for time_zone in coordinator.send(Server.shelter.time_zones()) {
      set_up_shelter(coordinator, time_zone)
      wait(2s)
      expect (time_zone, tab.texts(css("td"))[2]) == (time_zone, "Feb 1, 2027")
    }
  })
}

// ## Records that were imported
//
// The figures here were worked out by hand, from `first_sheet`.

test "an imported barber can be asked from the minute that their rest ends" {
  play(() => {
    (wanda, ann) = (barber_id_of(start_with_first_sheet(), "Wanda"), joined("ann"))
    wait(14h + 58m)
    expect ask(ann, march(13), wanda) fails e and e.message.contains("is resting until")
    wait(1m)
    ask(ann, march(13), wanda)
    expect figures(ann.open_tab("/days/2027-03-13")) == "Ask 3 more | 0 | 1 | 1 of 2"
  })
}

test "invitations add to an earlier record, and the same sheet doesn't count it twice" {
  play(() => {
    (coordinator, ann) = (start_with_first_sheet(), joined("ann"))
    (rosa, theo) = (barber_id_of(ann, "Rosa"), barber_id_of(ann, "Theo"))
    for id in [copy rosa, copy theo] { ask(ann, march(13), id) }
    day = ann.open_tab("/days/2027-03-13")
    expect figures(day).ends_with("1.25 of 2")
    coordinator.send(take_back_call(coordinator, march(13), theo))
    day.reload()
    expect suggested(day) == ["Diaz, Nina", "Theo"]
    expect day.is_visible("Last asked Feb 10, 2027 · Came to 2 of 2")
    day.close()

    wait(24h * 12)
    log_turnout(signed_in("ann"), march(13), rosa, :came)
    wait(24h)
    tab = previewing(signed_in("admin"), first_sheet)
    expect previewed_rows(tab).map(it => it.ends_with(" Unchanged")) == List.filled(5, true)
    rosas_row = "Rosa | Resting until Mar 15, 2027 | Mar 1, 2027 | 2 weeks | Came to 2 of 5 · 40%"
    expect listed_barbers(signed_in("ann").open_tab("/"))[2] == rosas_row
    tab.click("Confirm the import")
    expect listed_barbers(tab)[2] == rosas_row
  })
}

test "an earlier record can be entered under an invitation, cleared, or deleted with its barber" {
  play(() => {
    coordinator = start_with_first_sheet()
    ask(joined("ann"), march(13), barber_id_of(coordinator, "Diaz, Nina"))
    tab = coordinator.open_tab("/barbers/{barber_id_of(coordinator, "Diaz, Nina")}")
    tab.click("Edit")
    tab.type("Last asked", "2027-02-27")
    tab.type("Days asked", "2")
    tab.type("Days came", "0")
    tab.click("Save")
    tab.visit("/days/2027-03-13")
    expect tab.texts(css(".roster .share")) == ["counts 0"]
    add_day(coordinator, march(20))
    tab.visit("/days/2027-03-20")
    tab.click("Resting (3)")
    expect tab.texts(css(".resting small"))[2] == "Can be asked from Mar 29, 2027, 9:00 AM"

    tab.visit("/barbers/{barber_id_of(coordinator, "Malik")}")
    tab.click("Edit")
    for field in ["Last asked", "Days asked", "Days came"] { tab.type(field, "") }
    tab.click("Save")
    tab.visit("/days/2027-03-13")
    expect suggested(tab)[0] == "Malik" and tab.is_visible("Never asked · New")

    tab.click("Rosa")
    tab.click("More")
    tab.click("Delete")
    tab.click("Delete Rosa")
    expect not barber_names(coordinator).has("Rosa")

    set_up_shelter(coordinator, "America/New_York")
    expect listed_barbers(tab)[3].starts_with("Wanda | Resting until Mar 1, 2027 | Feb 15, 2027")
    tab.visit("/days/2027-03-13")
    tab.click("Resting (1)")
    expect tab.is_visible("Can be asked from Mar 1, 2027, 11:59 PM shelter time")
  })
}
