import test_tabs { css }
import server/scenarios { TestClient }
import ./helpers { add_day, joined, march, signed_in }
import ./main { play }

with scenarios

test "a coordinator adds a day, changes its chairs, cancels it and removes it" with test_tabs {
  play(() => {
    tab = signed_in("admin").open_tab("/")
    tab.click("Add a day")
    tab.type("Date", "2027-03-06")
    tab.type("Chairs", "0")
    tab.click("Save")
    expect tab.is_visible("Enter a number of chairs from 1 to 99.")
    tab.type("Chairs", "4")
    tab.click("Save")
    tab.click("Saturday, March 6")
    expect tab.is_visible("In 5 days · 4 chairs")

    tab.click("Edit")
    tab.type("Chairs", "3")
    tab.type("Hours", "10 to 2")
    tab.click("Save")
    expect tab.is_visible("In 5 days · 3 chairs · 10 to 2")

    tab.click("More")
    tab.click("Cancel this day")
    tab.click("Cancel the day")
    expect tab.is_visible("Canceled · 3 chairs · 10 to 2")
    tab.click("Edit")
    tab.type("Chairs", "5")
    tab.click("Save")
    expect tab.is_visible("Canceled · 5 chairs · 10 to 2")
    tab.click("More")
    tab.click("Put this day back on")
    expect tab.is_visible("In 5 days · 5 chairs · 10 to 2")
    tab.click("More")
    tab.click("Remove this day")
    expect tab.address() == "/" and tab.count(css(".day-card")) == 0
  })
}

test "a day can't be added in the past, twice, or by a helper" {
  play(() => {
    coordinator = signed_in("admin")
    add_day(coordinator, march(1))
    expect add_day(coordinator, march(1)) fails e and e.message.contains("already a haircut day")
    yesterday = march(1).plus_days(-1) else never
    expect add_day(coordinator, yesterday) fails e and e.message == "That date has passed."
    expect add_day(joined("ann"), march(6)) fails e and e.kind is :forbidden
  })
}

test "the days are listed with the soonest first, and a helper can't change them" with test_tabs {
  play(() => {
    coordinator = signed_in("admin")
    for day in [20, 1, 6] { add_day(coordinator, march(day)) }
    tab = joined("ann").open_tab("/")
    expect tab.texts(css(".day-card h3"))
      == ["Monday, March 1", "Saturday, March 6", "Saturday, March 20"]
    expect not tab.is_visible("Add a day")
    tab.click("Monday, March 1")
    expect tab.is_visible("Today · 2 chairs") and not tab.is_visible("Edit")
  })
}

test "a new day is offered the latest day's chairs and hours, even if that's canceled"
    with test_tabs {
  play(() => {
    coordinator = signed_in("admin")
    tab = coordinator.open_tab("/")
    tab.click("Add a day")
    expect (tab.value("Chairs"), tab.value("Hours")) == ("4", "")
    tab.click("Cancel")

    coordinator.send(Server.days.add(march(20), Setup { chairs: 6, hours: "Noon to 4" }))
    coordinator.send(Server.days.add(march(2), Setup { chairs: 2, hours: "10 to 2" }))
    coordinator.send(Server.days.set_canceled(march(20), true))
    tab.reload()
    expect tab.is_visible("Tomorrow · 2 chairs · 10 to 2")
    tab.click("Add a day")
    expect (tab.value("Chairs"), tab.value("Hours")) == ("6", "Noon to 4")
    tab.type("Date", "2027-03-20")
    tab.click("Save")
    expect tab.is_visible(
      "There's already a haircut day on that date. It's canceled, and you can put it back on."
    )
  })
}
