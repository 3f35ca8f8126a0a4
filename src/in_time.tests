// Helpers aren't sent after barbers who can't come in time.
import test_tabs { BrowserTab, css }
import server/scenarios { wait }
import ./barbers { Details }
import ./days { Setup }
import ./earlier { Earlier }
import ./helpers {
  add_barber, add_day, ask, barber_id_of, february, figures, import_sheet, joined, log_turnout,
  march, signed_in, suggested,
}
import ./main { play }
import ./plans
import ./profiles

with scenarios, test_tabs

// ## Asking on the day itself

// Gives the scene Ann's tab on the first screen, at 8 PM on March 13. Malik came that day and Rosa
// didn't, and Theo and Wanda have never been asked.
fn play_the_evening_after(scene: fn(BrowserTab)) {
  play(() => {
    coordinator = signed_in("admin")
    coordinator.send(Server.days.add(march(13), Setup { chairs: 2, hours: "10 AM to 2 PM" }))
    for day in [20, 27] { add_day(coordinator, march(day)) }
    import_sheet(coordinator, "Name,Phone\nMalik,\nRosa,\nTheo,555 0103\nWanda,")
    early = joined("ann").open_tab("/days/2027-03-13")
    for name in ["Malik", "Rosa"] {
      early.click("Ask {name}")
      early.click("Done")
    }

    early.close()
    wait(24h * 12 + 11h)
    ann = signed_in("ann")
    log_turnout(ann, march(13), barber_id_of(ann, "Malik"), :came)
    log_turnout(ann, march(13), barber_id_of(ann, "Rosa"), :absent)
    scene(ann.open_tab("/"))
  })
}

test "more are only called for today if there's still time, and a later day passes over today" {
  play_the_evening_after(tab => {
    expect tab.texts(css(".verdict")) == [
      "Ask 2 more if there's still time",
      "Ask 2 more, and still short",
      "Ask 2 more, and still short",
    ]
    tab.visit("/days/2027-03-13")
    expect figures(tab) == "Ask 2 more if there's still time | 1 | 0 | 1 of 2"
    expect suggested(tab) == ["Theo", "Wanda"] and tab.has_text(css(".asking"), "still time")
    tab.visit("/days/2027-03-20")
    expect tab.count(css(".alert")) == 0 and not tab.has_text(css("main"), "still time")
    tab.visit("/days/2027-03-27")
    expect tab.has_text(css(".alert"), "Saturday, March 20 is sooner")
  })
}

test "on the day itself, Ask first asks whether there's time, and declining logs nothing" {
  play_the_evening_after(tab => {
    tab.visit("/days/2027-03-13")
    tab.click("Ask Theo")
    expect tab.has_text(css("dialog"), "Is there still time for Theo to come today?")
    expect tab.has_text(css("dialog"), "10 AM to 2 PM")
    if each(true, false) { tab.click("Don't ask") } else { tab.press("escape") }
    wait(3s)
    ann = signed_in("ann")
    theo = ann.send(Server.profiles.one(barber_id_of(ann, "Theo")))
    expect theo.history == [] and theo.volunteer.availability is :free and theo.contact is none
    expect suggested(tab) == ["Theo", "Wanda"] and not tab.received_text().contains("555 0103")

    tab.click("Ask Theo")
    tab.click("Yes, ask them")
    expect tab.has_text(css("dialog"), "The invitation is logged") and tab.is_visible("555 0103")
    tab.click("Done")
    tab.visit("/days/2027-03-20")
    tab.click("Ask Wanda")
    expect tab.has_text(css("dialog"), "The invitation is logged")
  })
}

test "a helper who is overtaken while they answer the question is told so" {
  play_the_evening_after(tab => {
    tab.visit("/days/2027-03-13")
    tab.click("Ask Theo")
    coordinator = signed_in("admin")
    ask(coordinator, march(20), barber_id_of(coordinator, "Theo"))
    wait(3s)
    expect tab.has_text(css("body"), "This page changed before you could answer")
    expect not tab.is_visible("Yes, ask them")
    expect tab.texts(css(".roster .name")) == ["Malik", "Rosa"]
  })
}

test "a screen that was left open overnight asks the question once its day has come" {
  play(() => {
    coordinator = signed_in("admin")
    add_day(coordinator, march(2))
    _ = add_barber(coordinator, "Theo")
    wait(14h + 59m)
    tab = coordinator.open_tab("/days/2027-03-02")
    wait(2m)
    tab.click("Ask Theo")
    expect tab.is_visible("Is there still time for Theo to come today?")
  })
}

test "however short a day is, its screens doubt that there's time just on the day itself" {
  set_time_limit(2m)
  play(() => {
    (day, free, hours) = (each(1, 2), each(0, 1, 5), each("", "Noon"))
    coordinator = signed_in("admin")
    coordinator.send(Server.days.add(march(day), Setup { chairs: 2, hours }))
    for n in 0..free { _ = add_barber(coordinator, "Barber {n}") }
    tab = coordinator.open_tab("/")
    for address in ["/", "/days/2027-03-0{day}"] {
      tab.visit(address)
      expect tab.has_text(css(".verdict"), "if there's still time") == (day == 1 and free > 0)
    }

    expect not tab.has_text(css("main"), "rest period")
    if free == 0 { return }

    // Four fill the chairs, so a fifth isn't among those who are suggested.
    if free == 5 { tab.click("Others who can be asked (1)") }
    tab.click("Ask Barber {free - 1}")
    expect tab.has_text(css("dialog"), "still time") == (day == 1)
    expect tab.has_text(css("dialog"), "hours are") == (day == 1 and hours != "")
    expect coordinator.send(Server.plans.for_day(march(day))).guests.is_empty() == (day == 1)
  })
}

// ## Resting barbers who come free in time

test "a short day says how many resting barbers come free before its date, and when the first does" {
  play(() => {
    coordinator = signed_in("admin")
    for day in [5, 13, 14] { add_day(coordinator, march(day), chairs: 1) }

    // These rest until 11:59 PM on March 13, 5 and 14.
    for (name, rest_days) in [("Malik", 21), ("Rosa", 13), ("Theo", 22)] {
      earlier = Earlier { last_asked: february(20) }
      _ = coordinator.send(Server.barbers.add(Details { name, rest_days, earlier }))
    }

    tab = joined("ann").open_tab("/days/2027-03-14")
    expect tab.texts(css(".coming-free"))
      == ["2 resting barbers come free in time, the first on Mar 5, 2027, 11:59 PM."]
    tab.visit("/days/2027-03-13")
    expect tab.texts(css(".coming-free"))
      == ["1 resting barber comes free in time, on Mar 5, 2027, 11:59 PM."]
    tab.visit("/days/2027-03-05")
    expect tab.is_visible("Short, with nobody to ask") and tab.count(css(".coming-free")) == 0

    for name in ["Nina", "Omar"] { _ = add_barber(coordinator, name) }
    tab.visit("/days/2027-03-13")
    expect tab.is_visible("Ask 2 more") and tab.count(css(".coming-free")) == 0
  })
}

test "a rest that ends on the haircut day isn't in time, and nobody is told to wait for it" {
  play(() => {
    coordinator = signed_in("admin")
    add_day(coordinator, march(13))
    import_sheet(coordinator, "Name,Rest days,Last asked\nMalik,28,2027-02-13\nRosa,28,2027-02-12")
    tab = joined("ann").open_tab("/days/2027-03-13")
    expect tab.texts(css(".forecast hgroup p")) == [
      "Wait for a rest period to end, or find more volunteers.",
      "1 resting barber comes free in time, on Mar 12, 2027, 11:59 PM.",
    ]
    coordinator.send(Server.barbers.set_on_list(barber_id_of(coordinator, "Rosa"), false))
    wait(3s)
    expect tab.texts(css(".forecast hgroup p")) == ["To fill the chairs, find more volunteers."]
  })
}
