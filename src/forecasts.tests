// The figures here were worked out by hand, from the table in history.tests.
import test_tabs { BrowserTab, css }
import server/scenarios { wait }
import ./barbers
import ./days
import ./helpers {
  add_day, april, ask, figures, import_sheet, joined, log_reply, log_turnout, march, signed_in,
  suggested, table_rows,
}
import ./history { add_newcomers, play_four_days }
import ./main { play }

with scenarios, test_tabs

test "the estimate and the suggestions follow each invitation and reply" {
  play(() => {
    ids = play_four_days(chairs: 1)
    ann = joined("ann")
    tab = ann.open_tab("/days/2027-03-13")
    expect figures(tab) == "Ask 4 more | 0 | 0 | 0 of 1"
    expect suggested(tab) == ["Nina", "Theo", "Rosa", "Malik"]
    expect tab.texts(css(".suggested .share")) == ["+0.5", "+0", "+0.33", "+0.75"]
    expect tab.is_visible("That would bring the estimate to 1.58.")
    expect tab.is_visible("Last asked Mar 3, 2027 · Came to 1 of 3")

    ask(ann, march(13), ids.get("Malik") else never)
    tab.reload()
    expect figures(tab) == "Ask 1 more | 0 | 0.75 | 0.75 of 1" and suggested(tab) == ["Nina"]
    tab.click("Others who can be asked (2)")
    expect tab.texts(css(".reserve .name")) == ["Theo", "Rosa"]

    ask(ann, march(13), ids.get("Rosa") else never)
    tab.reload()
    expect figures(tab) == "Enough have been asked | 0 | 1.08 | 1.08 of 1" and suggested(tab) == []
    expect tab.texts(css(".roster .share")) == ["counts 0.75", "counts 0.33"]

    tab.click("Malik: Said no")
    expect figures(tab) == "Ask 2 more, and still short | 0 | 0.33 | 0.33 of 1"
    tab.click("Rosa: Confirmed")
    expect figures(tab) == "Every chair is taken | 1 | 0 | 1 of 1"
    expect tab.texts(css(".roster .share")) == ["counts 0", "counts 1"]
    tab.click("Malik: Confirmed")
    expect tab.is_visible("That's 1 barber more than there are chairs for.")
  })
}

test "the first screen draws each day's chairs, and a request for one day affects the other" {
  play(() => {
    (ids, ann) = (play_four_days(chairs: 3), joined("ann"))
    add_day(signed_in("admin"), march(20), chairs: 1)
    for name in ["Nina", "Malik"] { ask(ann, march(13), ids.get(name) else never) }
    log_reply(ann, march(13), ids.get("Nina") else never, :confirmed)

    tab = ann.open_tab("/")
    expect tab.texts(css(".verdict")) == ["Ask 2 more, and still short", "Ask 3 more"]
    expect tab.texts(css(".day-card .tally"))
      == ["1.75 expected · 1 confirmed", "0 expected · 0 confirmed"]
    fills = [1, 2, 3].map(n => {
      tab.attribute(css(".day-card:first-child .chair:nth-child({n}) .fill"), "style") else ""
    })

    expect fills == ["width: 100%;", "width: 75%;", "width: 0%;"]
    expect tab.count(css(".chair.certain")) == 1

    // Nina is resting now, and Malik has gone to the back of the line.
    tab.click("Saturday, March 20")
    expect suggested(tab) == ["Theo", "Rosa", "Malik"]
    expect tab.has_text(css(".alert"), "Saturday, March 13 is sooner")
  })
}

test "on the day, a no-show stops counting, and a barber whose rest has ended is suggested" {
  play(() => {
    (ids, ann) = (play_four_days(chairs: 1), joined("ann"))
    add_day(signed_in("admin"), march(6))
    ask(ann, march(6), ids.get("Nina") else never)
    ask(ann, march(13), ids.get("Malik") else never)
    log_reply(ann, march(13), ids.get("Malik") else never, :confirmed)
    wait(24h * 8)

    tab = signed_in("ann").open_tab("/days/2027-03-13")
    expect figures(tab) == "Every chair is taken | 1 | 0 | 1 of 1"
    tab.click("Malik: Didn't come")
    expect figures(tab) == "Ask 3 more if there's still time, and still short | 0 | 0 | 0 of 1"
    expect suggested(tab) == ["Theo", "Rosa", "Nina"]
    tab.visit("/days/2027-03-02")
    expect figures(tab) == "1 chair empty"
      and tab.is_visible("1 barber came, and 3 had been asked.")
  })
}

test "a sooner day is only mentioned while it needs barbers, and the resting are in order" {
  play(() => {
    (ids, ann) = (play_four_days(chairs: 1), joined("ann"))
    add_day(signed_in("admin"), march(20))
    nina = ids.get("Nina") else never
    ask(ann, march(13), nina)
    log_reply(ann, march(13), nina, :confirmed)
    tab = ann.open_tab("/days/2027-03-20")
    expect tab.count(css(".alert")) == 0
    tab.click("Resting (2)")
    expect tab.texts(css(".resting .name")) == ["Nina", "Wanda"]
  })
}

test "each past day says how it went, and a canceled one needs no record" {
  play(() => {
    (ids, coordinator) = (play_four_days(chairs: 1), signed_in("admin"))
    add_day(coordinator, march(5))
    ask(coordinator, march(5), ids.get("Theo") else never)
    coordinator.send(Server.days.set_canceled(march(5), true))
    wait(24h)
    tab = signed_in("admin").open_tab("/")
    expect table_rows(tab) == [
      "Friday, March 5 | 2 | 1 | 0 | Canceled",
      "Thursday, March 4 | 2 | 1 | 1 | 1 chair empty",
      "Wednesday, March 3 | 2 | 2 | 1 | 1 chair empty",
      "Tuesday, March 2 | 2 | 3 | 1 | 1 chair empty",
      "Monday, March 1 | 2 | 3 | 2 | Every chair filled",
    ]
    expect not tab.has_text(css("main"), "Record who came")
  })
}

test "a short day says so if asking those who are left wouldn't raise the estimate" {
  play(() => {
    ids = add_newcomers()
    ask(joined("ann"), march(13), ids.theo)
    wait(24h * 31)
    coordinator = signed_in("admin")
    log_turnout(coordinator, march(13), ids.theo, :absent)
    for id in [copy ids.malik, copy ids.rosa, copy ids.nina] {
      coordinator.send(Server.barbers.set_on_list(id, false))
    }

    add_day(coordinator, april(17), chairs: 1)
    tab = signed_in("ann").open_tab("/days/2027-04-17")
    expect suggested(tab) == ["Theo"]
    expect tab.texts(css(".forecast hgroup p"))
      == ["That's everyone who can be asked now, and asking them wouldn't raise the estimate."]
  })
}

// README.md shows this example.
test "a day is filled from an imported list" {
  sheet = """
    Name,Phone,Rest days,Last asked,Asked,Came
    Malik,555 0101,14,2026-11-07,4,3
    Rosa,555 0102,28,2026-12-05,2,2
    Nina,,,,,
    """

  play(() => {
    coordinator = signed_in("admin")
    add_day(coordinator, march(13))
    import_sheet(coordinator, sheet)
    tab = joined("ann").open_tab("/days/2027-03-13")
    expect figures(tab) == "Ask 3 more | 0 | 0 | 0 of 2"
    expect suggested(tab) == ["Nina", "Malik", "Rosa"]
    for (name, estimate) in [("Nina", "0.5"), ("Malik", "1.25"), ("Rosa", "2.25")] {
      tab.click("Ask {name}")
      tab.click("Done")
      expect tab.texts(css(".total dd")) == ["{estimate} of 2"]
    }

    expect tab.is_visible("Enough have been asked")
    expect tab.is_visible("Wait for the replies. If some say no, more names will be suggested.")
    for name in ["Malik", "Rosa"] { tab.click("{name}: Confirmed") }
    expect figures(tab) == "Every chair is taken | 2 | 0.5 | 2.5 of 2"
    expect tab.is_visible("There's no need to ask anyone else.")
  })
}
