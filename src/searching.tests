// The search box on the list of barbers.
import test_tabs { BrowserTab, css }
import server/scenarios { TestClient, wait }
import ./barbers
import ./helpers {
  add_day, ask, barber_id_of, barbers_screen_in, import_sheet, joined, march, preview_of,
  set_up_shelter, signed_in, table_cells, table_rows,
}
import ./main { play }
import ./plans

with scenarios

const box = "Search by name, number or address"

const sheet = """
  Name,Phone,Email,Last asked
  Malik,(415) 555-0101,malik@fades.example,2027-02-20
  Nina,,nina@example.org,
  Omar,415 555 2027,,
  Rosa,415.555.0102,rosa@fades.example,
  Theo,07700 900123,,
  Wanda,628 555 0101,,
  """

// Gives the scene a coordinator, and their tab on the list.
fn play_with_six_barbers(scene: fn(TestClient, BrowserTab)) {
  play(() => {
    coordinator = signed_in("admin")
    add_day(coordinator, march(13))
    import_sheet(coordinator, sheet)
    scene(coordinator, coordinator.open_tab("/barbers"))
  })
}

fn shown(tab: BrowserTab) -> List<Text> { tab.texts(css("td .name")) }

fn search(tab: BrowserTab, typed: Str) -> List<Text> {
  tab.type(box, typed)
  shown(tab)
}

test "a barber is found by part of their number, or by all of it with a country code"
    with test_tabs {
  play_with_six_barbers((_, tab) => {
    expect tab.attribute(box, "placeholder") == box
    for typed in ["0101", "555 0101"] { expect search(tab, typed) == ["Malik", "Wanda"] }
    for typed in ["415-555-0101", "+1 (415) 555 0101"] { expect search(tab, typed) == ["Malik"] }
    expect search(tab, "+44 7700 900123") == ["Theo"]
    for typed in ["555", "0199", "+1 212 555 0101"] { expect search(tab, typed) == [] }
  })
}

test "a barber is found by a part of their address that has the @" with test_tabs {
  play_with_six_barbers((_, tab) => {
    expect search(tab, "@FADES.example") == ["Malik", "Rosa"]
    expect search(tab, " nina@ ") == ["Nina"]
    expect search(tab, "fades") == []
  })
}

test "a search still goes by the name, the status and the date last asked" with test_tabs {
  play_with_six_barbers((_, tab) => {
    expect search(tab, "2027") == ["Malik", "Omar"]
    expect search(tab, "ros") == ["Rosa"] and search(tab, "resting") == ["Malik"]
    expect search(tab, "") == ["Malik", "Nina", "Omar", "Rosa", "Theo", "Wanda"]
  })
}

test "a barber who is found in both ways is listed once, and a number isn't mixed with a name"
    with test_tabs {
  play_with_six_barbers((coordinator, tab) => {
    import_sheet(coordinator, "Name,Phone,Email\nShop 0101,555 0101,\nDee @ Fades,,\nUnit 0102,,")
    tab.reload()
    expect search(tab, "0101") == ["Malik", "Shop 0101", "Wanda"]
    expect search(tab, "0102") == ["Rosa", "Unit 0102"]
    expect search(tab, "@") == ["Dee @ Fades", "Malik", "Nina", "Rosa"]
    for typed in ["malik 0101", "0101 555", "rosa rosa@"] { expect search(tab, typed) == [] }
  })
}

test "those who are found by number can be sorted and filtered, on the list or off it"
    with test_tabs {
  play_with_six_barbers((coordinator, tab) => {
    coordinator.send(Server.barbers.set_on_list(barber_id_of(coordinator, "Wanda"), false))
    wait(3s)
    expect search(tab, "0101") == ["Malik", "Wanda"]
    expect table_rows(tab) == [
      "Malik | Resting until Mar 20, 2027 | Feb 20, 2027 | 4 weeks | New · 50%",
      "Wanda | Off the list | Never | 4 weeks | New · 50%",
    ]

    tab.click("Barber")
    expect shown(tab) == ["Wanda", "Malik"]
    tab.click("Filter by Status")
    tab.click("Resting")
    expect shown(tab) == ["Malik"]

    tab.press("escape")
    tab.click("Reset")
    expect shown(tab).size == 6 and tab.value(box) == "" and tab.is_focused(box)
  })
}

test "a helper finds the barbers who were asked, and searching changes nothing" with test_tabs {
  play_with_six_barbers((coordinator, _) => {
    ann = joined("ann")
    for name in ["Rosa", "Theo"] { ask(ann, march(13), barber_id_of(ann, name)) }
    (listed, tab) = (ann.send(Server.barbers.list()), ann.open_tab("/barbers"))
    expect search(tab, "900123") == ["Theo"]
    for typed in ["+1 415 555 0102", "rosa@"] { expect search(tab, typed) == ["Rosa"] }
    tab.click("Rosa")
    expect tab.address() == "/barbers/{barber_id_of(ann, "Rosa")}"
      and tab.is_visible("415.555.0102")

    guests = coordinator.send(Server.plans.for_day(march(13))).guests
    expect guests.map(it => Text(it.volunteer.name)) == ["Rosa", "Theo"]
    expect ann.send(Server.barbers.list()) == listed
  })
}

test "a helper can't search by a number or an address that's hidden from them, and is told so"
    with test_tabs {
  play_with_six_barbers((coordinator, coordinators) => {
    (tab, notice) = (joined("ann").open_tab("/barbers"), "only finds barbers who have been asked")
    for typed in ["0101", "+1 628 555 0101", "@"] {
      expect search(tab, typed) == [] and tab.has_text(css("main"), notice)
    }

    expect search(tab, "2027") == ["Malik"]
    expect search(tab, "wan") == ["Wanda"] and not tab.has_text(css("main"), notice)
    expect search(coordinators, "0199") == [] and not coordinators.has_text(css("main"), notice)

    ask(coordinator, march(13), barber_id_of(coordinator, "Wanda"))
    wait(3s)
    expect search(tab, "0101") == ["Wanda"]
    expect tab.received_text().contains("628 555 0101")
    for hidden in ["555-0101", "fades.example"] { expect not tab.received_text().contains(hidden) }
  })
}

test "a search follows a change of number" with test_tabs {
  play_with_six_barbers((coordinator, tab) => {
    expect search(tab, "0102") == ["Rosa"]
    for (name, phone) in [("Rosa", "415 555 0199"), ("Omar", "2027")] {
      form = coordinator.open_tab("/barbers/{barber_id_of(coordinator, name)}")
      form.click("Edit")
      form.type("Phone", phone)
      form.click("Save")
    }

    wait(3s)
    expect shown(tab) == [] and search(tab, "0199") == ["Rosa"]
    expect search(tab, "415 555 2027") == []
  })
}

test "the whole of a long list is searched, and what's found comes in pages" with test_tabs {
  set_time_limit(2m)
  play_with_six_barbers((coordinator, tab) => {
    rows = List.filled_by(1000, at => "Barber {at + 1},212 700 {(at + 1).zero_pad(4)}")
    import_sheet(coordinator, "Name,Phone\n{rows.join("\n")}")
    tab.reload()
    expect search(tab, "212 700 0777") == ["Barber 777"]
    expect search(tab, "212 700") == List.filled_by(25, at => "Barber {at + 1}")
    expect tab.is_visible("1–25 of 1,000")
    tab.click("Page 40")
    expect shown(tab) == List.filled_by(25, at => "Barber {at + 976}")
    expect search(tab, "700 0001") == ["Barber 1"]
  })
}

test "a number finds the same barbers whatever spaces, signs and digits it's written with"
    with test_tabs {
  play_with_six_barbers((_, tab) => {
    for typed in ["-0101", "0.101", " + ( 0 1 ) - 0 . 1 ", "555\u{a0}0101", "０１０１", "٠١٠١"] {
      expect (typed, search(tab, typed)) == (typed, ["Malik", "Wanda"])
    }
  })
}

test "a number or an address that's copied from a phone finds its barber, if the user may see it"
    with test_tabs {
  play(() => {
    coordinator = signed_in("admin")
    add_day(coordinator, march(13))
    import_sheet(coordinator, "Name,Phone,Email\nMalik,(415) 555-0101,malik@fades.example\nRosa,,")
    tab = coordinator.open_tab("/barbers")
    pasted = [
      "\u{202a}+1 (415) 555-0101\u{202c}",
      "\u{202a}+1 (415) 555\u{2011}0101\u{202c}",
      "415–555–0101",
      "\u{feff}415\u{200b} \u{200e} 555\u{2212}01\u{ad}01",
      "\u{202a}malik@fades.example\u{202c}",
    ]
    ann = joined("ann")
    anns = ann.open_tab("/barbers")
    for typed in pasted {
      expect (typed, search(tab, typed), search(anns, typed)) == (typed, ["Malik"], [])
      expect anns.has_text(css("main"), "only finds barbers who have been asked")
    }

    expect search(tab, "\u{202a}+1 (212) 555-0101\u{202c}") == []
    ask(ann, march(13), barber_id_of(coordinator, "Malik"))
    wait(3s)
    for typed in pasted { expect (typed, search(anns, typed)) == (typed, ["Malik"]) }
  })
}

test "a minus sign is a dash in a number, but not in a name" with test_tabs {
  play(() => {
    (coordinator, number) = (signed_in("admin"), "415\u{2212}555\u{2212}0101")
    import_sheet(coordinator, "Name,Phone\nJo-Ann,415 555 0101")
    expect preview_of(coordinator, "Name\nJo–Ann").rows.map(it => it.before?.id)
      == [some(barber_id_of(coordinator, "Jo-Ann"))]

    with_minus = preview_of(coordinator, "Name,Phone\nJo\u{2212}Ann,{number}")
    expect with_minus.rows.map(it => it.before is none) == [true]
    expect with_minus.warnings.map(it => it.message)
      == ["Jo\u{2212}Ann has the same phone number as Jo-Ann."]
    expect search(coordinator.open_tab("/barbers"), number) == ["Jo-Ann"]
  })
}

// ## Searching by the date last asked

test "an earlier record is found by the shelter's date, wherever the reader is" with test_tabs {
  play(() => {
    coordinator = signed_in("admin")
    set_up_shelter(coordinator, "America/Chicago")
    import_sheet(coordinator, "Name,Last asked\nMalik,2027-02-14\nRosa,2026-12-31")
    tab = barbers_screen_in(each("America/New_York", "Asia/Tokyo", "America/Los_Angeles"))
    for typed in ["Feb 14", "2027"] { expect search(tab, typed) == ["Malik"] }
    for typed in ["Dec 31", "2026"] { expect search(tab, typed) == ["Rosa"] }
    expect search(tab, "Feb 15") == []
  })
}

test "a date finds just the rows that show it, whichever clock each is shown by" with test_tabs {
  set_time_limit(2m)
  play(() => {
    coordinator = signed_in("admin")
    set_up_shelter(coordinator, each("Pacific/Honolulu", "Pacific/Kiritimati"))
    add_day(coordinator, march(13))
    import_sheet(coordinator, "Name,Last asked\nAl,2026-12-31\nBo,2027-01-01\nCy,2026-10-31\nDi,")
    ask(coordinator, march(13), barber_id_of(coordinator, "Cy"))
    tab = barbers_screen_in(each("Pacific/Pago_Pago", "UTC", "Pacific/Kiritimati"))
    rows = table_cells(tab).map(row => (row[0], row[2]))
    for typed in ["Oct", "Nov", "Dec", "Jan", "Feb", "Mar", "2026", "2027", "28,", "30,", "31,"] {
      showing = rows.filter(((_, date)) => date.contains(typed)).map(((name, _)) => name)
      expect (typed, search(tab, typed)) == (typed, showing)
    }

    // Never isn't a date, or a search for Eve would find everyone who is new.
    expect search(tab, "eve") == []
    expect search(tab, "").size == 4
    for order in ["Al Bo Cy Di", "Cy Bo Al Di"] {
      tab.click("Last asked")
      expect shown(tab).join(" ") == order
    }
  })
}
