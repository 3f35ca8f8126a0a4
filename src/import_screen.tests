// The figures here were worked out by hand, from `first_sheet`.
import test_tabs { BrowserTab, css, in_row }
import server/scenarios { TestClient, kill, start, wait }
import ./barbers
import ./helpers {
  add_barber, add_day, ask, barber_id_of, barber_names, import_sheet, invited, joined,
  listed_barbers, march, previewed_rows, previewing, signed_in, suggested,
}
import ./history { first_sheet, sheet_with_problems, start_with_first_sheet }
import ./main { play }

with scenarios, test_tabs

fn details_in_row(tab: BrowserTab, row: Int) -> List<Text> {
  tab.texts(css("tbody tr:nth-child({row}) li"))
}

test "a sheet that's pasted or chosen is previewed, and then gives each barber a rate and a rest" {
  play(() => {
    coordinator = signed_in("admin")
    add_day(coordinator, march(13))
    tab = coordinator.open_tab("/barbers")
    tab.click("Import")
    if each(true, false) {
      tab.type("Rows from a spreadsheet", first_sheet)
      tab.click("Preview")
    } else {
      tab.add_file("list.csv", "text/csv", "\u{feff}{first_sheet}\n".replace("\n", "\r\n"))
      tab.type("Choose a CSV file", "list.csv")
    }

    expect previewed_rows(tab)
      == ["Malik 2 New", "Rosa 3 New", "Theo 4 New", "Diaz, Nina 5 New", "Wanda 6 New"]
    expect details_in_row(tab, 1)
      == ["Phone: 555 0101", "Rest days: 30", "Last asked: Feb 20, 2027", "Came to: 3 of 4"]
    expect barber_names(coordinator) == []
    tab.click("Confirm the import")
    expect tab.address() == "/barbers"
      and tab.is_visible("Imported: 5 new, 0 changed, 0 unchanged.")
    if each(true, false) {
      kill()
      start([])
    }

    expect listed_barbers(tab) == [
      "Diaz, Nina | Can be asked | Never | 4 weeks | New · 50%",
      "Malik | Resting until Mar 22, 2027 | Feb 20, 2027 | 30 days | Came to 3 of 4 · 75%",
      "Rosa | Can be asked | Feb 10, 2027 | 2 weeks | Came to 1 of 4 · 25%",
      "Theo | Can be asked | Feb 10, 2027 | 1 week | Came to 2 of 2 · 100%",
      "Wanda | Resting until Mar 1, 2027 | Feb 15, 2027 | 2 weeks | Came to 1 of 1 · 100%",
    ]
    tab.visit("/days/2027-03-13")
    expect suggested(tab) == ["Diaz, Nina", "Rosa", "Theo"]
    expect tab.texts(css(".forecast hgroup p")) == [
      "That's everyone who can be asked now, and would bring the estimate to 1.75.",
      "1 resting barber comes free in time, on Mar 1, 2027, 11:59 PM.",
    ]
    tab.click("Resting (2)")
    expect tab.texts(css(".resting small"))[1] == "Can be asked from Mar 22, 2027, 11:59 PM"
  })
}

test "a helper is offered no import" {
  play(() => {
    tab = joined("ann").open_tab("/barbers")
    expect not tab.is_visible("Import")
    tab.visit("/barbers/import")
    expect tab.is_visible("Only a coordinator can import barbers.")
      and not tab.is_visible("Preview")
  })
}

test "a file that isn't UTF-8 is refused, and not read with the wrong accents" {
  play(() => {
    tab = signed_in("admin").open_tab("/barbers/import")
    tab.add_file("list.csv", "text/csv", concat(["Name\nJos", [0xe9]]))
    tab.type("Choose a CSV file", "list.csv")
    expect tab.screen().contains("Save it as CSV UTF-8") and tab.count(css(".preview")) == 0
  })
}

test "a sheet with tabs updates barbers, and the preview says what changes and what's kept" {
  play(() => {
    coordinator = start_with_first_sheet()
    theo = barber_id_of(coordinator, "Theo")
    coordinator.send(Server.barbers.set_on_list(theo, false))
    tab = previewing(
      coordinator,
      "came\tASKED\tname\trest days\tlast asked\n5\t6\tmalik\t7\t2027-01-05\n\t\tTheo\t21\t2027-02-25",
    )
    expect previewed_rows(tab) == ["Malik 2 Changed", "Theo 3 Changed"]
    expect details_in_row(tab, 1) == [
      "Phone: 555 0101",
      "Rest days: 30",
      "Last asked: Feb 20, 2027",
      "Came to: 3 of 4 → 5 of 6",
      "The longer rest is kept, and not the sheet's 7 days.",
      "The later date is kept, and not the sheet's Jan 5, 2027.",
    ]
    expect details_in_row(tab, 2)[1..]
      == ["Rest days: 7 → 21", "Last asked: Feb 10, 2027 → Feb 25, 2027", "Came to: 2 of 2"]
    tab.click("Confirm the import")
    rows = listed_barbers(tab)
    expect rows[1]
      == "Malik | Resting until Mar 22, 2027 | Feb 20, 2027 | 30 days | Came to 5 of 6 · 83%"
    expect rows[3] == "Theo | Off the list | Feb 25, 2027 | 3 weeks | Came to 2 of 2 · 100%"
    tab.click("Malik")
    expect tab.is_visible("555 0101")

    coordinator.send(Server.barbers.set_on_list(theo, true))
    tab.visit("/days/2027-03-13")
    tab.click("Resting (3)")
    expect tab.texts(css(".resting small"))[1] == "Can be asked from Mar 18, 2027, 11:59 PM"
  })
}

test "a sheet with problems can't be confirmed, and nor can one that's edited after its preview" {
  play(() => {
    tab = previewing(start_with_first_sheet(), sheet_with_problems)
    expect tab.texts(css(".problems li")).map(it => Text(it.cut(':').0))
      == ["Line 3", "Line 4", "Line 5", "Line 6", "Line 7", "Line 8"]
    expect not tab.is_visible("Confirm the import")
    tab.type("Rows from a spreadsheet", "Name\nOmar")
    tab.click("Preview")
    expect tab.is_visible("Confirm the import")
    tab.type("Rows from a spreadsheet", "Name\nPia")
    expect not tab.is_visible("Confirm the import")
  })
}

test "a shared number, an invitation meanwhile and a lost reply don't stop an import or repeat it" {
  play(() => {
    coordinator = start_with_first_sheet()
    tab = previewing(coordinator, "Name,Phone\nMal,(555) 0101")
    expect tab.texts(css(".warnings li")) == ["Line 2: Mal has the same phone number as Malik."]
    ask(joined("ann"), march(13), barber_id_of(coordinator, "Rosa"))
    tab.set_network(each(:ok, :lost_reply(1)))
    tab.click("Confirm the import")
    wait(10s)
    expect tab.address() == "/barbers" and barber_names(coordinator).size == 6
  })
}

test "if the list has changed, confirming saves nothing and shows a fresh preview" {
  play(() => {
    coordinator = start_with_first_sheet()
    tab = previewing(coordinator, "Name,Rest days\nOmar,14\nPia,14")
    _ = add_barber(invited("bo", :coordinator).0, "Omar", rest_days: 7)
    wait(3s)
    expect previewed_rows(tab) == ["Omar 2 New", "Pia 3 New"]
    tab.click("Confirm the import")
    expect barber_names(coordinator).size == 6
      and tab.has_text(css("[role=alert]"), "nothing was saved")
    expect previewed_rows(tab) == ["Omar 2 Changed", "Pia 3 New"]
    expect details_in_row(tab, 1) == ["Rest days: 7 → 14"]
    wait(1s)
    tab.click("Confirm the import")
    expect barber_names(coordinator).size == 7
  })
}

test "a sheet of 1,000 barbers goes in, each with the longest note" {
  play(() => {
    coordinator = signed_in("admin")
    rows = List.filled_by(1000, n => "Barber {n},{"é".repeat(500)}")
    tab = previewing(coordinator, "Name,Note\n{rows.join("\n")}")
    expect tab.is_visible("1,000 new, 0 changed, 0 unchanged. Nothing has been saved yet.")
    tab.click("Confirm the import")
    expect barber_names(coordinator) == List.filled_by(1000, n => "Barber {n}")
  })
}

// ## Stray quotes

// Rosa's and Theo's notes are each a lone quote, for "same as above".
const ditto_sheet = """
  Name,Note,Phone,Rest days,Last asked
  Malik,Prefers a text,415 555 0101,30,2027-02-20
  Rosa,",415 555 0102,90,2027-02-20
  Theo,",415 555 0103,7,2027-02-10
  """

// Gives the problems, and then the warnings.
fn remarks(tab: BrowserTab) -> (List<Text>, List<Text>) {
  (tab.texts(css(".problems li")), tab.texts(css(".warnings li")))
}

fn joined_rows(first: Int, last: Int, separator: Str) -> Text {
  "Line {first}: A quoted cell holds a line break and a {separator}, so a stray quote may have joined rows. This row ends on line {last}."
}

test "ditto marks that join the rows of a sheet with tabs stop the import" {
  play(() => {
    coordinator = signed_in("admin")
    (with_commas, line): (Str, Int) = each((ditto_sheet, 3), ("Name,Note\nRosa,\"\nTheo,\"", 2))
    sheet = with_commas.replace(",", "\t")
    tab = previewing(coordinator, sheet)
    expect remarks(tab) == ([joined_rows(line, line + 1, "tab")], [])
    expect not tab.is_visible("Confirm the import")
    expect import_sheet(coordinator, sheet) fails e and e.message.starts_with("Nothing was saved.")
    expect barber_names(coordinator) == []
  })
}

test "ditto marks that are quoted properly leave each barber their own rest" {
  play(() => {
    coordinator = signed_in("admin")
    add_day(coordinator, march(13))
    tab = previewing(coordinator, ditto_sheet.replace(",", "\t").replace(`"`, `""""`))
    expect remarks(tab) == ([], [])
    tab.click("Confirm the import")
    expect barber_names(coordinator) == ["Malik", "Rosa", "Theo"]
    tab.visit("/days/2027-03-13")
    tab.click("Resting (2)")
    expect tab.has_text(in_row("Rosa", css("small")), "from May 21, 2027, 11:59 PM")
  })
}

test "ditto marks that join the rows of a sheet with commas bring a warning" {
  play(() => {
    tab = previewing(signed_in("admin"), ditto_sheet)
    expect remarks(tab) == ([], [joined_rows(3, 4, "comma")])
  })
}

test "a note of two lines is imported whole, with a warning just if it has the separator" {
  play(() => {
    coordinator = signed_in("admin")
    (separator, note): (Str, Str) = each(
      (",", "Fades, mostly\nText first"),
      ("\t", "Fades, mostly\nText first"),
      (",", "Fades\nText first"),
    )
    tab = previewing(coordinator, "Name{separator}Note\nNina{separator}\"{note}\"")
    expect remarks(tab)
      == ([], if note.contains(separator) { [joined_rows(2, 3, "comma")] } else { [] })
    tab.click("Confirm the import")
    expect coordinator.send(Server.barbers.list()).map(it => Text(it.note)) == [note]
  })
}
