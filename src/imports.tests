import calls { Edit }
import random { Rng }
import tasks
import server/scenarios { TestClient, kill, start, wait }
import ./barbers { Reach }
import ./earlier { Earlier, Flaw }
import ./helpers {
  add_barber, add_day, ask, barber_names, confirm_with, february, import_sheet, invited, joined,
  march, pick, preview_of, signed_in,
}
import ./history { first_sheet, sheet_with_problems }
import ./main { play }
import ./profiles

with scenarios

test "a preview saves nothing, and is only for coordinators" {
  play(() => {
    coordinator = signed_in("admin")
    shown = preview_of(coordinator, first_sheet)
    expect shown.problems == [] and shown.rows.all(it => it.before is none)
    expect shown.rows.map(it => "{it.line} {it.after.name} {it.after.rest_days}")
      == ["2 Malik 30", "3 Rosa 14", "4 Theo 7", "5 Diaz, Nina 28", "6 Wanda 14"]
    expect barber_names(coordinator) == []
    expect preview_of(joined("ann"), first_sheet) fails e and e.kind is :forbidden
  })
}

test "a preview finds a barber however their name is spelled, and says what it keeps" {
  play(() => {
    coordinator = signed_in("admin")
    details = Details { name: "Sean O'Neil", earlier: Earlier { last_asked: february(20) } }
    id = coordinator.send(Server.barbers.add(details))
    expect preview_of(coordinator, "Name,Rest days,Last asked\nSEAN  O’Neil,7,2027-02-19").rows == [
      Row {
        line: 2,
        before: Listed { id, details },
        after: details,
        shorter_rest: 7,
        older_date: february(19),
      },
    ]
  })
}

test "every row's problems are listed at once, in the order of their lines" {
  play(() => {
    sheet = "{sheet_with_problems}\n\"Vic\n,7\n,8\npia,x"
    expect preview_of(signed_in("admin"), sheet).problems.map(it => "{it.line}: {it.message}") == [
      "3: {Flaw.future_date.message}",
      "4: Last asked has to be a date, written as 2027-02-20.",
      "5: {Flaw.came_too_much.message}",
      "6: {Flaw.missing_date.message}",
      "7: OMAR is already on line 2.",
      "8: Rest days has to be a whole number from 0 to 999.",
      "9: A quote or a line break is out of place. Put quotes around the whole cell, and double any inside it.",
      "10: Enter a name of up to 100 characters.",
      "11: Enter a name of up to 100 characters.",
      "12: Rest days has to be a whole number from 0 to 999.",
      "12: pia is already on line 3.",
    ]
  })
}

test "a row's problems come with the joined rows first, then its cells' places, then their values" {
  play(() => {
    sheet = "Name\tRest days\tNote\nRosa\t1000\t\"\nTheo\t7\t\"\textra\nNina\t7\t\"a\tb\nc\""
    shown = preview_of(signed_in("admin"), sheet)
    expect shown.problems.map(it => "{it.line}: {it.message}") == [
      "2: A quoted cell holds a line break and a tab, so a stray quote may have joined rows. This row ends on line 3.",
      "2: “extra” has no heading. If a cell has a comma, put quotes around it.",
      "2: Rest days has to be a whole number from 0 to 999.",
      "4: A quoted cell holds a line break and a tab, so a stray quote may have joined rows. This row ends on line 5.",
    ]
    expect shown.warnings == [] and shown.rows.map(it => Text(it.after.name)) == ["Nina"]
  })
}

test "a sheet with no heading called Name still has its warning of joined rows" {
  play(() => {
    shown = preview_of(signed_in("admin"), "Phone,Note\n1,\"\n2,\"")
    expect shown.problems.map(it => "{it.line}: {it.message}")
      == ["1: There has to be a heading called Name."]
    expect shown.warnings.map(it => "{it.line}: {it.message}") == [
      "2: A quoted cell holds a line break and a comma, so a stray quote may have joined rows. This row ends on line 3.",
    ]
  })
}

test "an import adds barbers in row order, and they're there after a restart" {
  play(() => {
    coordinator = signed_in("admin")
    shown = preview_of(coordinator, first_sheet)
    expect confirm_with(joined("ann"), first_sheet, shown) fails e and e.kind is :forbidden
    confirm_with(coordinator, first_sheet, shown)
    kill()
    start([])
    expect barber_names(coordinator) == ["Malik", "Rosa", "Theo", "Diaz, Nina", "Wanda"]
    again = preview_of(coordinator, first_sheet).rows
    expect again.map(it => it.before?.details) == shown.rows.map(it => some(it.after))
    expect again.map(it => it.after) == shown.rows.map(it => it.after)
  })
}

test "any problem stops the whole import, even if it's sent anyway" {
  play(() => {
    coordinator = signed_in("admin")
    too_many = "Name\n" + List.filled_by(1001, n => "Barber {n}").join("\n")
    sheet = each(Text(sheet_with_problems), "Name,Last called\nOmar,", too_many)
    expect import_sheet(coordinator, sheet) fails e
      and e.message.starts_with("Nothing was saved. Line")
    expect barber_names(coordinator) == []
  })
}

test "rows that the sheet doesn't give aren't saved, whatever the browser says that it saw" {
  play(() => {
    coordinator = signed_in("admin")
    import_sheet(coordinator, "Name,Rest days\nMalik,30")
    var forged = preview_of(coordinator, "Name,Rest days\nMalik,7")
    forged.rows[0].after.rest_days = 7
    expect confirm_with(coordinator, "Name,Rest days\nMalik,7", forged) fails e
      and e.code == "changed_elsewhere"
  })
}

type Meanwhile = add_omar | edit_malik | delete_malik | take_malik_off | add_someone_else

test "a confirmation is refused just if the rows that it would save are no longer the preview's" {
  play(() => {
    (coordinator, malik_details) = (signed_in("admin"), Details { name: "Malik", rest_days: 7 })
    malik = coordinator.send(Server.barbers.add(malik_details))
    sheet = "Name,Phone\nPia,\nMalik,555 0101\nOmar,"
    shown = preview_of(coordinator, sheet)
    meanwhile = Meanwhile.all[each(0..5)]
    match meanwhile {
      :add_omar => _ = add_barber(coordinator, "omar")
      :edit_malik => {
        edited = Details { ..malik_details, contact: Reach { phone: "555 0202" } }
        _ = coordinator.send(Server.barbers.update(malik, Edit.of(malik_details, edited)))
      }
      :delete_malik => coordinator.send(Server.barbers.delete(malik, Seen.of(malik_details.name)))
      :take_malik_off => coordinator.send(Server.barbers.set_on_list(malik, false))
      :add_someone_else => _ = add_barber(coordinator, "Theo")
    }

    was = coordinator.send(Server.profiles.one(malik)).volunteer.availability catch _ { :free }
    if meanwhile is :take_malik_off | :add_someone_else {
      confirm_with(coordinator, sheet, shown)
      profile = coordinator.send(Server.profiles.one(malik))
      expect profile.contact?.phone == "555 0101" and profile.volunteer.availability == was
    } else {
      expect confirm_with(coordinator, sheet, shown) fails e and e.code == "changed_elsewhere"
      expect not barber_names(coordinator).has("Pia")
    }
  })
}

test "of two imports and a form that add one barber at once, just one is saved, and in full" {
  play(() => {
    team = [signed_in("admin"), invited("bo", :coordinator).0, invited("cy", :coordinator).0]
    sheets = ["Name\nPia\nOmar", "Name\nomar\nQuinn"]
    shown = [preview_of(team[0], sheets[0]), preview_of(team[1], sheets[1])]
    late = each(0..3)
    statuses = tasks.map_index(3, i => {
      if i == late { wait(1ms) }
      reply = if i < 2 {
        team[i].post_call(Server.imports.confirm(sheets[i], Seen.of(shown[i].rows)))
      } else {
        team[i].post_call(Server.barbers.add(Details { name: "OMAR" }))
      }

      reply.status()
    })

    expect statuses.count(it => it == 200) == 1 and statuses.all(it => it < 500)
    expect barber_names(team[0]).join(" ")
      == ["Pia Omar", "omar Quinn", "OMAR"][statuses.find(200) else never]
  })
}

fn warnings_for(coordinator: TestClient, rows: Str) -> List<Text> {
  preview_of(coordinator, "Name,Phone,Email\n{rows}").warnings.map(it => "{it.line}: {it.message}")
}

test "a preview warns where a new barber has another's number or address, saved or in the sheet" {
  play(() => {
    coordinator = signed_in("admin")
    import_sheet(coordinator, "Name,Phone,Email\nMalik,555 0101,malik@example.com\nNina,none,")
    expect warnings_for(coordinator, "Mal,(555) 0101,MALIK@example.com\nmalik,555-0101,") == [
      "2: Mal has the same phone number as Malik.",
      "2: Mal has the same email address as Malik.",
    ]
    expect warnings_for(coordinator, "Malik,555 0202,\nPia,555 0101,\nSol,555 0202,") == [
      "3: Pia has the same phone number as Malik.",
      "4: Sol has the same phone number as Malik.",
    ]
    expect warnings_for(coordinator, "Pia,1,\nSol,１,")
      == ["2: Pia has the same phone number as Sol.", "3: Sol has the same phone number as Pia."]
    expect warnings_for(coordinator, "A,1,\nB,1,\nC,1,\nD,1,\nE,1,\nF,1,")[1]
      == "3: B has the same phone number as A and C and D and 2 others."

    // Nina isn't new, and having no number isn't sharing one.
    expect warnings_for(coordinator, "Nina,555 0101,\nPia,none,\nSol,,\nUma,,\nVic,555 01011,")
      == []
  })
}

test "warnings of both kinds come in the order of their lines" {
  play(() => {
    warnings = warnings_for(signed_in("admin"), "Pia,1,\nSol,\"2,\n3\",\nUma,1,")
    expect warnings.map(it => Text(it[..6])) == ["2: Pia", "3: A q", "5: Uma"]
  })
}

// ## Random sheets

// A row that has counts and no date is a problem, unless a date is saved.
fn draw_sheet(edit rng: Rng) -> Text {
  var rows = List<Text>()
  for spellings in [["Malik", "MALIK"], ["O'Neil", "o’neil"], ["Jo Ann", "Jo  ann"]] {
    if rng.below(3) == 0 { continue }
    rows.insert(
      rng.below(rows.size + 1),
      [
        pick(edit rng, spellings),
        pick(edit rng, ["", "555 0101", "555 0202"]),
        pick(edit rng, ["", "A@example.com", "b@example.com"]),
        pick(edit rng, ["", "0", "7", "28", "30"]),
        pick(edit rng, ["", "Mornings", "\"One,\r\ntwo\""]),
        pick(edit rng, ["", "2026-11-01", "2027-02-20", "2027-02-28", "2027-03-01"]),
        pick(edit rng, [",", "0,0", "4,3", "2,2"]),
      ].join(","),
    )
  }

  "Name,Phone,Email,Rest days,Note,Last asked,Asked,Came\n{rows.join("\n")}"
}

// These are typed with no thought for quoting, so each line is meant as one barber.
test "stray quotes in the notes never lose a barber or change their rest unremarked" (seed: u64) {
  set_time_limit(2m)
  notes = ["", "Mornings", `"`, ` " `, `""`, `"Text first`, `has 6"`, `"Clips" fades`]
  play(() => {
    coordinator = signed_in("admin")
    var rng = random.new(seed)
    for _ in 0..10 {
      (separator, note_at) = (pick(edit rng, ["\t", ","]), rng.below(3))
      meant = List.filled_by(2 + rng.below(3), n => (Text("Barber {n}"), 90 - n))
      var rows: List<List<Text>> = [["Name", "Rest days"]]
      for (name, rest_days) in meant { rows.push([name, "{rest_days}"]) }
      for at in 0..rows.size {
        rows[at].insert(note_at, if at == 0 { "Note" } else { pick(edit rng, notes) })
      }

      sheet = rows.map(row => row.join(separator)).join("\n")
      shown = preview_of(coordinator, sheet)
      if shown.problems.is_empty() and (separator == "\t" or shown.warnings.is_empty()) {
        found = shown.rows.map(it => (Text(it.after.name), Int(it.after.rest_days)))
        expect (sheet, found) == (sheet, meant)
      }
    }
  })
}

// Reads each barber back from their own screen, in the order that they were added.
fn everyone(coordinator: TestClient) -> List<(Listed, Moment?)> {
  coordinator.send(Server.barbers.list()).map(it => {
    profile = coordinator.send(Server.profiles.one(it.id))
    (contact, earlier) = (profile.contact else never, profile.earlier)
    details = Details { name: it.name, rest_days: it.rest_days, note: it.note, contact, earlier }
    rest_end = if it.availability is :resting(until) { some(until) } else { none }
    (Listed { id: it.id, details }, rest_end)
  })
}

test "an import saves just its preview or nothing, ends no rest sooner, and does nothing if repeated" (
  seed: u64,
) {
  set_time_limit(2m)
  play(() => {
    coordinator = signed_in("admin")
    add_day(coordinator, march(13))
    ask(coordinator, march(13), add_barber(coordinator, "Malik"))
    var rng = random.new(seed)
    for _ in 0..5 {
      (sheet, before) = (draw_sheet(edit rng), everyone(coordinator))
      shown = preview_of(coordinator, sheet)
      reply = coordinator.post_call(Server.imports.confirm(sheet, Seen.of(shown.rows)))
      after = everyone(coordinator)
      expect reply.status() < 500 and (reply.status() == 200) == shown.problems.is_empty()
      if reply.status() != 200 {
        expect after == before
        continue
      }

      var expected = before.map(it => it.0.details)
      for row in shown.rows {
        if row.before is some(listed) {
          expected[before.find_where(it => it.0 == listed) else never] = row.after
        } else {
          expected.push(row.after)
        }
      }

      expect after.map(it => it.0.details) == expected
      for at, (_, rest_end) in before {
        if rest_end is some(was) { expect after[at].1 is some(now) and now >= was }
      }

      expect preview_of(coordinator, sheet).rows.all(it => it.before?.details == it.after)
      import_sheet(coordinator, sheet)
      expect everyone(coordinator) == after
    }
  })
}
