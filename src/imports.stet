// Bringing in a sheet of barbers, which a coordinator previews and then confirms. import_terms.stet
// defines the words in the claims.
part import_terms

import calls { Seen }
import time { Date }
import server/backend { Now, Staff, Tx }
import ./barbers { Details }
import ./brief
import ./doubles { Directory }
import ./entries { Entry }
import ./spreadsheet { Cells, Remark, Sheet }
import ./state { RestDays, State }

// A barber as they're saved before the import.
pub data Listed { id: Text, details: Details }

// What the import would do with the row on `line`.
pub data Row {
  key line: Int,
  before: Listed?,  // none for a new barber
  after: Details,

  // What the sheet has, where a longer rest period or a later date is kept in its place.
  shorter_rest: RestDays? = none,
  older_date: Date? = none,
}

// `rows` leaves out those that can't be read. Any problem stops the import, and a warning doesn't.
pub data Preview { rows: List<Row>, problems: List<Remark>, warnings: List<Remark> }

export query preview(staff: Staff, db: State, now: Now, sheet: Text) -> Preview {
  claim if succeeds {
    every row in result.rows { row.starts_from(db) }
  }

  Preview { rows, problems, warnings } = plan(db, staff, now, spreadsheet.read(sheet))
  with_doubles = warnings + warnings_of_doubles(db, staff, now, rows)
  Preview { rows, problems, warnings: with_doubles.sorted_by(it => it.line) }
}

// This reads the whole list and stops nothing, so it isn't part of the plan, which `confirm` makes
// too.
fn warnings_of_doubles(db: State, staff: Staff, now: Moment, rows: [Row]) -> List<Remark> {
  saved = db.barbers.all().to_list().map(((id, it)) => barbers.details_of(db, staff, now, id, it))
  directory = Directory(saved + rows.map(row => row.after))
  rows.filter(row => row.before is none).flat_map(row => {
    directory.warnings_for(row.after).map(message => Remark { line: row.line, message })
  })
}

// `seen` is the preview's rows. They're only compared, since they come from the browser.
export mutation confirm(
  staff: Staff,
  edit db: State,
  edit tx: Tx,
  sheet: Text,
  seen: Seen<List<Row>>,
) {
  claim if succeeds {
    every row in seen.value { row.starts_from(old db) }
  }

  claim if succeeds { are_all_that_changed(seen.value, old db, db) }
  claim if succeeds {
    every id: Text { brief.rests_as_long(old db, db, id) }
  }

  // Together, these say that importing the same sheet straight afterward changes nothing.
  claim if succeeds { has_nothing_new(db, spreadsheet.read(sheet)) }
  claim if succeeds and has_nothing_new(old db, spreadsheet.read(sheet)) {
    every id: Text { is_untouched(old db, db, id) }
  }

  Preview { rows, problems, .. } = plan(db, staff, tx.now, spreadsheet.read(sheet))
  seen.check_unchanged(
    rows,
    message: "The list has changed since the preview, so nothing was saved.",
  )
  if problems.first() is some(problem) {
    fail calls.invalid("Nothing was saved. Line {problem.line}: {problem.message}")
  }

  // This step is for the last claim.
  spec given = spreadsheet.read(sheet)
  prove every at in 0..rows.size {
    if has_nothing_new(db, given) { rows[at].before?.details == rows[at].after }
  } by {
    if has_nothing_new(db, given) and entries.read(given.rows[at]).entry is some(entry) {
      changes_nothing(db, rows[at], entry)
    }
  }

  save(edit db, edit tx, rows)
}

// This is apart from `confirm` so that the random histories can call it, as they have no `Staff`.
pub fn save(edit db: State, edit tx: Tx, rows: [Row]) {
  proved require are_apart(rows) and every row in rows { row.starts_from(db) }

  claim if succeeds { are_all_that_changed(rows, old db, db) }
  claim if succeeds { has_no_new_future_date(old db, db, (old db).date_at(tx.now)) }

  today = db.date_at(tx.now)
  spec original = db
  for done, row in rows {
    invariant are_all_that_changed(rows[..done], original, db)
    invariant has_no_new_future_date(original, db, today)

    id = row.before?.id else tx.new_id()
    saved = db.barbers.get(id)
    if row.before is none and saved is not none { panic("a new id isn't in use") }
    barbers.save(edit db, id, row.after, today, is_on_list: saved?.is_on_list else true)
  }
}

// Works out what each row would do. The sheet's own problems and warnings are in the result too.
fn plan(db: State, staff: Staff, now: Now, sheet: Sheet) -> Preview {
  claim every row in result.rows { row.starts_from(db) }
  claim are_apart(result.rows)
  claim if result.problems.is_empty() { are_read_from(result.rows, sheet.rows) }

  today = db.date_at(now)
  var rows = List<Row>(), problems = sheet.problems, first_lines = Map<Text, Int>()
  for done, cells in sheet.rows {
    invariant every row in rows {
      row.starts_from(db) and first_lines.has(state.name_key(row.after.name))
    }

    invariant are_apart(rows)
    invariant if problems.is_empty() { are_read_from(rows, sheet.rows[..done]) }

    name = cells.under.get(:barber_name) else ""
    key = state.name_key(name)
    namesakes = db.barbers.all_with_key(it => it.name, key).to_list()
    before = namesakes.first()
      .map(((id, barber)) => Listed { id, details: barbers.details_of(db, staff, now, id, barber) })
    reading = entries.read(cells)
    var messages = reading.problems(before?.details.earlier.last_asked, today)
    if first_lines.get(key) is some(first) {
      messages.push("{name} is already on line {first}.")
    } else if not name.is_empty() {
      first_lines[key] = cells.line
    }

    // An earlier release could save two such names.
    if namesakes.size > 1 {
      messages.push("Two barbers are called {name}. Rename one of them first.")
    }

    problems.append(messages.map(message => Remark { line: cells.line, message }))
    if messages.is_empty() and reading.entry is some(entry) {
      row = row_for(cells.line, entry, before)
      prove state.name_key(row.after.name) == key and first_lines.has(key)
      prove row.starts_from(db)
      rows.push(row)
    }
  }

  Preview { rows, problems: problems.sorted_by(it => it.line), warnings: sheet.warnings }
}

pub fn row_for(line: Int, entry: Entry, before: Listed?) -> Row {
  after = entry.over(before?.details)
  date = entry.earlier.last_asked
  Row {
    line,
    before,
    after,
    shorter_rest: if entry.rest_days == after.rest_days { none } else { entry.rest_days },
    older_date: if date == after.earlier.last_asked { none } else { date },
  }
}
