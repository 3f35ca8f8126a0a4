// What the claims about an import mean. Only they and their proofs use these.
part of imports

// Whether the old values are the saved ones, and a barber who is called new really is.
spec fn Row.starts_from(self, db: State) -> Bool {
  listed = @before else return every id: Text {
    if db.barbers.row(id) is some(other) {
      state.name_key(other.name) != state.name_key(@after.name)
    }
  }

  barbers.is_saved(db, listed.id, listed.details)
    and @after.name == listed.details.name
    and entries.keeps_rest(listed.details, @after)
}

// Whether the barber who has this id went from the row's old values to its new ones.
spec fn Row.is_done(self, was: State, db: State, id: Str) -> Bool {
  barbers.is_saved(db, id, @after)
    and barbers.has_name_alone(db, id, @after.name)
    and db.barbers.row(id)?.is_on_list == (was.barbers.row(id)?.is_on_list else true)
    and if @before is some(listed) { listed.id == id } else { was.barbers.row(id) is none }
}

spec fn are_apart(rows: [Row]) -> Bool { rows.all_distinct(row => state.name_key(row.after.name)) }

spec fn is_untouched(was: State, db: State, id: Str) -> Bool {
  db.barbers.row(id) == was.barbers.row(id) and db.contacts.row(id) == was.contacts.row(id)
}

// Each row is saved, and nothing else is.
spec fn are_all_that_changed(rows: [Row], was: State, db: State) -> Bool {
  (every row in rows {
    any id: Text { row.is_done(was, db, id) }
  })
    and (every id: Text {
      is_untouched(was, db, id) or any row in rows { row.is_done(was, db, id) }
    })
    and identical(db, State { ..was, barbers: db.barbers, contacts: db.contacts })
}

// Each of the sheet's rows is here, in order, with what its cells make of the old values.
spec fn are_read_from(rows: [Row], sheet: [Cells]) -> Bool {
  rows.size == sheet.size and every at, row in rows {
    entries.read(sheet[at]).entry is some(entry)
      and state.name_key(entry.name) == state.name_key(row.after.name)
      and row.after == entry.over(row.before?.details)
  }
}

// Each row names one saved barber, whom it would leave as they are.
spec fn has_nothing_new(db: State, sheet: Sheet) -> Bool {
  every cells in sheet.rows {
    entries.read(cells).entry is some(entry) and any id: Text { is_in(db, id, entry) }
  }
}

spec fn is_in(db: State, id: Str, entry: Entry) -> Bool {
  any saved: Details {
    barbers.is_saved(db, id, saved)
      and state.name_key(saved.name) == state.name_key(entry.name)
      and barbers.has_name_alone(db, id, saved.name)
      and entry.over(saved) == saved
  }
}

// If the list already has all that an entry says, its row is unchanged.
proof fn changes_nothing(db: State, row: Row, entry: Entry) {
  require row.starts_from(db), any id: Text { is_in(db, id, entry) }
  require state.name_key(entry.name) == state.name_key(row.after.name)
  require row.after == entry.over(row.before?.details)

  claim row.before?.details == row.after
}

// This is what the rule on earlier records needs.
spec fn has_no_new_future_date(was: State, db: State, today: Date) -> Bool {
  every id: Text {
    if db.barbers.row(id)?.earlier.last_asked is some(date) {
      date <= today or was.barbers.row(id)?.earlier.last_asked == date
    }
  }
}
