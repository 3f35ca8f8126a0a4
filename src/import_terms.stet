// What the claims about an import mean. Only they use these.
part of imports

// Whether the old values are the saved ones, and a barber who is called new really is.
spec fn Row.starts_from(self, db: State) -> Bool {
  listed = @before else return every id: Text {
    if db.barbers.row(id) is some(other) {
      state.name_key(other.name) != state.name_key(@after.name)
    }
  }

  barbers.is_saved(db, listed.id, listed.details)
    and @after.name == listed.details.name
    and entries.keeps_rest(listed.details, @after)
}

// Whether the barber who has this id went from the row's old values to its new ones.
spec fn Row.is_done(self, was: State, db: State, id: Str) -> Bool {
  barbers.is_saved(db, id, @after)
    and db.barbers.row(id)?.is_on_list == (was.barbers.row(id)?.is_on_list else true)
    and if @before is some(listed) { listed.id == id } else { was.barbers.row(id) is none }
}

spec fn are_apart(rows: [Row]) -> Bool { rows.all_distinct(row => state.name_key(row.after.name)) }

spec fn is_untouched(was: State, db: State, id: Str) -> Bool {
  db.barbers.row(id) == was.barbers.row(id) and db.contacts.row(id) == was.contacts.row(id)
}

// Each row is saved, and nothing else is.
spec fn are_all_that_changed(rows: [Row], was: State, db: State) -> Bool {
  (every row in rows {
    any id: Text { row.is_done(was, db, id) }
  })
    and (every id: Text {
      is_untouched(was, db, id) or any row in rows { row.is_done(was, db, id) }
    })
    and identical(db, State { ..was, barbers: db.barbers, contacts: db.contacts })
}

// This is what the rules on names and on earlier records need.
spec fn are_valid_changes(was: State, db: State, today: Date) -> Bool {
  every id: Text {
    if not is_untouched(was, db, id) and db.barbers.row(id) is some(barber) {
      date = barber.earlier.last_asked
      barbers.has_name_alone(db, id, barber.name)
        and (date == was.barbers.row(id)?.earlier.last_asked or (date else today) <= today)
    }
  }
}
