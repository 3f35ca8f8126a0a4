// The list of volunteer barbers, which a coordinator keeps.
import calls
import server/backend { Staff, Tx, User }
import ./state { Barber, Name, Note, RestDays, State }

// What a coordinator types about a barber.
pub data Details { name: Name, rest_days: RestDays = 28, note: Note = "" }

pub data ListedBarber { key id: Text, name: Text, rest_days: Int }

export query list(_user: User, db: State) -> List<ListedBarber> {
  db.barbers.all()
    .to_list()
    .map(((id, barber)) => ListedBarber { id, name: barber.name, rest_days: barber.rest_days })
}

// Returns the new barber's id.
export mutation add(_: Staff, edit db: State, edit tx: Tx, details: Details) -> Text {
  id = tx.new_id()
  check_name_is_free(db, id, details.name)
  Details { name, rest_days, note } = details
  db.barbers.insert(id, Barber { name, rest_days, note })
  id
}

// If one person were listed twice, they could be asked under one entry while resting under the
// other.
fn check_name_is_free(db: State, id: Str, name: Str) {
  (other_id, other) = db.barbers.find(it => it.name, state.name_key(name)) else return
  if other_id == id { return }
  fail calls.invalid(
    "There's already a barber called {other.name}. If this is someone else, add something to tell them apart.",
    field: "name",
  )
}
