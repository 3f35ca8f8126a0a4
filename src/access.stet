// Who may see and do what. Every account is a helper's or a coordinator's, and they all work on the
// same list. An export that's only for coordinators takes `Staff`, and every other test of who the
// user is goes here.
import server/backend { User }
import server/private_rows
import ./roles { Role }
import ./state { Contact, State }

pub fn is_coordinator(user: User) -> Bool { user.role >= Role.coordinator.rank() }

// Returns none if the user may not see how to reach this barber.
pub fn contact(db: State, user: User, barber_id: Str) -> Contact? {
  claim if result is not none { user.role >= Role.coordinator.rank() }

  if not is_coordinator(user) { return none }
  stored = try db.contacts.get(barber_id)
  stored.read(private_rows.read_as(barber_id))
}
