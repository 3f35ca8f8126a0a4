// Who may see and do what. Every account is a helper's or a coordinator's, and they all work on the
// same list. An export that's only for coordinators takes `Staff`, and every other test of who the
// user is goes here.
import server/backend { User }
import ./roles { Role }

pub fn is_coordinator(user: User) -> Bool { user.role >= Role.coordinator.rank() }
