// The numbers and addresses that the list of barbers is searched by.
import server/backend { Now, User }
import server/private_rows { Private }
import ./access
import ./barbers { Reach }
import ./state { Contact, State }

pub data Listing { barber_id: Text, contact: Reach }

spec fn Listing.is_saved(self, db: State) -> Bool {
  db.contacts.row(@barber_id)
    == Private(@barber_id, Contact { phone: @contact.phone, email: @contact.email })
}

// Leaves out those that are hidden from this user. If a search went by one, they could work it out
// a digit at a time.
export query list(user: User, db: State, now: Now) -> List<Listing> {
  spec today = db.date_at(now)
  claim succeeds and every listing in result {
    listing.is_saved(db) and access.may_see_contact(db, user, listing.barber_id, today)
  }

  db.barbers.all().keys().filter_map(id => {
    some(Listing { barber_id: id, contact: try barbers.reach(db, user, now, id) })
  })
}
