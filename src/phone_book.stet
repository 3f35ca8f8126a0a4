// The numbers and addresses that the list of barbers is searched by.
import server/backend { Now, User }
import server/private_rows { Private }
import ./access
import ./barbers { Reach }
import ./state { Contact, State }

pub data Listing { barber_id: Text, contact: Reach }

spec fn Listing.is_saved(self, db: State) -> Bool {
  db.contacts.row(@barber_id)
    == Private(@barber_id, Contact { phone: @contact.phone, email: @contact.email })
}

// Leaves out those that are hidden from this user. If a search went by one, they could work it out
// a digit at a time.
export query list(user: User, db: State, now: Now) -> List<Listing> {
  spec today = db.date_at(now)
  claim succeeds and every listing in result {
    listing.is_saved(db) and access.may_see_contact(db, user, listing.barber_id, today)
  }

  db.barbers.all().keys().map(id => listing_for(db, user, now, id)).filter_map(it => it)
}

fn listing_for(db: State, user: User, now: Moment, barber_id: Str) -> Listing? {
  claim if result is some(listing) { listing.barber_id == barber_id and listing.is_saved(db) }

  Listing { barber_id, contact: try barbers.reach(db, user, now, barber_id) }
}
