// What helpers log about who turned up.
import calls { Seen }
import time { Date }
import server/backend { Tx, User }
import ../share/news { Turnout }
import ./barbers
import ./days
import ./invitations
import ./state { Booking, Invitation, State, WalkIn }

export mutation set(
  _user: User,
  edit db: State,
  edit tx: Tx,
  date: Date,
  barber_id: Text,
  seen: Seen<Turnout>,
  turnout: Turnout,
) {
  days.check_has_begun(db, date, tx.now)
  invitation = invitations.find(db, date, barber_id)
  if invitation.turnout == turnout { return }
  seen.check_unchanged(invitation.turnout)
  db.invitations.put((barber_id, date), Invitation { ..invitation.followed_up(), turnout })
}

// `barber_ids` are those that the helper saw as unrecorded. Any that someone has recorded since are
// left as they are.
export mutation mark_absent(
  _user: User,
  edit db: State,
  edit tx: Tx,
  date: Date,
  barber_ids: List<Text>,
) {
  days.check_has_begun(db, date, tx.now)
  spec original = db.invitations
  for id in barber_ids {
    // The rules' proofs need to know that the loop changes only this day's turnouts.
    invariant every booking: Booking {
      saved = db.invitations.row(booking)
      saved == original.row(booking)
        or (booking.1 == date
          and original.row(booking) is some(was)
          and saved == Invitation { ..was.followed_up(), turnout: :absent })
    }

    invitation = db.invitations.get((id, date)) else continue
    if invitation.turnout is :unknown {
      db.invitations.put((id, date), Invitation { ..invitation.followed_up(), turnout: :absent })
    }
  }
}

// Nobody asked a walk-in, so it makes no difference whether they're resting.
export mutation add_walk_in(user: User, edit db: State, edit tx: Tx, date: Date, barber_id: Text) {
  days.check_has_begun(db, date, tx.now)
  barber = barbers.find(db, barber_id)
  if db.invitations.has((barber_id, date)) {
    fail calls.invalid("{barber.name} was asked to this day, so press Came beside their name.")
  }

  db.walk_ins.put((barber_id, date), WalkIn { logged_by: user.id })
}

export mutation remove_walk_in(_user: User, edit db: State, date: Date, barber_id: Text) {
  db.walk_ins.remove((barber_id, date))
}
