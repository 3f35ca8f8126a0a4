// What helpers log about who turned up.
import calls { Seen }
import time { Date }
import server/backend { Tx, User }
import ./days
import ./invitations
import ./state { Invitation, State, Turnout }

export mutation set(
  _user: User,
  edit db: State,
  edit tx: Tx,
  date: Date,
  barber_id: Text,
  seen: Seen<Turnout>,
  turnout: Turnout,
) {
  days.check_has_begun(db, date, tx.now)
  invitation = invitations.find(db, date, barber_id)
  if invitation.turnout == turnout { return }
  seen.check_unchanged(invitation.turnout)
  db.invitations.put((barber_id, date), Invitation { ..invitation, turnout })
}

// `barber_ids` are those that the helper saw as unrecorded. Any that someone has recorded since are
// left as they are.
export mutation mark_absent(
  _user: User,
  edit db: State,
  edit tx: Tx,
  date: Date,
  barber_ids: List<Text>,
) {
  days.check_has_begun(db, date, tx.now)
  for id in barber_ids {
    invitation = db.invitations.get((id, date)) else continue
    if invitation.turnout is :unknown {
      db.invitations.put((id, date), Invitation { ..invitation, turnout: :absent })
    }
  }
}
