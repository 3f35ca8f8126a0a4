// What helpers log about asking barbers.
import calls { Seen }
import time { Date }
import server/backend { Now, Staff, Tx, User }
import ../share/news { Reply }
import ./account
import ./barbers
import ./brief
import ./days
import ./follow_ups
import ./rest
import ./state { Barber, Invitation, State, TakeBack }

// A helper logs an invitation before they phone. Changes are made one at a time, so if two helpers
// pick the same barber, the second is stopped before the barber is bothered.
export mutation invite(_user: User, edit db: State, edit tx: Tx, date: Date, barber_id: Text) {
  // The rules would hold if every invitation were refused, so this says exactly which are saved.
  claim succeeds == brief.can_be_invited(old db, barber_id, date, tx.now)
  claim if succeeds {
    db.invitations.row((barber_id, date)) == Invitation { asked_at: tx.now, asked_by: tx.user_id }
  }

  claim db.invitations.differs_only_at(old db.invitations, (barber_id, date))
  claim identical(db, State { ..old db, invitations: db.invitations })

  days.check_is_open(db, date, tx.now)
  barber = barbers.find(db, barber_id)
  if db.invitations.get((barber_id, date)) is some(existing) {
    asker = account.name_of(db, existing.asked_by)
    fail calls.invalid("{asker} has already asked {barber.name} to this day.")
  }

  if db.walk_ins.has((barber_id, date)) { fail calls.invalid("{barber.name} is already here.") }
  check_is_free(db, barber_id, barber, tx.now)
  db.invitations.insert((barber_id, date), Invitation { asked_at: tx.now, asked_by: tx.user_id })
}

// This is for an invitation that was logged by mistake, and never reached the barber. The
// coordinator has only vouched for the one that they saw, and not for any that has replaced it.
export mutation take_back(
  _: Staff,
  edit db: State,
  edit tx: Tx,
  date: Date,
  barber_id: Text,
  seen_asked_at: Seen<Moment>,
) {
  spec is_as_seen = (old db.invitations).row((barber_id, date))?.asked_at == seen_asked_at.value
  claim succeeds == (is_as_seen and brief.can_be_taken_back(old db, barber_id, date, tx.now))
  claim if succeeds { db.invitations.row((barber_id, date)) is none }
  claim if succeeds {
    any id: Text {
      db.take_backs.row((barber_id, id))?.date == date
        and (old db.take_backs).row((barber_id, id)) is none
    }
  }

  claim db.invitations.differs_only_at(old db.invitations, (barber_id, date))
  claim identical(db, State { ..old db, invitations: db.invitations, take_backs: db.take_backs })

  seen_asked_at.check_unchanged(find(db, date, barber_id).asked_at)
  undo(edit db, edit tx, date, barber_id)
}

// This is apart from `take_back` so that the random histories can call it, as they have no `Staff`.
pub fn undo(edit db: State, edit tx: Tx, date: Date, barber_id: Str) {
  days.check_is_open(db, date, tx.now)
  invitation = find(db, date, barber_id)
  if not follow_ups.can_be_taken_back(db, tx.now, date, invitation) {
    fail calls.invalid(
      "That barber's reply or turnout has been recorded, so the invitation stands."
    )
  }

  db.invitations.remove((barber_id, date))
  db.take_backs.insert((barber_id, tx.new_id()), TakeBack {
    date,
    asked_at: invitation.asked_at,
    asked_by: invitation.asked_by,
    taken_at: tx.now,
    taken_by: tx.user_id,
  })
}

export mutation set_reply(
  _user: User,
  edit db: State,
  edit tx: Tx,
  date: Date,
  barber_id: Text,
  seen: Seen<Reply>,
  reply: Reply,
) {
  days.check_is_open(db, date, tx.now)
  invitation = find(db, date, barber_id)
  if invitation.reply == reply { return }  // Two helpers who heard the same thing don't conflict.
  seen.check_unchanged(invitation.reply)
  db.invitations.put((barber_id, date), Invitation { ..invitation.followed_up(), reply })
}

pub fn find(db: State, date: Date, barber_id: Str) -> Invitation {
  db.invitations.get((barber_id, date))
    else fail calls.not_found("That barber hasn't been asked to this day.")
}

fn check_is_free(db: State, barber_id: Str, barber: Barber, now: Now) {
  match rest.availability(barber, rest.last_asked(db, barber_id), now) {
    :free => {}
    :off_list => fail calls.invalid("{barber.name} has been taken off the list.")
    :resting(until) => {
      when = db.zone().format("%B %-d, %Y at %-I:%M %p %Z", until)
      fail calls.invalid("{barber.name} has been asked recently, and is resting until {when}.")
    }
  }
}
