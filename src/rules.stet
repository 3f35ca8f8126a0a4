// The rules that every change to the State has to follow, whichever mutation made it. Each is
// checked before the change is saved. `stet prove` also shows that no mutation can break one that
// has a `proved require`. Each is in the `check_` function for its subject, and those come in the
// order that they're called.
part of state

pub State is saved_state.Stored {
  keeps_members = true
  keeps_jobs = true
  staff_role = Role.coordinator.rank()

  fn rules(before: State, after: State, edit tx: saved_state.Tx) {
    // A new table won't compile until it's listed here.
    State {
      shelter: _,
      names: _,
      inviters: _,
      barbers: _,
      contacts: _,
      days: _,
      invitations: _,
      walk_ins: _,
      take_backs: _,
    } = after

    check_user_names(before, after, edit tx)
    check_inviters(before, after, edit tx)
    check_shelter(before, after, edit tx)
    check_barbers(before, after, edit tx)
    check_earlier_records(before, after, edit tx)
    check_days(before, after, edit tx)
    check_old_confirmations(before, after, edit tx)
    check_rests(before, after, edit tx)
    check_invitations(before, after, edit tx)
    check_take_backs(before, after, edit tx)
    check_replies(before, after, edit tx)
    check_turnouts(before, after, edit tx)

    // Only a function with such a line of its own passes those of its checks on to each mutation.
    proved require true
  }

  // These are true of all the rows, and a release also tests them on the rows that it starts with.
  fn invariants(before: State, after: State, edit checks: saved_state.Checks) {
    check_removals(before, after, edit checks)
    check_new_bookings(before, after, edit checks)
    proved require true  // as in `rules`
  }
}

fn is_by_coordinator(tx: saved_state.Tx) -> Bool { tx.role >= Role.coordinator.rank() }

fn check_user_names(before: State, after: State, edit tx: saved_state.Tx) {
  only_own_name = after.names.all_changes(before.names, (user_id, _, _) => user_id == tx.user_id)
  kept_names = tx.keeps_rule(
    "only a coordinator sets someone else's name",
    is_by_coordinator(tx) or only_own_name,
  )
  proved require kept_names
}

fn check_inviters(before: State, after: State, edit tx: saved_state.Tx) {
  are_truthful = after.inviters.all_changes(before.inviters, (_, _, saved) => {
    is_by_coordinator(tx) and (saved is none or saved == tx.user_id)
  })

  kept_truthful =
    tx.keeps_rule("an invitation to the team names the coordinator who sent it", are_truthful)
  proved require kept_truthful

  // This goes through every row, since a change to the sender's account changes none of them.
  are_backed = after.inviters.all().to_list().all(((id, sender_id)) => {
    tx.members.get(id)?.invited != true
      or (tx.members.get(sender_id) is some(sender)
        and not sender.disabled
        and sender.role >= Role.coordinator.rank())
  })

  tx.guard_rule("an invitation to the team doesn't outlast its sender's role", are_backed)
}

fn check_shelter(before: State, after: State, edit tx: saved_state.Tx) {
  kept_shelter = tx.keeps_rule(
    "only a coordinator sets up the shelter",
    is_by_coordinator(tx) or after.shelter == before.shelter,
  )
  proved require kept_shelter

  // Every screen would fail if the saved zone couldn't be loaded.
  time_zone = after.shelter.time_zone
  kept_zone = tx.keeps_rule(
    "the shelter's time zone is a real one",
    time_zone == before.shelter.time_zone or tzdata.load(time_zone) is not none,
  )
  proved require kept_zone
}

fn check_barbers(before: State, after: State, edit tx: saved_state.Tx) {
  same_barbers = after.barbers.all_changes(before.barbers, (_, _, _) => false)
    and after.contacts.all_changes(before.contacts, (_, _, _) => false)
  kept_barbers =
    tx.keeps_rule("only a coordinator changes the barbers", is_by_coordinator(tx) or same_barbers)
  proved require kept_barbers

  are_apart = after.barbers.all_changes(before.barbers, (id, was, saved) => {
    barber = saved else return true
    was?.name == barber.name or after.is_only_one_called(id, barber.name)
  })

  kept_apart = tx.keeps_rule("a barber isn't given a name that another has", are_apart)
  proved require kept_apart
}

fn check_earlier_records(before: State, after: State, edit tx: saved_state.Tx) {
  have_come = after.barbers.all_changes(before.barbers, (_, was, saved) => {
    date = saved?.earlier.last_asked else return true
    was?.earlier.last_asked == date or date <= before.date_at(tx.now)
  })

  kept_dates = tx.keeps_rule("an earlier record isn't given a date after today", have_come)
  proved require kept_dates
}

fn check_days(before: State, after: State, edit tx: saved_state.Tx) {
  same_days = after.days.all_changes(before.days, (_, _, _) => false)
  kept_days =
    tx.keeps_rule("only a coordinator changes the days", is_by_coordinator(tx) or same_days)
  proved require kept_days

  are_to_come = after.days.all_changes(before.days, (date, was, _) => {
    was is not none or date >= before.date_at(tx.now)
  })

  kept_dates = tx.keeps_rule("a day isn't added in the past", are_to_come)
  proved require kept_dates

  nobody_came = after.days.all_changes(before.days, (date, was, saved) => {
    was?.is_canceled == true or saved?.is_canceled != true or not after.has_anyone_come(date)
  })

  kept_held =
    tx.keeps_rule("a day isn't canceled while someone is recorded as having come", nobody_came)
  proved require kept_held
}

fn check_old_confirmations(before: State, after: State, edit tx: saved_state.Tx) {
  start_afresh = after.days.all_changes(before.days, (date, was, _) => {
    was?.is_canceled != true
      or not after.is_open(date, tx.now)
      or not after.has_anyone_confirmed(date)
  })

  kept_fresh = tx.keeps_rule("no confirmation outlives a cancellation on an open day", start_afresh)
  proved require kept_fresh

  are_noted = after.days.all_changes(before.days, (date, was, saved) => {
    was?.has_been_off() != true
      or saved?.has_been_off() != false
      or not after.has_anyone_confirmed(date)
  })

  kept_noted = tx.keeps_rule("a day that keeps old confirmations says so", are_noted)
  proved require kept_noted

  // A day that has passed may not have in another time zone. Another rule refuses an unknown one.
  stay_closed = after.shelter.time_zone == before.shelter.time_zone
    or tzdata.load(after.shelter.time_zone) is none
    or after.days.all()
      .from(after.date_at(tx.now))
      .values()
      .all(day => day.is_canceled or not day.has_old_confirmations)
  kept_closed =
    tx.keeps_rule("a new time zone opens no day that has old confirmations", stay_closed)
  proved require kept_closed
}

fn check_rests(before: State, after: State, edit tx: saved_state.Tx) {
  kept_lengths = tx.keeps_rule(
    "nothing that a helper does removes an invitation or shortens a rest",
    is_by_coordinator(tx) or no_rest_is_shorter(before, after),
  )
  proved require kept_lengths

  rests_are_honored = after.invitations.all_changes(before.invitations, (booking, was, _) => {
    was is not none or after.had_rested(booking, tx.now)
  })

  kept_rests = tx.keeps_rule("nobody is invited during their rest period", rests_are_honored)
  proved require kept_rests

  earlier_rests_are_honored = after.invitations.all_changes(
    before.invitations,
    ((id, _), was, _) => {
      was is not none or after.has_rested_since_earlier_record(id, tx.now)
    },
  )

  kept_earlier_rests = tx.keeps_rule(
    "nobody is invited during a rest that runs from their earlier record",
    earlier_rests_are_honored,
  )
  proved require kept_earlier_rests
}

// A rest runs from each of a barber's invitations, and from their earlier record, for as long as
// their rest period.
fn no_rest_is_shorter(before: State, after: State) -> Bool {
  starts_stay = after.invitations.all_changes(before.invitations, (_, was, saved) => {
    old_invitation = was else return true
    saved is some(invitation) and invitation.asked_at >= old_invitation.asked_at
  })

  starts_stay and after.barbers.all_changes(before.barbers, (_, was, saved) => {
    old_barber = was else return true
    saved is some(barber)
      and barber.rest_days >= old_barber.rest_days
      and barber.earlier.last_asked == old_barber.earlier.last_asked
  })
}

fn check_invitations(before: State, after: State, edit tx: saved_state.Tx) {
  are_wanted = after.invitations.all_changes(before.invitations, ((barber_id, date), was, _) => {
    was is not none
      or (after.barbers.get(barber_id)?.is_on_list == true
        and after.days.get(date)?.is_canceled == false
        and date >= before.date_at(tx.now))
  })

  kept_wanted =
    tx.keeps_rule("only barbers on the list are invited, and to an open day", are_wanted)
  proved require kept_wanted

  are_truthful = after.invitations.all_changes(before.invitations, (_, was, saved) => {
    invitation = saved else return true
    (invitation.asked_at, invitation.asked_by)
      == (was?.asked_at else tx.now, was?.asked_by else tx.user_id)
  })

  kept_truthful = tx.keeps_rule("an invitation says who logged it and when", are_truthful)
  proved require kept_truthful

  only_slips_go = after.invitations.all_changes(before.invitations, ((_, date), was, saved) => {
    saved is not none or (was?.is_untouched() == true and before.is_open(date, tx.now))
  })

  kept_invitations = tx.keeps_rule(
    "an invitation is only removed while its day is open, and before any reply or turnout",
    only_slips_go,
  )
  proved require kept_invitations
}

fn check_take_backs(before: State, after: State, edit tx: saved_state.Tx) {
  are_recorded = after.invitations.all_changes(before.invitations, (booking, _, saved) => {
    saved is not none or has_new_take_back(before, after, booking)
  })

  kept_records = tx.keeps_rule("no invitation is removed without a record", are_recorded)
  proved require kept_records

  are_true = after.take_backs.all_changes(before.take_backs, ((barber_id, _), was, saved) => {
    take_back = saved else return true
    booking = (barber_id, take_back.date)
    removed = before.invitations.get(booking) else return false
    was is none
      and not after.invitations.has(booking)
      and (take_back.asked_at, take_back.asked_by) == (removed.asked_at, removed.asked_by)
      and (take_back.taken_at, take_back.taken_by) == (tx.now, tx.user_id)
  })

  kept_true = tx.keeps_rule("a take-back's record is true, and is never edited", are_true)
  proved require kept_true

  stay_with_barber = after.take_backs.all_changes(before.take_backs, ((barber_id, _), _, saved) => {
    saved is not none or not after.barbers.has(barber_id)
  })

  go_with_barber = after.barbers.all_changes(before.barbers, (id, _, barber) => {
    barber is not none or after.take_backs.count_under(id) == 0
  })

  kept_for_good = tx.keeps_rule(
    "a take-back's record goes just when its barber is deleted",
    stay_with_barber and go_with_barber,
  )
  proved require kept_for_good
}

fn has_new_take_back(before: State, after: State, booking: Booking) -> Bool {
  claim result == any id: Text {
    after.take_backs.row((booking.0, id))?.date == booking.1
      and before.take_backs.row((booking.0, id)) is none
  }

  after.take_backs.all().under(booking.0).to_list().any(((key, take_back)) => {
    take_back.date == booking.1 and not before.take_backs.has(key)
  })
}

fn check_replies(before: State, after: State, edit tx: saved_state.Tx) {
  are_in_time = after.invitations.all_changes(before.invitations, ((_, date), was, saved) => {
    (was?.reply else :unanswered) == (saved?.reply else :unanswered)
      or (after.days.get(date)?.is_canceled == false and date >= before.date_at(tx.now))
  })

  kept_replies = tx.keeps_rule("a reply only changes while its day is open", are_in_time)
  proved require kept_replies

  leave_a_trace = after.invitations.all_changes(before.invitations, (_, was, saved) => {
    was?.is_untouched() != false or saved?.is_untouched() == false
  })

  kept_traces =
    tx.keeps_rule("an invitation that has had a reply or a turnout stands", leave_a_trace)
  proved require kept_traces

  marks_are_due = after.invitations.all_changes(before.invitations, (_, _, saved) => {
    invitation = saved else return true
    not invitation.needs_telling
      or (invitation.reply is :unanswered and invitation.turnout is :unknown)
  })

  kept_marks = tx.keeps_rule("a barber with a reply or a turnout isn't marked", marks_are_due)
  proved require kept_marks
}

fn check_turnouts(before: State, after: State, edit tx: saved_state.Tx) {
  are_in_time = after.invitations.all_changes(before.invitations, ((_, date), was, saved) => {
    (was?.turnout else :unknown) == (saved?.turnout else :unknown) or after.has_begun(date, tx.now)
  })

  kept_turnouts = tx.keeps_rule("turnout is only recorded for a day that has begun", are_in_time)
  proved require kept_turnouts

  came_in_time = after.walk_ins.all_changes(before.walk_ins, ((_, date), _, walk_in) => {
    walk_in is none or after.has_begun(date, tx.now)
  })

  kept_walk_ins = tx.keeps_rule("a walk-in is only recorded for a day that has begun", came_in_time)
  proved require kept_walk_ins
}

fn check_removals(before: State, after: State, edit checks: saved_state.Checks) {
  State { barbers, days, invitations, walk_ins, .. } = after

  barbers_stay = barbers.all_changes(before.barbers, (id, _, barber) => {
    barber is not none or (invitations.count_under(id) == 0 and walk_ins.count_under(id) == 0)
  })

  kept_histories = checks.keeps_rule("a barber with a history isn't deleted", barbers_stay)
  proved require kept_histories

  days_stay = days.all_changes(before.days, (date, _, day) => {
    day is not none
      or (invitations.count_by(it => it.day, date) == 0
        and walk_ins.count_by(it => it.day, date) == 0)
  })

  kept_rosters = checks.keeps_rule("a day that has anyone on it isn't removed", days_stay)
  proved require kept_rosters
}

fn check_new_bookings(before: State, after: State, edit checks: saved_state.Checks) {
  State { barbers, days, invitations, walk_ins, .. } = after

  are_known = invitations.all_changes(before.invitations, ((barber_id, date), was, _) => {
    was is not none or (barbers.has(barber_id) and days.has(date))
  })

  kept_known = checks.keeps_rule("an invitation's barber and day exist", are_known)
  proved require kept_known

  walk_ins_are_known = walk_ins.all_changes(before.walk_ins, ((barber_id, date), was, _) => {
    was is not none or (barbers.has(barber_id) and days.has(date))
  })

  kept_walk_ins = checks.keeps_rule("a walk-in's barber and day exist", walk_ins_are_known)
  proved require kept_walk_ins

  are_apart = walk_ins.all_changes(
    before.walk_ins,
    (booking, was, _) => was is not none or not invitations.has(booking),
  )
    and invitations.all_changes(
      before.invitations,
      (booking, was, _) => was is not none or not walk_ins.has(booking),
    )
  kept_apart = checks.keeps_rule("nobody is on a day both as invited and as a walk-in", are_apart)
  proved require kept_apart
}

fn Invitation.is_untouched(self) -> Bool {
  @reply is :unanswered and @turnout is :unknown and not @was_followed_up
}

// Whether any confirmation that it has is from before a cancellation.
fn Day.has_been_off(self) -> Bool { @is_canceled or @has_old_confirmations }

fn State.is_open(self, date: Date, now: Moment) -> Bool {
  @days.get(date)?.is_canceled == false and date >= @date_at(now)
}

fn State.has_begun(self, date: Date, now: Moment) -> Bool {
  @days.get(date)?.is_canceled == false and date <= @date_at(now)
}

// This doesn't call `count_who_came`, so that one slip can't change both the rule and its mutation.
fn State.has_anyone_come(self, date: Date) -> Bool {
  @walk_ins.count_by(it => it.day, date) > 0
    or @invitations.all_with_key(it => it.day, date).values().any(it => it.turnout is :came)
}

fn State.is_only_one_called(self, id: Str, name: Str) -> Bool {
  claim result == every other_id: Text {
    if @barbers.row(other_id) is some(other) and name_key(other.name) == name_key(name) {
      other_id == id
    }
  }

  @barbers.all_with_key(it => it.name, name_key(name)).keys().all(it => it == id)
}

fn State.has_anyone_confirmed(self, date: Date) -> Bool {
  claim result == any id: Text { @invitations.row((id, date))?.reply == :confirmed }

  @invitations.all_with_key(it => it.day, date).values().any(it => it.reply is :confirmed)
}

// Whether each of the barber's other invitations was at least their rest period before `now`. This
// shares no code with rest.stet, so that one slip can't change both.
fn State.had_rested(self, booking: Booking, now: Moment) -> Bool {
  claim result
    == (@barbers.row(booking.0) is some(barber) and every date: Date {
      if date != booking.1 and @invitations.row((booking.0, date)) is some(other) {
        now - other.asked_at >= 24h * barber.rest_days
      }
    })

  barber = @barbers.get(booking.0) else return false
  @invitations.all().under(booking.0).to_list().all(((other_booking, other)) => {
    other_booking == booking or now - other.asked_at >= 24h * barber.rest_days
  })
}

fn State.has_rested_since_earlier_record(self, barber_id: Str, now: Moment) -> Bool {
  barber = @barbers.get(barber_id) else return false
  date = barber.earlier.last_asked else return true
  now - @last_minute_of(date) >= 24h * barber.rest_days
}
