// The rules that every change to the State has to follow, whichever mutation made it. Each is
// checked before the change is saved. `stet prove` also shows that no mutation can break one that
// has a `proved require`.
part of state

pub State is saved_state.Stored {
  keeps_members = true
  keeps_jobs = true
  staff_role = Role.coordinator.rank()

  fn rules(before: State, after: State, edit tx: saved_state.Tx) {
    // A new table won't compile until it's listed here.
    State { shelter, names, barbers, contacts, days } = after
    is_coordinator = tx.role >= Role.coordinator.rank()

    only_own_name = names.all_changes(before.names, (user_id, _, _) => user_id == tx.user_id)
    tx.guard_rule("only a coordinator sets someone else's name", is_coordinator or only_own_name)

    kept_shelter = tx.keeps_rule(
      "only a coordinator sets up the shelter",
      is_coordinator or shelter == before.shelter,
    )
    proved require kept_shelter

    same_barbers = barbers.all_changes(before.barbers, (_, _, _) => false)
      and contacts.all_changes(before.contacts, (_, _, _) => false)
    kept_barbers =
      tx.keeps_rule("only a coordinator changes the barbers", is_coordinator or same_barbers)
    proved require kept_barbers

    same_days = days.all_changes(before.days, (_, _, _) => false)
    kept_days = tx.keeps_rule("only a coordinator changes the days", is_coordinator or same_days)
    proved require kept_days
  }
}
