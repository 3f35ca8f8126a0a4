// The coordinators' list of accounts. For a helper the query is refused, and they get the error
// page.
import avatar { Avatar }
import locale
import widgets/toasts
import ../../src/people { Person }
import ../../src/roles { Role }
import ./layout { Field, Shell }

view PeopleScreen() at "/people" in Shell {
  live everyone = await Server.people.list()

  <title>"Team"</title>
  <hgroup>
    <h1>"Team"</h1>
    <p>
      "Helpers log invitations, replies and who turned up. Coordinators also set the days and keep the list."
    </p>
  </hgroup>
  <div class="columns two-lists">
    <section class="larger">
      <h2>"Who can sign in"</h2>
      <ul class="people">
        for person in @everyone { <PersonRow person={person}/> }
      </ul>
    </section>
    <section><h2>"Invite someone"</h2><InviteForm/></section>
  </div>
}

view InviteForm() {
  <form
    on.submit={
      await Server.people.invite(form)
      form.reset()
      toasts.show("They'll get an email with a link to choose a password.", kind: :success)
    }
  >
    <Field label="Their name" name="name" required autocomplete="off"/>
    <Field label="Their email" name="email" type="email" required autocomplete="off"/>
    <label>
      "Their role"
      <select name="role">
        for role in Role.all key role { <option value={role}>{role.name}</option> }
      </select>
    </label>
    <p class="muted">"A coordinator can demote or disable any other, including you."</p>
    <footer><button class="primary">"Invite"</button></footer>
  </form>
}

view PersonRow(person: Person) {
  <li class="person-row" tabindex="-1">
    <Avatar name={person.name}/>
    <div class="who">
      <strong>{person.name}</strong>
      if person.is_invited { " " <span class="badge">"Invited"</span> }
      if person.is_disabled { " " <span class="badge danger">"Disabled"</span> }
      <small>"{person.email} · {person.role.name}"</small>
    </div>
    if person.may_change { <PersonButtons person={person}/> }
  </li>
}

view PersonButtons(person: Person) {
  live verb = if person.is_disabled { "Enable" } else { "Disable" }

  <div class="choices">
    for role in Role.all.filter(it => it != person.role) key role {
      <button
        class="small"
        aria-label="Make {person.email} a {role.name}"
        on.click={report_withdrawn(person, await Server.people.set_role(person.id, role))}
      >
        "Make {role.name}"
      </button>
    }
    <button
      class="small"
      aria-label="{@verb} {person.email}"
      on.click={report_withdrawn(
        person,
        await Server.people.set_disabled(person.id, not person.is_disabled),
      )}
    >
      {@verb}
    </button>
    if person.is_invited {
      <button
        class="small"
        aria-label="Delete {person.email}"
        on.click={await Server.people.withdraw(person.id)}
      >
        "Delete"
      </button>
    }
  </div>
}

// The notice stays until it's dismissed, since it's the only record of whom to invite afresh.
fn report_withdrawn(sender: Person, addresses: List<Text>) {
  if addresses.is_empty() { return }
  (noun, verb) = if addresses.size == 1 { ("invitation", "was") } else { ("invitations", "were") }
  toasts.show(
    "The {noun} that {sender.name} sent to {locale.list(addresses)} {verb} withdrawn.",
    kind: :warning,
    duration: 0s,
  )
}
