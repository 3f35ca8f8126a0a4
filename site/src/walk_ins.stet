// The barbers who came to a day without being asked.
import text_search
import time { Date }
import widgets/combobox
import ../../src/plans { Plan }
import ../../src/turnouts
import ../../src/volunteers { Volunteer }
import ./barber_row { BarberRow }

pub view WalkIns(plan: Plan) {
  live date = plan.summary.date

  <h3>"Came without being asked"</h3>
  <ul class="people walk-ins">
    for barber in plan.walk_ins {
      <BarberRow barber={barber} detail="This doesn't change their rate or their rest.">
        <button
          class="ghost"
          aria-label="Remove {barber.name}"
          on.click={await Server.turnouts.remove_walk_in(@date, barber.id)}
        >
          "Remove"
        </button>
      </BarberRow>
    }
  </ul>
  <WalkInForm date={@date} others={plan.others}/>
}

view WalkInForm(date: Date, others: List<Volunteer>) {
  var typed = ""
  live options = others
    .filter(it => text_search.contains(it.name, @typed))
    .map(it => combobox.Option { value: it.id, label: it.name })

  // allow(unchecked-edit): This only adds a walk-in, and its field starts empty.
  <form
    class="row walk-in-form"
    on.submit={
      await Server.turnouts.add_walk_in(date, form)
      form.reset()
    }
  >
    <div>
      <combobox.SearchableSelect
        name="barber_id"
        aria-label="Barber who came without being asked"
        placeholder="Type a barber's name"
        options={@options}
        no_options="Nobody by that name. A coordinator can add them to the list."
        on.search={@typed = value}
        required
      />
    </div>
    <button>"Add"</button>
  </form>
}
