// Where a coordinator sets the shelter's name and time zone.
import editing { Draft }
import locale
import text_search
import widgets/combobox
import widgets/toasts
import ../../src/shelter
import ./layout { Field, Shell }

view ShelterScreen() at "/shelter" in Shell {
  live about = await Server.shelter.about()
  live zones = await Server.shelter.time_zones()
  var draft = Draft.of(@about.settings)
  var typed_zone = ""
  live options = @zones.map(option_for).filter(it => text_search.contains(it.label, @typed_zone))

  <title>"Shelter"</title>
  <h1>"Shelter"</h1>
  <form
    class="card settings"
    edits={edit @draft}
    key={1}
    on.submit={
      await Server.shelter.update(form)
      toasts.show("Saved.", kind: :success)
    }
  >
    <Field
      label="Name"
      hint="It goes in the message that helpers send to barbers."
      value={edit @draft.name}
      required
    />
    <label>
      "Time zone"
      <combobox.SelectField
        aria-label="Time zone"
        value={edit @draft.time_zone}
        options={@options}
        saved={@about.settings.time_zone.map(option_for)}
        on.search={@typed_zone = value}
        required
      />
      <small>"Type the nearest large city. This decides when a haircut day begins and ends."</small>
    </label>
    <p class="muted">"It's {locale.date(@about.today, :full)} at the shelter."</p>
    <footer><button class="primary">"Save"</button></footer>
  </form>
}

fn option_for(zone: Text) -> combobox.Option {
  combobox.Option { value: zone, label: zone.replace("_", " ") }
}
