// The dialogs in which a coordinator adds a barber or edits one.
import editing { Draft }
import widgets/dialog { Dialog }
import widgets/toasts
import ../../src/barbers { Details }
import ../../src/earlier { Earlier }
import ./layout { Field, SaveOrCancel }

pub view NewBarberDialog(on.close) {
  var draft = Draft<Details>.blank()

  <Dialog class="form-dialog" aria-label="New barber" on.close={on.close()}>
    <h2>"New barber"</h2>
    <form
      edits={edit @draft}
      key={1}
      on.submit={
        _ = await Server.barbers.add(form)
        toasts.show("{@draft.name.text()} is on the list.", kind: :success)
        on.close()
      }
    >
      <BarberFields draft={edit @draft}/>
      <SaveOrCancel on.cancel={on.close()}/>
    </form>
  </Dialog>
}

pub view EditBarberDialog(id: Str, details: Details, on.close) {
  var draft = Draft.of(details)

  <Dialog class="form-dialog" aria-label="Edit {details.name}" on.close={on.close()}>
    <h2>"Edit {details.name}"</h2>
    <form
      edits={edit @draft}
      key={id}
      on.submit={
        await Server.barbers.update(id, form)
        on.close()
      }
    >
      <BarberFields draft={edit @draft}/>
      <SaveOrCancel on.cancel={on.close()}/>
    </form>
  </Dialog>
}

view BarberFields(edit draft: Draft<Details>) {
  <Field label="Name" value={edit @draft.name} required autofocus autocomplete="off"/>
  <div class="pair">
    <Field label="Phone" type="tel" value={edit @draft.contact.phone} autocomplete="off"/>
    <Field label="Email" type="email" value={edit @draft.contact.email} autocomplete="off"/>
  </div>
  <Field
    label="Days between requests"
    hint="Once they've been asked, nobody can ask them again for this long."
    type="number"
    value={edit @draft.rest_days}
    required
  />
  <label>
    "Note for helpers"
    <textarea value={edit @draft.note} placeholder="Prefers a text. Good with beards."></textarea>
  </label>
  <EarlierFields draft={edit @draft.earlier}/>
}

view EarlierFields(edit draft: Draft<Earlier>) {
  <fieldset class="stack">
    <legend><strong>"From before the app"</strong></legend>
    <Field
      label="Last asked"
      hint="Their rest runs from 11:59 PM on this date. Leave out days that are in the app."
      type="date"
      value={edit @draft.last_asked}
    />
    <div class="pair">
      <Field label="Days asked" type="number" value={edit @draft.asked}/>
      <Field label="Days came" type="number" value={edit @draft.came}/>
    </div>
    if @draft.value() != Earlier {} {
      <div>
        <button type="button" class="small" on.click={@draft.set(Earlier {})}>
          "Clear the earlier record"
        </button>
      </div>
    }
  </fieldset>
}
