// How a coordinator adds a haircut day or changes one.
import editing { Draft }
import icons { Icon }
import router
import time { Date }
import widgets/dialog { Dialog }
import widgets/menus
import ../../src/days { Setup }
import ../../src/plans { Plan }
import ./layout { Field, SaveOrCancel }

pub view NewDayDialog(usual: Setup, on.close) {
  <Dialog class="form-dialog" aria-label="New haircut day" on.close={on.close()}>
    <h2>"New haircut day"</h2>
    // allow(unchecked-edit): This only adds a day, and suggests the latest day's chairs and hours.
    <form
      on.submit={
        await Server.days.add(form)
        on.close()
      }
    >
      <div class="pair">
        <Field label="Date" name="date" type="date" required autofocus/>
        <Field label="Chairs" name="chairs" type="number" value="{usual.chairs}" required/>
      </div>
      <Field label="Hours" name="hours" value={usual.hours} placeholder="10 AM to 2 PM"/>
      <SaveOrCancel on.cancel={on.close()}/>
    </form>
  </Dialog>
}

view EditDayDialog(date: Date, setup: Setup, on.close) {
  var draft = Draft.of(setup)

  <Dialog class="form-dialog" aria-label="Edit this day" on.close={on.close()}>
    <h2>"Edit this day"</h2>
    <form
      edits={edit @draft}
      key={date}
      on.submit={
        await Server.days.update(date, form)
        on.close()
      }
    >
      <div class="pair">
        <Field label="Chairs" type="number" value={edit @draft.chairs} required autofocus/>
        <Field label="Hours" value={edit @draft.hours} placeholder="10 AM to 2 PM"/>
      </div>
      <p class="muted">"To change the date, cancel or remove this day, and add another."</p>
      <SaveOrCancel on.cancel={on.close()}/>
    </form>
  </Dialog>
}

pub view DayActions(plan: Plan) {
  live day = plan.summary
  var is_editing = false

  action cancel() {
    skip if running

    is_sure = await dialog.confirm(
      "Cancel this haircut day?",
      detail: "It won't count in anyone's record. Those who were asked will still get their rest.",
      accept: "Cancel the day",
      decline: "Keep it",
      is_destructive: true,
    )
    if is_sure { await Server.days.set_canceled(@day.date, true) }
  }

  action put_back_on() {
    skip if running

    // A day that has passed keeps its replies.
    lapsing = plan.guests.count(it => it.reply is :confirmed and @day.date >= plan.today)
    if lapsing > 0 {
      is_sure = await dialog.confirm(
        "Put this day back on?",
        detail: "{lapsing.with_noun("confirmation", "confirmations")} will go. Barbers who had confirmed will count as unanswered until they reply again.",
        accept: "Put it back on",
        decline: "Leave it canceled",
      )
      if not is_sure { return }
    }

    await Server.days.set_canceled(@day.date, false)
  }

  action remove() {
    skip if running

    await Server.days.remove(@day.date)
    router.replace("/")
  }

  <button on.click={@is_editing = true}><Icon name={icons.pencil}/>"Edit"</button>
  <menus.Menu class="icon" aria-label="More">
    view label() { <Icon name={icons.ellipsis}/> }
    if @day.stage is :canceled {
      <menus.MenuItem on.click={put_back_on()}>"Put this day back on"</menus.MenuItem>
    } else {
      <menus.MenuItem on.click={cancel()}>"Cancel this day"</menus.MenuItem>
    }
    if @day.asked + @day.came == 0 {
      <menus.MenuItem on.click={remove()}>"Remove this day"</menus.MenuItem>
    }
  </menus.Menu>
  if @is_editing {
    <EditDayDialog date={@day.date} setup={@day.setup} on.close={@is_editing = false}/>
  }
}
