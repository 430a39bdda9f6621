// Showing a last day, and the dialogs in which a manager enters, changes and removes one.
import calls
import editing { Draft }
import locale
import time
import widgets/dialog
import ../../src/last_days
import ../../src/leavers { Leaver }
import ../../src/people
import ./clock
import ./parts { Field, FormButtons, FormDialog }
import ./person_picker { PersonPicker, option_for }

// As in "Mar 5, 2027 (in 4 days)".
pub view LastDay(date: time.Date) {
  {locale.date(date)}
  if locale.local_date(clock.now) is some(today) { " ({locale.relative_date(date, today)})" }
}

fn zone() -> Text { locale.zone_name() else "UTC" }

pub view AddLeaverDialog(except_ids: List<Text>, on.close) {
  live everyone = Server.people.list()
  live staying = @everyone.map(listed => {
    listed.filter(it => not except_ids.has(it.id)).map(it => option_for(it.id, it.name, it.email))
  })

  <FormDialog label="Someone is leaving" on.close={on.close()}>
    // allow(unchecked-edit): The fields start blank, and replace nothing.
    <form
      on.submit={
        await Server.last_days.add(zone(), form)
        await on.close()
      }
    >
      <h2>"Someone is leaving"</h2>
      <p class="muted">"Only they and the managers will see this date."</p>
      <PersonPicker label="Who is leaving?" people={@staying} forgets_when_emptied={true}/>
      <Field label="Last working day" name="date" type="date" required/>
      <FormButtons submit="Save" on.cancel={on.close()}/>
    </form>
  </FormDialog>
}

pub view ChangeLastDayDialog(leaver: Leaver, on.close) {
  var draft = Draft.of(leaver.last_day)
  live decision = calls.deciding_on(leaver.last_day)

  <FormDialog label="Change a last day" on.close={on.close()}>
    <form
      edits={edit @draft}
      key={leaver.id}
      on.submit={
        await Server.last_days.change(zone(), leaver.id, form)
        await on.close()
      }
    >
      <h2>"{leaver.name}'s last day"</h2>
      <Field label="Last working day" type="date" value={edit @draft} required/>
      <p>
        <button
          type="button"
          class="link"
          on.click={await Server.last_days.remove(leaver.id, @decision.seen)}
        >
          "They're staying after all"
        </button>
      </p>
      <FormButtons submit="Save" on.cancel={on.close()}/>
    </form>
  </FormDialog>
}

// For a manager who may remove this last day, but not change it.
pub view RemoveLastDayButton(leaver: Leaver) {
  live decision = calls.deciding_on(leaver.last_day)

  <button
    class="link"
    aria-label="Remove {leaver.name}'s last day"
    on.click={
      detail = "Only they or an admin can enter it again."
      if await dialog.confirm("Remove {leaver.name}'s last day?", detail, accept: "Remove it") {
        await Server.last_days.remove(leaver.id, @decision.seen)
      }
    }
  >
    "Remove"
  </button>
}
