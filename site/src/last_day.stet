// Showing a last day, and the dialogs in which a manager enters and changes one.
import calls
import editing { Draft }
import locale
import time
import ../../src/colleagues { Colleague }
import ../../src/last_days
import ../../src/leavers { Leaver }
import ../../src/people
import ./clock
import ./parts { Field, FormButtons, FormDialog }
import ./person_picker { PersonPicker }

// As in "Mar 5, 2027 (in 4 days)".
pub view LastDay(date: time.Date) {
  {locale.date(date)}
  if locale.local_date(clock.now) is some(today) { " ({locale.relative_date(date, today)})" }
}

fn zone() -> Text { locale.zone_name() else "UTC" }

pub view AddLeaverDialog(leaver_ids: List<Text>, on.close) {
  live everyone = Server.people.list()
  live staying = @everyone.map(listed => {
    listed
      .filter(person => not leaver_ids.has(person.id))
      .map(person => Colleague { id: person.id, name: person.name, email: person.email })
  })

  <FormDialog label="Someone is leaving" on.close={on.close()}>
    // allow(unchecked-edit): The fields start blank, and replace nothing.
    <form
      on.submit={
        await Server.last_days.add(zone(), form)
        await on.close()
      }
    >
      <h2>"Someone is leaving"</h2>
      <p class="muted">"Only they and the managers will see this date."</p>
      <PersonPicker label="Who is leaving?" people={@staying}/>
      <Field label="Last working day" name="date" type="date" required/>
      <FormButtons submit="Save" on.cancel={on.close()}/>
    </form>
  </FormDialog>
}

pub view ChangeLastDayDialog(leaver: Leaver, on.close) {
  var draft = Draft.of(leaver.last_day)
  live decision = calls.deciding_on(leaver.last_day)

  <FormDialog label="Change a last day" on.close={on.close()}>
    <form
      edits={edit @draft}
      key={leaver.id}
      on.submit={
        await Server.last_days.change(zone(), leaver.id, form)
        await on.close()
      }
    >
      <h2>"{leaver.name}'s last day"</h2>
      <Field label="Last working day" type="date" value={edit @draft} required/>
      <p>
        <button
          type="button"
          class="link"
          on.click={await Server.last_days.remove(leaver.id, @decision.seen)}
        >
          "They're staying after all"
        </button>
      </p>
      <FormButtons submit="Save" on.cancel={on.close()}/>
    </form>
  </FormDialog>
}
