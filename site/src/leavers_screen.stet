// Everyone who has a last day, for a manager.
import icons { Icon }
import ../../src/account
import ../../src/last_days
import ../../src/leavers { Leaver }
import ./last_day { AddLeaverDialog }
import ./layout { Shell }
import ./leaver_card { LeaverCard, Standing, standing_of }

view LeaversScreen() at "/leavers" in Shell {
  live me = await Server.account.me()
  live everyone = await Server.leavers.list()
  live left_to_admins = await Server.last_days.left_to_admins()
  var is_adding = false

  <title>"Leavers"</title>
  <header>
    <hgroup>
      <h1>"Leavers"</h1>
      <p>"Someone is cleared once they hold nothing and have no open offers, to or from them."</p>
    </hgroup>
    <button class="primary" on.click={@is_adding = true}>
      <Icon name={icons.calendar_plus}/>"Enter a last day"
    </button>
  </header>
  if @everyone.is_empty() {
    <p class="empty">"Nobody is leaving. Enter a last day to see what has to come back."</p>
  } else {
    <dl class="stats">
      for standing in Standing.all {
        <div>
          <dt>{standing.label}</dt>
          <dd>"{@everyone.count(leaver => standing_of(leaver) == standing)}"</dd>
        </div>
      }
    </dl>
    <div class="stack">
      for leaver in most_urgent_first(@everyone) {
        <LeaverCard leaver={leaver} me={@me} needs_admin={@left_to_admins.has(leaver.id)}/>
      }
    </div>
  }
  if @is_adding {
    <AddLeaverDialog
      except_ids={@everyone.map(leaver => leaver.id) + @left_to_admins}
      on.close={@is_adding = false}
    />
  }
}

// Those who were cleared long ago sink to the bottom.
fn most_urgent_first(by_last_day: [Leaver]) -> List<Leaver> {
  cleared = by_last_day.filter(leaver => leaver.is_cleared)
  by_last_day.filter(leaver => not leaver.is_cleared) + cleared.reversed()
}
