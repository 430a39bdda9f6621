// Everyone's first screen: what awaits their answer, what they hold, and what has happened lately.
import icons { Icon }
import locale
import ../../src/account { Me }
import ../../src/history
import ../../src/holdings { Holdings }
import ../../src/leavers { Leaver }
import ../../src/shown { ShownItem }
import ./incoming_offers { IncomingOffers }
import ./last_day { LastDay }
import ./layout { Shell }
import ./offer_dialogs { GiveBackDialog, PassOnDialog }
import ./offer_row { GiverButtons }
import ./parts { ItemTitle }
import ./timeline { Timeline }

view MyEquipmentScreen() at "/" in Shell {
  live me = await Server.account.me()
  live mine = await Server.holdings.mine()
  live events = await Server.history.mine()
  live leaving = await Server.leavers.mine()

  <title>"My equipment"</title>
  <header><hgroup><h1>"My equipment"</h1><p>{summary(@mine)}</p></hgroup></header>
  if @leaving is some(leaver) { <LeavingNotice leaver={leaver}/> }
  if not @mine.incoming.is_empty() {
    <section>
      <hgroup>
        <h2>"Waiting for your answer"</h2>
        <p>"Accept an item once it's in your hands. From then on it's on your list."</p>
      </hgroup>
      <IncomingOffers open={@mine.incoming} me={@me}/>
    </section>
  }
  <section>
    <h2>"On your list"</h2>
    if @mine.items.is_empty() {
      <p class="empty">"You don't hold any company equipment."</p>
    } else {
      <ul class="held">
        for item in @mine.items { <HeldCard item={item} me={@me}/> }
      </ul>
    }
  </section>
  <section>
    <h2>"Recent handovers"</h2>
    <Timeline events={@events} reader_id={@me.id}/>
  </section>
}

fn summary(mine: Holdings) -> Text {
  waiting = match mine.incoming.size {
    0 => Text("nothing awaits")
    else => mine.incoming.size.with_noun("offer awaits", "offers await")
  }

  "You hold {mine.items.size.with_noun("item", "items")}, and {waiting} your answer."
}

view LeavingNotice(leaver: Leaver) {
  <div class="alert" class.success={leaver.is_cleared} class.primary={not leaver.is_cleared}>
    <Icon name={if leaver.is_cleared { icons.circle_check } else { icons.door_open }}/>
    <div>
      <strong>"Your last working day: " <LastDay date={leaver.last_day}/></strong>
      <p>
        if leaver.is_cleared {
          "You're cleared. You hold nothing, and have no open offers."
        } else {
          "You aren't cleared yet. Everything on your list has to be accepted by a colleague or the office, and every offer to you needs an answer."
        }
      </p>
    </div>
  </div>
}

view HeldCard(item: ShownItem, me: Me) {
  var is_passing_on = false
  var is_giving_back = false

  <li class="card" class.on-offer={item.offer is not none}>
    <ItemTitle details={item.details}>
      if not item.details.serial.is_blank() { <small>"Serial {item.details.serial}"</small> }
      <small>"Yours since {locale.moment_date(item.since)}"</small>
    </ItemTitle>
    <div class="row">
      if item.offer is some(offer) {
        <p class="waiting-for">"Yours until {offer.receiver.name} accepts"</p>
        <GiverButtons offer={offer} me={me}/>
      } else {
        <button aria-label="Pass on {item.details.tag}" on.click={@is_passing_on = true}>
          <Icon name={icons.send}/>"Pass on"
        </button>
        <button
          class="ghost"
          aria-label="Return {item.details.tag}"
          on.click={@is_giving_back = true}
        >
          <Icon name={icons.undo_2}/>"Return"
        </button>
      }
    </div>
    if @is_passing_on {
      <PassOnDialog item={item} on.close={@is_passing_on = false}/>
    }
    if @is_giving_back {
      <GiveBackDialog item={item} on.close={@is_giving_back = false}/>
    }
  </li>
}
