// One leaver, for a manager: what must still come back, and which handovers are unconfirmed.
import avatar { Avatar }
import icons { Icon }
import ../../src/account { Me }
import ../../src/holdings { Holdings }
import ../../src/leavers { Leaver }
import ./last_day { ChangeLastDayDialog, LastDay, RemoveLastDayButton }
import ./offer_row { OfferList }
import ./own_affairs { AnotherManagerHasTo, needs_another_manager }
import ./parts { ItemTitle }

pub table Standing | label: Str        | tone: Literal {
  overdue          | "Overdue"         | "danger"
  not_cleared      | "Not cleared yet" | "warning"
  cleared          | "Cleared"         | "success"
}

pub fn standing_of(leaver: Leaver) -> Standing {
  claim (result == :cleared) == leaver.is_cleared

  if leaver.is_cleared { return :cleared }
  if leaver.has_left { :overdue } else { :not_cleared }
}

pub view LeaverCard(leaver: Leaver, me: Me, needs_admin: Bool) {
  live standing = standing_of(leaver)
  var is_changing = false

  <article class="card leaver leaver-{@standing.name}">
    <div class="subject">
      <Avatar name={leaver.name}/>
      <hgroup>
        <h2><a href="/people/{leaver.id}">{leaver.name}</a></h2>
        <p>
          <span class="last-day">"Last day " <LastDay date={leaver.last_day}/></span>
          " · "
          if needs_another_manager(me, leaver.id) {
            <AnotherManagerHasTo job="change or remove it"/>
          } else if needs_admin {
            <span>"Only an admin can change it."</span>
            " "
            <RemoveLastDayButton leaver={leaver}/>
          } else {
            <button
              class="link"
              aria-label="Change {leaver.name}'s last day"
              on.click={@is_changing = true}
            >
              "Change"
            </button>
          }
        </p>
      </hgroup>
      <span class="badge {@standing.tone}">
        if leaver.is_cleared { <Icon name={icons.check}/> }
        {@standing.label}
      </span>
    </div>
    if not leaver.is_cleared {
      <HoldingsColumns holdings={leaver.holdings} heading="Still to come back" me={me}/>
    }
    if @is_changing {
      <ChangeLastDayDialog leaver={leaver} on.close={@is_changing = false}/>
    }
  </article>
}

pub view HoldingsColumns(holdings: Holdings, heading: Str, me: Me) {
  live open = holdings.outgoing + holdings.incoming

  <div class="holdings">
    <div>
      <h3>"{heading} ({holdings.items.size})"</h3>
      if holdings.items.is_empty() { <p class="muted">"Nothing."</p> }
      <ul class="to-return">
        for item in holdings.items {
          <li>
            <ItemTitle details={item.details} link_id={item.id}>
              <small>
                if item.offer is some(offer) {
                  "Offered to {offer.receiver.name}"
                } else {
                  "Not offered to anyone"
                }
              </small>
            </ItemTitle>
          </li>
        }
      </ul>
    </div>
    <div>
      <h3>"Unconfirmed handovers ({@open.size})"</h3>
      if @open.is_empty() {
        <p class="muted">"None."</p>
      } else {
        <OfferList open={@open} me={me}/>
      }
    </div>
  </div>
}
