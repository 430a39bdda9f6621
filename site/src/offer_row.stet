// An open offer. Its receiver gets the buttons to answer it, unless it's her own return and another
// manager has to. Otherwise whoever may withdraw it gets the giver's.
import calls
import widgets/relative_time { RelativeTime }
import widgets/toasts
import ../../share/reminders
import ../../src/account { Me }
import ../../src/offers
import ../../src/shown { ShownOffer }
import ./clock
import ./offer_dialogs { DeclineDialog }
import ./own_affairs { AnotherManagerHasTo, awaits_another_manager }
import ./parts { ItemTitle }
import ./wording { called }

pub view OfferList(open: List<ShownOffer>, me: Me) {
  <ul class="offers">
    for offer in open { <OfferRow offer={offer} me={me}/> }
  </ul>
}

// `children` goes before the item, and `on.answer` hears a press of Accept or Decline.
pub view OfferRow(offer: ShownOffer, me: Me, children: view(), on.answer) {
  <li>
    children()
    <ItemTitle details={offer.details} link_id={if me.is_manager { offer.item_id } else { none }}>
      <small>
        <span class="route">
          "From {called(offer.giver, me.id)} to {called(offer.receiver, me.id)}"
        </span>
        " · "
        <RelativeTime at={offer.made_at} is_past={true}/>
      </small>
      if not offer.note.is_blank() { <q>{offer.note}</q> }
    </ItemTitle>
    <div class="row">
      if offer.is_to_reader and not awaits_another_manager(offer, me) {
        <AnswerButtons offer={offer} on.answer={on.answer()}/>
      } else if offer.may_withdraw {
        <GiverButtons offer={offer} me={me}/>
      }
    </div>
  </li>
}

view AnswerButtons(offer: ShownOffer, on.answer) {
  live decision = calls.deciding_on(offer.details)
  var is_declining = false

  <button
    aria-label="Decline {offer.details.tag}"
    on.click={
      on.answer()
      @is_declining = true
    }
  >
    "Decline"
  </button>
  <button
    class="primary"
    aria-label="Accept {offer.details.tag}"
    on.click={
      on.answer()
      place = if offer.receiver.id is none { "back in stock" } else { "now on your list" }
      done = "{offer.details.name} is {place}."
      await Server.offers.accept(offer.id, @decision.seen)
      toasts.show(done, kind: :success)
    }
  >
    "Accept"
  </button>
  if @is_declining {
    <DeclineDialog offer={offer} on.close={@is_declining = false}/>
  }
}

pub view GiverButtons(offer: ShownOffer, me: Me) {
  if awaits_another_manager(offer, me) { <AnotherManagerHasTo job="accept or decline it"/> }
  if offer.receiver.id is not none and reminders.may_remind(offer.mailed_at, clock.now) {
    <button
      class="small"
      aria-label="Send a reminder about {offer.details.tag}"
      on.click={
        await Server.offers.remind(offer.id)
        toasts.show("A reminder is on its way.", kind: :success)
      }
    >
      "Remind"
    </button>
  }
  <button
    class="small"
    aria-label="Withdraw {offer.details.tag}"
    on.click={await Server.offers.withdraw(offer.id)}
  >
    "Withdraw"
  </button>
}
