// The offers that await someone's answer. If there are several, she can accept them together.
import widgets/toasts
import ../../src/account { Me }
import ../../src/offers { Tick }
import ../../src/shown { ShownOffer }
import ./offer_row { OfferRow }

pub view IncomingOffers(open: List<ShownOffer>, me: Me) {
  // A tick doesn't follow its offer, so one that's edited or withdrawn just as she presses the
  // button is refused, and doesn't change what she gets.
  var ticks: List<Tick> = []
  live may_tick = open.size > 1 or not @ticks.is_empty()
  live ticked_ids = Set.of(@ticks.map(tick => tick.id))

  fn set_ticked(offer: ShownOffer, is_ticked: Bool) {
    @ticks.retain(tick => tick.id != offer.id)
    if is_ticked { @ticks.push(tick_of(offer)) }
  }

  fn accept_ticked() {
    count = @ticks.size
    await Server.offers.accept_together(@ticks) catch refusal {
      if refusal.kind is :invalid { @ticks = [] }
      fail refusal
    }

    @ticks = []
    toasts.show("{count.with_noun("item is", "items are")} now on your list.", kind: :success)
  }

  if @may_tick {
    <div class="row ticking">
      <label>
        <input
          type="checkbox"
          checked={open.all(offer => @ticked_ids.has(offer.id))}
          on.change={@ticks = if checked { open.map(tick_of) } else { [] }}
        />
        "Tick all"
      </label>
      <button class="primary end" disabled={@ticks.is_empty()} on.click={await accept_ticked()}>
        "Accept the ticked items"
      </button>
    </div>
  }
  <ul class="offers">
    for offer in open {
      <OfferRow offer={offer} me={me} on.answer={set_ticked(offer, false)}>
        if @may_tick {
          <input
            type="checkbox"
            aria-label="Tick {offer.details.tag}"
            checked={@ticked_ids.has(offer.id)}
            on.change={set_ticked(offer, checked)}
          />
        }
      </OfferRow>
    }
  </ul>
}

fn tick_of(offer: ShownOffer) -> Tick { Tick { id: offer.id, details: offer.details } }
