// Every open offer, for a manager, with those that the office has to answer first.
import ../../src/account
import ../../src/offers
import ./layout { Shell }
import ./offer_row { OfferList }
import ./own_affairs { awaits_another_manager }

view HandoversScreen() at "/handovers" in Shell {
  live me = await Server.account.me()
  live open = await Server.offers.all_open()
  live returns =
    @open.filter(offer => offer.receiver.id is none and not awaits_another_manager(offer, @me))
  live own_returns = @open.filter(offer => awaits_another_manager(offer, @me))
  live others = @open.filter(offer => offer.receiver.id is not none)

  <title>"Handovers"</title>
  <header>
    <hgroup>
      <h1>"Handovers"</h1><p>"Every offer that hasn't been answered, oldest first."</p>
    </hgroup>
  </header>
  <section id="returns">
    <h2>"Returns for you to confirm"</h2>
    if @returns.is_empty() {
      <p class="empty">
        "Nobody {if @own_returns.is_empty() { "is" } else { "else is" }} returning anything."
      </p>
    } else {
      <OfferList open={@returns} me={@me}/>
    }
  </section>
  if not @own_returns.is_empty() {
    <section id="own-returns">
      <h2>"Your own returns"</h2>
      <OfferList open={@own_returns} me={@me}/>
    </section>
  }
  <section id="others">
    <h2>"Waiting for staff to answer"</h2>
    if @others.is_empty() {
      <p class="empty">"Everyone has answered."</p>
    } else {
      <OfferList open={@others} me={@me}/>
    }
  </section>
}
