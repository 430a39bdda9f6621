// What a manager has to leave to a second manager. These only choose her buttons, and the server
// checks again as she acts.
import ../../src/account { Me }
import ../../src/shown { ShownOffer }

// Whether the reader has to leave this person's items, returns and last day to another manager.
pub fn needs_another_manager(me: Me, owner_id: Text?) -> Bool {
  me.has_second_manager and owner_id == me.id
}

// Whether this is her own return, which she may not answer.
pub fn awaits_another_manager(offer: ShownOffer, me: Me) -> Bool {
  offer.receiver.id is none and needs_another_manager(me, offer.giver.id)
}

// Stands in for the buttons that she'd otherwise have.
pub view AnotherManagerHasTo(job: Str) {
  <small class="another-manager">"Another manager has to {job}."</small>
}
