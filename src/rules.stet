// The rules about saved data. They run after every change, whichever mutation made it, and a change
// that breaks one saves nothing. state.tests breaks each on purpose.
part of state

pub State is saved_state.Stored {
  keeps_members = true
  keeps_jobs = true
  staff_role = Role.manager.rank()  // The lowest rank for an export that takes `Staff`.

  fn rules(before: State, after: State, edit tx: saved_state.Tx) {
    State { names, items, offers, events, last_days } = after
    (user_id, is_manager, now) = (copy tx.user_id, tx.role >= Role.manager.rank(), tx.now)

    same_names = names.all_changes(before.names, (_, _, _) => false)
    kept_names = tx.keeps_rule("only a manager names people", is_manager or same_names)
    proved require kept_names

    listed_by_manager =
      items.all_new_values(before.items, item => (item.details, item.is_retired), _ => is_manager)
    kept_listed_by_manager =
      tx.keeps_rule("only a manager lists, edits or retires equipment", listed_by_manager)
    proved require kept_listed_by_manager

    moved_by_acceptance = items.all_changes(before.items, (id, old_item, new_item) => {
      item = new_item else return false
      previous = old_item else return item.holder == :office
      item.holder == previous.holder
        or (item.holder == :office and is_manager)
        or is_accepted_by(item.holder, id, before, after)
    })

    kept_moved_by_acceptance = tx.keeps_rule(
      "an item stays with its holder until it's accepted or taken back",
      moved_by_acceptance,
    )
    proved require kept_moved_by_acceptance

    made_by_giver = offers.all_changes(before.offers, (_, old_offer, new_offer) => {
      offer = new_offer else return false
      previous =
        old_offer else return offer.status == :open and acts_for(offer.giver, user_id, is_manager)
      has_same_terms(previous, offer)
    })

    kept_made_by_giver =
      tx.keeps_rule("an offer is made by its giver, and never altered or deleted", made_by_giver)
    proved require kept_made_by_giver

    stays_closed = offers.all_old_rows(before.offers, offer => offer.status == :open)
    kept_stays_closed =
      tx.keeps_rule("an offer that's been withdrawn or answered is closed for good", stays_closed)
    proved require kept_stays_closed

    closed_by_party = offers.all_changes(before.offers, (_, _, new_offer) => {
      offer = new_offer else return true
      match offer.status {
        :open => true
        :accepted | :declined => acts_for(offer.receiver, user_id, is_manager)
        :withdrawn => is_manager or offer.giver == :person(user_id)
      }
    })

    kept_closed_by_party = tx.keeps_rule(
      "only its receiver answers an offer, and its giver or a manager withdraws it",
      closed_by_party,
    )
    proved require kept_closed_by_party

    acceptance_moves_item = offers.all_changes(before.offers, (_, _, new_offer) => {
      offer = new_offer else return true
      offer.status != :accepted or items.get(offer.item_id)?.holder == offer.receiver
    })

    kept_acceptance_moves_item =
      tx.keeps_rule("whoever accepts an item holds it", acceptance_moves_item)
    proved require kept_acceptance_moves_item

    history_is_fixed = events.all_old_rows(before.events, _ => false)
    kept_history_is_fixed = tx.keeps_rule("the history is never rewritten", history_is_fixed)
    proved require kept_history_is_fixed

    same_last_days = last_days.all_changes(before.last_days, (_, _, _) => false)
    kept_last_days =
      tx.keeps_rule("only a manager changes a last day", is_manager or same_last_days)
    proved require kept_last_days

    receiver_is_here = offers.all_changes(before.offers, (_, _, new_offer) => {
      offer = new_offer else return true
      :person(receiver_id) = offer.receiver else return true
      offer.status is :declined | :withdrawn or not before.has_left(receiver_id, now)
    })

    kept_receiver_is_here =
      tx.keeps_rule("nobody is offered or accepts anything after their last day", receiver_is_here)
    proved require kept_receiver_is_here
  }

  // That an open offer is from the item's holder takes two rules, since a change to either the
  // offer or the item could break it.
  fn invariants(before: State, after: State, edit checks: saved_state.Checks) {
    State { items, offers, .. } = after

    offered_by_holder = offers.all_new_values(
      before.offers,
      offer => (offer.status, offer.item_id, offer.giver),
      ((status, item_id, giver)) => status != :open or can_give(giver, items.get(item_id)),
    )
    kept_offered_by_holder =
      checks.keeps_rule("an open offer is from the item's holder", offered_by_holder)
    proved require kept_offered_by_holder

    stays_with_giver = items.all_changes(before.items, (id, old_item, new_item) => {
      (_, offer) = after.open_offer(id) else return true
      can_give(offer.giver, new_item) or not can_give(offer.giver, old_item)
    })

    kept_stays_with_giver =
      checks.keeps_rule("an item that's on offer stays with its giver", stays_with_giver)
    proved require kept_stays_with_giver
  }
}

fn acts_for(party: Party, user_id: Str, is_manager: Bool) -> Bool {
  match party {
    :office => is_manager
    :person(id) => id == user_id
  }
}

fn can_give(giver: Party, stored: Item?) -> Bool {
  stored is some(item) and item.holder == giver and not item.is_retired
}

fn has_same_terms(first: Offer, second: Offer) -> Bool {
  first.item_id == second.item_id
    and first.giver == second.giver
    and first.receiver == second.receiver
    and first.note == second.note
}

// Whether this change accepts the offer of the item to `receiver` that was open before it.
fn is_accepted_by(receiver: Party, item_id: Str, before: State, after: State) -> Bool {
  (offer_id, offer) = before.open_offer(item_id) else return false
  offer.receiver == receiver and after.offers.get(offer_id)?.status == :accepted
}
