// The rules about saved data. They run after every change, whichever mutation made it, and a change
// that breaks one saves nothing. state.tests breaks each on purpose.
part of state

pub State is saved_state.Stored {
  keeps_members = true
  keeps_jobs = true
  staff_role = Role.manager.rank()  // The lowest rank for an export that takes `Staff`.

  fn rules(before: State, after: State, edit tx: Tx) {
    // A new table won't compile until it's listed here.
    State { offers, events, names: _, items: _, last_days: _, role_givers: _ } = after

    kept_by_manager = tx.keeps_rule(
      "only a manager changes names, last days and items' details",
      is_manager(tx) or has_same_records(before, after),
    )
    proved require kept_by_manager

    kept_holders = tx.keeps_rule(
      "an item stays put until it's accepted or taken back",
      holders_change_properly(before, after, tx),
    )
    proved require kept_holders

    kept_terms = tx.keeps_rule(
      "an offer is made by its giver, and never altered or deleted",
      offers_are_genuine(before, after, tx),
    )
    proved require kept_terms

    kept_closed = tx.keeps_rule(
      "a withdrawn or answered offer is closed for good",
      offers.all_old_rows(before.offers, offer => offer.status == :open),
    )
    proved require kept_closed

    kept_answers = tx.keeps_rule(
      "the receiver answers, and the giver or a manager withdraws",
      offers_are_closed_properly(before, after, tx),
    )
    proved require kept_answers

    kept_moves =
      tx.keeps_rule("whoever accepts an item holds it", accepted_items_move(before, after))
    proved require kept_moves

    kept_receivers = tx.keeps_rule(
      "nobody takes on anything after their last day",
      receivers_are_here(before, after, tx.now),
    )
    proved require kept_receivers

    kept_second_manager = tx.keeps_rule(
      "a manager leaves her own items, returns and last day to a second manager",
      settles_nothing_of_her_own(before, after, tx.user_id)
        or not before.has_second_manager(tx.members, tx.user_id, tx.now),
    )
    proved require kept_second_manager

    kept_for_admins = tx.keeps_rule(
      "only an admin enters or changes another manager's last day",
      tx.role >= Role.admin.rank() or sets_no_other_managers_last_day(before, after, tx),
    )
    proved require kept_for_admins

    kept_pace = tx.keeps_rule(
      "nobody offers an item over and over in one day",
      offers_are_paced(before, after, tx.now),
    )
    proved require kept_pace

    kept_history = tx.keeps_rule(
      "the history is never rewritten",
      events.all_old_rows(before.events, _ => false),
    )
    proved require kept_history

    kept_item_lines = tx.keeps_rule(
      "whatever happens to an item is in its history",
      listings_are_recorded(before, after) and item_changes_are_recorded(before, after),
    )
    proved require kept_item_lines

    kept_offer_lines = tx.keeps_rule(
      "each offer and its outcome is in the history",
      offers_are_recorded(before, after),
    )
    proved require kept_offer_lines

    kept_true_lines = tx.keeps_rule(
      "the history says who acted and when, and invents nothing",
      events_are_genuine(before, after, tx),
    )
    proved require kept_true_lines

    kept_details = tx.keeps_rule(
      "a line of history says what the item was then",
      details_are_recorded(before, after),
    )
    proved require kept_details

    kept_reasons = tx.keeps_rule(
      "taking an item back or retiring it needs a reason",
      reasons_are_given(before, after),
    )
    proved require kept_reasons

    tx.guard_rule(
      "whoever makes someone a manager or an admin is saved as the giver",
      role_givers_are_saved(after, tx),
    )
  }

  // That an open offer is from the item's holder takes two rules, since a change to either the
  // offer or the item could break it.
  fn invariants(before: State, after: State, edit checks: saved_state.Checks) {
    State { items, offers, last_days, .. } = after

    offered_by_holder = offers.all_new_values(
      before.offers,
      offer => (offer.status, offer.item_id, offer.giver),
      ((status, item_id, giver)) => status != :open or can_give(giver, items.get(item_id)),
    )
    kept_offered_by_holder =
      checks.keeps_rule("an open offer is from the item's holder", offered_by_holder)
    proved require kept_offered_by_holder

    stays_with_giver = items.all_changes(before.items, (id, old_item, new_item) => {
      (_, offer) = after.open_offer(id) else return true
      can_give(offer.giver, new_item) or not can_give(offer.giver, old_item)
    })

    kept_stays_with_giver =
      checks.keeps_rule("an item that's on offer stays with its giver", stays_with_giver)
    proved require kept_stays_with_giver

    // A last day that had another owner couldn't be read, and its leaver would drop off the list.
    owned_by_leaver = last_days.all_changes(before.last_days, (person_id, _, stored) => {
      stored is none or stored?.owner == person_id
    })

    kept_owned_by_leaver = checks.keeps_rule("a last day belongs to its leaver", owned_by_leaver)
    proved require kept_owned_by_leaver
  }
}

fn is_manager(tx: Tx) -> Bool { tx.role >= Role.manager.rank() }

fn acts_for(party: Party, tx: Tx) -> Bool {
  match party {
    :office => is_manager(tx)
    :person(id) => id == tx.user_id
  }
}

// The rules are inline so that their proofs can follow a row through a loop, as in an import.

inline fn has_same_records(before: State, after: State) -> Bool {
  after.names.all_changes(before.names, (_, _, _) => false)
    and after.last_days.all_changes(before.last_days, (_, _, _) => false)
    and after.items.all_new_values(
      before.items,
      item => (item.details, item.is_retired),
      _ => false,
    )
}

inline fn holders_change_properly(before: State, after: State, tx: Tx) -> Bool {
  after.items.all_changes(before.items, (id, old_item, new_item) => {
    item = new_item else return false
    previous = old_item else return item.holder == :office
    item.holder == previous.holder
      or (item.holder == :office and is_manager(tx))
      or is_accepted_by(item.holder, id, before, after)
  })
}

inline fn offers_are_genuine(before: State, after: State, tx: Tx) -> Bool {
  after.offers.all_changes(before.offers, (_, old_offer, new_offer) => {
    offer = new_offer else return false
    previous = old_offer else return offer.status == :open and acts_for(offer.giver, tx)
    has_same_terms(previous, offer)
  })
}

inline fn offers_are_closed_properly(before: State, after: State, tx: Tx) -> Bool {
  after.offers.all_changes(before.offers, (_, _, new_offer) => {
    offer = new_offer else return true
    match offer.status {
      :open => true
      :accepted | :declined => acts_for(offer.receiver, tx)
      :withdrawn => is_manager(tx) or acts_for(offer.giver, tx)
    }
  })
}

inline fn accepted_items_move(before: State, after: State) -> Bool {
  after.offers.all_changes(before.offers, (_, _, new_offer) => {
    offer = new_offer else return true
    offer.status != :accepted or after.items.get(offer.item_id)?.holder == offer.receiver
  })
}

inline fn receivers_are_here(before: State, after: State, now: Moment) -> Bool {
  after.offers.all_changes(before.offers, (_, _, new_offer) => {
    offer = new_offer else return true
    :person(receiver_id) = offer.receiver else return true
    offer.status is :declined | :withdrawn or not before.has_left(receiver_id, now)
  })
}

// Whether the change leaves alone each item that's on the user's list, answers no offer of hers,
// and keeps any last day that she has.
inline fn settles_nothing_of_her_own(before: State, after: State, user_id: Str) -> Bool {
  user = Party.person(user_id)
  after.items.all_old_rows(before.items, item => item.holder != user)
    and after.offers.all_changes(before.offers, (_, _, new_offer) => {
      offer = new_offer else return true
      offer.giver != user or offer.status is :open | :withdrawn
    })
    and after.last_days.all_changes(before.last_days, (person_id, old_day, _) => {
      person_id != user_id or old_day is none
    })
}

inline fn sets_no_other_managers_last_day(before: State, after: State, tx: Tx) -> Bool {
  after.last_days.all_changes(before.last_days, (person_id, _, new_day) => {
    leaver = tx.members.get(person_id) else return true
    new_day is none or person_id == tx.user_id or leaver.role < Role.manager.rank()
  })
}

inline fn offers_are_paced(before: State, after: State, now: Moment) -> Bool {
  after.offers.all_changes(before.offers, (_, old_offer, new_offer) => {
    (none, some(offer)) = (old_offer, new_offer) else return true
    offer.giver == :office
      or before.daily_offer_count(offer.item_id, offer.giver, now) < max_daily_offers
  })
}

// Each item has exactly one line that says it was listed.
inline fn listings_are_recorded(before: State, after: State) -> Bool {
  after.events.totals_match(
    before.events,
    key: event => event.item_id,
    amount: event => if event.kind == :listed { 1 } else { 0 },
    totals: after.items,
    totals_before: before.items,
    total: _ => 1,
  )
}

inline fn item_changes_are_recorded(before: State, after: State) -> Bool {
  after.items.all_changes(before.items, (id, old_item, new_item) => {
    (some(previous), some(item)) = (old_item, new_item) else return true
    (from, to) = (previous.holder, item.holder)
    (item.details == previous.details or adds_line(before, after, id, :edited, from, :office))
      and match (previous.is_retired, item.is_retired) {
        (false, true) => adds_line(before, after, id, :retired, from, to)
        (true, false) => adds_line(before, after, id, :restored, from, to)
        else => from == to
          or adds_line(before, after, id, :accepted, from, to)
          or adds_line(before, after, id, :taken_back, from, to)
      }
  })
}

inline fn offers_are_recorded(before: State, after: State) -> Bool {
  after.offers.all_changes(before.offers, (_, old_offer, new_offer) => {
    offer = new_offer else return true
    kind: EventKind = match offer.status {
      :open => :offered
      :accepted => :accepted
      :declined => :declined
      :withdrawn => :withdrawn
    }

    old_offer?.status == offer.status
      or adds_line(before, after, offer.item_id, kind, offer.giver, offer.receiver)
  })
}

inline fn events_are_genuine(before: State, after: State, tx: Tx) -> Bool {
  after.events.all_changes(before.events, (_, _, new_event) => {
    event = new_event else return true
    event.actor_id == tx.user_id and event.at == tx.now and has_happened(event, before, after)
  })
}

// Whether this change does what the line says.
inline fn has_happened(event: Event, before: State, after: State) -> Bool {
  Event { item_id, giver, receiver, .. } = event
  (old_item, new_item) = (before.items.get(item_id), after.items.get(item_id))
  has_moved = old_item?.holder == giver and new_item?.holder == receiver
  match event.kind {
    :listed => old_item is none and new_item is not none
    :edited =>
      old_item?.details != new_item?.details and old_item?.holder == giver and receiver == :office
    :offered => after.open_offer(item_id) is some((id, offer))
      and not before.offers.has(id)
      and has_same_sides(event, offer)
    :accepted => has_moved and closes_offer(event, :accepted, before, after)
    :declined => closes_offer(event, :declined, before, after)
    :withdrawn => closes_offer(event, :withdrawn, before, after)
    :taken_back => has_moved and giver != :office and receiver == :office
    :retired => has_moved and old_item?.is_retired == false and new_item?.is_retired == true
    :restored => has_moved and old_item?.is_retired == true and new_item?.is_retired == false
  }
}

fn closes_offer(event: Event, status: OfferStatus, before: State, after: State) -> Bool {
  (id, offer) = before.open_offer(event.item_id) else return false
  has_same_sides(event, offer) and after.offers.get(id)?.status == status
}

fn has_same_sides(event: Event, offer: Offer) -> Bool {
  event.giver == offer.giver and event.receiver == offer.receiver
}

inline fn details_are_recorded(before: State, after: State) -> Bool {
  after.events.all_changes(before.events, (_, _, new_event) => {
    event = new_event else return true
    item = after.items.get(event.item_id) else return false
    event.details == (before.items.get(event.item_id)?.details else item.details)
      and if event.kind == :edited {
        event.edited_to == item.details
      } else {
        event.edited_to is none
      }
  })
}

inline fn reasons_are_given(before: State, after: State) -> Bool {
  after.events.all_changes(before.events, (_, _, new_event) => {
    event = new_event else return true
    event.kind is not :taken_back | :retired or not event.note.is_blank()
  })
}

fn role_givers_are_saved(after: State, tx: Tx) -> Bool {
  tx.members.new_roles().all(given => {
    given.role < Role.manager.rank()
      or given.id == tx.user_id  // That's the admin in ADMIN_EMAIL.
      or after.role_givers.get(given.id) == tx.user_id
  })
}

// Whether this change adds such a line to the history. It starts from the item's newest line, since
// an import may add thousands of others, and the item may have thousands of older ones.
fn adds_line(
  before: State,
  after: State,
  item_id: Str,
  kind: EventKind,
  giver: Party,
  receiver: Party,
) -> Bool {
  claim result == has_new_line(before, after, item_id, kind, giver, receiver)

  for row in after.events.all_with_key(it => it.item, item_id).reversed() {
    event = row.value()
    is_match = event.kind == kind and event.giver == giver and event.receiver == receiver
    if is_match and not before.events.has(row.key()) { return true }
  }

  false
}

pub spec fn has_new_line(
  before: State,
  after: State,
  item_id: Text,
  kind: EventKind,
  giver: Party,
  receiver: Party,
) -> Bool {
  any id: Text {
    before.events.row(id) is none
      and after.events.row(id) is some(event)
      and event.item_id == item_id
      and event.kind == kind
      and event.giver == giver
      and event.receiver == receiver
  }
}

pub fn can_give(giver: Party, stored: Item?) -> Bool {
  stored is some(item) and item.holder == giver and not item.is_retired
}

fn has_same_terms(first: Offer, second: Offer) -> Bool {
  first.item_id == second.item_id
    and first.giver == second.giver
    and first.receiver == second.receiver
    and first.note == second.note
    and first.made_at == second.made_at
}

// Whether this change accepts the offer of the item to `receiver` that was open before it.
fn is_accepted_by(receiver: Party, item_id: Str, before: State, after: State) -> Bool {
  (offer_id, offer) = before.open_offer(item_id) else return false
  offer.receiver == receiver and after.offers.get(offer_id)?.status == :accepted
}
