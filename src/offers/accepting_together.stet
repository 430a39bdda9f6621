// Accepting several offers in one answer.
part of offers

// An offer's id, and its item as it was shown when she ticked it.
pub data Tick { id: Text, details: Details }

// Accepts all of them, or none.
export mutation accept_together(user: User, edit db: State, edit tx: Tx, ticks: List<Tick>) {
  // She gets each item that she ticked, as she saw it, and no other item changes.
  claim if succeeds {
    every tick in ticks { has_taken_on(db, user, tick) }
  }

  claim if succeeds {
    every id: Text {
      db.items.row(id) == (old db).items.row(id)
        or any tick in ticks { db.offers.row(tick.id)?.item_id == id }
    }
  }

  claim succeeds == can_accept_together(old db, old tx, user, ticks)

  check_ticks(db, tx, user, ticks)
  for done, tick in ticks {
    invariant has_only_accepted(old db, db, :person(user.id))
    invariant has_only_moved(old db, db, :person(user.id))
    invariant has_only_recorded(old db, db, tx, :person(user.id))
    invariant every i in done..ticks.size { can_take_on(db, tx, user, ticks[i]) }
    invariant every i in 0..done { has_taken_on(db, user, ticks[i]) }
    invariant every id: Text {
      db.offers.row(id) == (old db).offers.row(id) or any i in 0..done { ticks[i].id == id }
    }

    accept(user, edit db, edit tx, tick.id, Seen.of(tick.details))
  }
}

// This and `refusal_of` are public only so that privacy.stet can prove that they give away no last
// day.
pub fn check_ticks(db: State, tx: Tx, user: User, ticks: [Tick]) {
  claim succeeds == can_accept_together(db, tx, user, ticks)

  if ticks.is_empty() { fail calls.invalid("Tick at least one offer.") }
  if has_repeats(ticks) { fail calls.invalid("An offer can only be ticked once.") }
  refusals = ticks.filter_map(tick => refusal_of(db, tx, user, tick))
  if not refusals.is_empty() {
    fail calls.invalid("Nothing was accepted. {refusals.join(" ")}")
  }
}

fn has_repeats(ticks: [Tick]) -> Bool {
  claim result == not are_distinct(ticks)

  var ids = Set<Text>()
  for done, tick in ticks {
    invariant every id: Text {
      ids.has(id) == any i in 0..done { ticks[i].id == id }
    }

    if not ids.add(tick.id) { return true }
  }

  false
}

// This names the item by the tag that she sent, so a guessed id tells her nothing.
pub fn refusal_of(db: State, tx: Tx, user: User, tick: Tick) -> Text? {
  check_tick(db, tx, user, tick) catch refusal { return "{tick.details.tag}: {refusal.message}" }
  none
}

fn check_tick(db: State, tx: Tx, user: User, tick: Tick) {
  offer = access.offer_to_answer(db, tx, user, tick.id)
  if offer.receiver == :office { fail calls.invalid("A return has to be answered by itself.") }
  check_can_accept(db, offer, Seen.of(tick.details), tx.now)
}

// ## When it has to succeed, and what she then has

spec fn can_accept_together(db: State, tx: Tx, user: User, ticks: [Tick]) -> Bool {
  not ticks.is_empty()
    and are_distinct(ticks)
    and every tick in ticks { can_take_on(db, tx, user, tick) }
}

spec fn are_distinct(ticks: [Tick]) -> Bool {
  every i in 0..ticks.size {
    every j in 0..i { ticks[i].id != ticks[j].id }
  }
}

spec fn can_take_on(db: State, tx: Tx, user: User, tick: Tick) -> Bool {
  offer = db.offers.row(tick.id) else return false
  offer.receiver == :person(user.id)
    and awaits_answer(db, tx, offer, user)
    and db.items.row(offer.item_id)?.details == tick.details
    and not db.has_left(user.id, tx.now)
}

spec fn has_taken_on(db: State, user: User, tick: Tick) -> Bool {
  offer = db.offers.row(tick.id) else return false
  item = db.items.row(offer.item_id) else return false
  offer.status == :accepted and item.holder == :person(user.id) and item.details == tick.details
}

// ## What rules.stet needs to know of several acceptances

spec fn has_only_accepted(before: State, after: State, receiver: Party) -> Bool {
  every id: Text {
    after.offers.row(id) == before.offers.row(id)
      or (before.offers.row(id) is some(offer)
        and offer.status == :open
        and offer.receiver == receiver
        and after.offers.row(id) == Offer { ..offer, status: :accepted }
        and before.items.row(offer.item_id)?.holder == offer.giver
        and after.items.row(offer.item_id)?.holder == receiver
        and state.has_new_line(before, after, offer.item_id, :accepted, offer.giver, receiver)
        and has_no_other_open_offer(before, offer.item_id, id))
  }
}

spec fn has_only_moved(before: State, after: State, receiver: Party) -> Bool {
  every id: Text {
    after.items.row(id) == before.items.row(id)
      or (before.items.row(id) is some(item)
        and after.items.row(id) is some(moved)
        and moved.details == item.details
        and moved.is_retired == item.is_retired
        and moved.holder == receiver
        and any offer_id: Text {
          is_open_offer_of(before, offer_id, id) and after.offers.row(offer_id)?.status == :accepted
        })
  }
}

spec fn has_only_recorded(before: State, after: State, tx: Tx, receiver: Party) -> Bool {
  every id: Text {
    after.events.row(id) == before.events.row(id)
      or (before.events.row(id) is none
        and after.events.row(id) is some(event)
        and history.is_recorded_now(before, tx, event, :accepted)
        and event.receiver == receiver
        and event.giver != receiver
        and before.items.row(event.item_id)?.holder == event.giver
        and after.items.row(event.item_id)?.holder == receiver)
  }
}

spec fn is_open_offer_of(db: State, id: Text, item_id: Text) -> Bool {
  db.offers.row(id) is some(offer) and offer.status == :open and offer.item_id == item_id
}

// The index sees to this, but a proof doesn't know that.
pub spec fn has_no_other_open_offer(db: State, item_id: Text, offer_id: Text) -> Bool {
  every id: Text { id == offer_id or not is_open_offer_of(db, id, item_id) }
}
