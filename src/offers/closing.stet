// Accepting, declining and withdrawing one offer.
//
// An offer's terms never change, so its id says which handover was on the person's screen. The item
// can be edited, so whoever accepts also sends the details that she was shown.
part of offers

export mutation accept(user: User, edit db: State, edit tx: Tx, id: Text, seen: Seen<Details>) {
  // Nobody takes on anything but what she was shown.
  claim if succeeds {
    db.offers.row(id) is some(saved) and db.items.row(saved.item_id)?.details == seen.value
  }

  // Nobody is told that they've accepted an offer that was withdrawn.
  claim if (old db).offers.row(id)?.status == :withdrawn { fails }
  claim succeeds
    == ((old db).offers.row(id) is some(saved)
      and awaits_answer(old db, old tx, saved, user)
      and (old db).items.row(saved.item_id)?.details == seen.value
      and not (saved.receiver != :office and (old db).has_left(user.id, tx.now)))
  claim if succeeds { db.offers.row(id)?.status == :accepted }

  offer = access.offer_to_answer(db, tx, user, id)
  check_can_accept(db, offer, seen, tx.now)
  close(edit db, id, offer, :accepted)
  if db.open_offer(offer.item_id) is not none { panic("an item had two open offers") }
  item = db.item(offer.item_id)
  if item.holder != offer.giver { panic("an open offer wasn't from the item's holder") }
  db.items.put(offer.item_id, Item { ..item, holder: offer.receiver, since: tx.now })
  history.record(edit db, edit tx, offer.item_id, :accepted, offer.giver, offer.receiver)
}

fn check_can_accept(db: State, offer: Offer, seen: Seen<Details>, now: Moment) {
  check_is_open(offer)
  if offer.receiver is :person(receiver_id) and db.has_left(receiver_id, now) {
    fail calls.invalid("Your last day is over, so you can't take on equipment. Please decline it.")
  }

  seen.check_unchanged(
    db.item(offer.item_id).details,
    message: "This item has been edited since you saw it. Check it, and try again.",
  )
}

export mutation decline(user: User, edit db: State, edit tx: Tx, id: Text, note: Note) {
  claim succeeds
    == ((old db).offers.row(id) is some(saved) and awaits_answer(old db, old tx, saved, user))
  claim if succeeds { db.offers.row(id)?.status == :declined }

  offer = access.offer_to_answer(db, tx, user, id)
  close(edit db, id, offer, :declined)
  history.record(edit db, edit tx, offer.item_id, :declined, offer.giver, offer.receiver, note)
  offer_mail.Declined {}.add(edit tx, offer.item_id, id)
}

export mutation withdraw(user: User, edit db: State, edit tx: Tx, id: Text) {
  claim succeeds
    == ((old db).offers.row(id) is some(saved)
      and saved.status == :open
      and (saved.giver == :person(user.id) or user.role >= Role.manager.rank()))

  // Whoever is told that she has withdrawn an offer can rely on it.
  claim if succeeds { db.offers.row(id)?.status == :withdrawn }

  offer = access.offer_to_withdraw(db, user, id)
  close(edit db, id, offer, :withdrawn)
  history.record(edit db, edit tx, offer.item_id, :withdrawn, offer.giver, offer.receiver)
}

fn close(edit db: State, id: Str, offer: Offer, status: OfferStatus) {
  check_is_open(offer)
  db.offers.put(id, Offer { ..offer, status })
}

fn check_is_open(offer: Offer) {
  match offer.status {
    :open => {}
    :accepted =>
      fail calls.invalid("That offer has already been accepted, and the item has changed hands.")
    :declined => fail calls.invalid("That offer has already been declined.")
    :withdrawn => fail calls.invalid("That offer has been withdrawn, so nothing has changed hands.")
  }
}

// ## When an answer has to be taken

spec fn awaits_answer(db: State, tx: Tx, offer: Offer, user: User) -> Bool {
  offer.status == :open
    and (offer.receiver == :person(user.id)
      or (offer.receiver == :office and user.role >= Role.manager.rank()))
    and not (offer.giver == :person(tx.user_id)
      and db.has_second_manager(tx.members, tx.user_id, tx.now))
}
