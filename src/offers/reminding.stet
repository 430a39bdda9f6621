// Mailing a receiver again about an offer that's still open.
part of offers

// Whoever may withdraw an offer may also chase it.
export mutation remind(user: User, edit db: State, edit tx: Tx, id: Text) {
  offer = access.offer_to_withdraw(db, user, id)
  check_is_open(offer)
  :person(receiver_id) = offer.receiver else fail calls.invalid("The office isn't sent reminders.")
  check_can_receive(db, tx, receiver_id)
  if not reminders.may_remind(offer.mailed_at(), tx.now) {
    fail calls.invalid("They were emailed about this less than a day ago.")
  }

  db.offers.put(id, Offer { ..offer, reminded_at: tx.now })
  offer_mail.Offered {}.add(edit tx, offer.item_id, id)
}
