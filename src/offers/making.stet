// Making an offer. Each of these mutations returns the new offer's id.
part of offers

export mutation pass_on(
  user: User,
  edit db: State,
  edit tx: Tx,
  item_id: Text,
  person_id: Text,
  note: Note,
) -> Text {
  claim succeeds
    == (can_offer(old db, item_id, :person(user.id), tx.now)
      and person_id != user.id
      and works_here(old db, old tx, person_id))
  claim if succeeds { is_on_offer(db, result, item_id, :person(person_id)) }

  item = access.own_item(db, user, item_id)
  if person_id == user.id {
    fail calls.invalid("You already have it.", field: "person_id")
  }

  check_can_receive(db, tx, person_id)
  id = make(edit db, edit tx, item_id, item.holder, :person(person_id), note)
  offer_mail.Offered {}.add(edit tx, item_id, id)
  id
}

export mutation give_back(
  user: User,
  edit db: State,
  edit tx: Tx,
  item_id: Text,
  note: Note,
) -> Text {
  claim succeeds == can_offer(old db, item_id, :person(user.id), tx.now)
  claim if succeeds { is_on_offer(db, result, item_id, :office) }

  item = access.own_item(db, user, item_id)
  make(edit db, edit tx, item_id, item.holder, :office, note)
}

export mutation issue(
  _manager: Staff,
  edit db: State,
  edit tx: Tx,
  item_id: Text,
  person_id: Text,
  note: Note,
) -> Text {
  claim succeeds
    == (can_offer(old db, item_id, :office, tx.now) and works_here(old db, old tx, person_id))
  claim if succeeds { is_on_offer(db, result, item_id, :person(person_id)) }

  id = issue_unmailed(edit db, edit tx, item_id, person_id, note)
  offer_mail.Offered {}.add(edit tx, item_id, id)
  id
}

// An import sends one mail for all of its offers to a person.
pub fn issue_unmailed(
  edit db: State,
  edit tx: Tx,
  item_id: Str,
  person_id: Str,
  note: Note,
) -> Text {
  item = items.find(db, item_id)
  if item.is_retired { fail calls.invalid("That item has been retired.") }
  if item.holder != :office {
    fail calls.invalid(
      "{shown.who(db, item.holder).name} has it now, so the office can't issue it."
    )
  }

  check_can_receive(db, tx, person_id)
  make(edit db, edit tx, item_id, :office, :person(person_id), note)
}

// An import's preview gives the same refusal ahead of time, with the exact reason, in
// `import_plan.check_row_receiver`.
fn check_can_receive(db: State, tx: Tx, person_id: Str) {
  member = tx.members.get(person_id) else fail calls.invalid("That person isn't on the staff list.")
  if not db.can_receive(member, tx.now) {
    fail calls.invalid(
      "{shown.who(db, :person(person_id)).name} has left, and can't take on equipment."
    )
  }
}

fn make(
  edit db: State,
  edit tx: Tx,
  item_id: Str,
  giver: Party,
  receiver: Party,
  note: Note,
) -> Text {
  if db.open_offer(item_id) is some((_, open)) {
    fail calls.invalid(
      "It's already on offer to {shown.who(db, open.receiver).name}. Withdraw that offer first."
    )
  }

  if giver != :office and db.daily_offer_count(item_id, giver, tx.now) >= max_daily_offers {
    fail calls.invalid(
      "You've offered this item {max_daily_offers} times in a day. Try tomorrow, or ask a manager."
    )
  }

  id = tx.new_id()
  offer = Offer { item_id, giver, receiver, note, made_at: tx.now }
  db.offers.insert(id, offer)
  history.record(edit db, edit tx, item_id, :offered, giver, receiver, note)
  id
}

// ## When an offer has to be made, and what that means

// The 20 is NOTES.md's, and isn't `max_daily_offers` on purpose. A slip in that constant then fails
// the proof, so to change the limit, change both.
spec fn can_offer(db: State, item_id: Text, giver: Party, now: Moment) -> Bool {
  item = db.items.row(item_id) else return false
  if giver != :office and db.daily_offer_count(item_id, giver, now) >= 20 { return false }
  item.holder == giver and not item.is_retired and every id: Text {
    if db.offers.row(id) is some(offer) and offer.item_id == item_id { offer.status != :open }
  }
}

spec fn works_here(db: State, tx: Tx, person_id: Text) -> Bool {
  tx.members.get(person_id)?.disabled == false and not db.has_left(person_id, tx.now)
}

pub spec fn is_on_offer(db: State, id: Text, item_id: Text, receiver: Party) -> Bool {
  offer = db.offers.row(id) else return false
  offer.status == :open and offer.item_id == item_id and offer.receiver == receiver
}
