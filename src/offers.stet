// Making, answering and withdrawing offers. Passing an item on, giving it back and issuing it are
// all offers, which differ only in who gives and who receives.
import calls { Seen }
import server/backend { Now, Staff, Tx, User }
import server/jobs { Queue }
import server/members { Members }
import server/saved_state { Database }
import ../share/reminders
import ./access
import ./history
import ./items
import ./offer_mail
import ./roles { Role }
import ./shown { ShownOffer }
import ./state { database, Details, Item, Offer, OfferStatus, Party, State, max_daily_offers }

pub type Note = state.Note

// Oldest first, which is the order of their ids.
export query all_open(manager: Staff, db: State) -> List<ShownOffer> {
  user = User.of_staff(manager)
  open = db.offers.all_by(it => it.item).map(row => shown.offer(db, user, row.key(), row.value()))
  open.sorted_by(offer => offer.id[..])
}

pub data Waiting { for_me: Int, for_office: Int }

// How many offers this person could answer.
export query waiting(user: User, now: Now) -> Waiting {
  claim succeeds
    and last Database<State>.state returned saved
    and last Database<State>.members returned accounts
    and result == count_waiting(saved.value, accounts.value, user, now)

  count_waiting(database.state().value, database.members().value, user, now)
}

// This uses no port, so that privacy.stet can prove that it gives away no last day.
pub fn count_waiting(db: State, accounts: Members, user: User, now: Moment) -> Waiting {
  for_me = db.offers.count_by(it => it.receiver, user.id)
  if not access.is_manager(user) { return Waiting { for_me, for_office: 0 } }

  has_second_manager = access.has_second_manager(db, accounts, user, now)
  open = db.offers.all_by(it => it.item).values()
  for_office = open.count(offer => {
    offer.receiver == :office and not (has_second_manager and offer.giver == :person(user.id))
  })

  Waiting { for_me, for_office }
}

// ## Making an offer
// Each of these returns the new offer's id.

export mutation pass_on(
  user: User,
  edit db: State,
  edit tx: Tx,
  item_id: Text,
  person_id: Text,
  note: Note,
) -> Text {
  claim succeeds
    == (can_offer(old db, item_id, :person(user.id), tx.now)
      and person_id != user.id
      and works_here(old db, old tx, person_id))
  claim if succeeds { is_on_offer(db, result, item_id, :person(person_id)) }

  item = access.own_item(db, user, item_id)
  if person_id == user.id {
    fail calls.invalid("You already have it.", field: "person_id")
  }

  check_can_receive(db, tx, person_id)
  id = make(edit db, edit tx, item_id, item.holder, :person(person_id), note)
  offer_mail.Offered {}.add(edit tx, item_id, id)
  id
}

export mutation give_back(
  user: User,
  edit db: State,
  edit tx: Tx,
  item_id: Text,
  note: Note,
) -> Text {
  claim succeeds == can_offer(old db, item_id, :person(user.id), tx.now)
  claim if succeeds { is_on_offer(db, result, item_id, :office) }

  item = access.own_item(db, user, item_id)
  make(edit db, edit tx, item_id, item.holder, :office, note)
}

export mutation issue(
  _manager: Staff,
  edit db: State,
  edit tx: Tx,
  item_id: Text,
  person_id: Text,
  note: Note,
) -> Text {
  claim succeeds
    == (can_offer(old db, item_id, :office, tx.now) and works_here(old db, old tx, person_id))
  claim if succeeds { is_on_offer(db, result, item_id, :person(person_id)) }

  id = issue_unmailed(edit db, edit tx, item_id, person_id, note)
  offer_mail.Offered {}.add(edit tx, item_id, id)
  id
}

// An import sends one mail for all of its offers to a person.
pub fn issue_unmailed(
  edit db: State,
  edit tx: Tx,
  item_id: Str,
  person_id: Str,
  note: Note,
) -> Text {
  item = items.find(db, item_id)
  if item.is_retired { fail calls.invalid("That item has been retired.") }
  if item.holder != :office {
    fail calls.invalid(
      "{shown.who(db, item.holder).name} has it now, so the office can't issue it."
    )
  }

  check_can_receive(db, tx, person_id)
  make(edit db, edit tx, item_id, :office, :person(person_id), note)
}

fn check_can_receive(db: State, tx: Tx, person_id: Str) {
  member = tx.members.get(person_id) else fail calls.invalid("That person isn't on the staff list.")
  if member.disabled or db.has_left(person_id, tx.now) {
    fail calls.invalid(
      "{shown.who(db, :person(person_id)).name} has left, and can't take on equipment."
    )
  }
}

fn make(
  edit db: State,
  edit tx: Tx,
  item_id: Str,
  giver: Party,
  receiver: Party,
  note: Note,
) -> Text {
  if db.open_offer(item_id) is some((_, open)) {
    fail calls.invalid(
      "It's already on offer to {shown.who(db, open.receiver).name}. Withdraw that offer first."
    )
  }

  if giver != :office and db.daily_offer_count(item_id, giver, tx.now) >= max_daily_offers {
    fail calls.invalid(
      "You've offered this item {max_daily_offers} times in a day. Try tomorrow, or ask a manager."
    )
  }

  id = tx.new_id()
  offer = Offer { item_id, giver, receiver, note, made_at: tx.now }
  db.offers.insert(id, offer)
  history.record(edit db, edit tx, item_id, :offered, giver, receiver, note)
  id
}

// Whoever may withdraw an offer may also chase it.
export mutation remind(user: User, edit db: State, edit tx: Tx, id: Text) {
  offer = access.offer_to_withdraw(db, user, id)
  check_is_open(offer)
  :person(receiver_id) = offer.receiver else fail calls.invalid("The office isn't sent reminders.")
  check_can_receive(db, tx, receiver_id)
  if not reminders.may_remind(offer.mailed_at(), tx.now) {
    fail calls.invalid("They were emailed about this less than a day ago.")
  }

  db.offers.put(id, Offer { ..offer, reminded_at: tx.now })
  offer_mail.Offered {}.add(edit tx, offer.item_id, id)
}

// ## Closing an offer
// An offer's terms never change, so its id says which handover was on the person's screen. The item
// can be edited, so whoever accepts also sends the details that she was shown.

export mutation accept(user: User, edit db: State, edit tx: Tx, id: Text, seen: Seen<Details>) {
  // Nobody takes on anything but what she was shown.
  claim if succeeds {
    db.offers.row(id) is some(saved) and db.items.row(saved.item_id)?.details == seen.value
  }

  // Nobody is told that they've accepted an offer that was withdrawn.
  claim if (old db).offers.row(id)?.status == :withdrawn { fails }
  claim succeeds
    == ((old db).offers.row(id) is some(saved)
      and awaits_answer(old db, old tx, saved, user)
      and (old db).items.row(saved.item_id)?.details == seen.value
      and not (saved.receiver != :office and (old db).has_left(user.id, tx.now)))
  claim if succeeds { db.offers.row(id)?.status == :accepted }

  offer = access.offer_to_answer(db, tx, user, id)
  check_can_accept(db, offer, seen, tx.now)
  close(edit db, id, offer, :accepted)
  if db.open_offer(offer.item_id) is not none { panic("an item had two open offers") }
  item = db.item(offer.item_id)
  if item.holder != offer.giver { panic("an open offer wasn't from the item's holder") }
  db.items.put(offer.item_id, Item { ..item, holder: offer.receiver, since: tx.now })
  history.record(edit db, edit tx, offer.item_id, :accepted, offer.giver, offer.receiver)
}

// An offer's id, and its item as it was shown when she ticked it.
pub data Tick { id: Text, details: Details }

// Accepts all of them, or none.
export mutation accept_together(user: User, edit db: State, edit tx: Tx, ticks: List<Tick>) {
  // She gets each item that she ticked, as she saw it, and no other item changes.
  claim if succeeds {
    every tick in ticks { has_taken_on(db, user, tick) }
  }

  claim if succeeds {
    every id: Text {
      db.items.row(id) == (old db).items.row(id)
        or any tick in ticks { db.offers.row(tick.id)?.item_id == id }
    }
  }

  claim succeeds == can_accept_together(old db, old tx, user, ticks)

  check_ticks(db, tx, user, ticks)
  for done, tick in ticks {
    invariant has_only_accepted(old db, db, :person(user.id))
    invariant has_only_moved(old db, db, :person(user.id))
    invariant has_only_recorded(old db, db, tx, :person(user.id))
    invariant every i in done..ticks.size { can_take_on(db, tx, user, ticks[i]) }
    invariant every i in 0..done { has_taken_on(db, user, ticks[i]) }
    invariant every id: Text {
      db.offers.row(id) == (old db).offers.row(id) or any i in 0..done { ticks[i].id == id }
    }

    accept(user, edit db, edit tx, tick.id, Seen.of(tick.details))
  }
}

pub fn check_ticks(db: State, tx: Tx, user: User, ticks: [Tick]) {
  claim succeeds == can_accept_together(db, tx, user, ticks)

  if ticks.is_empty() { fail calls.invalid("Tick at least one offer.") }
  if has_repeats(ticks) { fail calls.invalid("An offer can only be ticked once.") }
  refusals = ticks.filter_map(tick => refusal_of(db, tx, user, tick))
  if not refusals.is_empty() {
    fail calls.invalid("Nothing was accepted. {refusals.join(" ")}")
  }
}

fn has_repeats(ticks: [Tick]) -> Bool {
  claim result == not are_distinct(ticks)

  var ids = Set<Text>()
  for done, tick in ticks {
    invariant every id: Text {
      ids.has(id) == any i in 0..done { ticks[i].id == id }
    }

    if not ids.add(tick.id) { return true }
  }

  false
}

// This names the item by the tag that she sent, so a guessed id tells her nothing.
pub fn refusal_of(db: State, tx: Tx, user: User, tick: Tick) -> Text? {
  check_tick(db, tx, user, tick) catch refusal { return "{tick.details.tag}: {refusal.message}" }
  none
}

fn check_tick(db: State, tx: Tx, user: User, tick: Tick) {
  offer = access.offer_to_answer(db, tx, user, tick.id)
  if offer.receiver == :office { fail calls.invalid("A return has to be answered by itself.") }
  check_can_accept(db, offer, Seen.of(tick.details), tx.now)
}

fn check_can_accept(db: State, offer: Offer, seen: Seen<Details>, now: Moment) {
  check_is_open(offer)
  if offer.receiver is :person(receiver_id) and db.has_left(receiver_id, now) {
    fail calls.invalid("Your last day is over, so you can't take on equipment. Please decline it.")
  }

  seen.check_unchanged(
    db.item(offer.item_id).details,
    message: "This item has been edited since you saw it. Check it, and try again.",
  )
}

export mutation decline(user: User, edit db: State, edit tx: Tx, id: Text, note: Note) {
  claim succeeds
    == ((old db).offers.row(id) is some(saved) and awaits_answer(old db, old tx, saved, user))
  claim if succeeds { db.offers.row(id)?.status == :declined }

  offer = access.offer_to_answer(db, tx, user, id)
  close(edit db, id, offer, :declined)
  history.record(edit db, edit tx, offer.item_id, :declined, offer.giver, offer.receiver, note)
  offer_mail.Declined {}.add(edit tx, offer.item_id, id)
}

export mutation withdraw(user: User, edit db: State, edit tx: Tx, id: Text) {
  claim succeeds
    == ((old db).offers.row(id) is some(saved)
      and saved.status == :open
      and (saved.giver == :person(user.id) or user.role >= Role.manager.rank()))

  // Whoever is told that she has withdrawn an offer can rely on it.
  claim if succeeds { db.offers.row(id)?.status == :withdrawn }

  offer = access.offer_to_withdraw(db, user, id)
  close(edit db, id, offer, :withdrawn)
  history.record(edit db, edit tx, offer.item_id, :withdrawn, offer.giver, offer.receiver)
}

fn close(edit db: State, id: Str, offer: Offer, status: OfferStatus) {
  check_is_open(offer)
  db.offers.put(id, Offer { ..offer, status })
}

fn check_is_open(offer: Offer) {
  match offer.status {
    :open => {}
    :accepted =>
      fail calls.invalid("That offer has already been accepted, and the item has changed hands.")
    :declined => fail calls.invalid("That offer has already been declined.")
    :withdrawn => fail calls.invalid("That offer has been withdrawn, so nothing has changed hands.")
  }
}

// ## When each call has to succeed
// A server that refused everything would keep all of rules.stet.

spec fn can_offer(db: State, item_id: Text, giver: Party, now: Moment) -> Bool {
  item = db.items.row(item_id) else return false
  if giver != :office and db.daily_offer_count(item_id, giver, now) >= 20 { return false }
  item.holder == giver and not item.is_retired and every id: Text {
    if db.offers.row(id) is some(offer) and offer.item_id == item_id { offer.status != :open }
  }
}

spec fn works_here(db: State, tx: Tx, person_id: Text) -> Bool {
  tx.members.get(person_id)?.disabled == false and not db.has_left(person_id, tx.now)
}

pub spec fn is_on_offer(db: State, id: Text, item_id: Text, receiver: Party) -> Bool {
  offer = db.offers.row(id) else return false
  offer.status == :open and offer.item_id == item_id and offer.receiver == receiver
}

spec fn awaits_answer(db: State, tx: Tx, offer: Offer, user: User) -> Bool {
  offer.status == :open
    and (offer.receiver == :person(user.id)
      or (offer.receiver == :office and user.role >= Role.manager.rank()))
    and not (offer.giver == :person(tx.user_id)
      and db.has_second_manager(tx.members, tx.user_id, tx.now))
}

spec fn can_accept_together(db: State, tx: Tx, user: User, ticks: [Tick]) -> Bool {
  not ticks.is_empty()
    and are_distinct(ticks)
    and every tick in ticks { can_take_on(db, tx, user, tick) }
}

spec fn are_distinct(ticks: [Tick]) -> Bool {
  every i in 0..ticks.size {
    every j in 0..i { ticks[i].id != ticks[j].id }
  }
}

spec fn can_take_on(db: State, tx: Tx, user: User, tick: Tick) -> Bool {
  offer = db.offers.row(tick.id) else return false
  offer.receiver == :person(user.id)
    and awaits_answer(db, tx, offer, user)
    and db.items.row(offer.item_id)?.details == tick.details
    and not db.has_left(user.id, tx.now)
}

spec fn has_taken_on(db: State, user: User, tick: Tick) -> Bool {
  offer = db.offers.row(tick.id) else return false
  item = db.items.row(offer.item_id) else return false
  offer.status == :accepted and item.holder == :person(user.id) and item.details == tick.details
}

// ## What rules.stet needs to know of several acceptances

spec fn has_only_accepted(before: State, after: State, receiver: Party) -> Bool {
  every id: Text {
    after.offers.row(id) == before.offers.row(id)
      or (before.offers.row(id) is some(offer)
        and offer.status == :open
        and offer.receiver == receiver
        and after.offers.row(id) == Offer { ..offer, status: :accepted }
        and before.items.row(offer.item_id)?.holder == offer.giver
        and after.items.row(offer.item_id)?.holder == receiver
        and state.has_new_line(before, after, offer.item_id, :accepted, offer.giver, receiver)
        and has_no_other_open_offer(before, offer.item_id, id))
  }
}

spec fn has_only_moved(before: State, after: State, receiver: Party) -> Bool {
  every id: Text {
    after.items.row(id) == before.items.row(id)
      or (before.items.row(id) is some(item)
        and after.items.row(id) is some(moved)
        and moved.details == item.details
        and moved.is_retired == item.is_retired
        and moved.holder == receiver
        and any offer_id: Text {
          is_open_offer_of(before, offer_id, id) and after.offers.row(offer_id)?.status == :accepted
        })
  }
}

spec fn has_only_recorded(before: State, after: State, tx: Tx, receiver: Party) -> Bool {
  every id: Text {
    after.events.row(id) == before.events.row(id)
      or (before.events.row(id) is none
        and after.events.row(id) is some(event)
        and history.is_recorded_now(before, tx, event, :accepted)
        and event.receiver == receiver
        and event.giver != receiver
        and before.items.row(event.item_id)?.holder == event.giver
        and after.items.row(event.item_id)?.holder == receiver)
  }
}

spec fn is_open_offer_of(db: State, id: Text, item_id: Text) -> Bool {
  db.offers.row(id) is some(offer) and offer.status == :open and offer.item_id == item_id
}

// The index sees to this, but a proof doesn't know that.
pub spec fn has_no_other_open_offer(db: State, item_id: Text, offer_id: Text) -> Bool {
  every id: Text { id == offer_id or not is_open_offer_of(db, id, item_id) }
}
