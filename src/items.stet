// The register, which only managers see and change.
import calls { Edit, Seen }
import server/backend { Staff, Tx, User }
import server/saved_state { Database }
import ./access
import ./history { ShownEvent }
import ./shown { ShownItem }
import ./state { database, EventKind, Item, Offer, Party, State }

pub type Details = state.Details

pub type Reason = Text
  where not it.is_blank() and it.char_count() <= 300, "Say why, in up to 300 characters."

// What a manager goes by when she takes an item back, retires it or restores it. If anything has
// happened to it since she looked, she's told, and nothing is saved. Its history only grows, so
// `event_count` shows even a change that has been undone.
pub data Whereabouts { key id: Text, holder: Party, event_count: Int }

pub data ItemRecord { item: ShownItem, whereabouts: Whereabouts, events: List<ShownEvent> }

export query list(manager: Staff, db: State) -> List<ShownItem> {
  claim succeeds and every item in result { names_its_holder(db, item) }
  claim succeeds and every id: Text {
    if db.items.row(id) is not none {
      any item in result { item.id == id }
    }
  }

  user = User.of_staff(manager)
  db.items.all().map(row => shown.item(db, user, row.key(), row.value()))
}

export query one(manager: Staff, id: Text) -> ItemRecord {
  claim last Database<State>.state returned saved
    and succeeds == (saved.value.items.row(id) is not none)
  claim if succeeds {
    last Database<State>.state returned saved
      and result.item.id == id
      and names_its_holder(saved.value, result.item)
      and history.has_saved_details(saved.value, result.events)
  }

  db = database.state()
  item = find(db, id)
  ItemRecord {
    item: shown.item(db, User.of_staff(manager), id, item),
    whereabouts: whereabouts(db, id, item),
    events: history.of_item(db, database.members(), id),
  }
}

export mutation add(_manager: Staff, edit db: State, edit tx: Tx, details: Details) -> Text {
  list_new(edit db, edit tx, details)
}

pub fn list_new(edit db: State, edit tx: Tx, details: Details) -> Text {
  id = tx.new_id()
  check_tag_is_free(db, details.tag, id)
  db.items.insert(id, Item { details, since: tx.now })
  history.record(edit db, edit tx, id, :listed)
  id
}

export mutation update(
  _manager: Staff,
  edit db: State,
  edit tx: Tx,
  id: Text,
  change: Edit<Details>,
) -> Details {
  // An edit takes nothing off anyone's list.
  claim every other: Text {
    db.items.row(other)?.holder == (old db).items.row(other)?.holder
  }

  item = find(db, id)
  access.check_may_settle(db, tx, item.holder)
  details = change.over(item.details)
  if details == item.details { return details }

  check_tag_is_free(db, details.tag, id)
  history.record(edit db, edit tx, id, :edited, giver: item.holder, edited_to: details)
  db.items.put(id, Item { ..item, details })
  details
}

// For an item that's in the manager's hands, and whose holder didn't return it in the app.
export mutation take_back(
  _manager: Staff,
  edit db: State,
  edit tx: Tx,
  seen: Seen<Whereabouts>,
  note: Reason,
) {
  claim if succeeds { calls_in_just(old db, db, seen.value, is_retired: false) }

  item = item_to_call_in(db, tx, seen)
  if item.holder == :office { fail calls.invalid("The office already has it.") }
  call_in(edit db, edit tx, seen.value.id, item, note, is_retired: false)
}

// For an item that's lost, broken or sold. It comes off its holder's list.
export mutation retire(
  _manager: Staff,
  edit db: State,
  edit tx: Tx,
  seen: Seen<Whereabouts>,
  note: Reason,
) {
  claim if succeeds { calls_in_just(old db, db, seen.value, is_retired: true) }

  item = item_to_call_in(db, tx, seen)
  if item.is_retired { fail calls.invalid("That item has already been retired.") }
  call_in(edit db, edit tx, seen.value.id, item, note, is_retired: true)
}

fn item_to_call_in(db: State, tx: Tx, seen: Seen<Whereabouts>) -> Item {
  item = find(db, seen.value.id)
  access.check_may_settle(db, tx, item.holder)
  check_is_as_seen(db, item, seen)
  item
}

// Moves an item to the office without an offer.
fn call_in(edit db: State, edit tx: Tx, id: Str, item: Item, note: Reason, is_retired: Bool) {
  withdraw_any_offer(edit db, edit tx, id)
  db.items.put(id, Item { details: item.details, since: tx.now, is_retired })
  kind: EventKind = if is_retired { :retired } else { :taken_back }
  history.record(edit db, edit tx, id, kind, giver: item.holder, note: note)
}

export mutation restore(_manager: Staff, edit db: State, edit tx: Tx, seen: Seen<Whereabouts>) {
  (id, item) = (copy seen.value.id, find(db, seen.value.id))
  check_is_as_seen(db, item, seen)
  if not item.is_retired { fail calls.invalid("That item is already back in use.") }

  db.items.put(id, Item { ..item, since: tx.now, is_retired: false })
  history.record(edit db, edit tx, id, :restored)
}

pub fn find(db: State, id: Str) -> Item {
  db.items.get(id) else fail calls.not_found("There's no such item.")
}

fn whereabouts(db: State, id: Str, item: Item) -> Whereabouts {
  Whereabouts { id, holder: item.holder, event_count: db.events.count_by(it => it.item, id) }
}

fn check_is_as_seen(db: State, item: Item, seen: Seen<Whereabouts>) {
  seen.check_unchanged(
    whereabouts(db, seen.value.id, item),
    message: "This item has changed since you saw it. Check it, and try again.",
  )
}

fn withdraw_any_offer(edit db: State, edit tx: Tx, item_id: Str) {
  (offer_id, offer) = db.open_offer(item_id) else return
  db.offers.put(offer_id, Offer { ..offer, status: :withdrawn })
  history.record(edit db, edit tx, item_id, :withdrawn, offer.giver, offer.receiver)
}

fn check_tag_is_free(db: State, tag: Str, item_id: Str) {
  (other_id, other) = db.items.find(it => it.tag, state.tag_key(tag)) else return
  if other_id != item_id {
    fail calls.invalid(
      "{other.details.tag} is already the tag of {other.details.name}.",
      field: "tag",
    )
  }
}

spec fn names_its_holder(db: State, item: ShownItem) -> Bool {
  holder: Party = if item.holder.id is some(person_id) { :person(person_id) } else { :office }
  db.items.row(item.id)?.holder == holder
}

// rules.stet lets a manager move any item to the office, which would clear its holder. So this says
// that it's the item she chose, from the holder she saw, and no other.
spec fn calls_in_just(before: State, after: State, seen: Whereabouts, is_retired: Bool) -> Bool {
  before.items.row(seen.id)?.holder == seen.holder
    and after.items.row(seen.id)?.holder == :office
    and after.items.row(seen.id)?.is_retired == is_retired
    and every id: Text { id == seen.id or after.items.row(id) == before.items.row(id) }
}
