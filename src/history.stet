// What has happened to each item.
import server/backend { Tx, User }
import server/members { Members }
import ./access
import ./shown { Who }
import ./state { Details, Event, EventKind, Party, State }

pub data ShownEvent {
  key id: Text,
  kind: EventKind,
  details: Details,
  edited_to: Details?,
  at: Moment,
  actor: Who,
  actor_email: Text? = none,  // only in an item's history
  giver: Who,
  receiver: Who,
  note: Text,
}

const recent_count = 20

// The line keeps the details that the item has now, so record an edit before saving it.
pub fn record(
  edit db: State,
  edit tx: Tx,
  item_id: Str,
  kind: EventKind,
  giver: Party = :office,
  receiver: Party = :office,
  note: Str = "",
  edited_to: Details? = none,
) {
  details = db.item(item_id).details
  event = Event {
    item_id,
    kind,
    at: tx.now,
    actor_id: tx.user_id,
    giver,
    receiver,
    note,
    details,
    edited_to,
  }

  db.events.insert(tx.new_id(), event)
}

export query mine(user: User, db: State) -> List<ShownEvent> {
  // Nobody is shown a handover between two others.
  claim succeeds
    and every event in result { event.giver.id == user.id or event.receiver.id == user.id }
  claim if succeeds { has_saved_details(db, result) }

  of_person(db, user, user.id)
}

// The latest events in which they were the giver, the receiver or the holder, newest first.
pub fn of_person(db: State, user: User, person_id: Str) -> List<ShownEvent> {
  access.check_may_see_person(user, person_id)
  recent = db.events.all_with_key(it => it.person, person_id).reversed().limit(recent_count)
  recent.map(row => show(db, row.key(), row.value()))
}

// An item's whole history, newest first. A name can be changed to a colleague's, but an address
// can't, so each line has both.
pub fn of_item(db: State, accounts: Members, item_id: Str) -> List<ShownEvent> {
  db.events.all_with_key(it => it.item, item_id).reversed().map(row => {
    event = row.value()
    ShownEvent { ..show(db, row.key(), event), actor_email: accounts.get(event.actor_id)?.name }
  })
}

fn show(db: State, id: Str, event: Event) -> ShownEvent {
  ShownEvent {
    id,
    kind: event.kind,
    details: event.details else db.item(event.item_id).details,
    edited_to: event.edited_to,
    at: event.at,
    actor: shown.who(db, :person(event.actor_id)),
    giver: shown.who(db, event.giver),
    receiver: shown.who(db, event.receiver),
    note: event.note,
  }
}

// Saved lines never change (rules.stet), so nor does what these say that an item was.
pub spec fn has_saved_details(db: State, lines: [ShownEvent]) -> Bool {
  every line in lines {
    db.events.row(line.id) is some(saved)
      and line.kind == saved.kind
      and line.edited_to == saved.edited_to
      and (saved.details is none or saved.details == line.details)
  }
}

// What `record` says in a line that isn't an edit's.
pub spec fn is_recorded_now(db: State, tx: Tx, event: Event, kind: EventKind) -> Bool {
  item = db.items.row(event.item_id) else return false
  event.kind == kind
    and event.actor_id == tx.user_id
    and event.at == tx.now
    and event.details == item.details
    and event.edited_to is none
}
