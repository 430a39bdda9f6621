// What the server saves. rules.stet has the rules that every change to it has to follow.
part rules

import time
import unicode
import server/members { Member, Members }
import server/private_rows { Private }
import server/saved_state { Tx }
import server/store
import ../share/kinds { Kind }
import ./roles { Role }

// A form shows the message that follows each `where`.
pub type UserName = Text
  where not it.is_blank() and it.char_count() <= 100, "Enter a name of up to 100 characters."

pub type Tag = Text
  where not it.is_blank() and it.char_count() <= 30, "Enter an asset tag of up to 30 characters."

pub type ItemName = Text
  where not it.is_blank() and it.char_count() <= 80, "Say what it is, in up to 80 characters."

pub type Serial = Text where it.char_count() <= 60, "Keep the serial number to 60 characters."

pub type Note = Text where it.char_count() <= 300, "Keep the note to 300 characters."

// What a manager types about an item.
pub data Details { tag: Tag, name: ItemName, kind: Kind = :laptop, serial: Serial = "" }

// Someone who can hold an item. The office holds whatever isn't issued, and managers act for it.
pub type Party = office | person(Text)

// An item has one `holder` field, so it can't have two holders, or none. `since` is when it got
// there.
pub data Item { details: Details, holder: Party = :office, since: Moment, is_retired: Bool = false }
  where not is_retired or holder == :office

// A retired item is on nobody's list. This fails if the `where` is loosened.
claim every item: Item {
  if item.holder is :person(_) { not item.is_retired }
}

pub data ItemIndexes { tag: store.Index<Text>, holder: store.Index<Text> }

pub ItemIndexes is store.Indexes<Text, Item> {
  fn add_keys(edit self, _id: Text, item: Item) {
    @tag.add_unique(tag_key(item.details.tag))
    if item.holder is :person(id) { @holder.add(id) }
  }
}

// Tags are read off stickers and typed by hand, so "lt-01" is the same tag as "LT-01".
pub fn tag_key(tag: Str) -> Text { unicode.name_key(tag) }

pub type OfferStatus = open | accepted | declined | withdrawn

// Offering an item again makes a new offer with a new id, so an old screen can't answer it.
pub data Offer {
  item_id: Text,
  giver: Party,
  receiver: Party,
  note: Note,
  made_at: Moment,
  reminded_at: Moment? = none,
  status: OfferStatus = :open,
} where giver != receiver

pub fn Offer.mailed_at(self) -> Moment { @reminded_at else @made_at }

// Only open offers are indexed.
pub data OfferIndexes {
  item: store.Index<Text>,
  giver: store.Index<Text>,
  receiver: store.Index<Text>,
}

pub OfferIndexes is store.Indexes<Text, Offer> {
  fn add_keys(edit self, _id: Text, offer: Offer) {
    if offer.status != :open { return }
    @item.add_unique(offer.item_id)
    if offer.giver is :person(id) { @giver.add(id) }
    if offer.receiver is :person(id) { @receiver.add(id) }
  }
}

pub type EventKind =
  | listed
  | edited
  | offered
  | accepted
  | declined
  | withdrawn
  | taken_back
  | retired
  | restored

// One line of an item's history. A side that no person was on is the office, and an edit's `giver`
// is whoever held the item.
pub data Event {
  item_id: Text,
  kind: EventKind,
  at: Moment,
  actor_id: Text,
  giver: Party,
  receiver: Party,
  note: Text,
  // What the item was then, or for an edit, until then. The first release didn't save this.
  details: Details? = none,
  edited_to: Details? = none,
}

pub data EventIndexes { item: store.Index<Text>, person: store.Index<Text> }

pub EventIndexes is store.Indexes<Text, Event> {
  fn add_keys(edit self, _id: Text, event: Event) {
    @item.add(event.item_id)
    if event.giver is :person(id) { @person.add(id) }
    if event.receiver is :person(id) { @person.add(id) }
  }
}

// The limits catch a year that was mistyped, such as 27.
pub type WorkingDay = time.Date where 2000 <= it.year <= 2099, "Check the year."

// `ends` is the midnight that follows `date` at the office.
pub data LastDay { date: WorkingDay, ends: Moment }

pub type State {
  pub names: store.Table<Text, UserName> = store.Table(),  // by account id
  pub items: store.Table<Text, Item, store.InMemory, ItemIndexes> = store.Table(),
  pub offers: store.Table<Text, Offer, store.InMemory, OfferIndexes> = store.Table(),
  pub events: store.Table<Text, Event, store.InMemory, EventIndexes> = store.Table(),
  pub last_days: store.Table<Text, Private<LastDay>> = store.Table(),  // by account id

  // The id of the admin who last gave each manager or admin her role, by account id. The first
  // release didn't save this.
  pub role_givers: store.Table<Text, Text> = store.Table(),
}

pub State is store.Tables

// For an id that's saved in another row. Items are never deleted.
pub fn State.item(self, id: Str) -> Item { @items.get(id) else panic("a saved id has no item") }

// Returns an item's open offer and that offer's id. The index allows only one.
pub fn State.open_offer(self, item_id: Str) -> (Text, Offer)? {
  // The rules and the mutations both call this, so they'd share any mistake in the index.
  claim if result is some((id, offer)) {
    @offers.row(id) == offer and offer.status == :open and offer.item_id == item_id
  } else {
    every id: Text {
      @offers.row(id)?.status != :open or @offers.row(id)?.item_id != item_id
    }
  }

  @offers.find(it => it.item, item_id)
}

// Each offer sends a mail and is kept for good, so one person mustn't be able to make any number.
// The limit is for each item, so that a leaver can hand over all that she holds in a day.
// `offers.can_offer` has its own copy of the number, which the proofs check this one against.
pub const max_daily_offers = 20

// How often `giver` has offered the item in the last 24 hours.
pub fn State.daily_offer_count(self, item_id: Str, giver: Party, now: Moment) -> Int {
  lines = @events.all_with_key(it => it.item, item_id).values()
  lines.count(event => event.kind == :offered and event.giver == giver and now - event.at < 24h)
}

// A last day stops being a secret once it's over, so anyone may be told this.
pub fn State.has_left(self, person_id: Str, now: Moment) -> Bool {
  stored = @last_days.get(person_id) else return false
  stored.read(private_rows.read_as(person_id)) is some(last_day) and now >= last_day.ends
}

// The rules and the mutations both call `has_left`, so only this proof would notice a slip in it.
pub fn leaves_as_last_day_ends(edit db: State, id: Str, last_day: LastDay, now: Moment) -> Bool {
  claim result

  db.last_days.remove(id)
  if db.has_left(id, now) { return false }
  db.last_days.put(id, Private(id, last_day))
  db.has_left(id, now) == (now >= last_day.ends)
}

// An offer, an import's row and the list of colleagues all go by this.
pub fn State.can_receive(self, member: Member, now: Moment) -> Bool {
  not member.disabled and not @has_left(member.id, now)
}

// Whether someone besides `manager_id` could act for the office now.
pub fn State.has_second_manager(self, accounts: Members, manager_id: Str, now: Moment) -> Bool {
  accounts.list().items.any(other => {
    other.id != manager_id
      and other.role >= Role.manager.rank()
      and not (other.invited or other.disabled or @has_left(other.id, now))
  })
}

pub const database = saved_state.Database<State>.new()

// Users sign in with an email address that they've shown is theirs. Their session is in a cookie.
pub const store_options: saved_state.Options = saved_state.Options {
  members: members.Options {
    token_transport: :cookie,
    names: :confirmed_emails,
    // Any admin can demote or disable the others, so that one who leaves can be removed.
    top_role: Role.admin.rank(),
  },
}
