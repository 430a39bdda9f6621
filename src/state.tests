// These tests break each rule in rules.stet on purpose. The mutations never do, so nothing else
// would notice if one were weakened or removed. Each test names the rule that has to object, or
// another could hide its loss. Meg is a manager, and the others are employees.
import system { FakeDisk }

const records_rule = "only a manager changes names, last days and items' details"
const holders_rule = "an item stays put until it's accepted or taken back"
const terms_rule = "an offer is made by its giver, and never altered or deleted"
const answers_rule = "the receiver answers, and the giver or a manager withdraws"
const item_lines_rule = "whatever happens to an item is in its history"
const offer_lines_rule = "each offer and its outcome is in the history"
const true_lines_rule = "the history says who acted and when, and invents nothing"

const ann = Party.person("ann")
const bo = Party.person("bo")
const cy = Party.person("cy")
const meg = Party.person("meg")

// Ann holds a laptop and a phone. She withdrew her first offer of the laptop to Bo, and her second
// is open. Di's last day is over.
fn sample_state() -> State {
  var sample = State {}
  sample.items.insert("laptop", item_with(ann, "LT-1"))
  sample.items.insert("phone", item_with(ann, "PH-1"))
  sample.offers.insert("first", Offer { ..offer_to_bo("laptop"), status: :withdrawn })
  sample.offers.insert("second", offer_to_bo("laptop"))
  sample.events.insert("listing", line("meg", :listed, "laptop"))
  end_employment(edit sample, "di")
  sample
}

fn end_employment(edit db: State, person_id: Str) {
  date = time.Date.of(2020, 1, 31) else panic("that's a date")
  db.last_days.put(person_id, Private(person_id, LastDay { date, ends: Moment.epoch() }))
}

fn line(
  actor_id: Str,
  kind: EventKind,
  item_id: Str,
  giver: Party = :office,
  receiver: Party = :office,
) -> Event {
  details = tagged(tag_of(item_id))
  Event { item_id, kind, at: Moment.epoch(), actor_id, giver, receiver, note: "A reason", details }
}

fn retagging(item_id: Str, holder: Party, tag: Tag) -> Event {
  Event { ..line("meg", :edited, item_id, holder), edited_to: tagged(tag) }
}

table tag_of(item_id: Str) -> Tag {
  "laptop" => "LT-1"
  "phone"  => "PH-1"
  else     => "LT-2"
}

fn tagged(tag: Tag) -> Details { Details { tag, name: "A device" } }

fn record(edit db: State, event: Event) { db.events.insert("{db.events.size()}", event) }

fn item_with(holder: Party, tag: Tag) -> Item {
  Item { details: tagged(tag), holder, since: Moment.epoch() }
}

fn offer_to_bo(item_id: Str, giver_id: Str = "ann") -> Offer {
  Offer { item_id, giver: :person(giver_id), receiver: bo, note: "", made_at: Moment.epoch() }
}

fn move_item(edit db: State, id: Str, holder: Party) {
  item = db.items.get(id) else panic("it's in the sample")
  db.items.put(id, Item { ..item, holder })
}

fn set_status(edit db: State, id: Str, status: OfferStatus) {
  _ = db.offers.update(id, offer => { offer.status = status })
}

fn give_laptop(edit db: State, offer_id: Str, holder: Party) {
  set_status(edit db, offer_id, :accepted)
  move_item(edit db, "laptop", holder)
}

fn retag_phone(edit db: State) { db.items.put("phone", item_with(ann, "PH-2")) }

fn retire_phone(edit db: State) {
  db.items.put("phone", Item { ..item_with(:office, "PH-1"), is_retired: true })
}

// The first rule that's broken by a change that makes an edit and adds `lines` to the history.
fn broken_by(
  user_id: Str,
  make_edit: fn(edit State),
  lines: [Event] = [],
  before: State = sample_state(),
  has_second_manager: Bool = false,
) -> Text? {
  role = if user_id == "meg" { Role.manager } else { Role.employee }
  var after = copy before, tx = saved_state.fake_tx(user_id, Moment.epoch(), role.rank())
  if has_second_manager { after.role_givers.put(add_manager(edit tx), user_id) }
  make_edit(edit after)
  for event in lines { record(edit after, event) }
  saved_state.run_rules(before, after, edit tx)
  tx.broken_rule.map(rule => Text(rule.text()))
}

// Returns her id.
fn add_manager(edit tx: Tx) -> Text {
  // Hashing a password reads the store's options.
  with saved_state.Store = database.open_in("data") {
    password = members.hash_password("a-password", database)
    id = members.add_account(edit tx, "mo", password, database).id
    members.set_role(edit tx, id, Role.manager.rank(), members.allowed_by_app(), database)
    id
  }
}

test "only a manager names people" {
  expect broken_by("meg", db => db.names.put("ann", "Ann")) is none
  expect broken_by(each("ann", "bo"), db => db.names.put("ann", "Ann")) == records_rule
}

test "only a manager lists, edits or retires equipment, and a new item starts at the office" {
  listing = line("meg", :listed, "new")
  expect broken_by("meg", db => db.items.put("new", item_with(:office, "LT-2")), [listing]) is none
  expect broken_by("ann", db => db.items.put("new", item_with(:office, "LT-2"))) == records_rule
  expect broken_by("ann", db => db.items.put("phone", item_with(ann, "PH-2"))) == records_rule
  expect broken_by("ann", retire_phone) == records_rule
  expect broken_by("meg", db => db.items.put("new", item_with(ann, "LT-2"))) == holders_rule
}

test "an item moves to a person just when they accept it" {
  accepting = line("bo", :accepted, "laptop", ann, bo)
  expect broken_by("bo", db => give_laptop(edit db, "second", bo), [accepting]) is none
  expect broken_by(each("ann", "meg", "cy"), db => give_laptop(edit db, "second", bo))
    == answers_rule
  expect broken_by("bo", db => give_laptop(edit db, "second", cy)) == holders_rule
  expect broken_by("bo", db => set_status(edit db, "second", :accepted))
    == "whoever accepts an item holds it"
  expect broken_by(each("ann", "bo", "meg"), db => move_item(edit db, "phone", bo)) == holders_rule
}

test "only a manager takes an item back, and not while its offer is open" {
  (phone, laptop) =
    (line("meg", :taken_back, "phone", ann), line("meg", :taken_back, "laptop", ann))
  expect broken_by("meg", db => move_item(edit db, "phone", :office), [phone]) is none
  expect broken_by("ann", db => move_item(edit db, "phone", :office)) == holders_rule
  expect broken_by("meg", db => move_item(edit db, "laptop", :office), [laptop])
    == "an item that's on offer stays with its giver"
}

test "only its holder offers an item" {
  (anns, cys) = (line("ann", :offered, "phone", ann, bo), line("cy", :offered, "phone", cy, bo))
  expect broken_by("ann", db => db.offers.put("new", offer_to_bo("phone")), [anns]) is none
  expect broken_by(each("bo", "meg"), db => db.offers.put("new", offer_to_bo("phone")))
    == terms_rule
  expect broken_by("cy", db => db.offers.put("new", offer_to_bo("phone", "cy")), [cys])
    == "an open offer is from the item's holder"
}

test "a withdrawn offer is closed for good" {
  expect broken_by("bo", db => give_laptop(edit db, "first", bo)) == holders_rule
  expect broken_by("bo", db => set_status(edit db, "first", :declined))
    == "a withdrawn or answered offer is closed for good"
}

test "the receiver declines an offer, and the giver or a manager withdraws it" {
  user_id = each("ann", "bo", "cy", "meg")
  declining = line(user_id, :declined, "laptop", ann, bo)
  expect broken_by(user_id, db => set_status(edit db, "second", :declined), [declining])
    == if user_id == "bo" { none } else { answers_rule }

  withdrawing = line(user_id, :withdrawn, "laptop", ann, bo)
  expect broken_by(user_id, db => set_status(edit db, "second", :withdrawn), [withdrawing])
    == if user_id is "ann" | "meg" { none } else { answers_rule }
}

test "an offer can't be swapped for another, and nothing is deleted" {
  (user_id, offer) = (each("ann", "meg"), offer_to_bo("laptop"))
  for other in [
    Offer { ..offer, item_id: "phone" },
    Offer { ..offer, giver: cy },
    Offer { ..offer, receiver: cy },
    Offer { ..offer, note: "It's cracked" },
    Offer { ..offer, made_at: offer.made_at + 1h },
  ] {
    expect broken_by(user_id, db => db.offers.put("second", other)) == terms_rule
  }

  expect broken_by(user_id, db => db.offers.remove(each("first", "second"))) == terms_rule
  expect broken_by(user_id, db => db.items.remove("phone")) == holders_rule
}

test "the history grows, and is never rewritten" {
  (editing, rule) = (retagging("laptop", ann, "LT-2"), "the history is never rewritten")
  expect broken_by("meg", db => db.items.put("laptop", item_with(ann, "LT-2")), [editing]) is none
  expect broken_by("meg", db => db.events.put("listing", editing)) == rule
  expect broken_by("meg", db => db.events.remove("listing")) == rule
}

test "an item doesn't change hands without a line that names it and both sides" {
  expect broken_by("bo", db => give_laptop(edit db, "second", bo)) == item_lines_rule
  expect broken_by("meg", db => move_item(edit db, "phone", :office)) == item_lines_rule
  for wrong in [
    line("meg", :edited, "phone", ann),
    line("meg", :taken_back, "laptop", ann),
    line("meg", :taken_back, "phone", bo),
    line("meg", :taken_back, "phone", ann, bo),
  ] {
    expect broken_by("meg", db => move_item(edit db, "phone", :office), [wrong]) == item_lines_rule
  }
}

test "an item isn't listed, edited, retired or restored without a line" {
  expect broken_by("meg", db => db.items.put("new", item_with(:office, "LT-2"))) == item_lines_rule
  expect broken_by("meg", db => db.items.put("phone", item_with(ann, "PH-2"))) == item_lines_rule
  expect broken_by("meg", retire_phone) == item_lines_rule

  var before = sample_state()
  retire_phone(edit before)
  expect broken_by("meg", db => db.items.put("phone", item_with(:office, "PH-1")), [], before)
    == item_lines_rule
}

test "an offer isn't made, declined or withdrawn without a line" {
  expect broken_by("ann", db => db.offers.put("new", offer_to_bo("phone"))) == offer_lines_rule
  expect broken_by("bo", db => set_status(edit db, "second", :declined)) == offer_lines_rule
  expect broken_by("ann", db => set_status(edit db, "second", :withdrawn)) == offer_lines_rule
}

test "an older line doesn't do in place of a new one" {
  var before = sample_state()
  record(edit before, line("ann", :offered, "phone", ann, bo))
  expect broken_by("ann", db => db.offers.put("new", offer_to_bo("phone")), [], before)
    == offer_lines_rule
}

test "a line can't blame someone else, be misdated or tell of a handover that didn't happen" {
  taking = line("meg", :taken_back, "phone", ann)
  for forged in [
    Event { ..taking, actor_id: "ann" },
    Event { ..taking, at: taking.at + 1h },
    Event { ..taking, kind: :accepted },
  ] {
    expect broken_by("meg", db => move_item(edit db, "phone", :office), [forged]) == true_lines_rule
  }

  invented = Event { ..taking, kind: each(:accepted, :taken_back, :retired) }
  expect broken_by("meg", db => record(edit db, invented)) == true_lines_rule
}

test "no kind of line can be added when nothing has happened" {
  invented = line("meg", EventKind.all[each(0..EventKind.all.size)], "laptop", ann, each(ann, bo))
  expect broken_by("meg", db => record(edit db, invented))
    == if invented.kind == :listed { item_lines_rule } else { true_lines_rule }
}

test "a true line about an offer can't have a false one beside it" {
  withdrawing = line("ann", :withdrawn, "laptop", ann, bo)
  for forged in [
    Event { ..withdrawing, kind: :declined },
    Event { ..withdrawing, giver: cy },
    Event { ..withdrawing, receiver: cy },
  ] {
    expect broken_by("ann", db => set_status(edit db, "second", :withdrawn), [withdrawing, forged])
      == true_lines_rule
  }
}

test "a line has the item's details as they were, and an edit's has the new ones too" {
  rule = "a line of history says what the item was then"
  accepting = line("bo", :accepted, "laptop", ann, bo)
  for forged in [
    Event { ..accepting, details: none },
    Event { ..accepting, details: tagged("LT-9") },
    Event { ..accepting, edited_to: tagged("LT-9") },
  ] {
    expect broken_by("bo", db => give_laptop(edit db, "second", bo), [forged]) == rule
  }

  editing = retagging("phone", ann, "PH-2")
  for forged in [
    Event { ..editing, details: tagged("PH-2") },
    Event { ..editing, edited_to: none },
    Event { ..editing, edited_to: tagged("PH-3") },
  ] {
    expect broken_by("meg", retag_phone, [forged]) == rule
  }
}

test "an edit is in its holder's history, and in nobody else's" {
  editing = retagging("phone", ann, "PH-2")
  expect broken_by("meg", retag_phone, [editing]) is none
  expect broken_by("meg", retag_phone, [Event { ..editing, giver: :office }]) == item_lines_rule
  for extra in [Event { ..editing, giver: bo }, Event { ..editing, receiver: bo }] {
    expect broken_by("meg", retag_phone, [editing, extra]) == true_lines_rule
  }
}

test "an item isn't taken back or retired without a reason" {
  rule = "taking an item back or retiring it needs a reason"
  retiring = line("meg", :retired, "phone", ann)
  expect broken_by("meg", retire_phone, [retiring]) is none

  blank = Event { ..retiring, note: each("", " ") }
  expect broken_by("meg", retire_phone, [blank]) == rule
  taking = Event { ..blank, kind: :taken_back }
  expect broken_by("meg", db => move_item(edit db, "phone", :office), [taking]) == rule
}

test "only a manager changes a last day" {
  user_id = each("ann", "di", "meg")
  expected = if user_id == "meg" { none } else { some(records_rule) }
  expect broken_by(user_id, db => end_employment(edit db, "ann")) == expected
  expect broken_by(user_id, db => db.last_days.remove("di")) == expected
}

test "only an admin enters or changes another manager's last day, and any manager removes it"
    with Fs, Disk, FileInfo, FileControl = FakeDisk.new() {
  (role, move) = (each(Role.manager, Role.admin), each("enter", "change", "remove"))
  var before = State {}, tx = saved_state.fake_tx("meg", Moment.epoch(), role.rank())
  id = add_manager(edit tx)
  before.role_givers.put(id, "meg")
  date = time.Date.of(2030, 1, 31) else panic("that's a date")
  if move != "enter" {
    before.last_days.put(id, Private(id, LastDay { date, ends: date.start_of_day() + 24h }))
  }

  var after = copy before
  if move == "remove" { after.last_days.remove(id) } else { end_employment(edit after, id) }
  saved_state.run_rules(before, after, edit tx)
  rule = "only an admin enters or changes another manager's last day"
  expect tx.broken_rule.map(broken => Text(broken.text()))
    == if role == :admin or move == "remove" { none } else { some(rule) }
}

test "a last day is saved under its own leaver" {
  dis_last_day = sample_state().last_days.get("di") else panic("it's in the sample")
  expect broken_by("meg", db => db.last_days.put("ann", dis_last_day))
    == "a last day belongs to its leaver"
}

test "nothing is offered to or accepted by someone whose last day is over" {
  rule = "nobody takes on anything after their last day"
  offer = Offer { ..offer_to_bo("phone"), receiver: :person("di") }
  expect broken_by("ann", db => db.offers.put("new", offer)) == rule

  var before = sample_state()
  end_employment(edit before, "bo")
  expect broken_by("bo", db => give_laptop(edit db, "second", bo), [], before) == rule
}

test "a person offers an item at most 20 times a day" {
  (earlier_count, offering) = (each(19, 20), line("ann", :offered, "phone", ann, bo))
  var before = sample_state()
  for _ in 0..earlier_count { record(edit before, offering) }
  expect broken_by("ann", db => db.offers.put("new", offer_to_bo("phone")), [offering], before)
    == if earlier_count == 19 { none } else { "nobody offers an item over and over in one day" }
}

test "a manager settles what's her own only if there's no second manager"
    with Fs, Disk, FileInfo, FileControl = FakeDisk.new() {
  var before = sample_state()
  before.items.put("phone", item_with(meg, "PH-1"))
  before.items.put("laptop", item_with(meg, "LT-1"))
  before.offers.put("second", Offer { ..offer_to_bo("laptop", "meg"), receiver: :office })
  end_employment(edit before, "meg")

  has_second = each(false, true)
  rule = "a manager leaves her own items, returns and last day to a second manager"
  expected = if has_second { some(rule) } else { none }
  accepting = line("meg", :accepted, "laptop", meg)
  expect broken_by(
    "meg",
    db => give_laptop(edit db, "second", :office),
    [accepting],
    before,
    has_second,
  ) == expected
  declining = line("meg", :declined, "laptop", meg)
  expect broken_by(
    "meg",
    db => set_status(edit db, "second", :declined),
    [declining],
    before,
    has_second,
  ) == expected
  taking = line("meg", :taken_back, "phone", meg)
  expect broken_by("meg", db => move_item(edit db, "phone", :office), [taking], before, has_second)
    == expected
  retiring = line("meg", :retired, "phone", meg)
  expect broken_by("meg", retire_phone, [retiring], before, has_second) == expected
  editing = retagging("phone", meg, "PH-2")
  expect broken_by(
    "meg",
    db => db.items.put("phone", item_with(meg, "PH-2")),
    [editing],
    before,
    has_second,
  ) == expected
  expect broken_by("meg", db => db.last_days.remove("meg"), [], before, has_second) == expected

  withdrawing = line("meg", :withdrawn, "laptop", meg)
  expect broken_by(
    "meg",
    db => set_status(edit db, "second", :withdrawn),
    [withdrawing],
    before,
    has_second,
  ) is none
  expect broken_by("meg", db => end_employment(edit db, "meg"), has_second_manager: has_second)
    is none
}

test "nobody is made a manager without saving who did it"
    with Fs, Disk, FileInfo, FileControl = FakeDisk.new() {
  giver_id: Text? = each(none, some("ann"), some("meg"))
  var after = State {}, tx = saved_state.fake_tx("meg", Moment.epoch(), Role.admin.rank())
  id = add_manager(edit tx)
  if giver_id is some(giver) { after.role_givers.put(id, giver) }
  saved_state.run_rules(State {}, after, edit tx)
  expect tx.broken_rule.map(rule => Text(rule.text()))
    == if giver_id == "meg" {
      none
    } else {
      "whoever makes someone a manager or an admin is saved as the giver"
    }
}
