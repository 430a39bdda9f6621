// These tests break each rule in rules.stet on purpose. The mutations never do, so nothing else
// would notice if one were weakened or removed. Meg is a manager, and the others are employees.

// Ann holds a laptop and a phone. She withdrew her first offer of the laptop to Bo, and her second
// is open. Di's last day is over.
fn sample_state() -> State {
  var sample = State {}
  sample.items.insert("laptop", item_with(:person("ann"), "LT-1"))
  sample.items.insert("phone", item_with(:person("ann"), "PH-1"))
  sample.offers.insert("first", Offer { ..offer_to_bo("laptop"), status: :withdrawn })
  sample.offers.insert("second", offer_to_bo("laptop"))
  sample.events.insert("listing", event_with("New"))
  end_employment(edit sample, "di")
  sample
}

fn end_employment(edit db: State, person_id: Str) {
  date = time.Date.of(2020, 1, 31) else panic("that's a date")
  db.last_days.put(person_id, Private(person_id, LastDay { date, ends: Moment.epoch() }))
}

fn event_with(note: Str) -> Event {
  Event {
    item_id: "laptop",
    kind: :listed,
    at: Moment.epoch(),
    actor_id: "meg",
    giver: :office,
    receiver: :office,
    note,
  }
}

fn item_with(holder: Party, tag: Tag) -> Item {
  Item { details: Details { tag, name: "A device" }, holder, since: Moment.epoch() }
}

fn offer_to_bo(item_id: Str, giver_id: Str = "ann") -> Offer {
  Offer {
    item_id,
    giver: :person(giver_id),
    receiver: :person("bo"),
    note: "",
    made_at: Moment.epoch(),
  }
}

fn move_item(edit db: State, id: Str, holder: Party) {
  item = db.items.get(id) else panic("it's in the sample")
  db.items.put(id, Item { ..item, holder })
}

fn set_status(edit db: State, id: Str, status: OfferStatus) {
  _ = db.offers.update(id, offer => { offer.status = status })
}

fn give_laptop(edit db: State, offer_id: Str, holder_id: Str) {
  set_status(edit db, offer_id, :accepted)
  move_item(edit db, "laptop", :person(holder_id))
}

fn is_allowed(user_id: Str, make_edit: fn(edit State)) -> Bool {
  before = sample_state()
  role = if user_id == "meg" { Role.manager } else { Role.employee }
  var after = copy before, tx = saved_state.fake_tx(user_id, Moment.epoch(), role.rank())
  make_edit(edit after)
  saved_state.run_rules(before, after, edit tx)
  tx.broken_rule is none
}

test "only a manager names people" {
  expect is_allowed("meg", db => db.names.put("ann", "Ann"))
  expect not is_allowed(each("ann", "bo"), db => db.names.put("ann", "Ann"))
}

test "only a manager lists or edits equipment, and a new item starts at the office" {
  expect is_allowed("meg", db => db.items.put("new", item_with(:office, "LT-2")))
  expect not is_allowed("ann", db => db.items.put("new", item_with(:office, "LT-2")))
  expect not is_allowed("ann", db => db.items.put("phone", item_with(:person("ann"), "PH-2")))
  expect not is_allowed("meg", db => db.items.put("new", item_with(:person("ann"), "LT-2")))
}

test "an item moves to a person just when they accept it" {
  expect is_allowed("bo", db => give_laptop(edit db, "second", "bo"))
  expect not is_allowed(each("ann", "meg", "cy"), db => give_laptop(edit db, "second", "bo"))
  expect not is_allowed("bo", db => give_laptop(edit db, "second", "cy"))
  expect not is_allowed("bo", db => set_status(edit db, "second", :accepted))
  expect not is_allowed(each("ann", "bo", "meg"), db => move_item(edit db, "phone", :person("bo")))
}

test "only a manager takes an item back, and not while its offer is open" {
  expect is_allowed("meg", db => move_item(edit db, "phone", :office))
  expect not is_allowed("ann", db => move_item(edit db, "phone", :office))
  expect not is_allowed("meg", db => move_item(edit db, "laptop", :office))
}

test "only its holder offers an item" {
  expect is_allowed("ann", db => db.offers.put("new", offer_to_bo("phone")))
  expect not is_allowed(each("bo", "meg"), db => db.offers.put("new", offer_to_bo("phone")))
  expect not is_allowed("cy", db => db.offers.put("new", offer_to_bo("phone", "cy")))
}

test "a withdrawn offer is closed for good" {
  expect not is_allowed("bo", db => give_laptop(edit db, "first", "bo"))
  expect not is_allowed("bo", db => set_status(edit db, "first", :declined))
}

test "the receiver declines an offer, and the giver or a manager withdraws it" {
  user_id = each("ann", "bo", "cy", "meg")
  expect is_allowed(user_id, db => set_status(edit db, "second", :declined)) == (user_id == "bo")
  expect is_allowed(user_id, db => set_status(edit db, "second", :withdrawn))
    == (user_id is "ann" | "meg")
}

test "an offer can't be swapped for another, and nothing is deleted" {
  user_id = each("ann", "meg")
  expect not is_allowed(user_id, db => db.offers.put("second", offer_to_bo("phone")))
  expect not is_allowed(user_id, db => db.offers.remove(each("first", "second")))
  expect not is_allowed(user_id, db => db.items.remove("phone"))
}

test "the history grows, and is never rewritten" {
  expect is_allowed("meg", db => db.events.put("another", event_with("Used")))
  expect not is_allowed("meg", db => db.events.put("listing", event_with("Used")))
  expect not is_allowed("meg", db => db.events.remove("listing"))
}

test "only a manager changes a last day" {
  user_id = each("ann", "di", "meg")
  expect is_allowed(user_id, db => end_employment(edit db, "ann")) == (user_id == "meg")
  expect is_allowed(user_id, db => db.last_days.remove("di")) == (user_id == "meg")
}

test "a last day is saved under its own leaver" {
  dis_last_day = sample_state().last_days.get("di") else panic("it's in the sample")
  expect not is_allowed("meg", db => db.last_days.put("ann", dis_last_day))
}

test "nothing is offered to someone whose last day is over" {
  offer = Offer { ..offer_to_bo("phone"), receiver: :person("di") }
  expect not is_allowed("ann", db => db.offers.put("new", offer))
}
