// Works out what an import would do with each row. A plan has just what its preview shows, and no
// ids, so two plans differ only if the manager could see it.
import calls
import json { Json }
import unicode
import server/backend { User }
import server/members { Member, Members }
import ./access
import ./account
import ./import_entries { Entry }
import ./invitations
import ./shown
import ./state { Details, Item, State, UserName, WorkingDay }

pub data Receiver { name: UserName, email: Text, is_new: Bool, coming_last_day: WorkingDay? = none }

pub type Outcome =
  | listed
  | listed_and_issued(Receiver)
  | issued(Receiver)
  | already_listed
  | already_theirs(Receiver)  // They hold it, or are being offered it.

pub data PlannedRow { number: Int, details: Details, outcome: Outcome }
pub data Problem { number: Int, tag: Text, name: Text, holder: Text, address: Text, reason: Text }
pub data Plan { problems: List<Problem> = [], rows: List<PlannedRow> = [] }

pub Plan is Json

pub data Issue { tag: Text, email: Text }

pub fn PlannedRow.is_new_item(self) -> Bool { @outcome is :listed | :listed_and_issued(_) }

pub fn PlannedRow.offered_to(self) -> Receiver? {
  match @outcome {
    :listed_and_issued(receiver) | :issued(receiver) => receiver
    :listed | :already_listed | :already_theirs(_) => none
  }
}

// The preview counts these three lists, and the import carries them out.
pub fn Plan.listings(self) -> List<Details> {
  @rows.filter(row => row.is_new_item()).map(row => row.details)
}

pub fn Plan.issues(self) -> List<Issue> {
  @rows.filter_map(row => some(Issue { tag: row.details.tag, email: (try row.offered_to()).email }))
}

pub fn Plan.new_people(self) -> List<Receiver> {
  new = @rows.filter_map(row => row.offered_to()).filter(receiver => receiver.is_new)
  Map.of(new, receiver => (receiver.email, receiver)).values()
}

// This tells addresses apart as the accounts do. Unlike in a tag, ß isn't ss.
pub fn address_key(address: Str) -> Text { unicode.nfc(unicode.fold_simple(unicode.nfc(address))) }

pub fn make(db: State, accounts: Members, user: User, now: Moment, entries: [Entry]) -> Plan {
  sheet = Sheet(entries)
  var plan = Plan {}
  for entry in entries {
    row = plan_row(db, accounts, user, now, sheet, entry) catch refusal {
      Entry { number, tag, name, holder, address, .. } = entry
      plan.problems.push(Problem { number, tag, name, holder, address, reason: refusal.message })
      continue
    }

    plan.rows.push(row)
  }

  plan
}

// What one row's outcome needs to know about the others. The last two go by `address_key`.
type Sheet {
  tag_counts: Map<Text, Int> = Map(),
  first_spellings: Map<Text, Text> = Map(),
  first_names: Map<Text, Text> = Map(),
}

fn Sheet.new(entries: [Entry]) -> Sheet {
  var sheet = Sheet {}
  for entry in entries {
    sheet.tag_counts.get_or_insert(state.tag_key(entry.tag), 0) += 1
    key = address_key(entry.address)
    _ = sheet.first_spellings.get_or_insert(key, entry.address)
    if not entry.holder.is_blank() { _ = sheet.first_names.get_or_insert(key, entry.holder) }
  }

  sheet
}

// Fails with the reason if the row is a problem.
fn plan_row(
  db: State,
  accounts: Members,
  user: User,
  now: Moment,
  sheet: Sheet,
  entry: Entry,
) -> PlannedRow {
  (number, details, tag_key) = (entry.number, entry.details(), state.tag_key(entry.tag))
  if sheet.tag_counts.get(tag_key) != 1 { fail calls.invalid("This tag is on another row too.") }

  member = accounts.by_name(entry.address)
  receiver = if member is some(known) {
    some(colleague(db, user, now, known))
  } else {
    newcomer(sheet, entry)
  }

  (item_id, item) = db.items.find(it => it.tag, tag_key) else {
    person = receiver else return PlannedRow { number, details, outcome: :listed }
    check_row_receiver(db, member, now)
    return PlannedRow { number, details, outcome: :listed_and_issued(person) }
  }

  if unicode.name_key(details.name) != unicode.name_key(item.details.name) {
    fail calls.invalid("{item.details.tag} is already the tag of {item.details.name}.")
  }

  skipped = PlannedRow { number, details: item.details, outcome: :already_listed }
  person = receiver else return skipped
  if member is some(known) and has_or_is_offered(db, known.id, item_id, item) {
    return PlannedRow { ..skipped, outcome: :already_theirs(person) }
  }

  check_is_in_stock(db, item_id, item)
  check_row_receiver(db, member, now)
  PlannedRow { ..skipped, outcome: :issued(person) }
}

fn colleague(db: State, user: User, now: Moment, member: Member) -> Receiver {
  last_day = access.last_day(db, user, member.id)
  Receiver {
    name: account.name_of(db, member.id),
    email: member.name,
    is_new: false,
    coming_last_day: if db.has_left(member.id, now) { none } else { last_day?.date },
  }
}

// For a row that has nobody's address. Returns none if it has no address at all.
fn newcomer(sheet: Sheet, entry: Entry) -> Receiver? {
  if entry.address.is_blank() {
    if entry.holder.is_blank() or is_the_office(entry.holder) { return none }
    fail calls.invalid("This holder needs an address.")
  }

  key = address_key(entry.address)
  email = sheet.first_spellings.get(key) else panic("the sheet has every entry")
  invitations.check_address(email)

  name = UserName.of(sheet.first_names.get(key) else "")
    else fail calls.invalid("A new person needs a name of up to 100 characters.")
  if is_the_office(name) {
    fail calls.invalid("The office isn't a person. Remove the address, or give a person's name.")
  }

  Receiver { name, email, is_new: true }
}

fn is_the_office(holder: Str) -> Bool { unicode.name_key(holder) == "the office" }

fn has_or_is_offered(db: State, person_id: Str, item_id: Str, item: Item) -> Bool {
  item.holder == :person(person_id)
    or (db.open_offer(item_id) is some((_, offer)) and offer.receiver == :person(person_id))
}

fn check_is_in_stock(db: State, item_id: Str, item: Item) {
  if item.is_retired { fail calls.invalid("It has been retired.") }
  if item.holder != :office {
    fail calls.invalid("{shown.who(db, item.holder).name} has it now.")
  }

  if db.open_offer(item_id) is some((_, offer)) {
    fail calls.invalid("It's on offer to {shown.who(db, offer.receiver).name}.")
  }
}

// This shows in the preview whom `offers.check_can_receive` would refuse, and tells the manager
// why. A new person has no account yet, and is never refused.
fn check_row_receiver(db: State, member: Member?, now: Moment) {
  known = member else return
  if db.can_receive(known, now) { return }

  reason = if known.disabled { "account is disabled" } else { "last day is over" }
  fail calls.invalid("{account.name_of(db, known.id)}'s {reason}.")
}
