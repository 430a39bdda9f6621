// Listing and issuing equipment from a spreadsheet, once the manager has seen what that will do.
import calls { Seen }
import codec
import json
import sha256
import server/backend { After, Now, Staff, Tx, User }
import server/members
import server/password_reset
import ../share/paste { Choices }
import ./account_mail
import ./import_plan { Plan, Receiver }
import ./items
import ./offer_mail
import ./offers
import ./spreadsheet { Entry }
import ./state { database, State }

pub data Counts { listed: Int, offers: Int, invitations: Int, skipped: Int, problems: Int }

// To confirm, the page sends back the fingerprint, since a whole plan may not fit in a request.
pub data Preview { plan: Plan, counts: Counts, fingerprint: Text }

export query preview(manager: Staff, now: Now, pasted: Text, choices: Choices) -> Preview {
  entries = spreadsheet.read_entries(pasted, choices)
  (db, accounts) = (database.state(), database.members())
  plan = import_plan.make(db, accounts, User.of_staff(manager), now, entries)
  Preview { counts: count(plan), fingerprint: fingerprint_of(plan), plan }
}

// This returns `After` for the same reason as `people.invite`.
export mutation confirm(
  _manager: Staff,
  pasted: Text,
  choices: Choices,
  fingerprint: Seen<Text>,
) -> After<Confirmation, ()> {
  entries = spreadsheet.read_entries(pasted, choices)
  After(Confirmation { entries, fingerprint, can_mail: account_mail.can_send() })
}

data Confirmation { entries: List<Entry>, fingerprint: Seen<Text>, can_mail: Bool }

Confirmation is backend.Change {
  fn save(self, manager: Staff, edit db: State, edit tx: Tx) {
    plan = import_plan.make(db, tx.members, User.of_staff(manager), tx.now, @entries)
    @fingerprint.check_unchanged(
      fingerprint_of(plan),
      message: "Something has changed since that preview, so nothing was imported. Check the new one.",
    )

    counts = count(plan)
    if counts.problems > 0 { fail calls.invalid("Correct the problem rows first.") }
    if counts.skipped == plan.rows.size { fail calls.invalid("There's nothing new to import.") }
    if counts.invitations > 0 and not @can_mail { fail account_mail.cannot_send() }

    name_count = db.names.size()
    carry_out(manager, edit db, edit tx, plan)
    if db.names.size() - name_count != counts.invitations {
      panic("the accounts and `address_key` disagree about which addresses are the same")
    }
  }
}

// This has only the plan to go by, and not the paste.
fn carry_out(manager: Staff, edit db: State, edit tx: Tx, plan: Plan) {
  var offer_ids = Map<Text, List<Text>>()  // by receiver
  for row in plan.rows {
    item_id = if row.is_new_item() {
      items.list_new(edit db, edit tx, row.details)
    } else {
      id_of_tag(db, row.details.tag)
    }

    receiver = row.offered_to() else continue
    person_id = find_or_invite(manager, edit db, edit tx, receiver)
    offer_id = offers.issue_unmailed(edit db, edit tx, item_id, person_id, "")
    offer_ids.get_or_insert(person_id, []).push(offer_id)
  }

  for person_id, ids in offer_ids { offer_mail.add_import(edit tx, person_id, ids) }
}

fn id_of_tag(db: State, tag: Str) -> Text {
  (id, _) = db.items.find(it => it.tag, state.tag_key(tag)) else panic("the plan found this item")
  id
}

fn find_or_invite(manager: Staff, edit db: State, edit tx: Tx, receiver: Receiver) -> Text {
  if tx.members.by_name(receiver.email) is some(known) { return known.id }

  member = password_reset.invite(edit tx, receiver.email, members.as_staff(manager), database)
  db.names.insert(member.id, receiver.name)  // Unlike `put`, this panics if the account isn't new.
  member.id
}

fn fingerprint_of(plan: Plan) -> Text { codec.hex(sha256.sha256(json.encode(plan))) }

fn count(plan: Plan) -> Counts {
  receivers = plan.rows.filter_map(row => row.offered_to())
  Counts {
    listed: plan.rows.count(row => row.is_new_item()),
    offers: receivers.size,
    invitations: Set.of(receivers.filter(it => it.is_new).map(it => it.email)).size,
    skipped: plan.rows.count(row => row.outcome is :already_listed | :already_theirs(_)),
    problems: plan.problems.size,
  }
}
