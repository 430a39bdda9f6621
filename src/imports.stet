// Listing and issuing equipment from a spreadsheet, once the manager has seen what that will do.
import calls { Seen }
import codec
import json
import sha256
import server/backend { After, Now, Staff, Tx, User }
import server/members
import server/password_reset
import ../share/paste { Choices }
import ./account_mail
import ./history
import ./import_plan { Issue, Plan }
import ./items
import ./offer_mail
import ./offers
import ./spreadsheet { Entry }
import ./state { database, Details, State }

pub data Counts { listed: Int, offers: Int, invitations: Int, skipped: Int, problems: Int }

// To confirm, the page sends back the fingerprint, since a whole plan may not fit in a request.
pub data Preview { plan: Plan, counts: Counts, fingerprint: Text }

export query preview(manager: Staff, now: Now, pasted: Text, choices: Choices) -> Preview {
  entries = spreadsheet.read_entries(pasted, choices)
  (db, accounts) = (database.state(), database.members())
  plan = import_plan.make(db, accounts, User.of_staff(manager), now, entries)
  Preview { counts: count(plan), fingerprint: fingerprint_of(plan), plan }
}

// This returns `After` for the same reason as `people.invite`.
export mutation confirm(
  _manager: Staff,
  pasted: Text,
  choices: Choices,
  fingerprint: Seen<Text>,
) -> After<Confirmation, ()> {
  entries = spreadsheet.read_entries(pasted, choices)
  After(Confirmation { entries, fingerprint, can_mail: account_mail.can_send() })
}

data Confirmation { entries: List<Entry>, fingerprint: Seen<Text>, can_mail: Bool }

Confirmation is backend.Change {
  fn save(self, manager: Staff, edit db: State, edit tx: Tx) {
    plan = import_plan.make(db, tx.members, User.of_staff(manager), tx.now, @entries)
    @fingerprint.check_unchanged(
      fingerprint_of(plan),
      message: "Something has changed since that preview, so nothing was imported. Check the new one.",
    )

    counts = count(plan)
    if counts.problems > 0 { fail calls.invalid("Correct the problem rows first.") }
    if counts.skipped == plan.rows.size { fail calls.invalid("There's nothing new to import.") }
    if counts.invitations > 0 and not @can_mail { fail account_mail.cannot_send() }
    carry_out(manager, edit db, edit tx, plan)
  }
}

// This has only the plan to go by, and not the paste.
fn carry_out(manager: Staff, edit db: State, edit tx: Tx, plan: Plan) {
  for person in plan.new_people() {
    member = password_reset.invite(edit tx, person.email, members.as_staff(manager), database)
    db.names.insert(member.id, person.name)  // Unlike `put`, this panics if the account isn't new.
  }

  list_all(edit db, edit tx, plan.listings())
  for person_id, offer_ids in issue_all(edit db, edit tx, plan.issues()) {
    offer_mail.add_import(edit tx, person_id, offer_ids)
  }
}

fn list_all(edit db: State, edit tx: Tx, listings: [Details]) {
  claim if succeeds { has_only_listed(old db, db, tx) }

  for details in listings {
    invariant has_only_listed(old db, db, tx)

    _ = items.list_new(edit db, edit tx, details)
  }
}

// Returns the new offers' ids, by their receiver's.
fn issue_all(edit db: State, edit tx: Tx, issues: [Issue]) -> Map<Text, List<Text>> {
  claim if succeeds { has_only_issued(old db, db, tx) }

  var offer_ids = Map<Text, List<Text>>()
  for issue in issues {
    invariant has_only_issued(old db, db, tx)

    (item_id, _) =
      db.items.find(it => it.tag, state.tag_key(issue.tag)) else panic("it's listed by now")
    receiver = tx.members.by_name(issue.email) else panic("they're invited by now")
    offer_id = offers.issue_unmailed(edit db, edit tx, item_id, receiver.id, "")
    offer_ids.get_or_insert(receiver.id, []).push(offer_id)
  }

  offer_ids
}

fn fingerprint_of(plan: Plan) -> Text { codec.hex(sha256.sha256(json.encode(plan))) }

fn count(plan: Plan) -> Counts {
  Counts {
    listed: plan.listings().size,
    offers: plan.issues().size,
    invitations: plan.new_people().size,
    skipped: plan.rows.count(row => row.outcome is :already_listed | :already_theirs(_)),
    problems: plan.problems.size,
  }
}

// ## What rules.stet needs to know of the loops

spec fn has_only_listed(before: State, after: State, tx: Tx) -> Bool {
  (every id: Text {
    after.items.row(id) == before.items.row(id)
      or (before.items.row(id) is none and after.items.row(id)?.holder == :office)
  })
    and every id: Text {
      after.events.row(id) == before.events.row(id)
        or (before.events.row(id) is none
          and after.events.row(id) is some(event)
          and history.is_recorded_now(after, tx, event, :listed)
          and before.items.row(event.item_id) is none)
    }
}

spec fn has_only_issued(before: State, after: State, tx: Tx) -> Bool {
  (every id: Text {
    after.offers.row(id) == before.offers.row(id)
      or (before.offers.row(id) is none
        and after.offers.row(id) is some(offer)
        and offer.status == :open
        and offer.giver == :office
        and offers.has_no_other_open_offer(after, offer.item_id, id)
        and state.has_new_line(before, after, offer.item_id, :offered, :office, offer.receiver))
  })
    and every id: Text {
      after.events.row(id) == before.events.row(id)
        or (before.events.row(id) is none
          and after.events.row(id) is some(event)
          and history.is_recorded_now(after, tx, event, :offered)
          and event.giver == :office
          and any offer_id: Text {
            before.offers.row(offer_id) is none
              and offers.is_on_offer(after, offer_id, event.item_id, event.receiver)
          })
    }
}
