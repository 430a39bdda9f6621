// Listing and issuing equipment from a spreadsheet, once the manager has seen what that will do.
import calls { Seen }
import codec
import json
import sha256
import server/backend { After, Now, Staff, Tx, User }
import server/members { Members }
import ../share/import_counts { Counts }
import ../share/paste { Choices }
import ./account_mail
import ./history
import ./import_entries { Entry }
import ./import_plan { Issue, Plan, Receiver }
import ./invitations
import ./items
import ./offer_mail
import ./offers
import ./state { database, Details, State }

// To confirm, the page sends back the fingerprint, since a whole plan may not fit in a request.
pub data Preview { plan: Plan, counts: Counts, fingerprint: Text }

export query preview(manager: Staff, now: Now, pasted: Text, choices: Choices) -> Preview {
  entries = import_entries.read_entries(pasted, choices)
  (db, accounts) = (database.state(), database.members())
  plan = import_plan.make(db, accounts, User.of_staff(manager), now, entries)
  Preview { counts: count(plan), fingerprint: fingerprint_of(plan), plan }
}

// This returns `After` for the same reason as `people.invite`.
export mutation confirm(
  _manager: Staff,
  pasted: Text,
  choices: Choices,
  fingerprint: Seen<Text>,
) -> After<Confirmation, ()> {
  entries = import_entries.read_entries(pasted, choices)
  After(Confirmation { entries, fingerprint, can_mail: account_mail.can_send() })
}

pub data Confirmation { entries: List<Entry>, fingerprint: Seen<Text>, can_mail: Bool }

Confirmation is backend.Change {
  fn save(self, manager: Staff, edit db: State, edit tx: Tx) {
    plan = import_plan.make(db, tx.members, User.of_staff(manager), tx.now, @entries)
    @fingerprint.check_unchanged(
      fingerprint_of(plan),
      message: "Something has changed since that preview, so nothing was imported. Check the new one.",
    )

    counts = count(plan)
    match counts.verdict() {
      :has_problems => fail calls.invalid("Correct the problem rows first.")
      :nothing_new => fail calls.invalid("There's nothing new to import.")
      :ready => {}
    }

    if counts.invitations > 0 and not @can_mail { fail account_mail.cannot_send() }
    carry_out(manager, edit db, edit tx, plan)
  }
}

// This has only the plan to go by, and not the paste.
fn carry_out(manager: Staff, edit db: State, edit tx: Tx, plan: Plan) {
  invite_all(manager, edit db, edit tx, plan.new_people())
  list_all(edit db, edit tx, plan.listings())
  for person_id, offer_ids in issue_all(edit db, edit tx, plan.issues()) {
    offer_mail.add_import(edit tx, person_id, offer_ids)
  }
}

// These three are inline and have no claims, so that the proofs in rules.stet follow their loops.
inline fn invite_all(manager: Staff, edit db: State, edit tx: Tx, people: [Receiver]) {
  for person in people {
    invariant keeps_names(old db, db)

    member = invitations.invite(manager, edit tx, person.email)
    db.names.insert(member.id, person.name)  // Unlike `put`, this panics if the account isn't new.
  }
}

inline fn list_all(edit db: State, edit tx: Tx, listings: [Details]) {
  for done, details in listings {
    invariant lists_just(old db, db, listings[..done])
    invariant has_only_listed(old db, db, tx)

    _ = items.list_new(edit db, edit tx, details)
  }
}

// Returns the new offers' ids, by their receiver's.
inline fn issue_all(edit db: State, edit tx: Tx, issues: [Issue]) -> Map<Text, List<Text>> {
  var offer_ids = Map<Text, List<Text>>()
  for done, issue in issues {
    invariant issues_just(old db, db, tx.members, issues[..done])
    invariant has_only_issued(old db, db, tx)

    (item_id, _) =
      db.items.find(it => it.tag, state.tag_key(issue.tag)) else panic("it's listed by now")
    receiver = tx.members.by_name(issue.email) else panic("they're invited by now")
    offer_id = offers.issue_unmailed(edit db, edit tx, item_id, receiver.id, "")
    offer_ids.get_or_insert(receiver.id, []).push(offer_id)
  }

  offer_ids
}

fn fingerprint_of(plan: Plan) -> Text { codec.hex(sha256.sha256(json.encode(plan))) }

fn count(plan: Plan) -> Counts {
  Counts {
    listed: plan.listings().size,
    offers: plan.issues().size,
    invitations: plan.new_people().size,
    skipped: plan.rows.count(row => row.outcome is :already_listed | :already_theirs(_)),
    problems: plan.problems.size,
  }
}

// ## What an import does
// Nothing calls these three. If the code above had their claims, the proofs in rules.stet would
// know no more of it than those say.

pub fn confirming_only_adds(
  confirmation: Confirmation,
  manager: Staff,
  edit db: State,
  edit tx: Tx,
) {
  claim if succeeds { only_adds(old db, db) }
  claim if succeeds { carry_out.calls.size == 1 }
  claim before carry_out(_, _, _, plan) {
    fingerprint_of(plan) == confirmation.fingerprint.value and plan.problems.is_empty()
  }

  confirmation.save(manager, edit db, edit tx)
}

pub fn does_just_its_plan(manager: Staff, edit db: State, edit tx: Tx, plan: Plan) {
  claim if succeeds { lists_just(old db, db, plan.listings()) }
  claim if succeeds { issue_all.calls.size == 1 }
  claim before issue_all(_, _, issues) { issues == plan.issues() }

  carry_out(manager, edit db, edit tx, plan)
}

pub fn issues_just_those(edit db: State, edit tx: Tx, issues: [Issue]) {
  claim if succeeds { issues_just(old db, db, tx.members, issues) }

  _ = issue_all(edit db, edit tx, issues)
}

// The new items are those in `listings`.
spec fn lists_just(before: State, after: State, listings: [Details]) -> Bool {
  (every id: Text {
    after.items.row(id) == before.items.row(id)
      or any details in listings { after.items.row(id)?.details == details }
  })
    and every details in listings {
      any id: Text {
        before.items.row(id) is none and after.items.row(id)?.details == details
      }
    }
}

// The new offers are those in `issues`.
spec fn issues_just(before: State, after: State, accounts: Members, issues: [Issue]) -> Bool {
  (every id: Text {
    after.offers.row(id) == before.offers.row(id)
      or any issue in issues { is_offer_for(after, accounts, id, issue) }
  })
    and every issue in issues {
      any id: Text {
        before.offers.row(id) is none and is_offer_for(after, accounts, id, issue)
      }
    }
}

spec fn is_offer_for(db: State, accounts: Members, id: Text, issue: Issue) -> Bool {
  offer = db.offers.row(id) else return false
  item = db.items.row(offer.item_id) else return false
  receiver = accounts.by_name(issue.email) else return false
  offer.receiver == :person(receiver.id)
    and state.tag_key(item.details.tag) == state.tag_key(issue.tag)
}

// Whatever the plan says, nothing that was there changes, and nothing gets onto anyone's list.
spec fn only_adds(before: State, after: State) -> Bool {
  keeps_names(before, after)
    and identical(after.last_days, before.last_days)
    and identical(after.role_givers, before.role_givers)
    and every id: Text {
      (before.offers.row(id) is none or after.offers.row(id) == before.offers.row(id))
        and (after.items.row(id) == before.items.row(id)
          or (before.items.row(id) is none and after.items.row(id)?.holder == :office))
    }
}

spec fn keeps_names(before: State, after: State) -> Bool {
  every id: Text {
    before.names.row(id) is none or after.names.row(id) == before.names.row(id)
  }
}

// ## What rules.stet needs to know of the loops

spec fn has_only_listed(before: State, after: State, tx: Tx) -> Bool {
  (every id: Text {
    after.items.row(id) == before.items.row(id)
      or (before.items.row(id) is none and after.items.row(id)?.holder == :office)
  })
    and every id: Text {
      after.events.row(id) == before.events.row(id)
        or (before.events.row(id) is none
          and after.events.row(id) is some(event)
          and history.is_recorded_now(after, tx, event, :listed)
          and before.items.row(event.item_id) is none)
    }
}

spec fn has_only_issued(before: State, after: State, tx: Tx) -> Bool {
  (every id: Text {
    after.offers.row(id) == before.offers.row(id)
      or (before.offers.row(id) is none
        and after.offers.row(id) is some(offer)
        and offer.status == :open
        and offer.giver == :office
        and state.can_give(:office, after.items.row(offer.item_id))
        and offer.receiver is :person(receiver_id)
        and not before.has_left(receiver_id, tx.now)
        and offers.has_no_other_open_offer(after, offer.item_id, id)
        and state.has_new_line(before, after, offer.item_id, :offered, :office, offer.receiver))
  })
    and every id: Text {
      after.events.row(id) == before.events.row(id)
        or (before.events.row(id) is none
          and after.events.row(id) is some(event)
          and history.is_recorded_now(after, tx, event, :offered)
          and event.giver == :office
          and any offer_id: Text {
            before.offers.row(offer_id) is none
              and offers.is_on_offer(after, offer_id, event.item_id, event.receiver)
          })
    }
}
