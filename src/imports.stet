// Listing and issuing equipment from a spreadsheet, once the manager has seen what that will do.
import server/backend { Now, Staff, User }
import ../share/paste { Choices }
import ./import_plan { Plan }
import ./spreadsheet
import ./state { database }

pub data Counts { listed: Int, offers: Int, invitations: Int, skipped: Int, problems: Int }
pub data Preview { plan: Plan, counts: Counts }

export query preview(manager: Staff, now: Now, pasted: Text, choices: Choices) -> Preview {
  entries = spreadsheet.read_entries(pasted, choices)
  (db, accounts) = (database.state(), database.members())
  plan = import_plan.make(db, accounts, User.of_staff(manager), now, entries)
  Preview { counts: count(plan), plan }
}

fn count(plan: Plan) -> Counts {
  receivers = plan.rows.filter_map(row => row.offered_to())
  Counts {
    listed: plan.rows.count(row => row.is_new_item()),
    offers: receivers.size,
    invitations: Set.of(receivers.filter(it => it.is_new).map(it => it.email)).size,
    skipped: plan.rows.count(row => row.outcome is :already_listed | :already_theirs(_)),
    problems: plan.problems.size,
  }
}
