// What each leaver still has to settle.
import server/backend { Now, Staff, User }
import ./access
import ./account
import ./holdings { Holdings }
import ./state { State, WorkingDay }

pub data Leaver {
  key id: Text,
  name: Text,
  last_day: WorkingDay,
  has_left: Bool,
  holdings: Holdings,
  is_cleared: Bool,
}

// Earliest last day first.
export query list(manager: Staff, db: State, now: Now) -> List<Leaver> {
  user = User.of_staff(manager)
  leavers = db.last_days.all().keys().filter_map(id => find(db, user, id, now))
  leavers.sorted_by(leaver => leaver.last_day)
}

export query mine(user: User, db: State, now: Now) -> Leaver? { find(db, user, user.id, now) }

// Returns none unless they have a last day that the user may know.
pub fn find(db: State, user: User, person_id: Str, now: Moment) -> Leaver? {
  last_day = try access.last_day(db, user, person_id)
  Leaver {
    id: person_id,
    name: account.name_of(db, person_id),
    last_day: last_day.date,
    has_left: db.has_left(person_id, now),
    holdings: holdings.of_person(db, user, person_id),
    is_cleared: is_cleared(db, person_id),
  }
}

// Being cleared is never saved, so it can't go out of date.
pub fn is_cleared(db: State, person_id: Str) -> Bool {
  db.items.count_by(it => it.holder, person_id) == 0
    and db.offers.count_by(it => it.giver, person_id) == 0
    and db.offers.count_by(it => it.receiver, person_id) == 0
}
