// People's last working days.
import calls { Edit, Seen }
import tzdata
import server/backend { Staff, Tx, User }
import server/private_rows { Private }
import ./access
import ./account
import ./state { database, LastDay, State }

pub type WorkingDay = state.WorkingDay

// The ids of the people whose last day this manager has to leave to an admin to enter or change.
export query left_to_admins(manager: Staff) -> List<Text> {
  staff = database.members().list().items
  staff.filter(it => not access.may_set_last_day(manager.id, manager.role, it)).map(it => it.id)
}

// `zone` is the time zone of the manager's browser, which is taken to be the office's.
export mutation add(
  manager: Staff,
  edit db: State,
  edit tx: Tx,
  zone: Text,
  person_id: Text,
  date: WorkingDay,
) {
  claim if succeeds {
    sets_just(old db, db, person_id, LastDay { date, ends: end_of_day(date, zone) })
  }

  if tx.members.get(person_id) is none {
    fail calls.invalid("That person isn't on the staff list.")
  }

  access.check_may_set_last_day(tx, person_id)
  if db.last_days.has(person_id) {
    fail calls.invalid(
      "{account.name_of(db, person_id)} already has a last day. You can change it under Leavers."
    )
  }

  save(edit db, person_id, date, zone)
}

export mutation change(
  manager: Staff,
  edit db: State,
  edit tx: Tx,
  zone: Text,
  person_id: Text,
  date: Edit<WorkingDay>,
) -> WorkingDay {
  claim if succeeds {
    sets_just(old db, db, person_id, LastDay { date: result, ends: end_of_day(result, zone) })
  }

  access.check_may_settle(db, tx, :person(person_id))
  access.check_may_set_last_day(tx, person_id)
  new_date = date.over(saved_date(db, manager, person_id))
  save(edit db, person_id, new_date, zone)
  new_date
}

// For someone who is staying after all.
export mutation remove(
  manager: Staff,
  edit db: State,
  edit tx: Tx,
  person_id: Text,
  seen: Seen<WorkingDay>,
) {
  claim if succeeds { sets_just(old db, db, person_id, none) }

  access.check_may_settle(db, tx, :person(person_id))
  seen.check_unchanged(saved_date(db, manager, person_id))
  db.last_days.remove(person_id)
}

fn saved_date(db: State, manager: Staff, person_id: Str) -> WorkingDay {
  access.last_day(db, User.of_staff(manager), person_id)?.date
    else fail calls.not_found("That person is no longer listed as leaving.")
}

fn save(edit db: State, person_id: Str, date: WorkingDay, zone: Str) {
  db.last_days.put(person_id, Private(person_id, LastDay { date, ends: end_of_day(date, zone) }))
}

// A browser may hide its zone, or know a newer one, and that mustn't stop the manager.
fn end_of_day(date: WorkingDay, zone: Str) -> Moment {
  next_day = date.plus_days(1) else panic("a working day is far from the calendar's end")
  tzdata.load(zone)?.start_of_day(next_day) else next_day.start_of_day()
}

// rules.stet lets a manager change any last day, so this says that no other leaver is touched.
spec fn sets_just(before: State, after: State, person_id: Text, last_day: LastDay?) -> Bool {
  identical(after.last_days.row(person_id), last_day.map(day => Private(person_id, day)))
    and every id: Text {
      id == person_id or identical(after.last_days.row(id), before.last_days.row(id))
    }
}
