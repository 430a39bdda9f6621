// The people to whom equipment can be offered.
import server/backend { Now, User }
import server/members { Member }
import server/saved_state { Database }
import ./access
import ./account
import ./state { database, State, WorkingDay }

pub data Colleague {
  key id: Text,
  name: Text,
  email: Text,                     // This tells apart two people who have the same name.
  leaving_on: WorkingDay? = none,  // Her last day, if she's leaving soon and the reader may know.
}

const soon = 720h

export query list(user: User, now: Now) -> List<Colleague> {
  claim if succeeds {
    last Database<State>.state returned saved
      and last Database<State>.members returned accounts
      and result == among(accounts.list().items, saved.value, user, now)
  }

  db = database.state()
  among(database.members().list().items, db, user, now)
}

// This uses no port, so that privacy.stet can prove that it gives away no last day.
pub fn among(staff: [Member], db: State, user: User, now: Moment) -> List<Colleague> {
  present = staff.filter(member => not member.disabled and not db.has_left(member.id, now))
  present.map(member => Colleague {
    id: member.id,
    name: account.name_of(db, member.id),
    email: member.name,
    leaving_on: last_day_if_soon(db, user, member.id, now),
  })
}

fn last_day_if_soon(db: State, user: User, person_id: Str, now: Moment) -> WorkingDay? {
  last_day = try access.last_day(db, user, person_id)
  if now < last_day.ends and last_day.ends - now <= soon { last_day.date } else { none }
}
