// The people to whom equipment can be offered.
import server/backend { Now, User }
import server/members { Member }
import server/private_rows { Private }
import server/saved_state { Database }
import ./access
import ./account
import ./roles { Role }
import ./state { database, LastDay, State, WorkingDay }

pub data Colleague {
  key id: Text,
  name: Text,
  email: Text,                     // This tells apart two people who have the same name.
  leaving_on: WorkingDay? = none,  // Her last day, if she's leaving soon and the reader may know.
}

const soon = 720h

export query list(user: User, now: Now) -> List<Colleague> {
  claim if succeeds {
    last Database<State>.state returned saved
      and last Database<State>.members returned accounts
      and result == among(accounts.list().items, saved.value, user, now)
  }

  db = database.state()
  among(database.members().list().items, db, user, now)
}

// This uses no port, so that privacy.stet can prove that it gives away no last day.
pub fn among(staff: [Member], db: State, user: User, now: Moment) -> List<Colleague> {
  // A date is never made up, or put beside another person's address.
  claim every person in result {
    any member in staff { member.id == person.id and member.name == person.email }
  }

  claim every person in result {
    if person.leaving_on is some(date) {
      any day: LastDay { is_saved_for(db, person.id, day) and day.date == date }
    }
  }

  // A manager is told of exactly those who are leaving soon.
  claim if user.role >= Role.manager.rank() {
    every person in result {
      every day: LastDay {
        if is_saved_for(db, person.id, day) {
          (person.leaving_on == day.date) == (now < day.ends and day.ends - now <= 720h)
        }
      }
    }
  }

  present = staff.filter(member => db.can_receive(member, now))
  present.map(member => Colleague {
    id: member.id,
    name: account.name_of(db, member.id),
    email: member.name,
    leaving_on: last_day_if_soon(db, user, member.id, now),
  })
}

fn last_day_if_soon(db: State, user: User, person_id: Str, now: Moment) -> WorkingDay? {
  last_day = try access.last_day(db, user, person_id)
  if now < last_day.ends and last_day.ends - now <= soon { last_day.date } else { none }
}

spec fn is_saved_for(db: State, person_id: Text, day: LastDay) -> Bool {
  identical(db.last_days.row(person_id), some(Private(person_id, day)))
}
