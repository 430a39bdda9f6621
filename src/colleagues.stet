// The people to whom equipment can be offered.
import server/backend { Now, User }
import server/members { Member }
import server/saved_state { Database }
import ./account
import ./state { database, State }

// The address tells apart two people who have the same name.
pub data Colleague { key id: Text, name: Text, email: Text }

export query list(_user: User, now: Now) -> List<Colleague> {
  claim if succeeds {
    last Database<State>.state returned saved
      and last Database<State>.members returned accounts
      and result == among(accounts.list().items, saved.value, now)
  }

  db = database.state()
  among(database.members().list().items, db, now)
}

// This uses no port, so that privacy.stet can prove that it gives away no last day.
pub fn among(staff: [Member], db: State, now: Moment) -> List<Colleague> {
  present = staff.filter(member => not member.disabled and not db.has_left(member.id, now))
  present.map(member => Colleague {
    id: member.id,
    name: account.name_of(db, member.id),
    email: member.name,
  })
}
