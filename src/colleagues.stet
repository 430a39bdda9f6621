// The people to whom equipment can be offered.
import server/backend { Now, User }
import ./account
import ./state { database }

// The address tells apart two people who have the same name.
pub data Colleague { key id: Text, name: Text, email: Text }

export query list(_user: User, now: Now) -> List<Colleague> {
  db = database.state()
  present = database.members()
    .list().items
    .filter(member => not member.disabled and not db.has_left(member.id, now))
  present.map(member => Colleague {
    id: member.id,
    name: account.name_of(db, member.id),
    email: member.name,
  })
}
