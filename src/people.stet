// What managers and admins do to other people's accounts. Each can change those of a lower rank,
// and admins can also demote or disable each other. Nobody can change their own, so an admin is
// always left.
//
// Nothing here sets a password or an address, since whoever can do that can sign in as anyone, and
// read what's private to them. People choose their own passwords, by a link that's mailed to them.
import calls { Edit }
import server/backend { After, Now, Staff, Tx, User }
import server/members
import server/saved_state { Database }
import ./access
import ./account { UserName }
import ./account_mail
import ./history { ShownEvent }
import ./holdings { Holdings }
import ./invitations
import ./leavers { Leaver }
import ./roles { Role }
import ./state { database, State }

// If the role went to whoever joined first, a stranger could take over a new server. If no admin
// can sign in, a new ADMIN_EMAIL adds another, who can then disable the old ones.
pub fn add_first_admin() {
  members.add_admin_from_env_with(
    "ADMIN_EMAIL",
    "ADMIN_PASSWORD",
    database,
    Role.admin.rank(),
    (draft, admin) => { draft.state.names.insert(admin.id, "Admin") },
  )
}

pub data Person {
  key id: Text,
  name: UserName,
  email: Text,
  role: Role,
  is_invited: Bool,
  is_disabled: Bool,
  has_left: Bool,
  held_count: Int,
  incoming_count: Int,
  may_change: Bool,
}

pub data PersonRecord {
  person: Person,
  holdings: Holdings,
  leaving: Leaver?,
  events: List<ShownEvent>,
}

export query list(staff: Staff, now: Now) -> List<Person> {
  (db, user) = (database.state(), User.of_staff(staff))
  database.members().list().items.map(member => describe(db, user, member, now))
}

export query one(staff: Staff, now: Now, id: Text) -> PersonRecord {
  claim if succeeds and staff.role >= Role.manager.rank() {
    last Database<State>.state returned saved
      and leavers.is_true_of(saved.value, id, result.leaving)
      and holdings.is_true_of(saved.value, id, result.holdings)
      and history.has_saved_details(saved.value, result.events)
  }

  member =
    database.members().get(id) else fail calls.not_found("That person isn't on the staff list.")
  (db, user) = (database.state(), User.of_staff(staff))
  PersonRecord {
    person: describe(db, user, member, now),
    holdings: holdings.of_person(db, user, id),
    leaving: leavers.find(db, user, id, now),
    events: history.of_person(db, user, id),
  }
}

fn describe(db: State, user: User, member: members.Member, now: Moment) -> Person {
  Person {
    id: member.id,
    name: account.name_of(db, member.id),
    email: member.name,
    role: roles.with_rank(member.role),
    is_invited: member.invited,
    is_disabled: member.disabled,
    has_left: db.has_left(member.id, now),
    held_count: db.items.count_by(it => it.holder, member.id),
    incoming_count: db.offers.count_by(it => it.receiver, member.id),
    may_change: access.may_change_account(user, member),
  }
}

export mutation rename(
  staff: Staff,
  edit db: State,
  edit tx: Tx,
  id: Text,
  name: Edit<UserName>,
) -> UserName {
  member = tx.members.get(id) else fail calls.not_found("That person isn't on the staff list.")
  access.check_may_rename(User.of_staff(staff), member)
  new_name = name.over(account.name_of(db, id))
  db.names.put(id, new_name)
  new_name
}

// Adds a member, and mails them a link. Until they've used it, inviting them again sends a new one.
// Checking the mail settings needs a port, which a transaction can't use. So this returns `After`,
// and Invitation's `save` is the transaction.
export mutation invite(_: Staff, name: UserName, email: Text, role: Role) -> After<Invitation, ()> {
  account_mail.check_can_send()
  After(Invitation { name, email, role })
}

data Invitation { name: UserName, email: Text, role: Role }

Invitation is backend.Change {
  fn save(self, staff: Staff, edit db: State, edit tx: Tx) {
    if @role is not :employee { roles.check_at_least(staff.role, :admin) }
    member = invitations.invite(staff, edit tx, @email)
    give_role(staff, edit db, edit tx, member.id, @role)
    db.names.put(member.id, @name)
  }
}

// Takes only an id, so that an old screen can't bring back a role, a name or a withdrawn
// invitation.
export mutation send_new_link(_: Staff, id: Text) -> After<NewLink, ()> {
  account_mail.check_can_send()
  After(NewLink { id })
}

data NewLink { id: Text }

NewLink is backend.Change {
  fn save(self, staff: Staff, edit _db: State, edit tx: Tx) {
    member = tx.members.get(@id) else fail calls.not_found("That person isn't on the staff list.")
    if not member.invited { fail calls.invalid("They've already used their invitation.") }
    _ = invitations.invite(staff, edit tx, member.name)
  }
}

// Removes someone who hasn't accepted, which ends their link and frees their address. Their name
// stays, since an item's history may mention them.
export mutation withdraw(staff: Staff, edit db: State, edit tx: Tx, id: Text) {
  members.withdraw_invitation(edit tx, id, members.as_staff(staff), database)
  if db.offers.count_by(it => it.receiver, id) > 0 {
    fail calls.invalid("Equipment is on offer to them. Withdraw those offers first.")
  }

  if id == tx.user_id { panic("an invitee can't sign in") }
  db.last_days.remove(id)
  db.role_givers.remove(id)
}

// This and `set_disabled` return the names of the invitees who were disabled as a result.
export mutation set_role(
  staff: Staff,
  edit db: State,
  edit tx: Tx,
  id: Text,
  role: Role,
) -> List<UserName> {
  roles.check_at_least(staff.role, :admin)
  was_admin = tx.members.get(id)?.role == Role.admin.rank()
  give_role(staff, edit db, edit tx, id, role)
  if was_admin and role != :admin { disable_invitees_of(staff, db, edit tx, id) } else { [] }
}

// For someone who has left. They're signed out and can't sign in, and their rows stay.
export mutation set_disabled(
  staff: Staff,
  edit db: State,
  edit tx: Tx,
  id: Text,
  is_disabled: Bool,
) -> List<UserName> {
  if not is_disabled {
    members.enable(edit tx, id, members.as_staff(staff), database)
    return []
  }

  // Disabling her again, as from an old screen, mustn't undo the enabling of an invitee.
  was_admin =
    tx.members.get(id) is some(member) and member.role == Role.admin.rank() and not member.disabled
  members.disable(edit tx, id, members.as_staff(staff), database)
  if was_admin { disable_invitees_of(staff, db, edit tx, id) } else { [] }
}

fn give_role(staff: Staff, edit db: State, edit tx: Tx, id: Str, role: Role) {
  members.set_role(edit tx, id, role.rank(), members.as_staff(staff), database)
  if role == :employee { db.role_givers.remove(id) } else { db.role_givers.put(id, tx.user_id) }
}

// An invitee whom an admin made a manager or an admin may be just another address of hers.
fn disable_invitees_of(staff: Staff, db: State, edit tx: Tx, admin_id: Str) -> List<UserName> {
  invitees = tx.members.list().items.filter(member => {
    member.invited and not member.disabled and db.role_givers.get(member.id) == admin_id
  })

  for invitee in invitees {
    members.disable(edit tx, invitee.id, members.as_staff(staff), database)
  }

  invitees.map(invitee => account.name_of(db, invitee.id))
}
