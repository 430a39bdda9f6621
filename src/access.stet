// Who may see and do what. An export that any employee can call gets its rows from here, and one
// that's only for managers takes `Staff`.
import calls
import server/backend { Tx, User }
import server/members { Member, Members }
import server/private_rows
import ./roles { Role }
import ./state { Item, LastDay, Offer, Party, State }

pub fn is_manager(user: User) -> Bool { user.role >= Role.manager.rank() }

// Whether the user is a manager who has to leave her own items, returns and last day to another.
pub fn has_second_manager(db: State, accounts: Members, user: User, now: Moment) -> Bool {
  is_manager(user) and db.has_second_manager(accounts, user.id, now)
}

// For a manager who is deciding about `owner`'s item, return or last day.
pub fn check_may_settle(db: State, tx: Tx, owner: Party) {
  if owner == :person(tx.user_id) and db.has_second_manager(tx.members, tx.user_id, tx.now) {
    fail calls.forbidden("Another manager has to do that, since it's your own.")
  }
}

// Any manager receives for the office. To answer her own return, she also has to pass
// `check_may_settle`.
pub fn is_receiver(user: User, offer: Offer) -> Bool {
  // Not even a manager can put something on another person's list.
  claim if offer.receiver is :person(id) { result == (id == user.id) }

  match offer.receiver {
    :office => is_manager(user)
    :person(id) => id == user.id
  }
}

pub fn may_withdraw(user: User, offer: Offer) -> Bool {
  is_manager(user) or offer.giver == :person(user.id)
}

pub fn may_change_account(user: User, member: Member) -> Bool {
  member.role < user.role or (user.role >= Role.admin.rank() and member.id != user.id)
}

pub fn check_may_rename(user: User, member: Member) {
  if member.id != user.id and not may_change_account(user, member) {
    fail calls.forbidden("Only an admin can rename another manager.")
  }
}

// Her own also has to pass `check_may_settle`, once she has one. Removing one doesn't need this.
pub fn may_set_last_day(user_id: Str, rank: Int, member: Member) -> Bool {
  member.id == user_id or member.role < Role.manager.rank() or rank >= Role.admin.rank()
}

pub fn check_may_set_last_day(tx: Tx, person_id: Str) {
  member = tx.members.get(person_id) else return
  if not may_set_last_day(tx.user_id, tx.role, member) {
    fail calls.forbidden("Only an admin can enter or change another manager's last day.")
  }
}

pub fn check_may_see_person(user: User, person_id: Str) {
  if person_id != user.id and not is_manager(user) { fail calls.not_found() }
}

// Returns none if they have no last day, or if the user may not know it.
pub fn last_day(db: State, user: User, person_id: Str) -> LastDay? {
  claim if result is not none { person_id == user.id or user.role >= Role.manager.rank() }

  if person_id != user.id and not is_manager(user) { return none }
  stored = try db.last_days.get(person_id)
  stored.read(private_rows.read_as(person_id))
}

// Someone else's item is refused in the same words as one that doesn't exist.
pub fn own_item(db: State, user: User, id: Str) -> Item {
  if db.items.get(id) is some(item) and item.holder == :person(user.id) { return item }
  fail calls.not_found("That item is no longer on your list.")
}

pub fn offer_to_answer(db: State, tx: Tx, user: User, id: Str) -> Offer {
  offer = visible_offer(db, user, id)
  if not is_receiver(user, offer) {
    fail calls.forbidden("Only its receiver can answer an offer.")
  }

  if offer.status == :open { check_may_settle(db, tx, offer.giver) }
  offer
}

pub fn offer_to_withdraw(db: State, user: User, id: Str) -> Offer {
  offer = visible_offer(db, user, id)
  if not may_withdraw(user, offer) {
    fail calls.forbidden("Only its giver or a manager can do that to an offer.")
  }

  offer
}

fn visible_offer(db: State, user: User, id: Str) -> Offer {
  if db.offers.get(id) is some(offer) and (is_receiver(user, offer) or may_withdraw(user, offer)) {
    return offer
  }

  fail calls.not_found("There's no such offer.")
}
