// Proves that an employee can't find out a colleague's last day before it's over. Nothing calls
// this code. access.tests tries the same on the whole server, and finds new exports by itself.
import calls { Seen }
import server/backend { Now, Tx, User }
import server/members { Member, Members }
import server/private_rows { Private }
import ./account
import ./colleagues
import ./history
import ./holdings
import ./leavers
import ./offers
import ./roles { Role }
import ./state { Details, LastDay, Note, State }

// Two things that might be saved about one person. None means that they're staying.
pub data Secret { person_id: Text, first: LastDay?, second: LastDay? }

// This doesn't call `is_manager` or `has_left`, or a mistake there would change the rule too.
fn Secret.is_kept_from(self, user: User, now: Moment) -> Bool {
  user.role == Role.employee.rank()
    and user.id != @person_id
    and is_to_come(@first, now)
    and is_to_come(@second, now)
}

fn is_to_come(last_day: LastDay?, now: Moment) -> Bool {
  day = last_day else return true
  now < day.ends
}

fn Secret.both_states(self, db: State) -> (State, State) {
  (with_last_day(copy db, @person_id, @first), with_last_day(copy db, @person_id, @second))
}

fn with_last_day(take db: State, person_id: Str, last_day: LastDay?) -> State {
  if last_day is some(day) {
    db.last_days.put(person_id, Private(person_id, day))
  } else {
    db.last_days.remove(person_id)
  }

  db
}

// A refusal can give a secret away too, so those are compared as well.
type Outcome<T, E> = replied(T) | refused(E)

fn outcome<T, E>(f: fn() -> T fails E) -> Outcome<T, E> {
  :replied(f() catch failure { return :refused(failure) })
}

// Add a case for each new query that an employee may call.
pub type Query = me | holdings | waiting | history | leaving

pub fn no_query_tells(
  db: State,
  secret: Secret,
  user: User,
  now: Now,
  accounts: Members,
  query: Query,
) -> ProofOnly<Bool> fails nothing {
  claim result

  if not secret.is_kept_from(user, now) { return proof_only(true) }
  (first, second) = secret.both_states(db)
  match query {
    :me => agree(first, second, it => account.describe(it, accounts, user, now))
    :holdings => agree(first, second, it => holdings.mine(user, it))
    :waiting => agree(first, second, it => offers.count_waiting(it, accounts, user, now))
    :history => agree(first, second, it => history.mine(user, it))
    :leaving => agree(first, second, it => leavers.mine(user, it, now))
  }
}

inline fn agree<T: Owned, E>(
  first: State,
  second: State,
  ask: fn(State) -> T fails E,
) -> ProofOnly<Bool> fails nothing {
  (one, other) = (outcome(() => ask(first)), outcome(() => ask(second)))
  proof_only(identical(one, other))
}

pub fn colleagues_dont_tell(
  db: State,
  secret: Secret,
  user: User,
  now: Now,
  staff: [Member],
) -> Bool fails nothing {
  claim result

  if not secret.is_kept_from(user, now) { return true }
  (first, second) = secret.both_states(db)
  prove every member in staff {
    first.has_left(member.id, now) == second.has_left(member.id, now)
  }

  colleagues.among(staff, first, user, now) == colleagues.among(staff, second, user, now)
}

// ## Mutations
// Each that an employee may call has its own proof, since one for all of them takes a long search.
// A new offer's id is random, so only the refusals are compared.

pub fn pass_on_doesnt_tell(
  trial: Trial,
  item_id: Text,
  person_id: Text,
  note: Note,
) -> ProofOnly<Bool> fails nothing {
  claim result

  trial.ends_alike((db, tx) => {
    _ = offers.pass_on(trial.user, edit db, edit tx, item_id, person_id, note)
  })
}

pub fn give_back_doesnt_tell(trial: Trial, item_id: Text, note: Note) -> ProofOnly<Bool>
    fails nothing {
  claim result

  trial.ends_alike((db, tx) => {
    _ = offers.give_back(trial.user, edit db, edit tx, item_id, note)
  })
}

pub fn remind_doesnt_tell(trial: Trial, id: Text) -> ProofOnly<Bool> fails nothing {
  claim result

  trial.ends_alike((db, tx) => offers.remind(trial.user, edit db, edit tx, id))
}

pub fn accept_doesnt_tell(trial: Trial, id: Text, seen: Seen<Details>) -> ProofOnly<Bool>
    fails nothing {
  claim result

  trial.ends_alike((db, tx) => offers.accept(trial.user, edit db, edit tx, id, seen))
}

// `accept_together` is proved to be refused only by `check_ticks`.
pub fn accept_together_doesnt_tell(trial: Trial, ticks: List<offers.Tick>) -> ProofOnly<Bool>
    fails nothing {
  claim result

  Trial { db, secret, user, tx } = trial
  if not secret.is_kept_from(user, tx.now) { return proof_only(true) }
  (first, second) = secret.both_states(db)
  prove every id: Text { first.has_left(id, tx.now) == second.has_left(id, tx.now) }
  prove every tick in ticks {
    offers.refusal_of(first, tx, user, tick) == offers.refusal_of(second, tx, user, tick)
  }

  prove ticks.filter_map(tick => offers.refusal_of(first, tx, user, tick))
    == ticks.filter_map(tick => offers.refusal_of(second, tx, user, tick))
  agree(first, second, it => offers.check_ticks(it, tx, user, ticks))
}

pub fn decline_doesnt_tell(trial: Trial, id: Text, note: Note) -> ProofOnly<Bool> fails nothing {
  claim result

  trial.ends_alike((db, tx) => offers.decline(trial.user, edit db, edit tx, id, note))
}

pub fn withdraw_doesnt_tell(trial: Trial, id: Text) -> ProofOnly<Bool> fails nothing {
  claim result

  trial.ends_alike((db, tx) => offers.withdraw(trial.user, edit db, edit tx, id))
}

pub data Trial { db: State, secret: Secret, user: User, tx: Tx }

inline fn Trial.ends_alike<E>(self, mutation: fn(edit State, edit Tx) fails E) -> ProofOnly<Bool>
    fails nothing {
  if not @secret.is_kept_from(@user, @tx.now) { return proof_only(true) }
  (first, second) = @secret.both_states(@db)

  // This is all that a mutation asks about someone else's last day. It speeds up the proofs above.
  prove every id: Text { first.has_left(id, @tx.now) == second.has_left(id, @tx.now) }
  agree(first, second, it => {
    var draft = copy it, draft_tx = copy @tx

    // allow(lost-edit): This is a dry run, of which only the reply matters.
    mutation(edit draft, edit draft_tx)
  })
}
