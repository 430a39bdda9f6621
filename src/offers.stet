// Passing an item on, giving it back and issuing it are all offers, which differ only in who gives
// and who receives. This file has the queries, and its parts have the mutations.
//
// A server that refused everything would keep all of rules.stet. So a mutation that makes or closes
// an offer also claims when it has to succeed, by the spec functions at the end of its part.
part offers/making, offers/reminding, offers/closing, offers/accepting_together

import calls { Seen }
import server/backend { Now, Staff, Tx, User }
import server/jobs { Queue }
import server/members { Members }
import server/saved_state { Database }
import ../share/reminders
import ./access
import ./history
import ./items
import ./offer_mail
import ./roles { Role }
import ./shown { ShownOffer }
import ./state { database, Details, Item, Offer, OfferStatus, Party, State, max_daily_offers }

pub type Note = state.Note

// Oldest first, which is the order of their ids.
export query all_open(manager: Staff, db: State) -> List<ShownOffer> {
  user = User.of_staff(manager)
  open = db.offers.all_by(it => it.item).map(row => shown.offer(db, user, row.key(), row.value()))
  open.sorted_by(offer => offer.id[..])
}

pub data Waiting { for_me: Int, for_office: Int }

// How many offers this person could answer.
export query waiting(user: User, now: Now) -> Waiting {
  claim succeeds
    and last Database<State>.state returned saved
    and last Database<State>.members returned accounts
    and result == count_waiting(saved.value, accounts.value, user, now)

  count_waiting(database.state().value, database.members().value, user, now)
}

// This uses no port, so that privacy.stet can prove that it gives away no last day.
pub fn count_waiting(db: State, accounts: Members, user: User, now: Moment) -> Waiting {
  for_me = db.offers.count_by(it => it.receiver, user.id)
  if not access.is_manager(user) { return Waiting { for_me, for_office: 0 } }

  has_second_manager = access.has_second_manager(db, accounts, user, now)
  open = db.offers.all_by(it => it.item).values()
  for_office = open.count(offer => {
    offer.receiver == :office and not (has_second_manager and offer.giver == :person(user.id))
  })

  Waiting { for_me, for_office }
}
