// What one person holds, and the open offers to and from them.
import server/backend { User }
import ./access
import ./shown { ShownItem, ShownOffer }
import ./state { State }

// An item that's been offered on is still in `items`.
pub data Holdings { items: List<ShownItem>, incoming: List<ShownOffer>, outgoing: List<ShownOffer> }

export query mine(user: User, db: State) -> Holdings { of_person(db, user, user.id) }

pub fn of_person(db: State, user: User, person_id: Str) -> Holdings {
  access.check_may_see_person(user, person_id)
  items = db.items.all_with_key(it => it.holder, person_id).to_list()
  incoming = db.offers.all_with_key(it => it.receiver, person_id).to_list()
  outgoing = db.offers.all_with_key(it => it.giver, person_id).to_list()
  Holdings {
    items: items.map(((id, item)) => shown.item(db, user, id, item)),
    incoming: incoming.map(((id, offer)) => shown.offer(db, user, id, offer)),
    outgoing: outgoing.map(((id, offer)) => shown.offer(db, user, id, offer)),
  }
}
