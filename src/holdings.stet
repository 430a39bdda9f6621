// What one person holds, and the open offers to and from them.
import server/backend { User }
import ./access
import ./roles { Role }
import ./shown { ShownItem, ShownOffer }
import ./state { Party, State }

// An item that's been offered on is still in `items`.
pub data Holdings { items: List<ShownItem>, incoming: List<ShownOffer>, outgoing: List<ShownOffer> }

export query mine(user: User, db: State) -> Holdings {
  claim succeeds and is_true_of(db, user.id, result)

  of_person(db, user, user.id)
}

pub fn of_person(db: State, user: User, person_id: Str) -> Holdings {
  claim succeeds == (person_id == user.id or user.role >= Role.manager.rank())
  claim if succeeds { is_true_of(db, person_id, result) }

  access.check_may_see_person(user, person_id)
  items = db.items.all_with_key(it => it.holder, person_id).to_list()
  incoming = db.offers.all_with_key(it => it.receiver, person_id).to_list()
  outgoing = db.offers.all_with_key(it => it.giver, person_id).to_list()
  Holdings {
    items: items.map(((id, item)) => shown.item(db, user, id, item)),
    incoming: incoming.map(((id, offer)) => shown.offer(db, user, id, offer)),
    outgoing: outgoing.map(((id, offer)) => shown.offer(db, user, id, offer)),
  }
}

// Each list has all of that person's rows, and no others.
pub spec fn is_true_of(db: State, person_id: Text, holdings: Holdings) -> Bool {
  person = Party.person(person_id)
  every id: Text {
    offer = db.offers.row(id)
    holdings.items.any(it => it.id == id) == (db.items.row(id)?.holder == person)
      and holdings.incoming.any(it => it.id == id)
        == (offer?.status == :open and offer?.receiver == person)
      and holdings.outgoing.any(it => it.id == id)
        == (offer?.status == :open and offer?.giver == person)
  }
}
