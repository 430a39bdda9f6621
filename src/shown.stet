// Items and offers as the page gets them, with people's names filled in.
import json { Json }
import server/backend { User }
import ./access
import ./account
import ./state { Details, Item, Offer, Party, State }

// A person, or the office, which has no id.
pub data Who { id: Text?, name: Text }

pub data ShownOffer {
  key id: Text,
  item_id: Text,
  details: Details,
  giver: Who,
  receiver: Who,
  note: Text,
  made_at: Moment,
  mailed_at: Moment,
  is_to_reader: Bool,  // It's to her, or to the office if she's a manager, even as her own return.
  may_withdraw: Bool,
}

// A tab that stays open across a deploy knows the field by its earlier name.
pub ShownOffer is Json { is_to_reader as "may_answer" }

pub data ShownItem {
  key id: Text,
  details: Details,
  holder: Who,
  since: Moment,
  is_retired: Bool,
  offer: ShownOffer?,
}

pub fn who(db: State, party: Party) -> Who {
  match party {
    :office => Who { id: none, name: "the office" }
    :person(id) => Who { id, name: account.name_of(db, id) }
  }
}

pub fn offer(db: State, user: User, id: Str, saved: Offer) -> ShownOffer {
  ShownOffer {
    id,
    item_id: saved.item_id,
    details: db.item(saved.item_id).details,
    giver: who(db, saved.giver),
    receiver: who(db, saved.receiver),
    note: saved.note,
    made_at: saved.made_at,
    mailed_at: saved.mailed_at(),
    is_to_reader: access.is_receiver(user, saved),
    may_withdraw: access.may_withdraw(user, saved),
  }
}

pub fn item(db: State, user: User, id: Str, saved: Item) -> ShownItem {
  ShownItem {
    id,
    details: saved.details,
    holder: who(db, saved.holder),
    since: saved.since,
    is_retired: saved.is_retired,
    offer: db.open_offer(id).map(((offer_id, open)) => offer(db, user, offer_id, open)),
  }
}
