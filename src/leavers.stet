// What each leaver still has to settle.
import server/backend { Now, Staff, User }
import ./access
import ./account
import ./holdings { Holdings }
import ./roles { Role }
import ./state { Offer, Party, State, WorkingDay }

pub data Leaver {
  key id: Text,
  name: Text,
  last_day: WorkingDay,
  has_left: Bool,
  holdings: Holdings,
  is_cleared: Bool,
}

// Earliest last day first.
export query list(manager: Staff, db: State, now: Now) -> List<Leaver> {
  claim if succeeds {
    every leaver in result { is_true_of(db, leaver.id, leaver) }
  }

  // No leaver is left out. The prover isn't told that `Staff` has a manager's rank in a query.
  claim if manager.role >= Role.manager.rank() {
    succeeds and every id: Text {
      is_leaving(db, id) == any leaver in result { leaver.id == id }
    }
  }

  (user, unsettled) = (User.of_staff(manager), unsettled_parties(db))
  ids = db.last_days.all().keys()
  leavers = ids.filter_map(id => describe(db, user, id, now, unsettled))
  prove every id: Text {
    if is_leaving(db, id) { ids.has(id) }
  }

  prove every leaver in leavers { is_leaving(db, leaver.id) }
  prove if manager.role >= Role.manager.rank() {
    every id in ids {
      if is_leaving(db, id) {
        any leaver in leavers { leaver.id == id }
      }
    }
  }

  leavers.sorted_by(leaver => leaver.last_day)
}

export query mine(user: User, db: State, now: Now) -> Leaver? {
  claim succeeds and is_true_of(db, user.id, result)

  find(db, user, user.id, now)
}

// Returns none unless they have a last day that the user may know.
pub fn find(db: State, user: User, person_id: Str, now: Moment) -> Leaver? {
  claim if succeeds and result is some(leaver) { leaver.is_cleared == is_settled(db, person_id) }
  claim if person_id == user.id or user.role >= Role.manager.rank() {
    succeeds and is_true_of(db, person_id, result)
  }

  if not db.last_days.has(person_id) { return none }  // This spares most people the walk.
  describe(db, user, person_id, now, unsettled_parties(db))
}

fn describe(db: State, user: User, person_id: Str, now: Moment, unsettled: [Party]) -> Leaver? {
  last_day = try access.last_day(db, user, person_id)
  Leaver {
    id: person_id,
    name: account.name_of(db, person_id),
    last_day: last_day.date,
    has_left: db.has_left(person_id, now),
    holdings: holdings.of_person(db, user, person_id),
    is_cleared: not unsettled.has(:person(person_id)),
  }
}

// Everyone who holds an item or is on either side of an open offer. It's worked out from the rows
// each time, so being cleared can't go out of date.
fn unsettled_parties(db: State) -> List<Party> {
  claim every party: Party {
    result.has(party) == (holds_item(db, party) or has_open_offer(db, party))
  }

  holders = db.items.all().values().map(item => item.holder)
  offers = db.offers.all().values()
  open = offers.filter(offer => offer.status == :open)
  (givers, receivers) = (open.map(offer => offer.giver), open.map(offer => offer.receiver))
  prove every party: Party { holders.has(party) == holds_item(db, party) }
  prove every party: Party {
    (givers.has(party) or receivers.has(party))
      == any offer in offers { is_open_with(offer, party) }
  }

  prove every party: Party {
    (any offer in offers { is_open_with(offer, party) }) == has_open_offer(db, party)
  }

  prove every party: Party {
    (givers.has(party) or receivers.has(party)) == has_open_offer(db, party)
  }

  holders + givers + receivers
}

// What a reply about one person has to say: whether she's leaving, and if so whether she's cleared
// and what she has yet to settle.
pub spec fn is_true_of(db: State, person_id: Text, leaving: Leaver?) -> Bool {
  leaver = leaving else return not is_leaving(db, person_id)
  is_leaving(db, person_id)
    and leaver.id == person_id
    and leaver.is_cleared == is_settled(db, person_id)
    and holdings.is_true_of(db, person_id, leaver.holdings)
}

// rules.stet sees to it that each last day's owner is its key.
spec fn is_leaving(db: State, person_id: Text) -> Bool {
  db.last_days.row(person_id)?.owner == person_id
}

spec fn is_settled(db: State, person_id: Text) -> Bool {
  not holds_item(db, :person(person_id)) and not has_open_offer(db, :person(person_id))
}

spec fn holds_item(db: State, party: Party) -> Bool {
  any id: Text { db.items.row(id) is some(item) and item.holder == party }
}

spec fn has_open_offer(db: State, party: Party) -> Bool {
  any id: Text {
    db.offers.row(id) is some(offer) and is_open_with(offer, party)
  }
}

spec fn is_open_with(offer: Offer, party: Party) -> Bool {
  offer.status == :open and (offer.giver == party or offer.receiver == party)
}
