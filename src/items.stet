// The register, which only managers see and change.
import calls
import server/backend { Staff, Tx }
import ./history
import ./state { Item, State }

pub type Details = state.Details

pub data ListedItem { key id: Text, details: Details }

export query list(_manager: Staff, db: State) -> List<ListedItem> {
  db.items.all().map(row => ListedItem { id: row.key(), details: row.value().details })
}

export mutation add(_manager: Staff, edit db: State, edit tx: Tx, details: Details) -> Text {
  id = tx.new_id()
  check_tag_is_free(db, details.tag, id)
  db.items.insert(id, Item { details, since: tx.now })
  history.record(edit db, edit tx, id, :listed)
  id
}

fn check_tag_is_free(db: State, tag: Str, item_id: Str) {
  (other_id, other) = db.items.find(it => it.tag, state.tag_key(tag)) else return
  if other_id != item_id {
    fail calls.invalid(
      "{other.details.tag} is already the tag of {other.details.name}.",
      field: "tag",
    )
  }
}
