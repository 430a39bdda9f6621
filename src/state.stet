// What the server saves, and the rules that it follows. Rows are held in memory, and each change is
// synced to a log on disk before the reply is sent.
import unicode
import server/members
import server/saved_state
import server/store
import ../share/kinds { Kind }
import ./roles { Role }

// A form shows the message that follows each `where`.
pub type UserName = Text
  where not it.is_blank() and it.char_count() <= 100, "Enter a name of up to 100 characters."

pub type Tag = Text
  where not it.is_blank() and it.char_count() <= 30, "Enter an asset tag of up to 30 characters."

pub type ItemName = Text
  where not it.is_blank() and it.char_count() <= 80, "Say what it is, in up to 80 characters."

pub type Serial = Text where it.char_count() <= 60, "Keep the serial number to 60 characters."

// What a manager types about an item.
pub data Details { tag: Tag, name: ItemName, kind: Kind = :laptop, serial: Serial = "" }

pub data Item { details: Details }

pub data ItemIndexes { tag: store.Index<Text> }

pub ItemIndexes is store.Indexes<Text, Item> {
  fn add_keys(edit self, _id: Text, item: Item) { @tag.add_unique(tag_key(item.details.tag)) }
}

// Tags are read off stickers and typed by hand, so "lt-01" is the same tag as "LT-01".
pub fn tag_key(tag: Str) -> Text { unicode.name_key(tag) }

pub type State {
  pub names: store.Table<Text, UserName> = store.Table(),  // by account id
  pub items: store.Table<Text, Item, store.InMemory, ItemIndexes> = store.Table(),
}

pub State is store.Tables

pub const database = saved_state.Database<State>.new()

// Users sign in with an email address that they've shown is theirs. Their session is in a cookie.
pub const store_options: saved_state.Options = saved_state.Options {
  members: members.Options {
    token_transport: :cookie,
    names: :confirmed_emails,
    // So that an admin who leaves can be removed by another. Any admin can then demote or disable
    // the rest, so say that in your README.
    top_role: Role.admin.rank(),
  },
}

pub State is saved_state.Stored {
  keeps_members = true
  keeps_jobs = true
  staff_role = Role.manager.rank()  // The lowest rank for an export that takes `Staff`.

  // This runs after every change, whichever mutation, job or sign-up made it. If a rule is broken,
  // nothing is saved. To add a rule, copy one of these, and test it in state.tests.
  fn rules(before: State, after: State, edit tx: saved_state.Tx) {
    // A new table won't compile until it's listed here. Give it a rule, or write `name: _`.
    State { names, items } = after

    only_own_name = names.all_changes(before.names, (member_id, _, _) => member_id == tx.user_id)
    tx.guard_rule(
      "only staff can set someone else's name",
      only_own_name or tx.role >= Role.manager.rank(),
    )

    no_items_changed = items.all_changes(before.items, (_, _, _) => false)
    tx.guard_rule(
      "only a manager lists equipment",
      no_items_changed or tx.role >= Role.manager.rank(),
    )
  }
}
