// Reads each row of a pasted spreadsheet by itself, in the columns that the manager chose.
import calls
import ../share/kinds { Kind }
import ../share/paste { Choices, Row }
import ./state { Details, ItemName, Serial, Tag }

// Every row has its cells as they were typed, since one that's a problem is still shown, and its
// tag and its holder still count for the other rows.
pub data Entry { number: Int, tag: Text, name: Text, address: Text, holder: Text, item: Reading }

// The item that a row describes, or why it doesn't describe one.
pub type Reading = valid(Details) | invalid(reason: Text)

pub fn Entry.details(self) -> Details {
  match @item {
    :valid(details) => details
    :invalid(reason) => fail calls.invalid(reason)
  }
}

// This fails only for what stops the whole preview.
pub fn read_entries(pasted: Str, choices: Choices) -> List<Entry> {
  var rows = paste.split(pasted)
  if choices.has_heading and not rows.is_empty() { rows.remove(0).check_quotes() }
  if rows.is_empty() { fail calls.invalid("Paste at least one row.") }

  var used = Set<Size>()
  for column in choices.columns() {
    if not used.add(column) { fail calls.invalid("Column {column + 1} is chosen twice.") }
  }

  rows.map(row => read_entry(row, choices))
}

fn read_entry(row: Row, choices: Choices) -> Entry {
  (tag, name) = (row.cell(choices.tag), row.cell(choices.name))
  (address, holder) = (row.cell(choices.address), row.cell(choices.holder))
  item = read_item(row, choices, tag, name)
  Entry { number: row.number, tag, name, address, holder, item }
}

// If several things are wrong with a row, this gives the first.
fn read_item(row: Row, choices: Choices, tag_cell: Str, name_cell: Str) -> Reading {
  row.check_quotes() catch refusal { return :invalid(refusal.message) }
  tag = Tag.of(tag_cell)
    else return :invalid("Row {row.number} needs a tag of up to 30 characters.")
  name = ItemName.of(name_cell)
    else return :invalid("Row {row.number} needs a name of up to 80 characters.")
  serial = Serial.of(row.cell(choices.serial))
    else return :invalid("Row {row.number} has a serial number of over 60 characters.")
  :valid(Details { tag, name, kind: kind_called(row.cell(choices.kind)), serial })
}

fn kind_called(word: Str) -> Kind {
  Kind.all.first_where(kind => kind.label.equals_no_case_ascii(word)) else :other
}
