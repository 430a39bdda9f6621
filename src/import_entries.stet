// Reads each row of a pasted spreadsheet by itself, in the columns that the manager chose.
import calls
import ../share/kinds { Kind }
import ../share/paste { Choices }
import ./state { Details, ItemName, Serial, Tag }

// A pasted row's chosen cells, which have yet to be checked.
pub data Entry {
  number: Int,
  tag: Text,
  name: Text,
  kind: Text,
  serial: Text,
  address: Text,
  holder: Text,
  quote_problem: Text?,
}

pub fn read_entries(pasted: Str, choices: Choices) -> List<Entry> {
  var rows = paste.split(pasted)
  if choices.has_heading and not rows.is_empty() {
    heading = rows.remove(0)
    if heading.quote_problem() is some(reason) { fail calls.invalid(reason) }
  }

  if rows.is_empty() { fail calls.invalid("Paste at least one row.") }

  var used = Set<Size>()
  for column in choices.columns() {
    if not used.add(column) { fail calls.invalid("Column {column + 1} is chosen twice.") }
  }

  rows.map(row => Entry {
    number: row.number,
    tag: row.cell(choices.tag),
    name: row.cell(choices.name),
    kind: row.cell(choices.kind),
    serial: row.cell(choices.serial),
    address: row.cell(choices.address),
    holder: row.cell(choices.holder),
    quote_problem: row.quote_problem(),
  })
}

pub fn Entry.details(self) -> Details {
  if @quote_problem is some(reason) { fail calls.invalid(reason) }

  tag = Tag.of(@tag) else fail calls.invalid("Row {@number} needs a tag of up to 30 characters.")
  name =
    ItemName.of(@name) else fail calls.invalid("Row {@number} needs a name of up to 80 characters.")
  serial = Serial.of(@serial)
    else fail calls.invalid("Row {@number} has a serial number of over 60 characters.")
  Details { tag, name, kind: kind_called(@kind), serial }
}

fn kind_called(word: Str) -> Kind {
  Kind.all.first_where(kind => kind.label.equals_no_case_ascii(word)) else :other
}
