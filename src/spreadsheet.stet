// Bringing equipment in from a spreadsheet, and taking the register out as one.
import calls
import csv
import unicode
import server/backend { Staff, Tx }
import server/http { Request }
import server/sheets
import server/verbs { Verbs }
import ../share/kinds { Kind }
import ./items
import ./shown
import ./state { database, Details, ItemName, Serial, State, Tag }

// Lists every pasted row, or none if one is wrong. Returns how many there were.
export mutation add_rows(_manager: Staff, edit db: State, edit tx: Tx, pasted: Text) -> Int {
  listed = read_rows(pasted)
  for details in listed {
    // An import leaves the existing items alone, so it owes their histories nothing.
    invariant every id: Text {
      if (old db).items.row(id) is some(item) { db.items.row(id) == item }
    }

    _ = items.list_new(edit db, edit tx, details)
  }

  listed.size
}

// The columns are the tag, the name, the kind and the serial number, and any others are ignored.
fn read_rows(pasted: Str) -> List<Details> {
  separator = separator_of(pasted)

  // A spreadsheet copies a name such as `Dell 27"` without quoting it, which `repair` puts right.
  repaired =
    csv.repair(pasted, separator, csv.Leniency { quotes: :allow_bare, trim_around_quotes: true })
  var reader = csv.reader(repaired, separator), listed = List<Details>(), is_first = true
  while next_row(edit reader) {
    if reader.row.all(text => text.is_blank()) { continue }
    is_heading = is_first and unicode.name_key(cell(reader.row, 0)) is "tag" | "asset tag"
    is_first = false
    if not is_heading { listed.push(read_row(reader.row, reader.row_number)) }
  }

  if listed.is_empty() { fail calls.invalid("Paste at least one row.") }
  listed
}

// Unless there are tabs, it's whatever ends the first cell. Counting them would be misled by a name
// such as "Dell, 16 GB, black".
fn separator_of(pasted: Str) -> csv.Separator {
  if pasted.has('\t') { return '\t' }

  var is_quoted = false
  for byte in pasted.bytes {
    if byte == '"' { is_quoted = not is_quoted }
    if byte is ',' | ';' | '|' and not is_quoted { return byte }
  }

  ','
}

fn next_row(edit reader: csv.Reader) -> Bool {
  reader.next() catch problem {
    fail calls.invalid("Line {problem.line} can't be read. Check its quotation marks.")
  }
}

fn read_row(cells: [Text], number: Int) -> Details {
  // A quotation mark that's never closed would otherwise swallow the rows after it.
  if cells.any(text => text.has('\n')) {
    fail calls.invalid("Row {number} runs over several lines. Check its quotation marks.")
  }

  tag = Tag.of(cell(cells, 0))
    else fail calls.invalid("Row {number} needs a tag of up to 30 characters.")
  name = ItemName.of(cell(cells, 1))
    else fail calls.invalid("Row {number} needs a name of up to 80 characters.")
  serial = Serial.of(cell(cells, 3))
    else fail calls.invalid("Row {number} has a serial number of over 60 characters.")
  Details { tag, name, kind: kind_called(cell(cells, 2)), serial }
}

// An exported sheet has a ' before a cell such as 007, which isn't part of it.
fn cell(cells: [Text], column: Int) -> Text {
  csv.unescape_formula(unicode.trim(cells.get(column) else ""))
}

fn kind_called(word: Str) -> Kind {
  Kind.all.first_where(kind => kind.label.equals_no_case_ascii(word)) else :other
}

pub fn add_download(edit router: backend.Router) {
  router.read("GET /register.csv", (_manager: Staff, request: Request) => {
    database.read(request, db => sheets.download("register.csv", register_sheet(db)))
  })
}

fn register_sheet(db: State) -> csv.Writer {
  var sheet = csv.Writer.for_people(',', List.filled(6, csv.ColumnFormat.words))
  sheet.write_row(["Tag", "Name", "Kind", "Serial", "Who has it", "Offered to"])
  for row in db.items.all_by(it => it.tag) {
    item = row.value()
    Details { tag, name, kind, serial } = item.details
    holder: Text = if item.is_retired { "retired" } else { shown.who(db, item.holder).name }
    receiver = db.open_offer(row.key()).map(((_, offer)) => shown.who(db, offer.receiver).name)
    sheet.write_row([tag, name, kind.label, serial, holder, receiver else ""])
  }

  sheet
}
