// Splitting what's pasted from a spreadsheet into cells. The page does it to offer the columns, and
// the server to import them.
import calls
import csv
import unicode

// `number` counts the empty rows above it, as a spreadsheet does.
pub data Row { number: Int, cells: List<Text> }

// What the manager says about a paste. Columns count from 0, and any others are ignored.
pub data Choices {
  has_heading: Bool = false,
  tag: Size,
  name: Size,
  kind: Size? = none,
  serial: Size? = none,
  address: Size? = none,
  holder: Size? = none,
}

pub fn Choices.columns(self) -> List<Size> {
  [some(@tag), some(@name), @kind, @serial, @address, @holder].filter_map(column => column)
}

// How a paste is read until she says otherwise.
pub fn first_choices(rows: [Row]) -> Choices {
  width = column_count(rows)
  Choices {
    has_heading: rows.first() is some(row) and row.cell(0).lower_ascii() is "tag" | "asset tag",
    tag: 0,
    name: 1,
    kind: if width > 2 { 2 } else { none },
    serial: if width > 3 { 3 } else { none },
  }
}

pub fn column_count(rows: [Row]) -> Size { rows.map(row => row.cells.size).max() else 0 }

// An exported sheet has a ' before a cell such as 007, which isn't part of it.
pub fn Row.cell(self, column: Size?) -> Text {
  position = column else return ""
  csv.unescape_formula(unicode.trim(@cells.get(position) else ""))
}

// A stray quotation mark swallows whatever comes before the next one. This fails if that may have
// happened.
pub fn Row.check_quotes(self) {
  if @cells.any(text => text.has('\n') or text.has('\r')) {
    fail calls.invalid("Row {@number} runs over several lines. Check its quotation marks.")
  }

  if @cells.any(text => text.has('\t')) {
    fail calls.invalid("Row {@number} has a tab inside a cell. Check its quotation marks.")
  }
}

// Two ditto marks look like one blank cell, and mustn't vanish as an empty row does.
fn Row.is_empty(self) -> Bool {
  if @cells.any(text => not text.is_blank()) { return false }
  @check_quotes() catch _ { return false }
  true
}

// Returns the rows that aren't empty.
pub fn split(pasted: Str) -> List<Row> {
  separator = separator_of(pasted)

  // A spreadsheet copies a name such as `Dell 27"` without quoting it, which `repair` puts right.
  repaired =
    csv.repair(pasted, separator, csv.Leniency { quotes: :allow_bare, trim_around_quotes: true })
  var reader = csv.reader(repaired, separator), rows = List<Row>()
  while next_row(edit reader) {
    row = Row { number: reader.row_number, cells: reader.row }
    if not row.is_empty() { rows.push(row) }
  }

  rows
}

// Unless there are tabs, it's whatever ends the first cell. Counting them would be misled by a name
// such as "Dell, 16 GB, black".
fn separator_of(pasted: Str) -> csv.Separator {
  if pasted.has('\t') { return '\t' }

  // Once a cell has text outside quotation marks, a mark is an ordinary character.
  var is_quoted = false, has_bare_text = false
  for byte in unicode.trim(pasted).bytes {
    match byte {
      '"' if not has_bare_text => is_quoted = not is_quoted
      _ if is_quoted => continue
      ',' | ';' | '|' => return byte
      '\n' | '\r' => has_bare_text = false
      else => if byte != ' ' { has_bare_text = true }
    }
  }

  ','
}

fn next_row(edit reader: csv.Reader) -> Bool {
  reader.next() catch _ {
    fail calls.invalid("Row {reader.row_number} can't be read. Check its quotation marks.")
  }
}
