// Pastes random sheets that have stray quotation marks in any cell of any line. Each has to be
// stopped, or else be read just as it looks.
import random
import ../share/paste { Choices }
import ./import_entries { Entry }

table Cell | typed: Str | meant: Str | is_stray: Bool {
  word     | "Dell"     | "Dell"     | false
  empty    | ""         | ""         | false
  space    | " "        | ""         | false
  quoted   | `"Dell"`   | "Dell"     | false
  inches   | `27"`      | `27"`      | false
  ditto    | `"`        | `"`        | true
  unclosed | `"Dell`    | `"Dell`    | true
}

data Line { number: Int, cells: List<Cell> }

// Most lines begin with a tag and a name, or few sheets could be confirmed.
fn draw_line(edit dice: random.Rng, number: Int) -> Line {
  var cells: List<Cell> = if dice.below(4) == 0 { [] } else { [:word, :word] }
  for _ in 0..dice.below(4) { cells.push(Cell.all[dice.below(Cell.all.size)]) }
  Line { number, cells }
}

fn Line.meant(self, column: Int) -> Str { @cells.get(column)?.meant else "" }

// Returns none if the preview would be refused, or would have a problem row.
fn confirmable(pasted: Str, has_heading: Bool) -> List<Entry>? {
  choices = Choices { has_heading, tag: 0, name: 1, holder: 2, serial: 3, address: 4 }
  entries = import_entries.read_entries(pasted, choices) catch _ { return none }
  for entry in entries {
    _ = entry.details() catch _ { return none }
  }

  entries
}

test "a paste that can be confirmed has a row for each line, and a cell for each tab" {
  (separator, ending, has_heading) = (each(",", "\t"), each("\n", "\r\n", "\r"), each(false, true))
  var dice = random.new(1)
  for _ in 0..5000 {
    var lines = List<Line>()
    for number in 1..=2 + dice.below(3) { lines.push(draw_line(edit dice, number)) }
    pasted =
      lines.map(line => line.cells.map(cell => Text(cell.typed)).join(separator)).join(ending)

    var rows = lines.filter(line => line.cells.any(cell => cell.meant != ""))
    if has_heading and not rows.is_empty() { _ = rows.remove(0) }
    entries = confirmable(pasted, has_heading) else {
      expect rows.is_empty()
        or rows.any(row => row.meant(0) == "" or row.meant(1) == "")
        or lines.any(line => line.cells.any(cell => cell.is_stray))
      continue
    }

    expect entries.map(entry => entry.number) == rows.map(row => row.number)

    // Between quotation marks, a comma is part of its cell.
    if separator == "," { continue }
    for index, entry in entries {
      serial = entry.details().serial
      cells: List<Text> = [entry.tag, entry.name, entry.holder, serial, entry.address]
      expect cells == List.filled_by(5, column => Text(rows[index].meant(column)))
    }
  }
}
