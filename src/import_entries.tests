// The items in a paste whose choices the manager leaves alone.
fn read_rows(pasted: Str) -> List<Details> {
  read_entries(pasted, paste.first_choices(paste.split(pasted))).map(entry => entry.details())
}

test "rows are read as a spreadsheet copies them" {
  pasted = "Asset tag\tModel\tType\tSerial\r\nMN-1\tDell 27\", black\tmonitor\t 007 \r\n\t\t\t\r\nX-1\tDrill\tTool\t\r\n"
  expect read_rows(pasted) == [
    Details { tag: "MN-1", name: `Dell 27", black`, kind: :monitor, serial: "007" },
    Details { tag: "X-1", name: "Drill", kind: :other },
  ]
}

expect read_rows("PH-1,Pixel,Phone\nLT-1,ThinkPad").map(details => details.kind)
  == [Kind.phone, Kind.other]

expect read_rows("LT-1\tThinkPad\nLT-2\t") fails e and e.message.starts_with("Row 2 needs a name")
expect read_rows("LT-1\t\"ThinkPad\nLT-2\tMac") fails e and e.message.contains("quotation marks")
expect read_rows(each("", " \n", "Tag,Name")) fails e and e.message == "Paste at least one row."

// A row's number counts the empty lines above it, as a spreadsheet does.
expect read_rows("LT-1,Mac\n\n\nLT-2,") fails e and e.message.starts_with("Row 4 needs a name")

// An exported file starts with a byte order mark.
expect read_rows("\u{feff}\"Tag\",\"Name\"\r\n\"'007\",\"Mac\",\"Laptop\"\r\n")
  == [Details { tag: "007", name: "Mac" }]

// Only the first row can be a heading.
expect read_rows("Tag,Name\nTag,Luggage tag")
  == [Details { tag: "Tag", name: "Luggage tag", kind: :other }]

test "a heading under an empty row isn't listed as an item" {
  expect read_rows("\t\t\nTag\tName\tKind\nLT-1\tMac\tLaptop")
    == [Details { tag: "LT-1", name: "Mac" }]
}

test "a column that's headed by an inch mark doesn't hide the first item" {
  sizes = "MN-1\tDell P24\tMonitor\tS1\t24\"\nMN-2\tDell P27\tMonitor\tS2\t27\""
  expect read_rows("Tag\tName\tKind\tSerial\t\"\n{sizes}") fails e
    and e.message == "Row 1 runs over several lines. Check its quotation marks."
  expect read_rows("Tag\tName\tKind\tSerial\tSize\n{sizes}") == [
    Details { tag: "MN-1", name: "Dell P24", kind: :monitor, serial: "S1" },
    Details { tag: "MN-2", name: "Dell P27", kind: :monitor, serial: "S2" },
  ]
}

test "a heading has one line, even if it was meant to have two, or is all that's left" {
  pasted = each(
    "\nTag,\"Item\nname\"\nLT-1,Mac",
    "\rTag,\"Item\rname\"\rLT-1,Mac",
    "\nTag,\"Name\nMN-1,Dell 27\"",
  )
  expect read_rows(pasted) fails e
    and e.message == "Row 2 runs over several lines. Check its quotation marks."
}

// Two lines that have only a ditto mark aren't an empty row.
expect read_rows("LT-1,Mac\n\"\n\"") fails e and e.message.starts_with("Row 2 runs over")

// The mark to check is in the heading, though it's only on line 3 that the reading goes wrong.
expect read_rows("Tag,\"Name\nLT-1,Mac\nLT-2,\"Mac\"") fails e
  and e.message == "Row 1 can't be read. Check its quotation marks."

test "no cell has a tab, even in the heading, an ignored column or a row of just ditto marks" {
  pasted = each(
    "\nTag\tName\t\"\t\"\tSerial\nLT-1\tMac",
    "LT-1\tMac\nLT-2\tMac\tLaptop\tS2\t\"Leeds\tYork\"",
    "LT-1\tMac\n\"\t\"",
  )
  expect read_rows(pasted) fails e
    and e.message == "Row 2 has a tab inside a cell. Check its quotation marks."
}

// The third ditto mark is never closed.
expect read_rows("LT-1\tMac\nLT-2\t\"\t\"\t\"\tS2") fails e
  and e.message == "Row 2 can't be read. Check its quotation marks."

test "a name isn't split at its own commas" {
  expect read_rows(each("LT-1;Dell, 16 GB, black", `LT-1, "Dell, 16 GB, black"`))
    == [Details { tag: "LT-1", name: "Dell, 16 GB, black", kind: :other }]
}

test "a cell that's too long is refused, and not cut short" {
  (tag, name, serial) = ("t".repeat(30), "n".repeat(80), "s".repeat(60))
  expect read_rows("{tag},{name},Laptop,{serial}") == [Details { tag, name, serial }]
  expect read_rows("{tag}t,{name}") fails e and e.message.contains("needs a tag")
  expect read_rows("{tag},{name}n") fails e and e.message.contains("needs a name")
  expect read_rows("{tag},{name},Laptop,{serial}s") fails e and e.message.contains("serial number")
}

test "the choices start with no holder columns" {
  expect paste.first_choices(paste.split("Tag,Name,Kind,Serial,Who has it,Offered to"))
    == Choices { has_heading: true, tag: 0, name: 1, kind: 2, serial: 3 }
  expect paste.first_choices(paste.split("User,Mail")) == Choices { tag: 0, name: 1 }
}

test "the chosen columns are read, in any order" {
  choices = Choices { has_heading: true, holder: 0, address: 1, tag: 2, serial: 3, name: 5 }
  pasted = "User,Mail,ID,S/N,Cost,Model\n Ann , ann@example.com ,LT-1,'007,900,Mac"
  [entry] = read_entries(pasted, choices) else panic("there's one row")
  expect entry.number == 2 and entry.holder == "Ann" and entry.address == "ann@example.com"
  expect entry.details() == Details { tag: "LT-1", name: "Mac", kind: :other, serial: "007" }
}

fn read_names_first(pasted: Str) -> List<(Text, Text)> {
  read_entries(pasted, Choices { tag: 1, name: 0 }).map(entry => {
    details = entry.details()
    (Text(details.tag), Text(details.name))
  })
}

test "an inch mark in the first cell doesn't stop a paste being split" {
  pasted = each("Dell 27\";MN-1;199,00\nThinkPad;LT-51;899,50", "Dell 27\";MN-1\nThinkPad;LT-51")
  expect read_names_first(pasted.replace(";", each(";", "|")))
    == [("MN-1", `Dell 27"`), ("LT-51", "ThinkPad")]
}

test "a quoted cell keeps its inch mark and its comma, even as the first" {
  expect read_rows("MN-1\t\"Dell 27\"\"\"\tMonitor")
    == [Details { tag: "MN-1", name: `Dell 27"`, kind: :monitor }]
  expect read_rows(`MN-2,"Dell 27"", black",Monitor`)
    == [Details { tag: "MN-2", name: `Dell 27", black`, kind: :monitor }]
  expect read_names_first(each("", " ", "\u{feff}", "\r\n") + `"Dell 27"", black";MN-3`)
    == [("MN-3", `Dell 27", black`)]
}

// If the first row has just one cell, the next row's first cell decides.
expect paste.split("Size in \"\n \"Dell, black\";MN-3")[1].cells == ["Dell, black", "MN-3"]

// It's the manager who says whether there's a heading.
expect read_entries("Tag,Luggage tag", Choices { tag: 0, name: 1 }).size == 1

test "no column serves twice" {
  plain = Choices { tag: 0, name: 1 }
  for choices in [
    Choices { ..plain, tag: 1 },
    Choices { ..plain, kind: 1 },
    Choices { ..plain, serial: 1 },
    Choices { ..plain, name: 2, address: 1, holder: 1 },
  ] {
    expect read_entries("a,b,c", choices) fails e and e.message == "Column 2 is chosen twice."
  }
}

table Piece | text: Str {
  word      | "Dell"
  number    | "27"
  space     | " "
  comma     | ","
  semicolon | ";"
  bar       | "|"
  quote     | "\""
}

table Format | separator: Str {
  tabs       | "\t"
  commas     | ","
  typed      | ", "
  semicolons | ";"
  bars       | "|"
}

data DrawnRow { tag: List<Piece>, name: List<Piece>, kind: Kind?, follows_gap: Bool }

fn spell(pieces: [Piece], max_size: Size) -> Text {
  "A{pieces.map(piece => Text(piece.text)).join("").first_bytes(max_size)}Z"
}

fn quoted_if_it_has(marks: Str, text: Str) -> Text {
  if text.bytes.any(byte => marks.bytes.has(byte)) {
    `"` + text.replace(`"`, `""`) + `"`
  } else {
    text
  }
}

// A tag is quoted if it has any separator, since "A;1,Dell" could mean two things. Only some
// spreadsheets quote a cell for the sake of an inch mark.
test "a sheet is read as exactly its items" (
  format: Format,
  has_heading: Bool,
  quotes_inch_marks: Bool,
  rows: List<DrawnRow>,
) {
  inch_mark = if quotes_inch_marks { `"` } else { "" }
  var lines = List<Text>(), expected = List<Details>()
  for index, row in rows {
    (tag, name) = ("{spell(row.tag, 10)}{index}", spell(row.name, 70))
    expected.push(Details { tag, name, kind: row.kind else :other })

    if row.follows_gap { lines.push(format.separator) }
    if index == 0 and has_heading { lines.push("Tag{format.separator}Name") }
    var cells: List<Text> = [
      quoted_if_it_has(inch_mark + ",;|", tag),
      quoted_if_it_has(inch_mark + format.separator.trim(), name),
    ]
    if row.kind is some(kind) { cells.push(kind.label) }
    lines.push(cells.join(format.separator))
  }

  if not rows.is_empty() { expect read_rows(lines.join("\n")) == expected }
}

test "any text is either read or refused" (pasted: Text) {
  listed = read_rows(pasted) catch _ { return }
  expect not listed.is_empty()
}
