// Naming people and listing things in a sentence.
import ../../src/shown { Who }

// Their name in the middle of a sentence that the person with `reader_id` reads.
pub fn called(who: Who, reader_id: Str) -> Text {
  if who.id == reader_id { "you" } else { who.name }
}

// The same, at the start of a sentence.
pub fn subject(who: Who, reader_id: Str) -> Text {
  if who.id == reader_id { "You" } else { heading(who) }
}

// Their name by itself.
pub fn heading(who: Who) -> Text {
  if who.id is none { "The office" } else { who.name }
}

// As in "Ann, Bo and Cy".
pub fn joined_by_and(phrases: [Text]) -> Text {
  if phrases.size < 2 { return phrases.join("") }
  "{phrases[..phrases.size - 1].join(", ")} and {phrases[phrases.size - 1]}"
}
