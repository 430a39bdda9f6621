// Past events, told as sentences.
import locale
import ../../src/history { ShownEvent }
import ../../src/items { Details }
import ./wording { called, joined_by_and, subject }

pub view Timeline(events: List<ShownEvent>, reader_id: Str, names_items: Bool = true) {
  if events.is_empty() { <p class="muted">"Nothing has changed hands yet."</p> }
  <ol class="timeline">
    for past in events {
      what = if names_items { "{past.details.name} ({past.details.tag})" } else { Text("it") }
      <li class="event-{past.kind.name}">
        <p>
          // What an edit changed may not say which item it was.
          if names_items and past.edited_to is not none { "{what}: " }
          <bdi>{subject(past.actor, reader_id)}</bdi>
          if past.actor_email is some(email) { " " <span class="muted">"({email})"</span> }
          " {deed(past, what, reader_id)}"
        </p>
        if not past.note.is_blank() { <q>{past.note}</q> }
        <small>{locale.date_time(past.at)}</small>
      </li>
    }
  </ol>
}

// The rest of a sentence that starts with the actor.
fn deed(past: ShownEvent, what: Str, reader_id: Str) -> Text {
  (giver, receiver) = (called(past.giver, reader_id), called(past.receiver, reader_id))
  match past.kind {
    :listed => "listed {what}"
    :edited if past.edited_to is some(edited) => "changed {changes(past.details, edited)}"
    :edited => "edited {what}"
    :offered if past.giver.id is none => "issued {what} to {receiver}"
    :offered => "offered {what} to {receiver}"
    :accepted if past.receiver.id is none => "accepted {what} back from {giver}"
    :accepted => "accepted {what} from {giver}"
    :declined => "declined {what}, so it stayed with {giver}"
    :withdrawn => "withdrew the offer of {what} to {receiver}"
    :taken_back => "took {what} back from {giver}"
    :retired if past.giver.id is none => "retired {what}"
    :retired => "retired {what} while {giver} held it"
    :restored => "put {what} back in stock"
  }
}

fn changes(before: Details, after: Details) -> Text {
  fields: [(Str, Str, Str)] = [
    ("tag", before.tag, after.tag),
    ("name", before.name, after.name),
    ("kind", before.kind.label, after.kind.label),
    ("serial number", before.serial, after.serial),
  ]

  var phrases = List<Text>()
  for (label, from, to) in fields {
    if from != to {
      phrases.push("the {label} from {or_blank(from)} to {or_blank(to)}")
    }
  }

  joined_by_and(phrases)
}

fn or_blank(value: Str) -> Str {
  if value.is_blank() { "(blank)" } else { value }
}
