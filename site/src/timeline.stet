// Past events, told as sentences.
import locale
import ../../src/history { ShownEvent }
import ./parts { called, subject }

pub view Timeline(events: List<ShownEvent>, reader_id: Str, names_items: Bool = true) {
  if events.is_empty() { <p class="muted">"Nothing has changed hands yet."</p> }
  <ol class="timeline">
    for past in events {
      what = if names_items { "{past.details.name} ({past.details.tag})" } else { Text("it") }
      <li class="event-{past.kind.name}">
        <p>{sentence(past, what, reader_id)}</p>
        if not past.note.is_blank() { <q>{past.note}</q> }
        <small>{locale.date_time(past.at)}</small>
      </li>
    }
  </ol>
}

fn sentence(past: ShownEvent, what: Str, reader_id: Str) -> Text {
  actor = subject(past.actor, reader_id)
  (giver, receiver) = (called(past.giver, reader_id), called(past.receiver, reader_id))
  match past.kind {
    :listed => "{actor} listed {what}"
    :edited => "{actor} edited {what}"
    :offered if past.giver.id is none => "{actor} issued {what} to {receiver}"
    :offered => "{actor} offered {what} to {receiver}"
    :accepted if past.receiver.id is none => "{actor} accepted {what} back from {giver}"
    :accepted => "{actor} accepted {what} from {giver}"
    :declined => "{actor} declined {what}, so it stayed with {giver}"
    :withdrawn => "{actor} withdrew the offer of {what} to {receiver}"
    :taken_back => "{actor} took {what} back from {giver}"
    :retired if past.giver.id is none => "{actor} retired {what}"
    :retired => "{actor} retired {what} while {giver} held it"
    :restored => "{actor} put {what} back in stock"
  }
}
