// Reading the mail that the server sends during a scene.
import server/scenarios { Checkpoint, becomes_true, checkpoint, last_as_reply, wait }

const delivery_time = 20s

// Ann Lee is ann@example.com.
pub fn address_of(name: Str) -> Text { "{name.cut(' ').0.lower_ascii()}@example.com" }

// Lets the mail so far go out, so that it isn't counted.
pub fn after_earlier_mail() -> Checkpoint {
  wait(delivery_time)
  checkpoint()
}

// Lets the mail go out, and returns the text of each that they've been sent, oldest first.
pub fn mails(name: Str, since: Checkpoint) -> List<Text> {
  wait(delivery_time)
  received_so_far(name, since)
}

// The same, but counts the mails to anyone that have this subject.
pub fn count_with_subject(subject: Str, since: Checkpoint) -> Int {
  wait(delivery_time)
  since.outgoing_calls("MAIL").count(mail => mail.contains(subject))
}

// Returns the code in the newest mail to them, which starts with a link that ends in it. This waits
// only until a mail has come, so that hiring someone hardly moves the scene's clock.
pub fn mailed_code(name: Str, since: Checkpoint) -> Text {
  expect becomes_true(delivery_time, () => not received_so_far(name, since).is_empty())
  code_in(received_so_far(name, since).last() else panic("one has come"))
}

pub fn code_in(mail: Str) -> Text {
  mail.lines()[0].cut('#').1 else panic("it starts with a link")
}

fn received_so_far(name: Str, since: Checkpoint) -> List<Text> {
  since.outgoing_calls("MAIL {address_of(name)}").map(call => Text(last_as_reply([call]).body))
}
