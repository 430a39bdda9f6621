// Invites people at random addresses, and looks at the mail that then goes out.
import random
import server/scenarios { checkpoint }
import ./mailbox { count_with_subject }
import ./main { play }
import ./office { the_admin }
import ./people

const pieces: List<Text> = [
  "", "", "", "a", "a", "ë", "'", "+", "-", ".", "..", "/", "%", "!", "=?", "#", "_", "@", " ",
  "％",
]

fn draw_piece(edit dice: random.Rng) -> Text { pieces[dice.below(pieces.size)] }

// The number makes it a new one.
fn draw_address(edit dice: random.Rng, number: Int) -> Text {
  mailbox = "n{draw_piece(edit dice)}{draw_piece(edit dice)}{number}"
  "{mailbox}@{if dice.below(3) == 0 { draw_piece(edit dice) } else { "" }}example.com"
}

test "People and an import take the same addresses, and whoever they add gets one invitation"
    with scenarios {
  set_time_limit(2m)
  (is_by_import, count) = (each(false, true), 80)
  var dice = random.new(1)
  play(() => {
    admin = the_admin()
    var added = 0
    for number in 0..count {
      (address, since) = (draw_address(edit dice, number), checkpoint())
      row = "LT-{number},Mac,{address},Dee"
      is_valid = admin.preview(row).counts.problems == 0
      is_added = if is_by_import {
        admin.import_rows(row) succeeds
      } else {
        admin.client.send(Server.people.invite("Dee", address, :employee)) succeeds
      }

      expect count_with_subject("You're invited", since) == if is_added { 1 } else { 0 }
      expect is_added == is_valid
      if is_added { added += 1 }
      expect admin.client.send(Server.people.list()).size == 1 + added
    }

    expect count / 4 <= added <= count * 3 / 4
  })
}
