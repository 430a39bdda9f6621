// The only way to add someone, apart from the first admin, and the rule for their address. People
// and imports both come here, and account_mail.stet sends the link.
import calls
import smtp
import server/account { is_email }
import server/backend { Staff, Tx }
import server/members { Member }
import server/password_reset
import ./state

// The accounts take some addresses that can't be mailed.
pub fn check_address(address: Str) {
  if not is_email(address) or smtp.Address.parse_international(address) is none {
    fail calls.invalid("This isn't a valid address.", field: "email")
  }
}

// Adds a member and queues their link, or replaces the link of one who's already invited.
pub fn invite(staff: Staff, edit tx: Tx, address: Str) -> Member {
  if tx.members.by_name(address) is none { check_address(address) }
  password_reset.invite(edit tx, address, members.as_staff(staff), state.database)
}
