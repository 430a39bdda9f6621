# Notes

## Rules that always hold
Who may see and do what:
- A **visitor** can only sign in or reset a password. Nobody joins without an invitation.
- An **employee** sees what she holds, the offers to and from her, her own history, her own last day, and her colleagues' names and work addresses. She can offer what she holds to a colleague or back to the office, withdraw her offer, and accept or decline one that's made to her.
- An **office manager** also sees every item, handover and last day. She lists, edits, issues, takes back and retires equipment, answers for the office, and can withdraw anyone's offer. She invites and disables employees. She can't accept or decline for anyone else.
- An **admin** is an office manager who also gives roles, and can demote or disable other managers and admins.
- Every entry in the menu opens its screen, for everyone who sees it.

A manager's own affairs:
- A **second manager** is any other manager or admin who has used her invitation (or needed none), isn't disabled, and whose last day isn't over.
- While there's a second manager, nothing leaves a manager's list by her own act alone. She can't accept or decline her own return, take back, retire or edit an item on her list, or change or remove her last day. That goes for admins too, and is judged when she acts.
- She can always withdraw her return, and enter a last day if she has none. With no second manager, she may do all of the above.

Invitations:
- Nobody new is invited at an address that the app can't mail. People refuses every new address that an import would.
- A disabled or demoted admin's unused invitations let nobody in as a manager or an admin. Each invitee whose present role of manager or admin was last given by her is disabled in the same step, and whoever did it is told the names of those who weren't disabled already.
  - An admin gives a role by inviting someone or by setting it, even to the role that they already have. Sending a new link or enabling an account gives none.
  - If she's already disabled, disabling her again does nothing to her invitees, but demoting her does.
  - Each needs an admin to enable them, and then a new link. Enabling her, or making her an admin again, doesn't enable them.

Equipment:
- Every issued item has exactly one holder.
- An item stays on the giver's list until the receiver accepts it, unless a manager takes it back to the office.
- Nothing gets onto my list unless I accept it, even from the office. If the item has been edited since my screen showed it, I'm told, and have to accept again.
- Accepting together gives me exactly the items that I ticked, as they were when I ticked them, or none. If one couldn't be accepted singly, or has been edited since, none is, even if my screen has caught up, and I'm told which and why. A return to the office is only answered singly.
- Only an item's holder can offer it, and to one receiver at a time.
- An offer that has been withdrawn, declined or accepted is closed for good. It can't be accepted from an old screen, even if the same item has been offered to me again.
- A person offers any one item at most 20 times in 24 hours, returns included. The office has no limit.
- A retired item is on nobody's list, and can't be offered.
- No two items have the same asset tag. Tags that differ only in case, or in spaces at their ends, are the same.

History:
- No item or offer is ever deleted, and an item's history is never rewritten.
- Whatever happens to an item is in its history, apart from reminders. Each line says when, and who did it, by her work address and the name that she has today. A person's own history has just the name.
- No edit changes what the history says that I accepted. Each line shows the item as it was then, while lists, open offers and the register show it as it is today. README.md has the limit for older lines.
- An edit's line gives the old and the new value of each thing that changed. It's also in the history of whoever holds the item then, and in no other person's.

Imports:
- An import does exactly what its confirmed preview showed, or nothing at all. If anything that the preview showed would be different, the manager is told, and has to confirm the new one. Other changes don't stop her.
- A preview saves and mails nothing. It can't be confirmed if it has a problem row, or if all of its rows are skipped.
- An import never changes anyone's list, an existing account, or an existing item's details.
- No quotation mark hides a line or a tab. An import that can be confirmed shows every pasted line, apart from empty rows and a one-line heading, as a row of its own, and each tab ends a cell.
  - A row that has a line break or a tab in any cell is a problem, even if it's otherwise blank, and such a heading stops the preview. So does a mark that opens a cell and is never properly closed, such as a third ditto mark. Each time, she's told the row's number and to check its quotation marks.
  - In a cell that doesn't begin with a quotation mark, one is an ordinary character.

Leavers:
- Only a manager enters, changes or removes a last day. Only an admin enters or changes another manager's or admin's, even if that person is disabled or only invited, but any manager can remove it.
- A leaver shows as cleared exactly when she holds nothing and has no open offers in either direction.
- Nobody is offered or accepts equipment once her last day is over. She can still pass on, return and decline.
- Colleagues can't find out my last day before it's over. So an employee gets no date or warning when she passes an item to me.
- A warning that a receiver is leaving soon never stops or changes an offer.
- A date that's shown is that person's saved last day, and never a namesake's.

## Other rules
Equipment:
- A manager can take an item back or retire it without an offer, as when its holder has gone. That needs a reason, which its holder can read, and withdraws any open offer of it. A retired item can be put back in stock. All three are refused if anything has happened to the item since the manager's screen showed it.
- No offer starts ticked. A refusal clears the ticks, and pressing an offer's own Accept or Decline clears its tick.

Mail:
- A giver is emailed when her offer is declined. She or a manager can send the receiver a reminder once the last mail is a day old. Nobody is emailed about an edit, or about a return, which shows under Handovers.
- An import sends each receiver one mail besides any invitation. It lists that import's offers to her that are still open when it's sent, and isn't sent if none is.

People:
- Equipment can be offered to someone who hasn't yet used her invitation, which then can't be withdrawn until those offers are.
- "Send a new invitation" only replaces the link. Inviting the same address again under People also sets the name and the role that are typed.
- Only managers change names: their own, and those of people whose accounts they may disable.

Leavers:
- A last day ends at midnight in the time zone of the manager who entered it, or in UTC if her browser's zone isn't known. It may be in the past, in any year from 2000 to 2099.
- A last day doesn't close an account. A manager disables it, after which the person can't sign in or be offered anything. What she holds stays on her list, and her offers stay open.
- Someone is **leaving soon** if her last day isn't over, and will be within 720 hours, the 720th included. When a manager issues or passes on an item, such a person's suggestion ends with her date, which typing doesn't match, and choosing her shows a warning above the buttons. Both follow her last day while the dialog is open.

Reading a paste:
- It's split at tabs if it has any, and otherwise at the comma, semicolon or bar that ends its first cell. Empty rows are left out, even above the heading, but they count in a row's number, as the heading does.
- The manager says whether there's a heading, and which columns are the tag, name, kind, serial number, holder's address and holder's name. Tag and name are required, and no column serves twice. Until she chooses, the first four columns are the first four of those, and there's a heading if the first cell is just "Tag" or "Asset tag".
- An import drops the apostrophe from `'19 MacBook Pro`, as it does from an exported `'007`.
- A kind that the app doesn't know becomes Other.

What an import does with a row:
- A row with a new tag lists it in stock, and with an address also issues it, as an ordinary offer from the office.
- A row whose tag is in the register needs that item's name, ignoring case. It's skipped if it has no address, or that person holds the item or is being offered it, even if she has left. Otherwise it's issued, if it's in stock with no open offer.
- Addresses ignore case. An unknown one is invited once, as an employee, as it's first spelled, and under the first nonblank holder's name beside it. That name isn't valid if it's too long, or is "the office" in any case, and a later one doesn't take its place. Names beside a known address are ignored.
- Any other row is a problem, and so is a cell that's missing or too long, each row of a repeated tag, an invalid address, an unknown one with no valid name, a holder's name with no address (except "the office", in any case), and issuing to someone who's disabled or whose last day is over. A row shows one reason at a time.
