# Notes

## Open questions
1. **Should an address such as zoë@example.com be allowed?** An import invites it, and the mail is sent, but the browser's email field refuses the ë, so she can't sign in, and can't be invited under People. Either imports refuse such addresses, or the forms take them. The second changes how everyone signs in, since that field can also respell a domain such as müller.de, and the accounts count the two spellings as two people.

## Rules that always hold
Who may see and do what:
- A **visitor** can only sign in or reset a password. Nobody joins without an invitation.
- An **employee** sees what she holds, the offers to and from her, her own history, her own last day, and her colleagues' names and work addresses. She can offer what she holds to a colleague or back to the office, withdraw her offer, and accept or decline one that's made to her.
- An **office manager** also sees every item, handover and last day. She lists, edits, issues, takes back and retires equipment, answers for the office, and can withdraw anyone's offer. She enters last days, and invites and disables employees. She can't accept or decline for anyone else.
- An **admin** is an office manager who also gives roles, and can demote or disable other managers and admins.
- Every entry in the menu opens its screen, for everyone who sees it.

A manager's own affairs:
- A **second manager** is any other manager or admin who has used her invitation (or needed none), isn't disabled, and whose last day isn't over.
- While there's a second manager, nothing leaves a manager's list by her own act alone. She can't accept or decline her own return, take back, retire or edit an item on her list, or change or remove her last day. That goes for admins too, and is judged when she acts.
- She can always withdraw her return, and enter a last day if she has none. With no second manager, she may do all of the above.

Invitations:
- Nobody new is invited at an address that the app can't mail. People refuses every new address that an import would. An account that already has such an address is left as it is.
- A disabled or demoted admin's unused invitations let nobody in as a manager or an admin, until an admin enables them. Each invitee whose present role of manager or admin was last given by her is disabled in the same step, and whoever did it is told their names.
- Enabling her, or making her an admin again, doesn't enable them. Once enabled, they need a new link.

Equipment:
- Every issued item has exactly one holder.
- An item stays on the giver's list until the receiver accepts it, unless a manager takes it back to the office.
- Nothing gets onto my list unless I accept it, even from the office. If the item has been edited since my screen showed it, I'm told, and have to accept again.
- Accepting together gives me exactly the items that I ticked, as I saw them, or none. If one couldn't be accepted singly, none is, and I'm told which and why. A return to the office is only answered singly.
- Only an item's holder can offer it, and to one receiver at a time.
- An offer that has been withdrawn, declined or accepted is closed for good. It can't be accepted from an old screen, even if the same item has been offered to me again.
- A person offers any one item at most 20 times in 24 hours, returns included. The office has no limit.
- A retired item is on nobody's list, and can't be offered.
- No two items have the same asset tag.
- No item or offer is ever deleted, and an item's history is never rewritten.
- Whatever happens to an item is in its history, with who did it and when. Reminders are left out.
- No edit changes what the history says that I accepted. Each line shows the item as it was then, while lists, open offers and the register show it as it is today. README.md has the limit for older lines.
- An edit's line gives the old and the new value of each thing that changed. It's also in the history of whoever holds the item then, and in no other person's. No mail is sent.
- Each line of an item's history has the work address of whoever acted, beside the name that she has today. A person's own history has just the name.

Imports:
- An import does exactly what its confirmed preview showed, or nothing at all. A preview saves and mails nothing, and one with a problem row can't be confirmed.
- If anything that the preview showed would be different, the manager is told, and has to confirm the new one. Other changes don't stop her.
- An import that can be confirmed shows every pasted line, apart from empty rows and a one-line heading, as a row of its own. If the paste has tabs, each tab ends a cell.
- An import never changes anyone's list, an existing account, or an existing item's details.

Leavers:
- Only a manager enters, changes or removes a last day.
- Only an admin enters or changes another manager's or admin's last day, even if that person is disabled or only invited. Any manager can remove it.
- A leaver shows as cleared exactly when she holds nothing and has no open offers in either direction.
- Nobody is offered or accepts equipment once her last day is over. She can still pass on, return and decline.
- Colleagues can't find out my last day before it's over. So an employee gets no date or warning when she passes an item to me.
- A warning that a receiver is leaving soon never stops or changes an offer.
- A date that's shown is that person's saved last day, and never a namesake's.

## Other rules
- A manager can take an item back or retire it without an offer, as when its holder has gone. That needs a reason, which its holder can read, and withdraws any open offer of it. A retired item can be put back in stock. All three are refused if anything has happened to the item since the manager's screen showed it.
- Asset tags that differ only in case, or in spaces at their ends, are the same tag.
- A person's own history shows her latest 20 events, edits included. An item's shows them all.
- A last day ends at midnight in the time zone of the manager who entered it, or in UTC if her browser's zone isn't known. It may be in the past, in any year from 2000 to 2099.
- Someone is **leaving soon** if her last day isn't over, and will be within 720 hours, the 720th included. When a manager issues or passes on an item, such a person's suggestion ends with her date, which typing doesn't match, and choosing her shows a warning above the buttons. Both follow her last day while the dialog is open.
- A person is emailed when she's offered something, and when her offer is declined. The giver or a manager can send a reminder once the last mail is a day old. The office gets no mail about a return, which shows under Handovers.
- An import sends each receiver one mail besides any invitation. It lists that import's offers to her that are still open when it's sent, and isn't sent if none is.
- No offer starts ticked. A tick is for the offer as it was then, so if it's withdrawn or edited afterward, accepting together is refused even if the screen has caught up. A refusal clears the ticks, and pressing an offer's own Accept or Decline clears its tick.
- A last day doesn't close an account. A manager disables it, after which the person can't sign in or be offered anything. What she holds stays on her list, and her offers stay open.
- Equipment can be offered to someone who hasn't yet used her invitation, which then can't be withdrawn until those offers are.
- "Send a new invitation" only replaces the link. Inviting the same address again under People also sets the name and the role that are typed.
- An admin gives a role by inviting someone or by setting it, even to the role that they already have. Sending a new link or enabling an account gives none.
- Disabling an admin who's already disabled does nothing to her invitees, but demoting her does. Invitees who were already disabled aren't named again.
- Only managers change names: their own, and those of people whose accounts they may disable.
- The manager says whether an import has a heading, and which columns are the tag, name, kind, serial number, holder's address and holder's name. Tag and name are required, and no column serves twice. Until she chooses, the first four columns are the first four of those, and there's a heading if the first cell is just "Tag" or "Asset tag".
- An import leaves out empty rows, even above the heading, but they count in a row's number, as the heading does. A kind that the app doesn't know becomes Other.
- A row with a new tag lists it in stock, and with an address also issues it, as an ordinary offer from the office.
- A row whose tag is in the register needs that item's name, ignoring case. It's skipped if it has no address, or that person holds the item or is being offered it, even if she has left. Otherwise it's issued, if it's in stock with no open offer. An import whose rows are all skipped can't be confirmed.
- Addresses ignore case. An unknown one is invited once, as an employee, as it's first spelled, and under the first nonblank holder's name beside it. That name isn't valid if it's too long, or is "the office" in any case, and a later one doesn't take its place. Names beside a known address are ignored.
- Any other row is a problem, and so is a cell that's missing or too long, each row of a repeated tag, an invalid address, an unknown one with no valid name, a holder's name with no address (except "the office", in any case), and issuing to someone who's disabled or whose last day is over. A row shows one reason at a time.
- An import is split at tabs if it has any, and otherwise at the comma, semicolon or bar that ends its first cell. In a cell that doesn't begin with a quotation mark, one is an ordinary character.
- No cell may have a line break or a tab, even in the heading or a column that's ignored. Such a row is a problem, even if it's otherwise blank, and such a heading stops the preview. A quotation mark that opens a cell and is never properly closed, such as a third ditto mark, stops the preview too. Each time, she's told the row's number and to check its quotation marks.
