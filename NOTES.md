# Notes

## Open questions
1. **May a manager give every other manager a last day that's over?** Today she can, since any manager enters anyone's last day, even an admin's and even in the past. She then has no second manager, can clear herself, and can remove those dates again. The item's history shows that she acted alone, but not how. The alternative is that only an admin sets another manager's last day.

## Rules that always hold
Who may see and do what:
- A **visitor** can only sign in or reset a password. Nobody joins without an invitation.
- An **employee** sees what she holds, the offers to and from her, her own history, her own last day, and her colleagues' names and work addresses. She can offer what she holds to a colleague or back to the office, withdraw her offer, and accept or decline one that's made to her.
- An **office manager** also sees every item, handover and last day. She lists, edits, issues, takes back and retires equipment, answers for the office, and can withdraw anyone's offer. She enters last days, and invites and disables employees. She can't accept or decline for anyone else.
- An **admin** is an office manager who also gives roles, and can demote or disable other managers and admins.

A manager's own affairs:
- A **second manager** is any other manager or admin who has used her invitation (or needed none), isn't disabled, and whose last day isn't over.
- While there's a second manager, nothing leaves a manager's list by her own act alone. She can't accept or decline her own return, take back, retire or edit an item on her list, or change or remove her last day. That goes for admins too, and is judged when she acts.
- She can always withdraw her return, and enter a last day if she has none. With no second manager, she may do all of the above.

Invitations:
- A disabled or demoted admin's unused invitations let nobody in as a manager or an admin, until an admin enables them. Each invitee whose present role of manager or admin was last given by her is disabled in the same step, and whoever did it is told their names.
- Enabling her, or making her an admin again, doesn't enable them. Once enabled, they need a new link.

Equipment:
- Every issued item has exactly one holder.
- An item stays on the giver's list until the receiver accepts it, unless a manager takes it back to the office.
- Nothing gets onto my list unless I accept it, even from the office. If the item has been edited since my screen showed it, I'm told, and have to accept again.
- Only an item's holder can offer it, and to one receiver at a time.
- An offer that has been withdrawn, declined or accepted is closed for good. It can't be accepted from an old screen, even if the same item has been offered to me again.
- A person offers any one item at most 20 times in 24 hours, returns included. The office has no limit.
- A retired item is on nobody's list, and can't be offered.
- No two items have the same asset tag.
- No item or offer is ever deleted, and an item's history is never rewritten.
- Whatever happens to an item is in its history, with who did it and when. Reminders are left out.
- No edit changes what the history says that I accepted. Each line shows the item as it was then, while lists, open offers and the register show it as it is today. README.md has the limit for older lines.
- An edit's line gives the old and the new value of each thing that changed. It's also in the history of whoever holds the item then, and in no other person's. No mail is sent.
- Each line of an item's history has the work address of whoever acted, beside the name that she has today. A person's own history has just the name.

Leavers:
- Only a manager enters, changes or removes a last day.
- A leaver shows as cleared exactly when she holds nothing and has no open offers in either direction.
- Nobody is offered or accepts equipment once her last day is over. She can still pass on, return and decline.
- Colleagues can't find out my last day before it's over.

## Other rules
- A manager can take an item back or retire it without an offer, as when its holder has gone. That needs a reason, which its holder can read, and withdraws any open offer of it. A retired item can be put back in stock. All three are refused if anything has happened to the item since the manager's screen showed it.
- Asset tags that differ only in case, or in spaces at their ends, are the same tag.
- A person's own history shows her latest 20 events, edits included. An item's shows them all.
- A last day ends at midnight in the time zone of the manager who entered it, or in UTC if her browser's zone isn't known. It may be in the past, in any year from 2000 to 2099.
- A person is emailed when she's offered something, and when her offer is declined. The giver or a manager can send a reminder once the last mail is a day old. The office gets no mail about a return, which shows under Handovers.
- A last day doesn't close an account. A manager disables it, after which the person can't sign in or be offered anything. What she holds stays on her list, and her offers stay open.
- Equipment can be offered to someone who hasn't yet used her invitation, which then can't be withdrawn until those offers are.
- "Send a new invitation" only replaces the link. Inviting the same address again under People also sets the name and the role that are typed.
- An admin gives a role by inviting someone or by setting it, even to the role that they already have. Sending a new link or enabling an account gives none.
- Disabling an admin who's already disabled does nothing to her invitees, but demoting her does. Invitees who were already disabled aren't named again.
- Only managers change names: their own, and those of people whose accounts they may disable.
- An import lists all of its rows or none, and they start in stock. Empty rows are skipped. The first of the rest is a heading if its first cell is just "Tag" or "Asset tag". A kind that the app doesn't know becomes Other.
- An import is split at tabs if it has any, and otherwise at the comma, semicolon or bar that ends its first cell. No cell may have a line break, even in a column that's ignored.
