# Who Has It Now

Who Has It Now is a web app that tells an office who has each piece of its equipment. Laptops and phones pass directly between colleagues, and each stays on the giver's list until the receiver accepts it.

- **Everyone** sees what they hold and what awaits their answer, and is emailed when they're offered something. They can tick several offers and accept them together.
- **Office managers** list or import equipment, issue it, confirm returns and see each item's history. They enter last working days, and see what each leaver must still hand back or confirm. They're warned when they issue or pass an item to someone who leaves within 30 days. Employees aren't, since a colleague's last day is private.
- **Admins** also give roles, enter and change other managers' last days, and can demote or disable each other.

A manager or an admin leaves her own items, returns and last day to a second manager. With no second manager she may settle them herself, so that a small office still works. NOTES.md has the rules, and what was decided where the brief in SPEC.md is silent.

## Passing a laptop from Ann to Bo
You need Stet, and Node 22.15 or later. Start the app from this folder:

    ADMIN_EMAIL=you@example.com ADMIN_PASSWORD=choose-a-password stet run

It saves its data in the folder data/. With no mail settings, it prints each mail in the terminal and doesn't send it.

1. Once it prints `ready 8080`, open http://127.0.0.1:8080, and sign in with that address and password. You're now the first admin.
2. Under **People**, press **Invite someone**, enter `Ann` and `ann@example.com`, and press **Invite**. Do the same for `Bo` at `bo@example.com`. The terminal prints a link for each of them.
3. Under **Register**, press **Add an item**. Enter `ThinkPad` as the make and model and `LT-1` as the asset tag, and press **Add to the register**.
4. Press **Issue**, type `ann`, choose her, and press **Issue it**. Leave this window open.
5. Open Ann's link in a private window. Type a password such as `anns-own-password`, press **Set password**, and sign in as `ann@example.com`. Press **Accept**, and the laptop is on her list.
6. Press **Pass on**, type `bo`, choose him, and press **Send offer**. The laptop is still on Ann's list, marked "Yours until Bo accepts".
7. Sign Ann out, and open Bo's link there. Set his password, sign in as `bo@example.com`, and press **Accept**.

Your first window now says "Bo has it now", and the laptop's history shows each step.

To start from a spreadsheet that you already have, paste it under **Register**, **Import**. Say which columns are which, check the preview, and confirm. That lists the items, invites their holders, and offers each of them what the sheet says they have.

## What's proved
These hold for every call that changes data, including any that's added later (src/rules.stet). Each is also checked as a change is saved.
- An item gets onto someone's list only when that person accepts an offer of it that's still open, and whoever accepts an item then holds it. It otherwise leaves a list only by a manager moving it to the office.
- While there's a second manager, a manager can't use her own account to take an item off her list, edit one on it, answer her own return, or change or remove her last day. Who counts as a second manager is only tested.
- Only an admin enters or changes another manager's or admin's last day.
- An offer is made by the item's holder, or by a manager for the office, and the item stays with that holder while the offer is open. A retired item can't be offered.
- An offer that's been withdrawn or answered never changes again.
- Only its receiver answers an offer, and only its giver or a manager withdraws it.
- Nobody is offered anything, or accepts it onto their own list, from the moment that's saved as the end of their last day. A manager can still accept for the office.
- A person can offer any one item at most 20 times in 24 hours. Counting those times is only tested.
- Only managers list, edit and retire items, and change names and last days.
- No item or offer is deleted, and no line of history is changed.
- An item's history gets a line whenever it changes hands or is listed, edited, retired or restored, and whenever an offer of it is made or closed. Each saved line tells of something that did happen, and says who did it and when. For an offer or a change of hands, it names the right giver and receiver.
- Each new line keeps the item's tag, name, kind and serial number as they were then. An edit's line has the new ones too, and names the item's holder and no other person.
- An item isn't taken back or retired with a blank reason.

These hold for the calls that the server has today. A new call needs its own proof.
- A leaver is called cleared exactly when she holds nothing and has no open offers in either direction. That's proved of all three replies that say so: the list of leavers, her page under People, and her own. The list leaves no leaver out (src/leavers.stet).
- A person's lists have all the items that she holds and all her open offers, and nobody else's (src/holdings.stet). The register has every item, each with its true holder (src/items.stet). Her own history has no handover that she wasn't a side of.
- A history shows each item as it was at the time, so no edit changes what it says that someone accepted, apart from the first release's lines (src/history.stet). That it shows the saved people and time, and how it's worded, are only tested.
- Making, accepting, declining or withdrawing an offer is refused exactly when the rules in NOTES.md forbid it. Otherwise that offer is made, accepted, declined or withdrawn. So a withdrawn offer can't be accepted, and a valid one can. Whoever accepts gets an item with exactly the details that her page sent (src/offers/making.stet and src/offers/closing.stet). That such a call leaves other offers alone is only tested.
- Accepting together gives her each item that her page sent, with exactly those details, and changes no other item. It's refused exactly when the page sends no offer, the same one twice, or one that isn't to her or that she couldn't accept singly (src/offers/accepting_together.stet). That the page sends just what she ticked is only tested.
- An import changes nobody's list, name or last day, and no existing item or offer. It works from a plan of items and offers, and goes ahead only if that's the plan that she confirmed, with no problem rows. It then lists each of those items and makes each of those offers (src/imports.stet). That the plan matches the paste and the preview, that nothing else is added, and that a good import goes through, are only tested.
- Taking an item back or retiring it moves just that item, and only from the holder whom the manager saw. An edit moves nothing (src/items.stet). Entering, changing or removing a last day touches nobody else's (src/last_days.stet). That these go through when they should is only tested.
- In the list of receivers that's sent to a manager, a person has a date exactly when her last day isn't over and will be within 720 hours. Whoever asks, a date in that list is the saved last day of the account whose address it's beside (src/colleagues.stet). Who is in the list, and that the suggestion and the warning show that date and leave the offer alone, are only tested.
- Until a colleague's last day is over, it makes no difference to anything that an employee can look up, or to whether and how her handovers and reminders are refused (src/privacy.stet).

The proofs stop at these points.
- They take Stet's store and sign-in on trust, including that a refused call saves nothing, and that only managers get into an export that takes `Staff`. Two previews with the same SHA-256 fingerprint are taken to be the same.
- They're about calls that return. A call can still panic, or fail to be saved.
- They don't cover accounts and roles, and can't tell whether two accounts are one person's.
- They end at the server's reply. Except where a rule above says so, they don't cover a reply's names, item details, dates, order or counts, or that no row comes twice. Nor do they cover what a note says.
- The proof that last days are private looks at one call at a time. It doesn't cover timing, mail, signing in, or what one call saves for a later reply.

## What's checked at run time
An item has exactly one holder because its type has room for no other number. That tags are unique, that an item has at most one open offer, that a retired item is on nobody's list, and that whoever makes someone a manager or an admin is saved as the giver, are checked on every change. That an import invites nobody who already has an account is checked on every import. That a new address can be mailed is checked on every invitation, and the compiler lets only that one function invite. Lengths, and a last day's year, are checked as they come in.

## What's only tested
The tests check these, and no proof covers them.
- The rest of what's allowed, and of each reply. The server is compared with a plain model over random handovers, one-row imports, acceptances together, reminders, edits, take-backs, retirements, last days that pass and accounts that are disabled. Other tests cover races, old screens, lost replies and crashes.
- That a take-back, a retirement or a restore is refused after any change that its screen hasn't shown, and that an invitation isn't withdrawn while something is on offer to the invitee.
- That a disabled or demoted admin's unused invitations let nobody in. Accounts are compared with a plain model over random invitations, changes of role, disabling and enabling.
- What an import makes of each row, whom it invites, and that it leaves roles and links alone. Previews of random pastes are compared with a plain model, and what's then saved with the preview.
- That an import which can be confirmed has a row for each pasted line, and a cell for each tab. Random sheets with stray quotation marks have to be read that way, or stopped.
- Which addresses can be mailed. People and imports are tried with random ones, and whoever is added has to get one invitation. A relay can still refuse an address.
- Working out the moment at which a last day ends, and which tags or addresses count as the same.
- That a person's history shows her latest 20 events, edits included, and an item's shows them all, each with its actor's work address.
- That an employee can't learn of other people's equipment from a count or a refusal, or of their last days over several calls. Last days are also private rows, which the compiler lets only two functions read.
- That every entry in the menu opens its screen, from every screen and for each role.
- What the screens show, choosing someone by keyboard or mouse, mail, export and accounts.

## Limits
A second manager doesn't stop every way of clearing yourself.
- An admin can settle her own items, returns and last day by demoting or disabling the other managers and admins, or by giving them all a last day that's over.
- A manager can clear herself by inviting a second address of her own, and passing her items to it.

An import can't take every sheet.
- No cell may have a line break or a tab, even in the heading or a column that's ignored, since that can't be told from a stray quotation mark. Put a two-line heading on one line before you paste it.
- Ditto marks (") can't be noticed in a paste that's split at commas, semicolons or bars. Between quotation marks those are part of a cell, so two ditto marks in one row join their cells and shift the later ones, and no problem is shown. Fill such cells in, or paste with tabs, where that row is a problem.
- Someone who's imported at an address with a letter outside ASCII, such as zoë@example.com or jan@müller.de, is invited but may be unable to sign in. Use a plain ASCII address.
- An import that's too large for a request, which may have 2 MB and use 256 MiB of memory, is refused whole. The largest that's tested has 5,000 items for 500 new people.

The first release saved less than this one does.
- Take a backup before you upgrade from it, since it can't read what this one saves.
- After you upgrade, withdraw its unused invitations for managers and admins. It didn't save who gave a role, so those still let someone in after their sender is demoted or disabled.
- Its lines of history don't have the item's details. They show today's, so an edit still changes how they read. An edit from that time has the old details in its note, and isn't in the holder's own history.

If you go back to a release whose import has no preview, it won't send an import's waiting mails about offers.

## Reading the code
Start with src/state.stet, src/rules.stet and src/access.stet, and then read src/offers.stet, its parts in src/offers/, and src/leavers.stet. An import goes through share/paste.stet, src/import_entries.stet, src/import_plan.stet and src/imports.stet. Each screen is a file in site/src/. src/office.tests and src/mailbox.tests have the tests' helpers, and src/model.tests has the plain model.

These commands check a change. The last is only needed if you've changed a saved type.

    stet prove --thorough
    stet test --thorough --scripts
    stet accept

`stet run --watch` redraws the page as you edit it. It serves the page at port 8081, so change the 8080 in a printed link to that.

The page uses Stet's look, data table, dialogs, combobox, menus, toasts, avatars and icons. It doesn't use `uploads`, since an import is pasted, which works from any spreadsheet without saving a file. Nor does it use tabs or shortcuts, since each screen has one job and few actions. Offers are ticked in their usual list and not in a data table, since a tick has to outlast its row. The field for choosing someone uses the plain combobox and not its `SearchableSelect`, which can't draw a date beside a label.

## Putting it online
For a hosting service, run `stet release --verify --target x86_64-linux-gnu` and then `stet deploy docker`, which adds a Dockerfile and out/backup. Ship everything in out/, and give it these settings. `stet doc DEPLOY BACKUPS` has the rest. Before you upgrade, read the limits above.
- HOST=0.0.0.0 serves other machines, and PORT is 8080 by default. HOSTS lists the names that people call it by, separated by commas, such as notes.example.com or a router's nas.lan or nas.fritz.box. The server refuses any other, apart from an address or a local name such as localhost.
- STET_BEHIND_PROXY=https says that a proxy in front of it handles TLS. With no proxy, as on a local network, set it to `none`. Passwords and cookies then travel unencrypted.
- DATA is the folder that it saves in, which has to be on a disk that lasts. After the first start, set DATA_THERE=1, so that it won't start empty if that disk is missing. Back it up with `out/backup --from FOLDER --to NEW_FOLDER`, and never with cp.
- ADMIN_EMAIL and ADMIN_PASSWORD add an admin. Use an address that's yours, since its mail can reset the password. If no admin can sign in, a new address adds another.
- SMTP is the mail relay's HOST:PORT, and SMTP_LOGIN is user:password@HOST if it needs a login. MAIL_FROM is the sender's address, and SITE_URL is where a mail's links lead.
