# Who Has It Now

A staff equipment register. Laptops and phones pass directly between colleagues, and each stays on the giver's list until the receiver accepts it.

- **Everyone** sees what they hold and what awaits their answer, and is emailed when they're offered something.
- **Office managers** list or import equipment, issue it, confirm returns and see each item's history. They enter last working days, and see what each leaver must still hand back or confirm.
- **Admins** also give roles, and can demote or disable each other.

NOTES.md has the rules, and what was decided where the brief is silent.

## Starting it

    ADMIN_EMAIL=you@example.com ADMIN_PASSWORD=choose-a-password stet run --watch

Open the address that it prints, sign in, and invite your colleagues under People. With no mail settings, each mail is printed, with its link. This and the tests need Node 22.15 or later.

    stet prove --thorough
    stet test --thorough --scripts
    stet accept    # after changing a saved type

## What's proved
These hold for every mutation, including any that's added later (src/rules.stet). The proofs take Stet's store on trust.
- An item gets onto someone's list only when that person accepts an offer of it that's still open, and whoever accepts an item then holds it. It otherwise leaves a list only by a manager moving it to the office.
- An offer is made by the item's holder, or by a manager for the office, and the item stays with that holder while the offer is open.
- An offer that's been withdrawn or answered never changes again, and a call to accept a withdrawn one is refused.
- Only its receiver answers an offer, and only its giver or a manager withdraws it.
- Only managers list, edit and retire items, and change names and last days.
- No item or offer is deleted, and no line of history is changed.

It's also proved that the server calls a leaver cleared exactly when she holds nothing and has no open offers in either direction (src/leavers.stet).

An item has exactly one holder because its type has room for no other number. That tags are unique, and that an item has at most one open offer, is checked on every call.

## What's only tested
- That what's allowed succeeds, and that each list has the right rows. Random handovers are compared with a plain model, and other tests cover races, old screens, lost replies and crashes.
- When a last day ends. Nobody is offered or accepts anything once the server counts them as having left, which is proved, but working out that moment is only tested.
- That employees can't see other people's equipment or last days. Last days are also private rows, which the compiler lets only two functions read.
- What the screens show, what the history records, mail, import, export and accounts. The largest register that's tested has 5,000 items.

## Reading the code
Start with src/state.stet, src/rules.stet and src/access.stet, and then src/offers.stet and src/leavers.stet. Each screen is a file in site/src/, and src/office.tests has the tests' helpers.

The page uses Stet's look, data table, dialogs, combobox, menus, toasts, avatars and icons. It doesn't use `uploads`, since an import is pasted, which works from any spreadsheet without saving a file. Nor does it use tabs or shortcuts, since each screen has one job and few actions.

## Putting it online
For a hosting service, run `stet release --verify --target x86_64-linux-gnu` and then `stet deploy docker`, which adds a Dockerfile and out/backup. Ship everything in out/, and give it these settings. `stet doc DEPLOY BACKUPS` has the rest.
- HOST=0.0.0.0 serves other machines, and PORT is 8080 by default. HOSTS lists the names that people call it by, separated by commas, such as notes.example.com or a router's nas.lan or nas.fritz.box. The server refuses any other, apart from an address or a local name such as localhost.
- STET_BEHIND_PROXY=https says that a proxy in front of it handles TLS. With no proxy, as on a local network, set it to `none`. Passwords and cookies then travel unencrypted.
- DATA is the folder that it saves in, which has to be on a disk that lasts. After the first start, set DATA_THERE=1, so that it won't start empty if that disk is missing. Back it up with `out/backup --from FOLDER --to NEW_FOLDER`, and never with cp.
- ADMIN_EMAIL and ADMIN_PASSWORD add an admin. Use an address that's yours, since its mail can reset the password. If no admin can sign in, a new address adds another.
- SMTP is the mail relay's HOST:PORT, and SMTP_LOGIN is user:password@HOST if it needs a login. MAIL_FROM is the sender's address, and SITE_URL is where a mail's links lead.
