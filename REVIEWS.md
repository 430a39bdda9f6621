# Reviews

## 2027-01-08, of d934ef9

Two bugs, both in how an import reads quotation marks. None was found in handovers, clearance, access or the warning about leavers.

### Bugs

**1. A quotation mark in an import's heading drops the rows after it, and no problem is shown.** Under Register, Import, paste this, and leave the choices alone:

    Tag,Name,Kind,"Serial
    LT-21,ThinkPad,Laptop,S1
    LT-22,MacBook,Laptop,S2
    MN-21,Dell 27",Monitor,S3
    PH-21,Pixel,Phone,S4

- Right: either all four items are listed, or she's told to check the quotation marks and can't confirm. NOTES.md says that no cell may have a line break, and that only empty rows and the heading are left out. In any other row, a cell that runs over several lines is a problem.
- Seen: the preview says Listed 1, Skipped 0, Problems 0, and calls PH-21 row 2. Confirming lists PH-21 alone. The other three items are in no row or count of the preview.
- It also happens with tabs, when a column of screen sizes is headed `"`. With ⇥ for a tab, this previews only MN-2:

      Tag⇥Name⇥Kind⇥Serial⇥"
      MN-1⇥Dell P24⇥Monitor⇥S1⇥24"
      MN-2⇥Dell P27⇥Monitor⇥S2⇥27"

**2. Two ditto marks in a row shift its later cells, so the wrong column is saved.** Paste this, and choose column 5 as the serial number:

    Tag⇥Name⇥Kind⇥Site⇥Serial⇥Bought⇥Supplier
    LT-31⇥ThinkPad⇥Laptop⇥Leeds⇥S1⇥2024⇥CDW
    LT-32⇥ThinkPad⇥"⇥"⇥S2⇥2025⇥CDW

- Right: LT-32 has the serial number S2, or its row is a problem. NOTES.md says that an import is split at tabs, and that the manager says which column is the serial number.
- Seen: Problems 0, and LT-32 is saved with the serial number 2025. The preview does show that number, but nothing draws her eye to it.
- It can lose a holder too. With the columns tag, name, kind, serial number and address, `LT-2⇥Dell⇥"⇥"⇥ann@example.com` previews as only listed, with Ann's address as its serial number.

### For the owner to decide

Each was seen, and none breaks a written rule.

1. **A manager can clear herself through a second address.** Meg's last day was over, and there was a second manager. She invited her private address as an employee called "Bo", passed it her laptop, and accepted there, and was then cleared. From that account she returned the laptop, and as Meg she confirmed the return, so it's "in stock" and nobody else has acted. Should a leaver be able to invite people?
2. **A manager keeps all her powers after her last day,** until an admin disables her. That Meg also disabled an employee.
3. **An admin can settle her own return.** She gave the only other manager a past last day, accepted the return, and removed the last day. Last days have no history, so the app keeps no sign of how she did it.
4. **Employees aren't warned about leavers** (NOTES.md, question 1). Ann's "Pass to a colleague" suggested Bo with no date, on the day before his last. The ticket names that dialog, and it's where most handovers start.
5. **An offer doesn't show the serial number that's being accepted.** If only that is edited, Ann's first Accept is stopped, but she can't see what has changed until the item is on her list.
6. **A person can still be called "the office".** People accepts that name, and an import accepts it with two spaces or a no-break space. Issuing Q-1 to such a person exports as `Q-1,Dell,Other,,the office,the office`.
7. **Data from the first release keeps two old faults,** as README.md says. After an upgrade, renaming a ThinkPad made Ann's history say that she had accepted a MacBook Pro. An admin's unused invitation from then still let in a new admin after its sender was disabled. If you ran that release, withdraw its unused invitations for managers and admins.

### What else was tried, and held

All of it was on the built server, and the screens were in Chromium.
- Strangers and employees calling managers' queries, altered ids, a repeated request, a restart, and 40 races of an acceptance, a withdrawal and a take-back.
- Double clicks on Accept, ticked offers that were then withdrawn or edited, two managers editing one item, and a leaver's card moving under its open dialog.
- The warning at 390 pixels and at the 30-day edge, a receiver disabled after she was chosen, last days in five time zones and in unknown ones, and whether an employee's list of colleagues changes with a coming last day.
- Imports with odd addresses, look-alike spellings, invisible characters, and the app's own export. 45,000 rows took about 3 s to preview and confirm, and 100,000 were refused whole. Accepting 3,000 together took 0.2 s, and Handovers drew 5,000 offers in 4 s.
- An import of 100 people while the mail relay was down, followed by a crash. Everyone whom the relay then accepted got each mail once, and two addresses that it refused held up no others.

## 2027-01-08, a second review, of 9cca2a5

Two more bugs: a dead link in the menu, and a smaller one in imports. The code is the same as in the review above, so its two bugs are still open.

### Bugs

**1. "My equipment" in the menu doesn't work, for anyone, on any screen.** Sign in, open Register (or, as an employee, Your account), and press "My equipment".

- Right: My equipment opens. SPEC.md says that everyone sees what they hold and what awaits their answer, and this is the menu's entry for it, with the count of waiting offers. It's an employee's only entry.
- Seen: the screen stays as it is, with no message. The page throws "this link has data that doesn't fit in its address, such as an empty part of its path". It's the same on all eight screens, and at 390 pixels, and the keyboard can't open it either. The logo does lead there.
- In `stet eval src/main.stet`, this panics with those words:

      tab = office.the_manager().client.open_tab("/register"); tab.click("My equipment")

**2. An inch mark in an import's first cell stops it being split at semicolons or bars.** Under Register, Import, paste this, and choose column 2 as the tag and column 1 as the name:

    Dell 27";MN-1
    ThinkPad;LT-51

- Right: both are listed. NOTES.md says that a paste with no tabs is split at the comma, semicolon or bar that ends its first cell. The same rows are read correctly in the other order, or with commas.
- Seen: neither row is split, and each "needs a tag of up to 30 characters", though it has one.
- With a price on each row (`;199,00` and `;899,50`), they're split at the comma, and there's no problem row. The preview offers to list `Dell 27";MN-1;199` under the tag `00`.

### For the owner to decide

Each was seen, and none breaks a written rule.

1. **Leavers and the export don't tell namesakes apart.** With two Anns leaving on January 29, Leavers had two cards headed "Ann", one "Cleared" and one "Not cleared yet", with no address on either. A manager could sign off the wrong one. The export gave both Anns' laptops to "Ann". Should both show the work address?
2. **An admin can also settle her own return by demoting the other managers.** She was refused, made Meg an employee, accepted her own return, and made Meg a manager again. Meg stayed signed in throughout. README.md names only disabling and last days as ways to do this.
3. **A leaver's address can't be given to a new colleague.** With Ann disabled, inviting a new Ann at ann@example.com is refused, and the old account can't be removed or given another address. Enabling it would give the newcomer the leaver's list and history.
4. **An import drops an apostrophe before a number.** `'19 MacBook Pro` was saved as `19 MacBook Pro`, as its preview showed. That's how an exported `'007` is read back, but NOTES.md doesn't mention it.
5. **The export doesn't protect codes that look like dates.** `007` and `1E5` get an apostrophe, but `MAR12`, `SEP-2` and `DEC2024` don't. `stet doc csv.Writer.for_people` says that a spreadsheet reads such a code as a date. No spreadsheet was tried.

### What else was tried, and held

It was on the built server and in Chromium, apart from the passing of time, which was in `stet eval`.
- The other links on the eight screens, Export, a person's account menu, and odd values in the register's address. Double clicks on Withdraw, going back to another item under an open dialog, and the longest names, tags and notes at 390 pixels.
- Changing and resetting a password, a used link, and an invitation opened in a colleague's browser. Back after signing out, and being demoted or disabled with Leavers open, after which someone else signed in there.
- A manager inviting again, withdrawing, enabling or disabling an invited manager. Restarts with ADMIN_EMAIL naming a disabled admin, a demoted one, an employee and a new address. 130 people joining from one IP address.
- Leavers left open past the end of a last day, its dates in four time zones, and choosing someone who isn't among the first 100 suggestions.
- 20,000 items on offer to 2,000 people, of whom 1,500 were leavers. Each query took under 0.3 s, and Register and People drew in about 1 s. Leavers took 16 s to draw, and Handovers 19 s.
- A second server on the same folder refused to start. With its journal cut in half, the server started with the 20 items of 50 that were left, and said in its log that the file was cut short.
