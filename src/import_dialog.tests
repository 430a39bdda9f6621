// A manager imports a spreadsheet at her screen.
import test_tabs { BrowserTab, css }
import server/scenarios { becomes_true }
import ../share/paste
import ./imports { office_sheet, two_rows }
import ./items
import ./leavers
import ./main { play }
import ./office { Worker, hire, march, the_admin }
import ./state { Details }

with scenarios, test_tabs

const confirm = "Confirm the import"

fn Worker.paste(self, rows: Str) -> BrowserTab {
  tab = @client.open_tab("/register")
  tab.click("Import")
  tab.paste("Rows", rows)
  tab
}

// Chooses the tag, the name, the holder's address and the holder's name, in that order.
fn preview_with_holders(tab: BrowserTab) {
  tab.type("Kind of item", "None")
  tab.type("Serial number", "None")
  tab.type("Holder's address", "2")
  tab.type("Holder's name", "3")
  tab.click("Preview")
}

fn counts(tab: BrowserTab) -> Text { tab.texts(css("dialog .stats > div")).join(", ") }
fn rows(tab: BrowserTab) -> List<Text> { tab.texts(css("dialog tbody tr")) }

test "she names the columns, reads each row's outcome, and confirms" {
  set_time_limit(2m)
  play(() => {
    (meg, ann) = (hire("Meg", :manager), hire("Ann"))
    tab = meg.paste(office_sheet)
    expect not tab.is_checked("The first row is a heading") and tab.is_disabled(confirm)
    tab.click("The first row is a heading")
    tab.type("Holder's name", "Column 1: User")
    tab.type("Holder's address", "Column 2: Mail")
    tab.type("Asset tag", "Column 3: Asset ID")
    tab.type("Item name", "Column 4: Model")
    tab.type("Kind of item", "Column 5: Type")
    tab.click("Preview")
    expect tab.has_text(css("dialog"), "Column 4 is chosen twice.")

    tab.type("Serial number", "None")
    tab.click("Preview")
    expect counts(tab) == "Listed 4, Offers 3, Invitations 1, Skipped 0, Problems 0"
    expect rows(tab) == [
      "2 List and issue ThinkPad LT-1 Laptop Ann ann@example.com",
      "3 List and issue ThinkPad LT-2 Laptop Cy Young New person cy@example.com",
      "4 List and issue Pixel 9 PH-1 Phone Cy Young New person cy@example.com",
      "5 List Dell 27 MN-1 Monitor",
    ]
    expect meg.client.send(Server.items.list()).is_empty()

    tab.set_network(each(:ok, :lost_reply(1)))
    tab.click(confirm)
    expect becomes_true(
      45s,
      () => tab.is_visible("Listed 4 items, made 3 offers and invited 1 person."),
    )
    expect tab.texts(css("td .tag")) == ["LT-1", "LT-2", "MN-1", "PH-1"]
    expect ann.offered() == ["LT-1"]
  })
}

test "problems come first and block the import, and her paste and choices stay to correct" {
  set_time_limit(2m)
  play(() => {
    (admin, ann) = (the_admin(), hire("Ann"))
    _ = (admin.equip(ann, "LT-1"), admin.buy("LT-2"), admin.buy("LT-3"))
    good = "LT-1,thinkpad,ann@example.com,\nLT-2,thinkpad,ann@example.com\nLT-3,thinkpad\n"
      + List.filled_by(30, n => "MN-{n},Dell\n").join("")
    tab = admin.paste("{good}PH-1,,,Al")
    preview_with_holders(tab)
    expect counts(tab) == "Listed 30, Offers 1, Invitations 0, Skipped 2, Problems 1"
    expect rows(tab)[..4] == [
      "34 Problem Row 34 needs a name of up to 80 characters. PH-1 Al",
      "1 Skip They hold it, or are being offered it. ThinkPad LT-1 Laptop Ann ann@example.com",
      "2 Issue ThinkPad LT-2 Laptop Ann ann@example.com",
      "3 Skip It's already listed. ThinkPad LT-3 Laptop",
    ]
    expect tab.is_disabled(confirm) and tab.value("Rows") == "{good}PH-1,,,Al"
    tab.click(css("dialog [aria-label='Next page']"))
    expect rows(tab).size == 9 and rows(tab).last() == "33 List Dell MN-29 Other"

    tab.type("Rows", "{good}PH-1,Pixel")
    tab.click("Preview")
    tab.click(confirm)
    expect ann.offered() == ["LT-2"] and admin.client.send(Server.items.list()).size == 34
  })
}

test "a paste lists all of its rows, or none" {
  set_time_limit(2m)
  play(() => {
    admin = the_admin()
    tab = admin.paste("LT-1\tThinkPad\nlt-1\tPixel")
    tab.click("Preview")
    expect tab.count(css("dialog small", text: "This tag is on another row too.")) == 2
    expect tab.is_disabled(confirm)
    expect admin.client.send(Server.items.list()).is_empty()

    tab.type("Rows", "LT-1\tThinkPad\nPH-1\tPixel")
    tab.click("Preview")
    tab.click(confirm)
    expect tab.is_visible("Listed 2 items, made 0 offers and invited 0 people.")
    expect tab.texts(css("td .tag")) == ["LT-1", "PH-1"]
  })
}

test "the first choices follow the paste, and a change to either needs a new preview" {
  set_time_limit(2m)
  play(() => {
    tab = the_admin().paste("Tag\tName\tKind\tSerial\tWho\nLT-1\tMac\tlaptop\t007\tAnn")
    tab.click("Preview")
    expect rows(tab) == ["2 List Mac LT-1 Laptop · Serial 007"] and not tab.is_disabled(confirm)
    if each(false, true) { tab.type("Rows", "LT-2,Mac") } else { tab.type("Serial number", "None") }
    expect rows(tab) == [] and tab.is_disabled(confirm)
  })
}

test "a paste with no rows, or nothing new, can't be confirmed" {
  set_time_limit(2m)
  play(() => {
    admin = the_admin()
    (_, tab) = (admin.buy("LT-1"), admin.paste("Tag,Name"))
    tab.click("Preview")
    expect tab.has_text(css("dialog"), "Paste at least one row.") and tab.is_disabled(confirm)
    tab.type("Rows", "LT-1,ThinkPad")
    tab.click("Preview")
    expect tab.is_visible("There's nothing new to import.") and tab.is_disabled(confirm)
  })
}

test "a quotation mark that joins the heading to later rows stops the import until it's removed" {
  set_time_limit(2m)
  play(() => {
    meg = hire("Meg", :manager)
    pasted = """
      Tag,Name,Kind,"Serial
      LT-21,ThinkPad,Laptop,S1
      LT-22,MacBook,Laptop,S2
      MN-21,Dell 27",Monitor,S3
      PH-21,Pixel,Phone,S4
      """
    tab = meg.paste(pasted)
    tab.click("Preview")
    expect tab.is_visible("Row 1 runs over several lines. Check its quotation marks.")
    expect tab.is_disabled(confirm) and meg.client.send(Server.items.list()).is_empty()

    tab.type("Rows", pasted.replace(`"Serial`, "Serial"))
    tab.click("Preview")
    expect counts(tab) == "Listed 4, Offers 0, Invitations 0, Skipped 0, Problems 0"
    expect rows(tab) == [
      "2 List ThinkPad LT-21 Laptop · Serial S1",
      "3 List MacBook LT-22 Laptop · Serial S2",
      `4 List Dell 27" MN-21 Monitor · Serial S3`,
      "5 List Pixel PH-21 Phone · Serial S4",
    ]
  })
}

test "rows with ditto marks are problems, and don't get another column's serial number" {
  set_time_limit(2m)
  play(() => {
    pasted = """
      Tag⇥Name⇥Kind⇥Site⇥Serial⇥Bought⇥Supplier
      LT-31⇥ThinkPad⇥Laptop⇥Leeds⇥S1⇥2024⇥CDW
      LT-32⇥ThinkPad⇥"⇥"⇥S2⇥2025⇥CDW
      LT-33⇥ThinkPad⇥Laptop⇥"⇥S3⇥"⇥CDW
      """
    tab = hire("Meg", :manager).paste(pasted.replace("⇥", "\t"))
    tab.type("Serial number", "Column 5: Serial")
    tab.click("Preview")
    expect rows(tab) == [
      "3 Problem Row 3 has a tab inside a cell. Check its quotation marks. ThinkPad LT-32",
      "4 Problem Row 4 has a tab inside a cell. Check its quotation marks. ThinkPad LT-33",
      "2 List ThinkPad LT-31 Laptop · Serial S1",
    ]
    expect tab.is_disabled(confirm)
  })
}

test "if the preview is out of date, she's told, and confirms the new one" {
  set_time_limit(2m)
  play(() => {
    (admin, meg, ann) = (the_admin(), hire("Meg", :manager), hire("Ann"))
    tab = meg.paste(two_rows)
    preview_with_holders(tab)
    admin.set_last_day(ann, march(31).plus_days(9) else panic("that's a date"))
    tab.click(confirm)
    expect tab.has_text(css("dialog"), "Something has changed since that preview")
    expect tab.is_visible("Last day Apr 9, 2027") and ann.offered() == []
    expect ann.client.send(Server.leavers.mine())?.is_cleared == true

    tab.click(confirm)
    expect ann.client.send(Server.leavers.mine())?.is_cleared == false
  })
}

test "a problem in row 4,990 of 5,000 is the first row that she's shown" {
  set_time_limit(2m)
  play(() => {
    lines = List.filled_by(5000, n => {
      "LT-{n + 1},{if n + 1 == 4990 { "" } else { "Mac" }},p{n / 10}@example.com,Pat"
    })

    tab = the_admin().paste(lines.join("\n"))
    preview_with_holders(tab)
    expect counts(tab) == "Listed 4,999, Offers 4,999, Invitations 500, Skipped 0, Problems 1"
    expect rows(tab)[0].starts_with("4990 Problem Row 4990 needs a name")
  })
}

test "an apostrophe before a number is dropped, so the register's own export has nothing new" {
  set_time_limit(2m)
  play(() => {
    (meg, ann) = (hire("Meg", :manager), hire("Ann"))
    tab = meg.paste("007,'19 MacBook Pro,Laptop\nK-1,Front door,key or pass\nK-2,Back door,Pass")
    tab.click("Preview")
    tab.click(confirm)
    listed = meg.client.send(Server.items.list())
    expect listed.map(item => item.details) == [
      Details { tag: "007", name: "19 MacBook Pro", kind: :laptop },
      Details { tag: "K-1", name: "Front door", kind: :pass },
      Details { tag: "K-2", name: "Back door", kind: :other },
    ]

    ann.accept(meg.issue(listed[0].id, ann))
    meg.retire(listed[2].id)
    exported = Text(meg.client.get("/register.csv").body)
    expect paste.split(exported)[1].cells[0] == "'007"
    again = meg.paste(exported)
    again.click("Preview")
    expect counts(again) == "Listed 0, Offers 0, Invitations 0, Skipped 3, Problems 0"
    expect again.is_visible("There's nothing new to import.") and again.is_disabled(confirm)
    expect meg.import_rows(exported, paste.first_choices(paste.split(exported))) fails e
      and e.message == "There's nothing new to import."
  })
}
