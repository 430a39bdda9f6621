// A manager at the register's screens.
import test_tabs { css }
import server/scenarios { becomes_true }
import ./items
import ./main { play }
import ./office { hire, the_admin }
import ./holdings

with scenarios, test_tabs

test "the register counts each status, and shows the giver as the holder of what's on offer" {
  play(() => {
    (admin, ann, bo) = (the_admin(), hire("Ann"), hire("Bo"))
    _ = ann.pass_on(admin.equip(ann, "A-1"), bo)
    _ = admin.issue(admin.buy("A-2"), ann)
    for n in 1..=3 { _ = admin.equip(bo, "B-{n}") }
    for n in 1..=4 { _ = admin.buy("C-{n}") }
    admin.retire(admin.equip(ann, "D-1"))

    tab = admin.client.open_tab("/register")
    expect tab.texts(css(".stats dt")) == ["Issued", "On offer", "In stock", "Retired"]
    expect tab.texts(css(".stats dd")) == ["3", "2", "4", "1"]
    tab.type(css("input[type=search]"), "Ann")
    expect tab.texts(css("td .tag")) == ["A-1", "A-2"]
    expect tab.texts(css("td .holder")) == ["Ann", "The office"]
    expect tab.texts(css("td:nth-child(6)")) == ["Mar 1, 2027", "Mar 1, 2027"]
    expect tab.texts(css("td .under")) == ["Offered to Bo", "Offered to Ann"]
  })
}

test "a manager adds an item, once she has corrected a tag that's in use" {
  play(() => {
    admin = the_admin()
    tab = admin.client.open_tab("/register")
    expect tab.is_visible("Nothing is listed yet. Add your first item.")
    _ = admin.buy("LT-1")
    tab.click("Add an item")
    tab.type("Make and model", "Pixel")
    tab.type("Asset tag", "lt-1")
    tab.type("Kind of item", "Phone")
    tab.type("Serial number (optional)", "X99")
    tab.click("Add to the register")
    expect tab.is_visible("LT-1 is already the tag of ThinkPad.")
    tab.type("Asset tag", "PH-1")
    tab.click("Add to the register")

    added = copy admin.client.send(Server.items.list())[1]
    expect added.details
      == items.Details { tag: "PH-1", name: "Pixel", kind: :phone, serial: "X99" }
    expect tab.address() == "/register/{added.id}"
  })
}

test "an employee can't open the register" {
  play(() => {
    _ = the_admin().buy("LT-1")
    tab = hire("Ann").client.open_tab("/")
    expect tab.texts(css("nav a")) == ["My equipment"]
    tab.visit("/register")
    expect tab.is_visible("Go to my equipment") and not tab.has_text(css("body"), "LT-1")
  })
}

test "an item's screen says who has it, and tells its whole story" {
  play(() => {
    (admin, ann, bo) = (the_admin(), hire("Ann"), hire("Bo"))
    (laptop, _) = (admin.buy("LT-1"), admin.equip(bo, "LT-2"))
    tab = admin.client.open_tab("/register/{laptop}")
    tab.click("Edit")
    tab.type("Make and model", "ThinkPad X1")
    tab.click("Save")
    tab.click("Issue")
    tab.type("Who gets it?", "ann")
    tab.click("Ann (ann@example.com)")
    tab.click("Issue it")
    expect tab.is_visible("The office has it now") and tab.is_visible("From the office to Ann")

    ann.accept(ann.client.send(Server.holdings.mine()).incoming[0])
    _ = ann.pass_on(laptop, bo)
    expect becomes_true(15s, () => tab.is_visible("From Ann to Bo"))
      and tab.is_visible("Ann has it now")
    tab.click("Take back")
    tab.type("Reason", "Left at reception")
    tab.click("Take it back")
    tab.click("Retire")
    tab.type("Reason", "Cracked")
    tab.click("Retire it")
    expect tab.is_visible("It's out of use")
    tab.click("Put back in stock")
    expect tab.texts(css(".timeline p")) == [
      "You (admin@example.com) put it back in stock",
      "You (admin@example.com) retired it",
      "You (admin@example.com) took it back from Ann",
      "You (admin@example.com) withdrew the offer of it to Bo",
      "Ann (ann@example.com) offered it to Bo",
      "Ann (ann@example.com) accepted it from the office",
      "You (admin@example.com) issued it to Ann",
      "You (admin@example.com) changed the name from ThinkPad to ThinkPad X1",
      "You (admin@example.com) listed it",
    ]
    expect tab.texts(css(".timeline q")) == ["Cracked", "Left at reception"]
  })
}

test "an edit that changes nothing closes its dialog, and adds no line" {
  play(() => {
    meg = hire("Meg", :manager)
    tab = meg.client.open_tab("/register/{meg.buy("LT-1")}")
    tab.click("Edit")
    tab.click("Save")
    expect tab.count(css("dialog[open]")) == 0
    expect tab.texts(css(".timeline p")) == ["You (meg@example.com) listed it"]
  })
}

test "Take back is stopped if the item changes hands while its dialog is open" {
  play(() => {
    (admin, ann, bo) = (the_admin(), hire("Ann"), hire("Bo"))
    laptop = admin.equip(ann, "LT-1")
    tab = admin.client.open_tab("/register/{laptop}")
    tab.click("Take back")
    tab.type("Reason", "Ann has left")
    bo.accept(ann.pass_on(laptop, bo))
    expect becomes_true(15s, () => tab.has_text(css("dialog"), "Bo's list"))
    tab.click("Take it back")
    expect tab.has_text(css("dialog"), "changed since you opened it") and bo.held() == ["LT-1"]
  })
}

test "an item isn't taken back or retired until a reason is given" {
  play(() => {
    (admin, ann) = (the_admin(), hire("Ann"))
    tab = admin.client.open_tab("/register/{admin.equip(ann, "LT-1")}")
    (opener, button) = each(("Take back", "Take it back"), ("Retire", "Retire it"))
    tab.click(opener)
    tab.type("Reason", "  ")
    tab.click(button)
    expect tab.is_visible("Say why, in up to 300 characters.") and ann.held() == ["LT-1"]
    tab.type("Reason", "Broken")
    tab.click(button)
    expect ann.held() == []
  })
}

test "a manager sees open offers oldest first, and confirms a return" {
  play(() => {
    (admin, ann, bo) = (the_admin(), hire("Ann"), hire("Bo"))
    ids = [1, 2, 3, 4].map(n => admin.equip(ann, "LT-{n}"))
    _ = (ann.pass_on(ids[1], bo), ann.pass_on(ids[0], bo), ann.give_back(ids[2]))
    ann.withdraw(ann.give_back(ids[3]))

    tab = admin.client.open_tab("/handovers")
    expect tab.texts(css("#returns .tag")) == ["LT-3"] and tab.texts(css("nav .count")) == ["1"]
    expect tab.texts(css("#others .tag")) == ["LT-2", "LT-1"] and not tab.is_visible("Accept LT-1")
    tab.click("Accept LT-3")
    tab.click("Withdraw LT-2")
    expect tab.is_visible("Nobody is returning anything.") and tab.texts(css("nav .count")) == []
    expect ann.held() == ["LT-1", "LT-2", "LT-4"] and bo.offered() == ["LT-1"]
  })
}
