// A manager at the register's screens.
import test_tabs { css }
import server/scenarios
import ./items
import ./main { play }
import ./office { hire, the_manager }

with scenarios, test_tabs

test "the register counts each status, and shows the giver as the holder of what's on offer" {
  play(() => {
    (meg, ann, bo) = (the_manager(), hire("Ann"), hire("Bo"))
    _ = ann.pass_on(meg.equip(ann, "A-1"), bo)
    _ = meg.issue(meg.buy("A-2"), ann)
    for n in 1..=3 { _ = meg.equip(bo, "B-{n}") }
    for n in 1..=4 { _ = meg.buy("C-{n}") }
    meg.retire(meg.equip(ann, "D-1"))

    tab = meg.client.open_tab("/register")
    expect tab.texts(css(".stats dt")) == ["Issued", "On offer", "In stock", "Retired"]
    expect tab.texts(css(".stats dd")) == ["3", "2", "4", "1"]
    tab.type(css("input[type=search]"), "Ann")
    expect tab.texts(css("td .tag")) == ["A-1", "A-2"]
    expect tab.texts(css("td .holder")) == ["Ann", "The office"]
    expect tab.texts(css("td .under")) == ["Offered to Bo", "Offered to Ann"]
  })
}

test "a manager adds an item, once she has corrected a tag that's in use" {
  play(() => {
    meg = the_manager()
    tab = meg.client.open_tab("/register")
    expect tab.is_visible("Nothing is listed yet. Add your first item.")
    _ = meg.buy("LT-1")
    tab.click("Add an item")
    tab.type("Make and model", "Pixel")
    tab.type("Asset tag", "lt-1")
    tab.type("Kind of item", "Phone")
    tab.type("Serial number (optional)", "X99")
    tab.click("Add to the register")
    expect tab.is_visible("LT-1 is already the tag of ThinkPad.")
    tab.type("Asset tag", "PH-1")
    tab.click("Add to the register")

    added = copy meg.client.send(Server.items.list())[1]
    expect added.details
      == items.Details { tag: "PH-1", name: "Pixel", kind: :phone, serial: "X99" }
    expect tab.address() == "/register/{added.id}"
  })
}

test "an employee can't open the register" {
  play(() => {
    _ = the_manager().buy("LT-1")
    tab = hire("Ann").client.open_tab("/")
    expect tab.texts(css("nav a")) == ["My equipment"]
    tab.visit("/register")
    expect tab.is_visible("Go to my equipment") and not tab.has_text(css("body"), "LT-1")
  })
}
