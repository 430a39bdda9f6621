// Employees at their own screens.
import test_tabs { BrowserTab, css }
import server/scenarios { becomes_true, wait }
import ./main { play }
import ./office { hire, the_admin }
import ./state { Details }

with scenarios, test_tabs

fn held(tab: BrowserTab) -> List<Text> { tab.texts(css(".held .item-name")) }

test "Ann passes her laptop to Bo, and both screens follow" {
  play(() => {
    (admin, ann, bo) = (the_admin(), hire("Ann"), hire("Bo"))
    _ = (admin.equip(ann, "LT-1"), admin.equip(ann, "PH-1", "Pixel"))
    (anns, bos) = (ann.client.open_tab("/"), bo.client.open_tab("/"))
    expect bos.is_visible("You don't hold any company equipment.")

    anns.click("Pass on LT-1")
    anns.type("Who gets it?", "example")
    expect anns.texts(css("[role=option]")) == ["Admin (admin@example.com)", "Bo (bo@example.com)"]
    anns.click("Bo (bo@example.com)")
    anns.type("Note (optional)", "On your desk")
    anns.click("Send offer")
    expect held(anns) == ["ThinkPad LT-1", "Pixel PH-1"]
      and anns.is_visible("Yours until Bo accepts")
    expect anns.is_visible("You hold 2 items, and nothing awaits your answer.")
    expect anns.texts(css("nav .count")) == []
    expect becomes_true(15s, () => bos.is_visible("From Ann to you"))
    expect bos.is_visible("On your desk") and bos.texts(css("nav .count")) == ["1"]
    expect bos.is_visible("You hold 0 items, and 1 offer awaits your answer.")

    bos.click("Accept LT-1")
    expect held(bos) == ["ThinkPad LT-1"] and bos.is_visible("ThinkPad is now on your list.")
    expect bos.texts(css(".timeline p"))
      == ["You accepted ThinkPad (LT-1) from Ann", "Ann offered ThinkPad (LT-1) to you"]
    expect becomes_true(15s, () => held(anns) == ["Pixel PH-1"])
  })
}

test "an item is someone's from the day they accept it" {
  play(() => {
    (admin, ann) = (the_admin(), hire("Ann"))
    offer = admin.issue(admin.buy("LT-1"), ann)
    wait(48h)
    ann.accept(offer)
    expect ann.client.open_tab("/").is_visible("Yours since Mar 3, 2027")
  })
}

test "Ann sees why Bo declined, returns the item, and changes her mind" {
  play(() => {
    (admin, ann, bo) = (the_admin(), hire("Ann"), hire("Bo"))
    _ = ann.pass_on(admin.equip(ann, "LT-1"), bo)
    bos = bo.client.open_tab("/")
    bos.click("Decline LT-1")
    bos.type("Reason (optional)", "It never came")
    bos.click("Decline it")
    expect bos.is_visible("You hold 0 items, and nothing awaits your answer.")

    anns = ann.client.open_tab("/")
    expect anns.is_visible("Bo declined ThinkPad (LT-1), so it stayed with you")
    expect anns.is_visible("It never came")
    anns.click("Return LT-1")
    anns.click("Return it")
    expect anns.is_visible("Yours until the office accepts")
    anns.click("Withdraw LT-1")
    expect anns.is_visible("Pass on LT-1")
  })
}

test "a name that's nobody's isn't guessed at" {
  play(() => {
    (admin, ann) = (the_admin(), hire("Ann"))
    _ = admin.equip(ann, "LT-1")
    tab = ann.client.open_tab("/")
    tab.click("Pass on LT-1")
    tab.type("Who gets it?", "Zed")
    tab.click("Send offer")
    expect tab.is_visible("Choose someone from the list.")
  })
}

test "Accept on an old screen says that the offer was withdrawn" {
  play(() => {
    (admin, ann, bo) = (the_admin(), hire("Ann"), hire("Bo"))
    laptop = admin.equip(ann, "LT-1")
    offer = ann.pass_on(laptop, bo)
    tab = bo.client.open_tab("/")
    tab.set_network(:late_request(2s))
    tab.click("Accept LT-1")
    ann.withdraw(offer)
    if each(false, true) { _ = ann.pass_on(laptop, bo) }
    expect becomes_true(
      15s,
      () => tab.is_visible("That offer has been withdrawn, so nothing has changed hands."),
    )
    expect held(tab) == [] and ann.held() == ["LT-1"]
  })
}

test "Accept on an old screen doesn't take on an item that has been edited into another" {
  play(() => {
    (admin, ann) = (the_admin(), hire("Ann"))
    item_id = admin.buy("HS-1", "Jabra", :headset)
    _ = admin.issue(item_id, ann)
    tab = ann.client.open_tab("/")
    tab.set_network(:late_request(2s))
    tab.click("Accept HS-1")
    admin.set_details(item_id, Details { tag: "LT-9", name: "MacBook" })
    wait(5s)
    expect ann.held() == [] and ann.offered() == ["LT-9"]
    expect tab.has_text(css("body"), "This item has been edited since you saw it.")

    tab.set_network(:ok)
    tab.click("Accept LT-9")
    expect ann.held() == ["LT-9"]
  })
}

test "an acceptance counts once, whatever the network does" {
  play(() => {
    (admin, ann) = (the_admin(), hire("Ann"))
    _ = admin.issue(admin.buy("LT-1"), ann)
    tab = ann.client.open_tab("/")
    tab.set_network(each(:lost_request(1), :lost_reply(1), :repeat(5s)))
    tab.click("Accept LT-1")
    wait(45s)
    expect held(tab) == ["ThinkPad LT-1"] and tab.count(css(".timeline li")) == 2
    expect not tab.has_text(css("body"), "already")
  })
}

test "a holder is told why an item came off her list" {
  play(() => {
    (admin, ann) = (the_admin(), hire("Ann"))
    (laptop, phone) = (admin.equip(ann, "LT-1"), admin.equip(ann, "PH-1", "Pixel"))
    admin.take_back(laptop)
    admin.retire(phone)
    tab = ann.client.open_tab("/")
    expect tab.texts(css(".timeline p"))[0..2] == [
      "Admin retired Pixel (PH-1) while you held it",
      "Admin took ThinkPad (LT-1) back from you",
    ]
    expect tab.texts(css(".timeline q")) == ["Lost", "Left on a desk"]
  })
}
