// Choosing who gets an item, when some people are leaving soon.
import test_tabs { BrowserTab, css }
import server/scenarios { becomes_true, checkpoint, wait }
import ./holdings
import ./leavers
import ./mailbox { mails }
import ./main { play }
import ./office { hire, last_friday, march, the_admin }
import ./person_picker { start_issuing, suggestions, who_gets_it }

with scenarios, test_tabs

fn warnings(tab: BrowserTab) -> List<Text> { tab.texts(css("dialog .alert")) }

// Picks the one suggestion that has this mailbox, and returns the warnings that then show.
fn choose(tab: BrowserTab, mailbox: Str) -> List<Text> {
  tab.type(who_gets_it, "{mailbox}@")
  tab.click(css("[role=option]"))
  warnings(tab)
}

fn warning(name: Str, date: Str) -> List<Text> {
  ["{name}'s last day is {date}. This item would have to come back by then."]
}

test "the warning follows the choice, and one press makes the usual offer" {
  set_time_limit(2m)
  play(() => {
    (meg, ann, _) = (hire("Meg", :manager), hire("Ann"), hire("Bo"))
    meg.set_last_day(ann, march(5))
    expect ann.client.send(Server.leavers.mine())?.is_cleared == true
    (tab, since) = (start_issuing(meg), checkpoint())
    expect suggestions(tab, "ann") == ["Ann (ann@example.com) Last day Mar 5, 2027"]
    expect warnings(tab) == [] and suggestions(tab, "bo") == ["Bo (bo@example.com)"]
    expect choose(tab, "ann") == warning("Ann", "Mar 5, 2027")
    expect tab.count(css("dialog .alert + footer")) == 1
    expect choose(tab, "bo") == []

    // Typing her whole label chooses her too.
    tab.type(who_gets_it, "Ann (ann@example.com)")
    expect warnings(tab) == warning("Ann", "Mar 5, 2027")
    tab.type(who_gets_it, "")
    expect warnings(tab) == []

    expect choose(tab, "ann") == warning("Ann", "Mar 5, 2027")
    tab.click("Issue it")
    expect ann.offered() == ["LT-1"] and ann.client.send(Server.leavers.mine())?.is_cleared == false
    expect tab.texts(css(".timeline p"))
      == ["You (meg@example.com) issued it to Ann", "You (meg@example.com) listed it"]
    expect mails("Ann", since).size == 1
    expect mails("Ann", since)[0]
      .starts_with("ThinkPad (LT-1) has been offered to you by the office.")
  })
}

test "the date follows a last day that's entered, changed and removed, and her entries stay" {
  set_time_limit(2m)
  play(() => {
    (admin, meg, bo) = (the_admin(), hire("Meg", :manager), hire("Bo"))
    _ = admin.equip(meg, "PH-1", "Pixel")
    tab = meg.client.open_tab("/")
    tab.click("Pass on PH-1")
    expect choose(tab, "bo") == []
    tab.type("Note (optional)", "Just for the demo")
    tab.click(who_gets_it)

    admin.set_last_day(bo, march(9))
    expect becomes_true(5s, () => warnings(tab) == warning("Bo", "Mar 9, 2027"))
    expect tab.texts(css("[role=option]"))[1] == "Bo (bo@example.com) Last day Mar 9, 2027"
    admin.move_last_day(bo, march(9), march(12))
    expect becomes_true(5s, () => warnings(tab) == warning("Bo", "Mar 12, 2027"))
    expect tab.texts(css("[role=option]"))[1] == "Bo (bo@example.com) Last day Mar 12, 2027"
    admin.remove_last_day(bo, march(12))
    expect becomes_true(5s, () => warnings(tab) == [])
    expect tab.texts(css("[role=option]"))[1] == "Bo (bo@example.com)"

    expect tab.value(who_gets_it) == "Bo (bo@example.com)"
    expect tab.value("Note (optional)") == "Just for the demo"
    tab.press("escape")
    tab.click("Send offer")
    expect bo.client.send(Server.holdings.mine()).incoming.map(it => it.note)
      == ["Just for the demo"]
  })
}

test "a date shows once the last day will be over within 30 days" {
  set_time_limit(2m)
  play(() => {
    (meg, ann, bo) = (hire("Meg", :manager), hire("Ann"), hire("Bo"))
    meg.set_last_day(ann, march(30))
    meg.set_last_day(bo, march(31))
    tab = start_issuing(meg)
    expect suggestions(tab, "example") == [
      "Admin (admin@example.com)",
      "Ann (ann@example.com) Last day Mar 30, 2027",
      "Bo (bo@example.com)",
      "Meg (meg@example.com)",
    ]
    expect choose(tab, "ann") == warning("Ann", "Mar 30, 2027") and choose(tab, "bo") == []

    wait(24h)
    expect warnings(tab) == warning("Bo", "Mar 31, 2027")
    expect choose(tab, "ann") == warning("Ann", "Mar 30, 2027")
    expect suggestions(tab, "example")[1..3] == [
      "Ann (ann@example.com) Last day Mar 30, 2027",
      "Bo (bo@example.com) Last day Mar 31, 2027",
    ]
  })
}

test "a date shows on the last day itself, and after that she isn't suggested" {
  set_time_limit(2m)
  play(() => {
    (meg, ann, bo) = (hire("Meg", :manager), hire("Ann"), hire("Bo"))
    meg.set_last_day(ann, march(1))
    meg.set_last_day(bo, last_friday())
    tab = start_issuing(meg)
    expect suggestions(tab, "example") == [
      "Admin (admin@example.com)",
      "Ann (ann@example.com) Last day Mar 1, 2027",
      "Meg (meg@example.com)",
    ]
    expect choose(tab, "ann") == warning("Ann", "Mar 1, 2027")

    wait(24h)
    expect warnings(tab) == []
    expect suggestions(tab, "example") == ["Admin (admin@example.com)", "Meg (meg@example.com)"]
  })
}

test "a namesake has no date, and typing doesn't match one" {
  set_time_limit(2m)
  play(() => {
    (meg, ann, namesake) = (hire("Meg", :manager), hire("Ann"), hire("Ann2"))
    meg.rename(namesake.id, "Ann2", "Ann")
    meg.set_last_day(ann, march(5))
    tab = start_issuing(meg)
    expect suggestions(tab, "ann")
      == ["Ann (ann@example.com) Last day Mar 5, 2027", "Ann (ann2@example.com)"]
    expect suggestions(tab, "Last day") == [] and suggestions(tab, "Mar 5") == []
    expect choose(tab, "ann") == warning("Ann", "Mar 5, 2027") and choose(tab, "ann2") == []
  })
}

fn fits_phone(tab: BrowserTab, target: Str) -> Bool {
  box = tab.bounding_box(target)
  box.x >= 0.0 and box.x + box.width <= 390.0 and not tab.overflows_horizontally(target)
}

test "the whole date can be read on a phone, even after the longest name" {
  set_time_limit(2m)
  name = each(Text("Ann"), "Ann".repeat(33))
  play(() => {
    (meg, ann) = (hire("Meg", :manager), hire("Ann"))
    meg.rename(ann.id, "Ann", name)
    meg.set_last_day(ann, march(5))
    tab = start_issuing(meg)
    tab.resize(390, 800)
    expect suggestions(tab, "ann") == ["{name} (ann@example.com) Last day Mar 5, 2027"]
    expect fits_phone(tab, css("[role=option]")) and fits_phone(tab, css("[role=option] .badge"))
    expect choose(tab, "ann") == warning(name, "Mar 5, 2027")
    expect fits_phone(tab, css("dialog")) and fits_phone(tab, css("dialog .alert"))
  })
}

test "an employee's dialog is the same whether or not her colleague is leaving" {
  set_time_limit(2m)
  is_leaving = each(false, true)
  play(() => {
    (meg, ann, bo) = (hire("Meg", :manager), hire("Ann"), hire("Bo"))
    _ = meg.equip(ann, "PH-1", "Pixel")
    if is_leaving { meg.set_last_day(bo, march(5)) }
    tab = ann.client.open_tab("/")
    tab.click("Pass on PH-1")
    expect suggestions(tab, "bo") == ["Bo (bo@example.com)"]
    tab.click("Bo (bo@example.com)")
    expect tab.texts(css("dialog")) == [
      "Pass to a colleague Pixel PH-1 It stays on your list until they accept. Who gets it? Note (optional) Cancel Send offer",
    ]
    tab.click("Send offer")
    expect bo.offered() == ["PH-1"] and not tab.received_text().contains("2027-03-05")
  })
}
