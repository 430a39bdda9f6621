// Accepting several offers in one answer.
import tasks
import test_tabs { css }
import server/scenarios { becomes_true, wait }
import ./main { play }
import ./office { hire, last_friday, the_admin }
import ./shown { ShownOffer }
import ./state { Details }
import ./history
import ./holdings

with scenarios, test_tabs

test "she gets just the items that she ticked, each with its own line of history" {
  play(() => {
    (admin, ann, bo) = (the_admin(), hire("Ann"), hire("Bo"))
    (laptop, _) = (admin.issue(admin.buy("LT-1"), ann), admin.issue(admin.buy("PH-1"), ann))
    ann.accept_together([laptop, bo.pass_on(admin.equip(bo, "TB-1"), ann)])
    expect ann.held() == ["LT-1", "TB-1"] and ann.offered() == ["PH-1"] and bo.held() == []
    accepted = ann.client.send(Server.history.mine()).filter(event => event.kind == :accepted)
    expect accepted.map(event => event.giver.name) == ["Bo", "the office"]
  })
}

test "if any can't be accepted, none is, and each of those is named" {
  play(() => {
    (admin, ann, bo) = (the_admin(), hire("Ann"), hire("Bo"))
    (laptop, phone) = (admin.issue(admin.buy("LT-1"), ann), admin.issue(admin.buy("PH-1"), ann))
    tablet = bo.pass_on(admin.equip(bo, "TB-1"), ann)
    bo.withdraw(tablet)
    _ = bo.pass_on(tablet.item_id, ann)
    admin.set_details(phone.item_id, Details { tag: "PH-2", name: "Pixel" })
    expect ann.accept_together([laptop, phone, tablet]) fails e
      and e.message
        == "Nothing was accepted. "
          + "PH-1: This item has been edited since you saw it. Check it, and try again. "
          + "TB-1: That offer has been withdrawn, so nothing has changed hands."

    expect ann.accept_together([]) fails e and e.message == "Tick at least one offer."
    expect ann.accept_together([laptop, laptop]) fails e and e.message.contains("ticked once")
    admin.set_last_day(ann, last_friday())
    expect ann.accept_together([laptop]) fails e
      and e.message.contains("LT-1: Your last day is over")
    expect ann.held() == [] and ann.offered() == ["LT-1", "PH-2", "TB-1"]
  })
}

test "nobody ticks a return, or an offer to someone else" {
  play(() => {
    (admin, ann, mal) = (the_admin(), hire("Ann"), hire("Mal"))
    (own, anns) = (admin.issue(admin.buy("LT-1"), admin), admin.issue(admin.buy("LT-2"), ann))
    returning = ann.give_back(admin.equip(ann, "LT-3"))
    expect admin.accept_together([own, returning]) fails e
      and e.message.ends_with("LT-3: A return has to be answered by itself.")
    expect admin.accept_together([own, anns]) fails e
      and e.message.ends_with("LT-2: Only its receiver can answer an offer.")
    guess = ShownOffer { ..anns, details: Details { tag: "X", name: "A guess" } }
    expect mal.accept_together([guess]) fails e
      and e.message == "Nothing was accepted. X: There's no such offer."
    expect admin.held() == [] and ann.held() == ["LT-3"]
  })
}

test "when it races a withdrawal, she gets both items or neither" {
  play(() => {
    (admin, ann) = (the_admin(), hire("Ann"))
    (laptop, phone) = (admin.issue(admin.buy("LT-1"), ann), admin.issue(admin.buy("PH-1"), ann))
    accepts_at = each(0, 1)
    simulate(only: [], () => {
      refused = tasks.map_index(2, i => {
        if i == accepts_at {
          ann.accept_together([laptop, phone]) fails _
        } else {
          admin.withdraw(phone) fails _
        }
      })

      expect refused[0] != refused[1]
      expect ann.held().size == if refused[accepts_at] { 0 } else { 2 }
    })
  })
}

// ## At her screen

test "ticks are for several offers, and none starts ticked, even after Tick all" {
  play(() => {
    (admin, ann) = (the_admin(), hire("Ann"))
    _ = admin.issue(admin.buy("LT-1"), ann)
    tab = ann.client.open_tab("/")
    expect tab.count(css("[type=checkbox]")) == 0

    _ = admin.issue(admin.buy("PH-1"), ann)
    expect becomes_true(5s, () => tab.is_visible("Tick PH-1"))
    expect not tab.is_checked("Tick LT-1") and not tab.is_checked("Tick PH-1")
    expect tab.is_disabled("Accept the ticked items")
    tab.click("Tick all")

    _ = admin.issue(admin.buy("MN-1"), ann)
    expect becomes_true(5s, () => tab.is_visible("Tick MN-1"))
    expect tab.is_checked("Tick LT-1") and tab.is_checked("Tick PH-1")
    expect not tab.is_checked("Tick MN-1") and not tab.is_checked("Tick all")
    tab.set_network(each(:ok, :lost_reply(1)))
    tab.click("Accept the ticked items")
    expect becomes_true(15s, () => tab.is_visible("2 items are now on your list."))
    expect ann.held() == ["LT-1", "PH-1"] and ann.offered() == ["MN-1"]
  })
}

test "a ticked offer that's withdrawn or edited stops them all, whether or not her screen knows" {
  play(() => {
    (admin, ann, bo) = (the_admin(), hire("Ann"), hire("Bo"))
    admin.import_rows("LT-1,ThinkPad,ann@example.com\nPH-1,Pixel,ann@example.com")
    phone = copy ann.client.send(Server.holdings.mine()).incoming[1]
    tablet = bo.pass_on(admin.equip(bo, "TB-1"), ann)
    tab = ann.client.open_tab("/")
    tab.click("Tick all")

    (changed, is_behind) = (each("TB-1", "PH-1"), each(true, false))
    if is_behind {
      tab.set_network(:late_request(2s))
      tab.click("Accept the ticked items")
    }

    if changed == "TB-1" {
      bo.withdraw(tablet)
    } else {
      admin.set_details(phone.item_id, Details { tag: "PH-1", name: "Pixel 9" })
    }

    wait(5s)
    if not is_behind { tab.click("Accept the ticked items") }
    expect tab.has_text(css("body"), "Nothing was accepted. {changed}: ") and ann.held() == []

    tab.set_network(:ok)
    tab.click("Tick LT-1")
    tab.click("Tick PH-1")
    _ = admin.issue(admin.buy("MN-1"), ann)
    tab.click("Accept the ticked items")
    expect ann.held() == ["LT-1", "PH-1"] and ann.offered().has("MN-1")
    expect not tab.has_text(css("body"), "Nothing was accepted")
  })
}

test "an offer that she unticks, or answers by itself, is no longer ticked" {
  play(() => {
    (admin, ann) = (the_admin(), hire("Ann"))
    for number in 1..=4 { _ = admin.issue(admin.buy("LT-{number}"), ann) }
    tab = ann.client.open_tab("/")
    for target in ["Tick all", "Tick LT-1", "Accept LT-2", "Decline LT-3", "Decline it"] {
      tab.click(target)
    }

    tab.click("Accept the ticked items")
    expect ann.held() == ["LT-2", "LT-4"] and ann.offered() == ["LT-1"]
  })
}
