// What a manager and a leaver are shown as a last day comes and goes.
import test_tabs { css }
import server/scenarios { becomes_true, wait }
import ./main { play }
import ./office { hire, march, the_admin }

with scenarios, test_tabs

test "a manager enters a last day, and watches the leaver's list empty" {
  play(() => {
    (admin, ann, bo) = (the_admin(), hire("Ann"), hire("Bo"))
    (laptop, phone) = (admin.equip(ann, "LT-1"), admin.equip(ann, "PH-1"))
    (outgoing, incoming) = (ann.pass_on(laptop, bo), bo.pass_on(admin.equip(bo, "TB-1"), ann))
    _ = bo.give_back(admin.equip(bo, "LT-2"))

    tab = admin.client.open_tab("/leavers")
    expect tab.has_text(css("main"), "Nobody is leaving.")
    tab.click("Enter a last day")
    tab.type("Who is leaving?", "ann")
    tab.click("Ann (ann@example.com)")
    tab.type("Last working day", "2027-03-05")
    tab.click("Save")
    expect tab.texts(css(".last-day")) == ["Last day Mar 5, 2027 (in 4 days)"]
    expect tab.texts(css("h3")) == ["Still to come back (2)", "Unconfirmed handovers (2)"]
    expect tab.texts(css(".to-return .tag")) == ["LT-1", "PH-1"]
    expect tab.texts(css(".to-return small")) == ["Offered to Bo", "Not offered to anyone"]
    expect tab.texts(css(".route")) == ["From Ann to Bo", "From Bo to Ann"]

    bo.accept(outgoing)
    _ = ann.give_back(phone)
    expect becomes_true(15s, () => tab.is_visible("Accept PH-1"))
    tab.click("Accept PH-1")
    expect tab.texts(css("h3")) == ["Still to come back (0)", "Unconfirmed handovers (1)"]
    expect tab.texts(css(".leaver .badge")) == ["Not cleared yet"]
    ann.decline(incoming)
    expect becomes_true(15s, () => tab.texts(css(".leaver .badge")) == ["Cleared"])
  })
}

test "leavers are counted, and listed with the most urgent first" {
  play(() => {
    admin = the_admin()
    for (name, day, holds_item) in [
      ("Ann", 9, true), ("Bo", 1, false), ("Cy", 2, true), ("Di", 3, true), ("Ed", 4, false),
      ("Flo", 2, false),
    ] {
      leaver = hire(name)
      if holds_item { _ = admin.equip(leaver, "LT-{name}") }
      admin.set_last_day(leaver, march(day))
    }

    wait(48h)
    tab = admin.client.open_tab("/leavers")
    expect tab.texts(css(".stats dt")) == ["Overdue", "Not cleared yet", "Cleared"]
    expect tab.texts(css(".stats dd")) == ["1", "2", "3"]
    expect tab.texts(css(".leaver h2")) == ["Cy", "Di", "Ann", "Ed", "Flo", "Bo"]
    expect tab.texts(css(".leaver .badge"))[0..3]
      == ["Overdue", "Not cleared yet", "Not cleared yet"]
  })
}

test "a manager moves a last day, and then removes it" {
  play(() => {
    (admin, ann) = (the_admin(), hire("Ann"))
    admin.set_last_day(ann, march(5))
    tab = admin.client.open_tab("/leavers")
    tab.click("Change Ann's last day")
    tab.type("Last working day", "1027-03-02")
    tab.click("Save")
    expect tab.is_visible("Check the year.")
    tab.type("Last working day", "2027-03-02")
    tab.click("Save")
    expect tab.texts(css(".last-day")) == ["Last day Mar 2, 2027 (tomorrow)"]
    tab.click("Change Ann's last day")
    tab.click("They're staying after all")
    expect tab.has_text(css("main"), "Nobody is leaving.")
  })
}

test "a leaver is told her last day, and when she's cleared" {
  play(() => {
    (admin, ann) = (the_admin(), hire("Ann"))
    offer = admin.issue(admin.buy("LT-1"), ann)
    admin.set_last_day(ann, march(5))
    tab = ann.client.open_tab("/")
    expect tab.has_text(css(".alert"), "Your last working day: Mar 5, 2027 (in 4 days)")
    expect tab.has_text(css(".alert"), "You aren't cleared yet.")
    admin.withdraw(offer)
    expect becomes_true(15s, () => tab.has_text(css(".alert"), "You're cleared."))
  })
}

test "a leaver whose last day is over isn't shown as cleared while she holds a laptop" {
  play(() => {
    (admin, ann) = (the_admin(), hire("Ann"))
    laptop = admin.equip(ann, "LT-1")
    admin.set_last_day(ann, march(1))
    wait(24h)
    (anns, admins) = (ann.client.open_tab("/"), admin.client.open_tab("/people/{ann.id}"))
    expect anns.has_text(css(".alert"), "You aren't cleared yet.")
    expect admins.texts(css(".alert strong")) == ["Overdue."]

    admin.accept(ann.give_back(laptop))
    expect becomes_true(15s, () => anns.has_text(css(".alert"), "You're cleared."))
    expect becomes_true(15s, () => admins.texts(css(".alert strong")) == ["Cleared."])
  })
}
