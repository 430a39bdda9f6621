import test_tabs { css }
import server/scenarios { checkpoint, kill, start, wait }
import ./mailbox { address_of, mails }
import ./main { play }
import ./office { Worker, hire, the_admin }
import ./people
import ./items

fn summary(worker: Worker) -> List<Text> {
  worker.client.send(Server.history.mine()).map(event => "{event.actor.name} {event.kind.name}")
}

test "each person's history has their own handovers, newest first" with scenarios {
  play(() => {
    (admin, ann, bo, cy) = (the_admin(), hire("Ann"), hire("Bo"), hire("Cy"))
    laptop = admin.equip(ann, "LT-1")
    bo.decline(ann.pass_on(laptop, bo))
    admin.withdraw(ann.pass_on(laptop, cy))
    expect summary(bo) == ["Bo declined", "Ann offered"]
    expect summary(cy) == ["Admin withdrawn", "Ann offered"]
    expect summary(ann) == summary(cy) + summary(bo) + ["Ann accepted", "Admin offered"]
  })
}

test "a person's history has her latest 20 events, and an item's has them all" with scenarios {
  play(() => {
    (admin, ann, bo) = (the_admin(), hire("Ann"), hire("Bo"))
    laptop = admin.equip(ann, "LT-1")
    for n in 1..=11 { bo.decline(ann.pass_on(laptop, bo, "Try {n}")) }

    recent = bo.client.send(Server.history.mine())
    expect recent.size == 20 and recent[1].note == "Try 11" and recent[19].note == "Try 2"
    expect admin.client.send(Server.people.one(bo.id)).events == recent
    expect admin.client.send(Server.items.one(laptop)).events.size == 25
  })
}

test "a manager who takes a colleague's name is still known by her address"
    with scenarios, test_tabs {
  play(() => {
    (admin, meg, _) = (the_admin(), hire("Meg", :manager), hire("Bo"))
    laptop = admin.buy("LT-4")
    meg.retire(laptop)
    meg.rename(meg.id, "Meg", "Bo")
    expect admin.client.open_tab("/register/{laptop}").texts(css(".timeline p"))
      == ["Bo (meg@example.com) retired it", "You (admin@example.com) listed it"]
  })
}

test "every kind of line has its actor's address, even if all are called alike and have gone"
    with scenarios, test_tabs {
  play(() => {
    (admin, meg, ann, bo) = (the_admin(), hire("Meg", :manager), hire("Ann"), hire("Bo"))
    laptop = meg.equip(ann, "LT-1")
    bo.decline(ann.pass_on(laptop, bo))
    meg.withdraw(ann.give_back(laptop))
    meg.set_details(laptop, Details { tag: "LT-2", name: "ThinkPad" })
    meg.take_back(laptop)
    meg.retire(laptop)
    meg.restore(laptop)

    var addresses = Map<Text?, Text>()
    for (worker, name) in [(meg, "Meg"), (ann, "Ann"), (bo, "Bo")] {
      admin.rename(worker.id, name, "Sam")
      admin.disable(worker.id)
      addresses[worker.id] = address_of(name)
    }

    events = admin.client.send(Server.items.one(laptop)).events
    expect EventKind.all.all(kind => events.any(event => event.kind == kind))
    lines = admin.client.open_tab("/register/{laptop}").texts(css(".timeline p"))
    for i, event in events {
      expect lines[i].starts_with("Sam ({addresses[event.actor.id]}) ")
    }
  })
}

fn own_lines(worker: Worker) -> List<Text> { worker.client.open_tab("/").texts(css(".timeline p")) }

test "an edit doesn't change what anyone accepted, and only the holder is shown it"
    with scenarios, test_tabs {
  play(() => {
    (meg, ann, bo) = (hire("Meg", :manager), hire("Ann"), hire("Bo"))
    item_id = meg.equip(bo, "HS-1", "Headset")
    ann.accept(bo.pass_on(item_id, ann))
    meg.set_details(item_id, Details { tag: "LT-9", name: "MacBook Pro" })
    if each(false, true) {
      kill()
      start([])
    }

    expect ann.client.open_tab("/").texts(css(".held .item-name")) == ["MacBook Pro LT-9"]
    register = meg.client.open_tab("/register")
    expect register.is_visible("MacBook Pro") and register.is_visible("LT-9")
    expect own_lines(ann) == [
      "Headset (HS-1): Meg changed the tag from HS-1 to LT-9 and the name from Headset to MacBook Pro",
      "You accepted Headset (HS-1) from Bo",
      "Bo offered Headset (HS-1) to you",
    ]
    expect own_lines(bo) == [
      "Ann accepted Headset (HS-1) from you",
      "You offered Headset (HS-1) to Ann",
      "You accepted Headset (HS-1) from the office",
      "Meg issued Headset (HS-1) to you",
    ]
  })
}

test "an edit's line has just what changed, and no mail is sent" with scenarios, test_tabs {
  play(() => {
    (admin, ann) = (the_admin(), hire("Ann"))
    item_id = admin.equip(ann, "HS-1", "Jabra", :headset)
    wait(1m)
    since = checkpoint()
    admin.set_details(item_id, Details { tag: "PH-1", name: "Pixel", kind: :phone, serial: "X9" })
    admin.set_details(item_id, Details { tag: "PH-1", name: "Pixel", kind: :phone })
    expect own_lines(ann)[0..2] == [
      "Pixel (PH-1): Admin changed the serial number from X9 to (blank)",
      "Jabra (HS-1): Admin changed the tag from HS-1 to PH-1, the name from Jabra to Pixel, the kind from Headset to Phone and the serial number from (blank) to X9",
    ]
    wait(1m)
    expect mails("Ann", since) == []
  })
}

test "a line that was saved without details shows today's" {
  (todays, at) = (Details { tag: "LT-9", name: "MacBook Pro" }, Moment.epoch())
  var db = State {}
  db.items.insert("laptop", state.Item { details: todays, since: at })
  saved = Event {
    item_id: "laptop",
    kind: :edited,
    at,
    actor_id: "meg",
    giver: :office,
    receiver: :office,
    note: "It was a headset.",
  }

  line = show(db, "1", saved)
  expect line.details == todays and line.edited_to is none and line.note == saved.note
}
