import calls { Edit }
import test_tabs { css }
import server/scenarios
import ./main { play }
import ./office { Worker, hire, the_manager }
import ./people
import ./items

fn summary(worker: Worker) -> List<Text> {
  worker.client.send(Server.history.mine()).map(event => "{event.actor.name} {event.kind.name}")
}

test "each person's history has their own handovers, newest first" with scenarios {
  play(() => {
    (meg, ann, bo, cy) = (the_manager(), hire("Ann"), hire("Bo"), hire("Cy"))
    laptop = meg.equip(ann, "LT-1")
    bo.decline(ann.pass_on(laptop, bo))
    meg.withdraw(ann.pass_on(laptop, cy))
    expect summary(bo) == ["Bo declined", "Ann offered"]
    expect summary(cy) == ["Admin withdrawn", "Ann offered"]
    expect summary(ann) == summary(cy) + summary(bo) + ["Ann accepted", "Admin offered"]
  })
}

test "a person's history has her latest 20 events, and an item's has them all" with scenarios {
  play(() => {
    (meg, ann, bo) = (the_manager(), hire("Ann"), hire("Bo"))
    laptop = meg.equip(ann, "LT-1")
    for n in 1..=11 { bo.decline(ann.pass_on(laptop, bo, "Try {n}")) }

    recent = bo.client.send(Server.history.mine())
    expect recent.size == 20 and recent[1].note == "Try 11" and recent[19].note == "Try 2"
    expect meg.client.send(Server.people.one(bo.id)).events == recent
    expect meg.client.send(Server.items.one(laptop)).events.size == 25
  })
}

test "a manager who takes a colleague's name is still known by her address"
    with scenarios, test_tabs {
  play(() => {
    (admin, meg, _) = (the_manager(), hire("Meg", :manager), hire("Bo"))
    laptop = admin.buy("LT-4")
    meg.retire(laptop)
    _ = meg.client.send(Server.people.rename(meg.id, Edit.of("Meg", "Bo")))
    expect admin.client.open_tab("/register/{laptop}").texts(css(".timeline p"))
      == ["Bo (meg@example.com) retired it", "You (admin@example.com) listed it"]
  })
}
