import random
import server/scenarios
import ./account { signed_in }
import ./leavers
import ./main { play }
import ./office { Worker, hire, march, the_manager }

with scenarios

test "no two items have the same tag, however it's typed" {
  play(() => {
    manager = signed_in("admin")
    _ = manager.send(Server.items.add(Details { tag: "LT-1", name: "ThinkPad" }))
    for tag in ["LT-1", "lt-1", " LT-1 "] {
      expect manager.send(Server.items.add(Details { tag, name: "Pixel" })) fails e
        and e.message == "LT-1 is already the tag of ThinkPad."
    }

    expect manager.send(Server.items.list()).size == 1
  })
}

test "an edit keeps an item's holder, and can't take another's tag or undo a newer edit" {
  play(() => {
    (meg, ann) = (the_manager(), hire("Ann"))
    (laptop, _) = (meg.equip(ann, "LT-1"), meg.buy("LT-2"))
    original = Details { tag: "LT-1", name: "ThinkPad" }
    expect meg.client.send(Server.items.update(laptop, retagged(original, "lt-2"))) fails e
      and e.message.contains("already the tag")
    _ = meg.client.send(Server.items.update(laptop, retagged(original, "LT-3")))
    expect meg.client.send(Server.items.update(laptop, retagged(original, "LT-4"))) fails e
      and e.code == "changed_elsewhere"
    expect ann.held() == ["LT-3"]
  })
}

fn retagged(details: Details, tag: Str) -> Edit<Details> {
  Edit.of(details, Details { ..details, tag })
}

test "taking an item back or retiring it withdraws its offer" {
  play(() => {
    (meg, ann, bo) = (the_manager(), hire("Ann"), hire("Bo"))
    laptop = meg.equip(ann, "LT-1")
    offer = ann.pass_on(laptop, bo)
    if each(true, false) { meg.take_back(laptop) } else { meg.retire(laptop) }
    expect bo.accept(offer) fails e and e.message.contains("has been withdrawn")
    expect ann.held() == [] and bo.held() == [] and bo.offered() == []
  })
}

test "an item that has changed hands isn't taken back or retired from an old screen" {
  play(() => {
    (meg, ann, bo) = (the_manager(), hire("Ann"), hire("Bo"))
    laptop = meg.equip(ann, "LT-1")
    seen = meg.look_at(laptop)
    expect ann.client.send(Server.items.take_back(seen, "Done")) fails e and e.kind is :forbidden
    expect ann.client.send(Server.items.retire(seen, "Lost")) fails e and e.kind is :forbidden
    bo.accept(ann.pass_on(laptop, bo))
    expect meg.client.send(Server.items.take_back(seen, "Found")) fails e
      and e.message.contains("since you saw it")
    expect meg.client.send(Server.items.retire(seen, "Lost")) fails e
      and e.message.contains("since you saw it")
    expect bo.held() == ["LT-1"]
  })
}

test "an item that has since been offered isn't taken back or retired from an old screen" {
  play(() => {
    (meg, ann, bo) = (the_manager(), hire("Ann"), hire("Bo"))
    laptop = meg.equip(ann, "LT-1")
    seen = meg.look_at(laptop)
    _ = ann.pass_on(laptop, bo)
    expect meg.client.send(Server.items.take_back(seen, "Found")) fails e
      and e.message.contains("since you saw it")
    expect meg.client.send(Server.items.retire(seen, "Lost")) fails e
      and e.message.contains("since you saw it")
    expect ann.held() == ["LT-1"] and bo.offered() == ["LT-1"]
  })
}

test "an item that has been issued to the same person again isn't taken back from an old screen" {
  play(() => {
    (meg, mo, ann) = (the_manager(), hire("Mo", :manager), hire("Ann"))
    laptop = meg.equip(ann, "LT-1")
    meg.set_last_day(ann, march(19))
    taking_back = Server.items.take_back(meg.look_at(laptop), "Left on a desk")
    mo.take_back(laptop)
    ann.accept(mo.issue(laptop, ann))

    expect meg.client.send(taking_back) fails e and e.message.contains("since you saw it")
    expect ann.client.send(Server.leavers.mine())?.is_cleared == false
  })
}

type Happening = edit_details | issue | give_back | accept | withdraw | take_back | retire | restore

// Fails if it can't happen to the item as it stands.
fn Happening.happen(self, meg: Worker, id: Str) {
  item = copy meg.client.send(Server.items.one(id)).item
  other_tag = if item.details.tag == "LT-1" { "LT-2" } else { "LT-1" }
  match self {
    :edit_details => _ = meg.client.send(Server.items.update(id, retagged(item.details, other_tag)))
    :issue => _ = meg.issue(id, meg)
    :give_back => _ = meg.give_back(id)
    :accept => meg.accept(item.offer else fail calls.not_found())
    :withdraw => meg.withdraw(item.offer else fail calls.not_found())
    :take_back => meg.take_back(id)
    :retire => meg.retire(id)
    :restore => meg.restore(id)
  }
}

test "once anything has happened to an item, no earlier screen can decide about it" {
  seed = each(0..4)
  play(() => {
    meg = the_manager()
    laptop = meg.buy("LT-1")
    var dice = random.new(seed), old_screens = List<Seen<Whereabouts>>()
    for _ in 0..30 {
      latest = meg.look_at(laptop)
      Happening.all[dice.below(Happening.all.size)].happen(meg, laptop) catch _ { continue }
      old_screens.push(latest)
      for seen in old_screens {
        expect meg.client.send(Server.items.take_back(seen, "Found")) fails e
          and e.code == "changed_elsewhere"
        expect meg.client.send(Server.items.retire(seen, "Lost")) fails e
          and e.code == "changed_elsewhere"
        expect meg.client.send(Server.items.restore(seen)) fails e and e.code == "changed_elsewhere"
      }
    }

    expect old_screens.size >= 8
  })
}

test "a reason isn't blank, and has up to 300 characters" {
  expect Reason.of(each("", " ", "\n\t", "\u{a0}")) is none
  expect Reason.of("é".repeat(300)) is not none and Reason.of("é".repeat(301)) is none
}

test "a retired item can't be issued until it's restored" {
  play(() => {
    (meg, ann) = (the_manager(), hire("Ann"))
    laptop = meg.buy("LT-1")
    meg.retire(laptop)
    expect meg.issue(laptop, ann) fails e and e.message == "That item has been retired."
    meg.restore(laptop)
    ann.accept(meg.issue(laptop, ann))
    expect meg.restore(laptop) fails e and e.message.contains("already back")
    expect ann.held() == ["LT-1"]
  })
}
