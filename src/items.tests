import random
import server/scenarios
import ./leavers
import ./main { play }
import ./office { Worker, hire, march, the_admin }

with scenarios

test "no two items have the same tag, however it's typed" {
  play(() => {
    admin = the_admin()
    _ = admin.buy("LT-1")
    for tag in ["LT-1", "lt-1", " LT-1 "] {
      expect admin.buy(tag, "Pixel") fails e and e.message == "LT-1 is already the tag of ThinkPad."
    }

    expect admin.client.send(Server.items.list()).size == 1
  })
}

test "an edit keeps an item's holder, and can't take another's tag or undo a newer edit" {
  play(() => {
    (admin, ann) = (the_admin(), hire("Ann"))
    (laptop, _) = (admin.equip(ann, "LT-1"), admin.buy("LT-2"))
    original = Details { tag: "LT-1", name: "ThinkPad" }
    expect admin.client.send(Server.items.update(laptop, retagged(original, "lt-2"))) fails e
      and e.message.contains("already the tag")
    _ = admin.client.send(Server.items.update(laptop, retagged(original, "LT-3")))
    expect admin.client.send(Server.items.update(laptop, retagged(original, "LT-4"))) fails e
      and e.code == "changed_elsewhere"
    expect ann.held() == ["LT-3"]
  })
}

fn retagged(details: Details, tag: Str) -> Edit<Details> {
  Edit.of(details, Details { ..details, tag })
}

test "taking an item back or retiring it withdraws its offer" {
  play(() => {
    (admin, ann, bo) = (the_admin(), hire("Ann"), hire("Bo"))
    laptop = admin.equip(ann, "LT-1")
    offer = ann.pass_on(laptop, bo)
    if each(true, false) { admin.take_back(laptop) } else { admin.retire(laptop) }
    expect bo.accept(offer) fails e and e.message.contains("has been withdrawn")
    expect ann.held() == [] and bo.held() == [] and bo.offered() == []
  })
}

test "an item that has changed hands isn't taken back or retired from an old screen" {
  play(() => {
    (admin, ann, bo) = (the_admin(), hire("Ann"), hire("Bo"))
    laptop = admin.equip(ann, "LT-1")
    seen = admin.look_at(laptop)
    expect ann.client.send(Server.items.take_back(seen, "Done")) fails e and e.kind is :forbidden
    expect ann.client.send(Server.items.retire(seen, "Lost")) fails e and e.kind is :forbidden
    bo.accept(ann.pass_on(laptop, bo))
    expect admin.client.send(Server.items.take_back(seen, "Found")) fails e
      and e.message.contains("since you saw it")
    expect admin.client.send(Server.items.retire(seen, "Lost")) fails e
      and e.message.contains("since you saw it")
    expect bo.held() == ["LT-1"]
  })
}

test "an item that has since been offered isn't taken back or retired from an old screen" {
  play(() => {
    (admin, ann, bo) = (the_admin(), hire("Ann"), hire("Bo"))
    laptop = admin.equip(ann, "LT-1")
    seen = admin.look_at(laptop)
    _ = ann.pass_on(laptop, bo)
    expect admin.client.send(Server.items.take_back(seen, "Found")) fails e
      and e.message.contains("since you saw it")
    expect admin.client.send(Server.items.retire(seen, "Lost")) fails e
      and e.message.contains("since you saw it")
    expect ann.held() == ["LT-1"] and bo.offered() == ["LT-1"]
  })
}

test "an item that has been issued to the same person again isn't taken back from an old screen" {
  play(() => {
    (admin, mo, ann) = (the_admin(), hire("Mo", :manager), hire("Ann"))
    laptop = admin.equip(ann, "LT-1")
    admin.set_last_day(ann, march(19))
    taking_back = Server.items.take_back(admin.look_at(laptop), "Left on a desk")
    mo.take_back(laptop)
    ann.accept(mo.issue(laptop, ann))

    expect admin.client.send(taking_back) fails e and e.message.contains("since you saw it")
    expect ann.client.send(Server.leavers.mine())?.is_cleared == false
  })
}

test "what's in stock isn't taken back, and what's retired isn't retired again" {
  play(() => {
    meg = hire("Meg", :manager)
    (in_stock, retired) = (meg.buy("LT-1"), meg.buy("LT-2"))
    meg.retire(retired)
    expect meg.take_back(in_stock) fails e and e.message == "The office already has it."
    expect meg.retire(retired) fails e and e.message == "That item has already been retired."
    expect meg.client.send(Server.items.one(in_stock)).events.size == 1
    expect meg.client.send(Server.items.one(retired)).events.size == 2
  })
}

type Happening = edit_details | issue | give_back | accept | withdraw | take_back | retire | restore

// Fails if it can't happen to the item as it stands.
fn Happening.happen(self, admin: Worker, id: Str) {
  item = copy admin.client.send(Server.items.one(id)).item
  other_tag = if item.details.tag == "LT-1" { "LT-2" } else { "LT-1" }
  match self {
    :edit_details =>
      _ = admin.client.send(Server.items.update(id, retagged(item.details, other_tag)))
    :issue => _ = admin.issue(id, admin)
    :give_back => _ = admin.give_back(id)
    :accept => admin.accept(item.offer else fail calls.not_found())
    :withdraw => admin.withdraw(item.offer else fail calls.not_found())
    :take_back => admin.take_back(id)
    :retire => admin.retire(id)
    :restore => admin.restore(id)
  }
}

test "once anything has happened to an item, no earlier screen can decide about it" {
  seed = each(0..4)
  play(() => {
    admin = the_admin()
    laptop = admin.buy("LT-1")
    var dice = random.new(seed), old_screens = List<Seen<Whereabouts>>()
    for _ in 0..30 {
      latest = admin.look_at(laptop)
      Happening.all[dice.below(Happening.all.size)].happen(admin, laptop) catch _ { continue }
      old_screens.push(latest)
      for seen in old_screens {
        expect admin.client.send(Server.items.take_back(seen, "Found")) fails e
          and e.code == "changed_elsewhere"
        expect admin.client.send(Server.items.retire(seen, "Lost")) fails e
          and e.code == "changed_elsewhere"
        expect admin.client.send(Server.items.restore(seen)) fails e
          and e.code == "changed_elsewhere"
      }
    }

    expect old_screens.size >= 8
  })
}

test "a reason isn't blank, and has up to 300 characters" {
  expect Reason.of(each("", " ", "\n\t", "\u{a0}")) is none
  expect Reason.of("é".repeat(300)) is not none and Reason.of("é".repeat(301)) is none
}

test "a retired item can't be issued until it's restored" {
  play(() => {
    (admin, ann) = (the_admin(), hire("Ann"))
    laptop = admin.buy("LT-1")
    admin.retire(laptop)
    expect admin.issue(laptop, ann) fails e and e.message == "That item has been retired."
    admin.restore(laptop)
    ann.accept(admin.issue(laptop, ann))
    expect admin.restore(laptop) fails e and e.message.contains("already back")
    expect ann.held() == ["LT-1"]
  })
}
