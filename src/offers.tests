// These call the server directly, as anyone could.
import tasks
import server/scenarios { anonymous, kill, start, wait }
import ./main { play }
import ./office { hire, the_admin }

with scenarios

test "an item stays on the giver's list until the receiver accepts it" {
  play(() => {
    (admin, ann, bo) = (the_admin(), hire("Ann"), hire("Bo"))
    laptop = admin.equip(ann, "LT-1")
    bo.decline(ann.pass_on(laptop, bo))
    expect ann.held() == ["LT-1"] and bo.held() == [] and bo.offered() == []

    offer = ann.pass_on(laptop, bo)
    expect ann.held() == ["LT-1"] and bo.held() == [] and bo.offered() == ["LT-1"]
    bo.accept(offer)
    expect ann.held() == [] and bo.held() == ["LT-1"] and bo.offered() == []
    expect ann.withdraw(offer) fails e and e.message.contains("already been accepted")
    expect ann.give_back(laptop) fails e and e.message == "That item is no longer on your list."

    returning = bo.give_back(laptop)
    expect bo.accept(returning) fails e and e.kind is :forbidden
    expect bo.held() == ["LT-1"]
    admin.accept(returning)
    expect bo.held() == [] and admin.held() == []
  })
}

test "a withdrawn offer can't be accepted, even after a new one and a restart" {
  play(() => {
    (admin, ann, bo) = (the_admin(), hire("Ann"), hire("Bo"))
    laptop = admin.equip(ann, "LT-1")
    first = ann.pass_on(laptop, bo)
    ann.withdraw(first)
    second = ann.pass_on(laptop, bo)
    kill()
    start([])
    expect bo.accept(first) fails e and e.message.contains("has been withdrawn")
    expect ann.held() == ["LT-1"] and bo.held() == []
    bo.accept(second)
    expect bo.held() == ["LT-1"]
  })
}

test "an item is on offer to one receiver at a time, who has to work here" {
  play(() => {
    (admin, ann, bo, cy) = (the_admin(), hire("Ann"), hire("Bo"), hire("Cy"))
    laptop = admin.equip(ann, "LT-1")
    admin.disable(cy.id)
    expect ann.pass_on(laptop, cy) fails e
      and e.message == "Cy has left, and can't take on equipment."
    expect ann.pass_on(laptop, ann) fails e and e.message == "You already have it."
    expect ann.client.send(Server.offers.pass_on(laptop, "nobody", "")) fails e
      and e.message == "That person isn't on the staff list."
    expect admin.issue(laptop, bo) fails e and e.message.starts_with("Ann has it now")

    _ = ann.pass_on(laptop, bo)
    expect ann.pass_on(laptop, admin) fails e and e.message.contains("already on offer to Bo")
    expect ann.give_back(laptop) fails e and e.message.contains("already on offer to Bo")
  })
}

test "the daily limit holds up just that giver and that item, and only for 24 hours" {
  play(() => {
    (admin, ann, bo) = (the_admin(), hire("Ann"), hire("Bo"))
    (laptop, phone) = (admin.buy("LT-1"), admin.equip(ann, "PH-1"))
    for _ in 0..20 { admin.withdraw(admin.issue(laptop, ann)) }
    ann.accept(admin.issue(laptop, ann))
    for _ in 0..19 { ann.withdraw(ann.give_back(laptop)) }
    bo.accept(ann.pass_on(laptop, bo))
    ann.accept(bo.pass_on(laptop, ann))

    wait(23h + 59m)
    expect ann.give_back(laptop) fails e and e.message.contains("20 times in a day")
    admin.accept(ann.give_back(phone))
    wait(1m)
    admin.accept(ann.give_back(laptop))
    expect ann.held() == []
  })
}

test "nobody offers, answers or withdraws for someone else" {
  play(() => {
    (admin, ann, bo, mal) = (the_admin(), hire("Ann"), hire("Bo"), hire("Mal"))
    (laptop, spare) = (admin.equip(ann, "LT-1"), admin.buy("LT-2"))
    expect mal.pass_on(laptop, bo) fails e and e.kind is :not_found
    expect admin.pass_on(laptop, bo) fails e and e.kind is :not_found
    expect mal.issue(spare, mal) fails e and e.kind is :forbidden

    offer = ann.pass_on(laptop, bo)
    expect mal.accept(offer) fails e and e.kind is :not_found
    expect mal.decline(offer) fails e and e.kind is :not_found
    expect mal.withdraw(offer) fails e and e.kind is :not_found
    expect ann.accept(offer) fails e and e.kind is :forbidden
    expect admin.accept(offer) fails e and e.kind is :forbidden
    expect admin.decline(offer) fails e and e.kind is :forbidden
    expect bo.withdraw(offer) fails e and e.kind is :forbidden
    expect anonymous().send(Server.offers.accept(offer.id, Seen.of(offer.details))) fails e
      and e.kind is :signed_out
    expect ann.held() == ["LT-1"] and bo.offered() == ["LT-1"]
  })
}

test "when an acceptance races a withdrawal, one wins, and the lists agree with it" {
  play(() => {
    (admin, ann, bo) = (the_admin(), hire("Ann"), hire("Bo"))
    offer = ann.pass_on(admin.equip(ann, "LT-1"), bo)
    accepts_at = each(0, 1)
    simulate(only: [], () => {
      succeeded = tasks.map_index(2, i => {
        if i == accepts_at {
          not (bo.accept(offer) fails _)
        } else {
          not (ann.withdraw(offer) fails _)
        }
      })

      expect succeeded[0] != succeeded[1]
      expect (ann.held().size, bo.held().size)
        == if succeeded[accepts_at] { (0, 1) } else { (1, 0) }
    })
  })
}

test "when an acceptance races a take-back, one wins, and the lists agree with it" {
  play(() => {
    (admin, ann, bo) = (the_admin(), hire("Ann"), hire("Bo"))
    offer = ann.pass_on(admin.equip(ann, "LT-1"), bo)
    (taking_back, accepts_at) =
      (Server.items.take_back(admin.look_at(offer.item_id), "Found"), each(0, 1))
    simulate(only: [], () => {
      refused = tasks.map_index(2, i => {
        if i == accepts_at {
          bo.accept(offer) fails _
        } else {
          admin.client.send(taking_back) fails _
        }
      })

      expect refused[0] != refused[1]
      expect ann.held() == [] and bo.held().is_empty() == refused[accepts_at]
    })
  })
}

test "when two managers issue the same item at once, one person is offered it" {
  play(() => {
    (managers, staff) = ([the_admin(), hire("Max", :manager)], [hire("Ann"), hire("Bo")])
    laptop = managers[0].buy("LT-1")
    simulate(only: [], () => {
      refused = tasks.map_index(2, i => managers[i].issue(laptop, staff[i]) fails _)
      expect refused[0] != refused[1]
      for i in 0..2 { expect staff[i].offered().is_empty() == refused[i] }
    })
  })
}

test "an item is on exactly one list, even if the server crashes while it's accepted" {
  play(() => {
    (admin, ann, bo) = (the_admin(), hire("Ann"), hire("Bo"))
    offer = ann.pass_on(admin.equip(ann, "LT-1"), bo)
    accepting = Server.offers.accept(offer.id, Seen.of(offer.details))
    same_call = bo.client.with_header("idempotency-key", "accepting")
    _ = simulate(() => same_call.post_call(accepting))
    expect ann.held() + bo.held() == ["LT-1"]
    same_call.send(accepting)
    expect ann.held() == [] and bo.held() == ["LT-1"]
  })
}
