// Accepting several offers in one answer.
import tasks
import server/scenarios
import ./main { play }
import ./office { hire, last_friday, the_manager }
import ./shown { ShownOffer }
import ./state { Details }
import ./history

with scenarios

test "she gets just the items that she ticked, each with its own line of history" {
  play(() => {
    (meg, ann, bo) = (the_manager(), hire("Ann"), hire("Bo"))
    (laptop, _) = (meg.issue(meg.buy("LT-1"), ann), meg.issue(meg.buy("PH-1"), ann))
    ann.accept_together([laptop, bo.pass_on(meg.equip(bo, "TB-1"), ann)])
    expect ann.held() == ["LT-1", "TB-1"] and ann.offered() == ["PH-1"] and bo.held() == []
    accepted = ann.client.send(Server.history.mine()).filter(event => event.kind == :accepted)
    expect accepted.map(event => event.giver.name) == ["Bo", "the office"]
  })
}

test "if any can't be accepted, none is, and each of those is named" {
  play(() => {
    (meg, ann, bo) = (the_manager(), hire("Ann"), hire("Bo"))
    (laptop, phone) = (meg.issue(meg.buy("LT-1"), ann), meg.issue(meg.buy("PH-1"), ann))
    tablet = bo.pass_on(meg.equip(bo, "TB-1"), ann)
    bo.withdraw(tablet)
    _ = bo.pass_on(tablet.item_id, ann)
    meg.set_details(phone.item_id, Details { tag: "PH-2", name: "Pixel" })
    expect ann.accept_together([laptop, phone, tablet]) fails e
      and e.message
        == "Nothing was accepted. "
          + "PH-1: This item has been edited since you saw it. Check it, and try again. "
          + "TB-1: That offer has been withdrawn, so nothing has changed hands."

    expect ann.accept_together([]) fails e and e.message == "Tick at least one offer."
    expect ann.accept_together([laptop, laptop]) fails e and e.kind is :invalid
    meg.set_last_day(ann, last_friday())
    expect ann.accept_together([laptop]) fails e
      and e.message.contains("LT-1: Your last day is over")
    expect ann.held() == [] and ann.offered() == ["LT-1", "PH-2", "TB-1"]
  })
}

test "nobody ticks a return, or an offer to someone else" {
  play(() => {
    (meg, ann, mal) = (the_manager(), hire("Ann"), hire("Mal"))
    (own, anns) = (meg.issue(meg.buy("LT-1"), meg), meg.issue(meg.buy("LT-2"), ann))
    returning = ann.give_back(meg.equip(ann, "LT-3"))
    expect meg.accept_together([own, returning]) fails e
      and e.message.ends_with("LT-3: A return has to be answered by itself.")
    expect meg.accept_together([own, anns]) fails e
      and e.message.ends_with("LT-2: Only its receiver can answer an offer.")
    guess = ShownOffer { ..anns, details: Details { tag: "X", name: "A guess" } }
    expect mal.accept_together([guess]) fails e
      and e.message == "Nothing was accepted. X: There's no such offer."
    expect meg.held() == [] and ann.held() == ["LT-3"]
  })
}

test "when it races a withdrawal, she gets both items or neither" {
  play(() => {
    (meg, ann) = (the_manager(), hire("Ann"))
    (laptop, phone) = (meg.issue(meg.buy("LT-1"), ann), meg.issue(meg.buy("PH-1"), ann))
    accepts_at = each(0, 1)
    simulate(only: [], () => {
      refused = tasks.map_index(2, i => {
        if i == accepts_at {
          ann.accept_together([laptop, phone]) fails _
        } else {
          meg.withdraw(phone) fails _
        }
      })

      expect refused[0] != refused[1]
      expect ann.held().size == if refused[accepts_at] { 0 } else { 2 }
    })
  })
}
