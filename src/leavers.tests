import calls { Edit, Seen }
import server/scenarios { kill, start, wait }
import ./main { play }
import ./office { Worker, hire, march, the_manager }
import ./last_days
import ./colleagues
import ./people

with scenarios

fn cleared_names(manager: Worker) -> List<Text> {
  manager.client.send(Server.leavers.list())
    .filter(leaver => leaver.is_cleared)
    .map(leaver => leaver.name)
}

test "a leaver is cleared just while she holds nothing and has no open offers" {
  play(() => {
    (meg, ann, bo) = (the_manager(), hire("Ann"), hire("Bo"))
    laptop = meg.equip(ann, "LT-1")
    meg.set_last_day(ann, march(5))
    expect cleared_names(meg) == []
    outgoing = ann.pass_on(laptop, bo)
    expect cleared_names(meg) == []
    bo.accept(outgoing)
    expect cleared_names(meg) == ["Ann"]

    incoming = if each(true, false) {
      bo.pass_on(laptop, ann)
    } else {
      meg.issue(meg.buy("LT-2"), ann)
    }

    kill()
    start([])
    expect cleared_names(meg) == []
    if each(true, false) { ann.decline(incoming) } else { meg.withdraw(incoming) }
    expect cleared_names(meg) == ["Ann"]
  })
}

// Whether she's cleared, by the list of leavers, by her page under People, and by her own screen.
fn verdicts(manager: Worker, leaver: Worker) -> List<Bool?> {
  [
    manager.client.send(Server.leavers.list()).first_where(it => it.id == leaver.id)?.is_cleared,
    manager.client.send(Server.people.one(leaver.id)).leaving?.is_cleared,
    leaver.client.send(Server.leavers.mine())?.is_cleared,
  ]
}

test "every screen gives the same verdict, before her last day and after it" {
  play(() => {
    (meg, ann, bo, cy) = (the_manager(), hire("Ann"), hire("Bo"), hire("Cy"))
    _ = (meg.equip(ann, "LT-1"), meg.issue(meg.buy("LT-2"), bo))
    for leaver in [ann, bo, cy] { meg.set_last_day(leaver, march(1)) }
    wait(each(0h, 24h))
    expect verdicts(meg, ann) == [false, false, false]
    expect verdicts(meg, bo) == [false, false, false]
    expect verdicts(meg, cy) == [true, true, true]
    expect verdicts(meg, meg) == [none, none, none]
  })
}

test "from midnight after her last day, a leaver can give equipment up but not take it on" {
  play(() => {
    (meg, ann, bo) = (the_manager(), hire("Ann"), hire("Bo"))
    (laptop, phone, tablet) = (meg.buy("LT-1"), meg.equip(bo, "PH-1"), meg.equip(bo, "TB-1"))
    meg.client.send(Server.last_days.add("America/New_York", ann.id, march(1)))

    // The scene starts at four in the morning there.
    wait(19h + 50m)
    ann.accept(meg.issue(laptop, ann))
    late_offer = bo.pass_on(phone, ann)
    wait(20m)
    expect ann.accept(late_offer) fails e and e.message.contains("Your last day is over")
    expect bo.pass_on(tablet, ann) fails e
      and e.message == "Ann has left, and can't take on equipment."
    expect meg.issue(meg.buy("LT-2"), ann) fails e and e.message.starts_with("Ann has left")
    expect bo.client.send(Server.colleagues.list()).map(person => person.name) == ["Admin", "Bo"]

    ann.decline(late_offer)
    bo.accept(ann.pass_on(laptop, bo))
    expect cleared_names(meg) == ["Ann"]
  })
}

test "only a manager changes a last day, and not from an old screen" {
  play(() => {
    (meg, ann) = (the_manager(), hire("Ann"))
    expect ann.set_last_day(ann, march(5)) fails e and e.kind is :forbidden
    meg.set_last_day(ann, march(5))
    expect meg.set_last_day(ann, march(6)) fails e and e.message.contains("already has a last day")

    moving = Server.last_days.change("UTC", ann.id, Edit.of(march(5), march(12)))
    removing = Server.last_days.remove(ann.id, Seen.of(march(5)))
    expect ann.client.send(moving) fails e and e.kind is :forbidden
    expect ann.client.send(removing) fails e and e.kind is :forbidden
    _ = meg.client.send(Server.last_days.change("Nowhere", ann.id, Edit.of(march(5), march(9))))
    expect meg.client.send(moving) fails e and e.code == "changed_elsewhere"
    expect meg.client.send(removing) fails e and e.code == "changed_elsewhere"
    expect ann.client.send(Server.leavers.mine())?.last_day == march(9)
  })
}
