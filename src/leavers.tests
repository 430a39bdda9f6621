import calls { Edit }
import server/scenarios { kill, start, wait }
import ./main { play }
import ./office { Worker, hire, march, the_admin }
import ./last_days
import ./colleagues
import ./people

with scenarios

fn cleared_names(manager: Worker) -> List<Text> {
  manager.client.send(Server.leavers.list())
    .filter(leaver => leaver.is_cleared)
    .map(leaver => leaver.name)
}

test "a leaver is cleared just while she holds nothing and has no open offers" {
  play(() => {
    (admin, ann, bo) = (the_admin(), hire("Ann"), hire("Bo"))
    laptop = admin.equip(ann, "LT-1")
    admin.set_last_day(ann, march(5))
    expect cleared_names(admin) == []
    outgoing = ann.pass_on(laptop, bo)
    expect cleared_names(admin) == []
    bo.accept(outgoing)
    expect cleared_names(admin) == ["Ann"]

    incoming = if each(true, false) {
      bo.pass_on(laptop, ann)
    } else {
      admin.issue(admin.buy("LT-2"), ann)
    }

    kill()
    start([])
    expect cleared_names(admin) == []
    if each(true, false) { ann.decline(incoming) } else { admin.withdraw(incoming) }
    expect cleared_names(admin) == ["Ann"]
  })
}

// Whether she's cleared, by the list of leavers, by her page under People, and by her own screen.
fn verdicts(manager: Worker, leaver: Worker) -> List<Bool?> {
  [
    manager.client.send(Server.leavers.list()).first_where(it => it.id == leaver.id)?.is_cleared,
    manager.client.send(Server.people.one(leaver.id)).leaving?.is_cleared,
    leaver.client.send(Server.leavers.mine())?.is_cleared,
  ]
}

test "every screen gives the same verdict, before her last day and after it" {
  play(() => {
    (admin, ann, bo, cy) = (the_admin(), hire("Ann"), hire("Bo"), hire("Cy"))
    _ = (admin.equip(ann, "LT-1"), admin.issue(admin.buy("LT-2"), bo))
    for leaver in [ann, bo, cy] { admin.set_last_day(leaver, march(1)) }
    wait(each(0h, 24h))
    expect verdicts(admin, ann) == [false, false, false]
    expect verdicts(admin, bo) == [false, false, false]
    expect verdicts(admin, cy) == [true, true, true]
    expect verdicts(admin, admin) == [none, none, none]
  })
}

test "from midnight after her last day, a leaver can give equipment up but not take it on" {
  play(() => {
    (admin, ann, bo) = (the_admin(), hire("Ann"), hire("Bo"))
    (laptop, phone, tablet) = (admin.buy("LT-1"), admin.equip(bo, "PH-1"), admin.equip(bo, "TB-1"))
    admin.set_last_day(ann, march(1), zone: "America/New_York")

    // The scene starts at four in the morning there.
    wait(19h + 50m)
    ann.accept(admin.issue(laptop, ann))
    late_offer = bo.pass_on(phone, ann)
    wait(20m)
    expect ann.accept(late_offer) fails e and e.message.contains("Your last day is over")
    expect bo.pass_on(tablet, ann) fails e
      and e.message == "Ann has left, and can't take on equipment."
    expect admin.issue(admin.buy("LT-2"), ann) fails e and e.message.starts_with("Ann has left")
    expect bo.client.send(Server.colleagues.list()).map(person => person.name) == ["Admin", "Bo"]

    ann.decline(late_offer)
    bo.accept(ann.pass_on(laptop, bo))
    expect cleared_names(admin) == ["Ann"]
  })
}

test "only a manager changes a last day, and not from an old screen" {
  play(() => {
    (admin, ann) = (the_admin(), hire("Ann"))
    expect ann.set_last_day(ann, march(5)) fails e and e.kind is :forbidden
    admin.set_last_day(ann, march(5))
    expect admin.set_last_day(ann, march(6)) fails e
      and e.message.contains("already has a last day")

    expect ann.move_last_day(ann, march(5), march(12)) fails e and e.kind is :forbidden
    expect ann.remove_last_day(ann, march(5)) fails e and e.kind is :forbidden
    _ = admin.client.send(Server.last_days.change("Nowhere", ann.id, Edit.of(march(5), march(9))))
    expect admin.move_last_day(ann, march(5), march(12)) fails e and e.code == "changed_elsewhere"
    expect admin.remove_last_day(ann, march(5)) fails e and e.code == "changed_elsewhere"
    expect ann.client.send(Server.leavers.mine())?.last_day == march(9)
  })
}
