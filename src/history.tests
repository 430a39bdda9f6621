import server/scenarios
import ./main { play }
import ./office { Worker, hire, the_manager }

fn summary(worker: Worker) -> List<Text> {
  worker.client.send(Server.history.mine()).map(event => "{event.actor.name} {event.kind.name}")
}

test "each person's history has their own handovers, newest first" with scenarios {
  play(() => {
    (meg, ann, bo, cy) = (the_manager(), hire("Ann"), hire("Bo"), hire("Cy"))
    laptop = meg.equip(ann, "LT-1")
    bo.decline(ann.pass_on(laptop, bo))
    meg.withdraw(ann.pass_on(laptop, cy))
    expect summary(bo) == ["Bo declined", "Ann offered"]
    expect summary(cy) == ["Admin withdrawn", "Ann offered"]
    expect summary(ann) == summary(cy) + summary(bo) + ["Ann accepted", "Admin offered"]
  })
}
