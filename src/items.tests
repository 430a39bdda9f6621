import server/scenarios
import ./account { signed_in }
import ./main { play }

with scenarios

test "no two items have the same tag, however it's typed" {
  play(() => {
    manager = signed_in("admin")
    _ = manager.send(Server.items.add(Details { tag: "LT-1", name: "ThinkPad" }))
    for tag in ["LT-1", "lt-1", " LT-1 "] {
      expect manager.send(Server.items.add(Details { tag, name: "Pixel" })) fails e
        and e.message == "LT-1 is already the tag of ThinkPad."
    }

    expect manager.send(Server.items.list()).size == 1
  })
}
