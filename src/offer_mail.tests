import test_tabs
import server/scenarios { checkpoint, set_peer, wait }
import ./mailbox { after_earlier_mail, mails }
import ./main { play }
import ./office { hire, march, the_admin }
import ./offers
import ./items

with scenarios

test "the receiver is emailed about an offer, and the giver if it's declined" {
  play(() => {
    (admin, ann, bo) = (the_admin(), hire("Ann"), hire("Bo"))
    laptop = admin.equip(ann, "LT-1")
    since = after_earlier_mail()
    offer = ann.pass_on(laptop, bo)
    to_bo = mails("Bo", since)
    expect to_bo.size == 1 and mails("Ann", since) == []
    expect to_bo[0].starts_with("ThinkPad (LT-1) has been offered to you by Ann.")
    expect to_bo[0].contains("https://app.example")

    bo.decline(offer)
    expect mails("Bo", since).size == 1 and mails("Ann", since).size == 1
    expect mails("Ann", since)[0].starts_with("ThinkPad (LT-1) was declined by Bo.")
  })
}

test "a receiver can be reminded once a day, while they could still accept" with test_tabs {
  play(() => {
    (admin, ann, bo, mal) = (the_admin(), hire("Ann"), hire("Bo"), hire("Mal"))
    since = checkpoint()
    offer = ann.pass_on(admin.equip(ann, "LT-1"), bo)
    reminding = Server.offers.remind(offer.id)
    expect ann.client.send(reminding) fails e and e.message.contains("less than a day ago")

    wait(23h + 59m)
    expect ann.client.send(reminding) fails e and e.message.contains("less than a day ago")

    wait(1m)
    expect mal.client.send(reminding) fails e and e.kind is :not_found
    tab = ann.client.open_tab("/")
    tab.click("Send a reminder about LT-1")
    expect mails("Bo", since).size == 2 and not tab.is_visible("Send a reminder about LT-1")
    expect admin.client.send(reminding) fails e and e.message.contains("less than a day ago")
    tab.close()

    wait(24h)
    admin.set_last_day(bo, march(2))
    expect ann.client.send(reminding) fails e and e.message.starts_with("Bo has left")
    ann.withdraw(offer)
    expect ann.client.send(reminding) fails e and e.message.contains("has been withdrawn")
  })
}

test "offering and withdrawing over and over doesn't flood a colleague, or the item's history" {
  play(() => {
    (admin, ann, bo) = (the_admin(), hire("Ann"), hire("Bo"))
    (laptop, since) = (admin.equip(ann, "LT-1"), checkpoint())
    for _ in 0..50 {
      offer = ann.pass_on(laptop, bo) catch refusal {
        expect refusal.message.starts_with("You've offered this item 20 times")
        continue
      }

      wait(5s)
      ann.withdraw(offer)
    }

    expect mails("Bo", since).size == 20
    expect admin.client.send(Server.items.one(laptop)).events.size == 43
  })
}

test "a disabled account gets no mail" {
  play(() => {
    (admin, ann, bo) = (the_admin(), hire("Ann"), hire("Bo"))
    offer = ann.pass_on(admin.equip(ann, "LT-1"), bo)
    admin.disable(ann.id)
    since = after_earlier_mail()
    bo.decline(offer)
    expect mails("Ann", since) == []
  })
}

test "a return sends no mail" {
  play(() => {
    (admin, ann) = (the_admin(), hire("Ann"))
    laptop = admin.equip(ann, "LT-1")
    since = after_earlier_mail()
    returning = ann.give_back(laptop)
    wait(20s)
    admin.accept(returning)
    expect mails("Admin", since) == [] and mails("Ann", since) == []
  })
}

test "a mail that was held up is sent only if it's still true" {
  play(() => {
    (admin, ann, bo, cy) = (the_admin(), hire("Ann"), hire("Bo"), hire("Cy"))
    (laptop, phone) = (admin.equip(ann, "LT-1"), admin.equip(ann, "PH-1", "Pixel"))
    wait(20s)
    set_peer("smtp", :down)
    bo.decline(ann.pass_on(laptop, bo))
    admin.take_back(laptop)
    _ = ann.pass_on(phone, cy)
    wait(1m)

    since = checkpoint()
    set_peer("smtp", :ok)
    wait(1h)
    expect mails("Ann", since) == [] and mails("Bo", since) == []
    expect mails("Cy", since).size == 1
  })
}
