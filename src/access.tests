import server/access_test { Customer }
import server/scenarios { anonymous, wait }
import server/two_worlds
import ./main { play }
import ./office { Worker, hire, march, the_admin }
import ./people
import ./offers
import ./last_days

// This fails if someone can see or change what's another's, or use what's only for managers. It
// finds each export by itself.
test "each route keeps users apart" with scenarios {
  set_time_limit(5m)
  access_test.run(play, set_up_users, [
    :shared("/_calls/reset/*"),
    :shared_reply("/_calls/colleagues/list"),
    :shared_input("/_calls/offers/pass_on", "person_id"),
    :shared_input("/_calls/account/change_password", "new_password"),  // Any text can be one.
  ])
}

// This plays a scene twice, changing only a secret, and fails if any route then sends an outsider
// something different.
test "colleagues can't tell what someone has been issued" with scenarios {
  set_time_limit(5m)
  two_worlds.run(play, worlds => {
    (admin, ann, bo) = (the_admin(), hire("Ann"), hire("Bo"))
    (laptop, phone, bos_laptop) =
      (admin.buy("LT-1"), admin.buy("PH-1", "Pixel"), admin.equip(bo, "LT-2"))
    _ = worlds.secretly_either(
      owner: ann.client,
      outsiders: [bo.client, anonymous()],
      () => admin.client.post_call(Server.offers.issue(laptop, ann.id, "")),
      () => admin.client.post_call(Server.offers.issue(phone, ann.id, "")),
    )
    probe_with_offer(bo, bos_laptop, ann)
  })
}

// A count, such as that of the office's returns, would differ here though it doesn't above.
test "colleagues can't tell whether someone is returning an item or passing it on" with scenarios {
  set_time_limit(5m)
  two_worlds.run(play, worlds => {
    (admin, ann, bo) = (the_admin(), hire("Ann"), hire("Bo"))
    (laptop, bos_laptop) = (admin.equip(ann, "LT-1"), admin.equip(bo, "LT-2"))
    _ = worlds.secretly_either(
      owner: ann.client,
      outsiders: [bo.client, anonymous()],
      () => ann.client.post_call(Server.offers.give_back(laptop, "")),
      () => ann.client.post_call(Server.offers.pass_on(laptop, admin.id, "")),
    )
    probe_with_offer(bo, bos_laptop, ann)
  })
}

test "colleagues can't tell that someone is leaving" with scenarios {
  set_time_limit(5m)
  two_worlds.run(play, worlds => {
    (admin, ann, bo) = (the_admin(), hire("Ann"), hire("Bo"))
    laptop = admin.equip(bo, "LT-1")
    _ = worlds.secretly(
      owner: ann.client,
      outsiders: [bo.client, anonymous()],
      () => admin.client.post_call(Server.last_days.add("UTC", ann.id, march(19))),
    )
    probe_with_offer(bo, laptop, ann)
  })
}

// These are the calls in which the server looks at the receiver on an outsider's behalf.
fn probe_with_offer(outsider: Worker, item_id: Str, receiver: Worker) {
  offer = outsider.pass_on(item_id, receiver)
  wait(24h)
  outsider.client.send(Server.offers.remind(offer.id))
  expect outsider.accept_together([offer]) fails e and e.kind is :invalid
  outsider.withdraw(offer)

  // The test tries its own variations on a call only if one has worked.
  admin = the_admin()
  outsider.accept_together([admin.issue(admin.buy("HS-1"), outsider)])
}

// List what a lower role may use after `except`, so that a route that's added later is refused too.
const only_for_admins = """
  /_calls/people/* except /_calls/people/list /_calls/people/invite /_calls/people/withdraw
  /_calls/people/set_disabled /_calls/people/one /_calls/people/rename /_calls/people/send_new_link
  """

// This is called for each of two employees, on one server. Each holds items, and has an open offer
// in each direction.
fn set_up_users(name: Str) -> Customer {
  (admin, user, signed_out) = (the_admin(), hire(name), hire("old-{name}").client)
  expect signed_out.post("/_calls/sign_out", "").status() == 204
  (manager, leaver) = (hire("manager-{name}", :manager), hire("left-{name}", :manager))

  _ = admin.equip(user, "{name}-1", "{name}'s laptop")
  user.accept_together([admin.issue(admin.buy("{name}-6", "{name}'s headset"), user)])
  _ = user.pass_on(admin.equip(user, "{name}-2", "{name}'s phone"), manager, "From {name}")
  _ = admin.issue(admin.buy("{name}-3", "{name}'s tablet"), user)
  admin.import_rows("{name}-5,Spare")
  admin.set_last_day(user, march(10 + name.size))
  admin.retire(admin.equip(user, "{name}-4", "{name}'s camera"))
  _ = admin.invite("new-{name}", :employee)
  wait(24h)  // The offers are then old enough for a reminder.

  Customer {
    people: [user.client],
    staff: [admin.client, manager.client],  // They may see everyone's equipment.
    staff_only: [
      "/_calls/people/*",
      "/_calls/items/*",
      "/_calls/offers/issue",
      "/_calls/offers/all_open",
      "/_calls/imports/*",
      "/register.csv",
      "/_calls/leavers/* except /_calls/leavers/mine",
      "/_calls/last_days/*",
    ],
    refused: [(signed_out, "/_calls/account/me"), (manager.client, only_for_admins)],
    leavers: [(leaver.client, admin.client.new_call(Server.people.set_disabled(leaver.id, true)))],
  }
}
