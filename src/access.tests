import server/access_test { Customer }
import server/scenarios { anonymous }
import server/two_worlds
import ./account { signed_in }
import ./main { play }
import ./office { hire, the_manager }
import ./people { invited }

// This fails if someone can see or change what's another's, or use what's only for managers. It
// finds each export by itself.
test "each route keeps users apart" with scenarios {
  set_time_limit(5m)
  access_test.run(play, set_up_users, [
    :shared("/_calls/reset/*"),
    :shared_input("/_calls/account/change_password", "new_password"),  // Any text can be one.
  ])
}

// The test above lets a `:shared` route send anything. This one plays a scene twice, changing only
// a secret, and fails if any route then sends an outsider something different. Copy it for each
// thing that your app hides, such as a private title or a bid.
test "only staff can tell what a member's email address is" with scenarios {
  set_time_limit(5m)
  two_worlds.run(play, worlds => {
    (admin, (bo, _)) = (signed_in("admin"), invited("bo"))
    _ = worlds.secretly_either(
      owner: admin,
      outsiders: [bo, anonymous()],
      () => admin.post_call(Server.people.invite("Ann", "ann@example.com", :employee)),
      () => admin.post_call(Server.people.invite("Ann", "amy@example.com", :employee)),
    )
  })
}

// List what a lower role may use after `except`, so that a route that's added later is refused too.
const only_for_admins = """
  /_calls/people/* except /_calls/people/list /_calls/people/invite /_calls/people/withdraw
  /_calls/people/set_disabled
  """

// This is called for each of two employees, on one server. Each holds items, and has an open offer
// in each direction.
fn set_up_users(name: Str) -> Customer {
  (admin, user, signed_out) = (the_manager(), hire(name), hire("old-{name}").client)
  expect signed_out.post("/_calls/sign_out", "").status() == 204
  (manager, leaver) = (hire("manager-{name}", :manager), hire("left-{name}", :manager))

  _ = admin.equip(user, "{name}-1", "{name}'s laptop")
  _ = user.pass_on(admin.equip(user, "{name}-2", "{name}'s phone"), manager, "From {name}")
  _ = admin.issue(admin.buy("{name}-3", "{name}'s tablet"), user)

  Customer {
    people: [user.client],
    staff: [admin.client, manager.client],  // They may see everyone's equipment.
    staff_only: ["/_calls/people/*", "/_calls/items/*", "/_calls/offers/issue"],
    refused: [(signed_out, "/_calls/account/me"), (manager.client, only_for_admins)],
    leavers: [(leaver.client, admin.client.new_call(Server.people.set_disabled(leaver.id, true)))],
  }
}
