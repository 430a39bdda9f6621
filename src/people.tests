import tasks
import test_tabs { BrowserTab, css }
import server/scenarios { TestClient, anonymous, checkpoint, wait }
import ./account { signed_in }
import ./mailbox { address_of, mailed_code, mails }
import ./main { play }
import ./office { hire, march, the_admin }
import ./people
import ./reset
import ./roles { Role }
import ./offers
import ./last_days

// Returns someone whom the admin has invited, and their account's id.
pub fn invited(name: Str, role: Role = :employee) -> (TestClient, Text) {
  (admin, since) = (signed_in("admin"), checkpoint())
  admin.send(Server.people.invite(name, address_of(name), role))
  anonymous().send(Server.reset.set_password(mailed_code(name, since), "a-password"))
  (signed_in(name), id_of(admin, name))
}

pub fn id_of(staff: TestClient, name: Str) -> Text {
  everyone = staff.send(Server.people.list())
  copy (everyone.first_where(it => it.email == address_of(name)) else panic("not listed")).id
}

test "an admin invites a manager, demotes them, and disables them" with scenarios, test_tabs {
  play(() => {
    (office, since) = (signed_in("admin").open_tab("/account"), checkpoint())
    office.click("People")
    office.click("Invite someone")
    office.type("Their name", "ann")
    office.type("Their email", "ann@example.com")
    office.type("Their role", "manager")
    office.click("Invite")
    anonymous().send(Server.reset.set_password(mailed_code("ann", since), "a-password"))

    ann = signed_in("ann")
    expect ann.send(Server.people.list()).size == 2
    office.click(css("a[aria-label=ann]"))
    office.click("Manage account")
    office.click("Make employee")
    expect ann.send(Server.people.list()) fails e and e.kind is :forbidden
    office.click("Manage account")
    office.click("Disable account")
    office.click("Disable")
    expect ann.send(Server.people.list()) fails e and e.kind is :signed_out
  })
}

test "an address that can't be mailed is refused, and stays in the dialog to correct"
    with scenarios, test_tabs {
  play(() => {
    meg = hire("Meg", :manager).client
    (tab, since) = (meg.open_tab("/people"), checkpoint())
    tab.click("Invite someone")
    tab.type("Their name", "Dee")
    tab.type("Their email", "a%2f?#@example.com")
    tab.click("Invite")
    expect tab.is_visible("This isn't a valid address.")
    expect tab.value("Their name") == "Dee" and tab.value("Their email") == "a%2f?#@example.com"
    expect meg.send(Server.people.list()).size == 2

    tab.type("Their email", "o'neil+it@example.com")
    tab.click("Invite")
    expect mails("o'neil+it", since).size == 1
    expect tab.count(css("a[aria-label=Dee]")) == 1
  })
}

test "only a new address has to be one that can be mailed" with scenarios {
  settings: [Str] = ["ADMIN_EMAIL=a%b@example.com", "ADMIN_PASSWORD=a-password", "SMTP=log"]
  scenarios.run(main.main, settings: settings, () => {
    admin = signed_in("a%b")
    expect admin.send(Server.people.invite("Al", "A%B@example.com", :employee)) fails e
      and e.code == "taken"
    expect admin.send(Server.people.invite("Al", "a%c@example.com", :employee)) fails e
      and e.message == "This isn't a valid address."
  })
}

test "a manager can't give a role, or change their equals or an admin" with scenarios {
  play(() => {
    ((ann, _), _) = (invited("ann", :manager), invited("bo", :manager))
    inviting = Server.people.invite("cy", "cy@example.com", :manager)
    expect ann.send(inviting) fails e and e.kind is :forbidden
    for person in ann.send(Server.people.list()) {
      expect ann.send(Server.people.set_disabled(person.id, true)) fails e and e.kind is :forbidden
    }
  })
}

test "an admin can disable another, even the first, but not themselves" with scenarios {
  play(() => {
    ((ann, ann_id), first) = (invited("ann", :admin), signed_in("admin"))
    _ = ann.send(Server.people.set_disabled(id_of(ann, "admin"), true))
    expect first.send(Server.people.list()) fails e and e.kind is :signed_out
    expect ann.send(Server.people.set_disabled(ann_id, true)) fails e and e.kind is :forbidden
  })
}

test "when two admins demote or disable each other at once, one is left" with scenarios {
  play(() => {
    (admins, is_demoting) = ([the_admin(), hire("Bea", :admin)], each(true, false))
    simulate(only: [], () => {
      refused = tasks.map_index(2, i => {
        if is_demoting {
          admins[i].client.send(Server.people.set_role(admins[1 - i].id, :manager)) fails _
        } else {
          admins[i].client.send(Server.people.set_disabled(admins[1 - i].id, true)) fails _
        }
      })

      expect refused[0] != refused[1]
    })
  })
}

test "an item isn't issued to someone whose invitation is being withdrawn" with scenarios {
  play(() => {
    (admin, mo) = (the_admin(), hire("Mo", :manager))
    admin.client.send(Server.people.invite("Cy", "cy@example.com", :employee))
    (id, laptop, issues_at) = (id_of(admin.client, "Cy"), admin.buy("LT-1"), each(0, 1))
    simulate(only: [], () => {
      refused = tasks.map_index(2, i => {
        if i == issues_at {
          admin.client.send(Server.offers.issue(laptop, id, "")) fails _
        } else {
          mo.client.send(Server.people.withdraw(id)) fails _
        }
      })

      expect refused[0] != refused[1]
    })
  })
}

test "a manager sees how much each person holds, and corrects a name" with scenarios, test_tabs {
  play(() => {
    (admin, ann, bo) = (the_admin(), hire("Ann"), hire("Bo"))
    _ = (admin.equip(ann, "LT-1"), ann.pass_on(admin.equip(ann, "PH-1"), bo))
    admin.set_last_day(ann, march(1).plus_days(-3) else panic("that's a date"))
    tab = admin.client.open_tab("/people")
    expect tab.texts(css("td:nth-child(3)")) == ["Active", "Left, but can sign in", "Active"]
    expect tab.texts(css("td:nth-child(4)")) == ["0", "2", "0"]
    expect tab.texts(css("td:nth-child(5)")) == ["0", "0", "1"]

    tab.visit("/people/{ann.id}")
    expect tab.texts(css(".to-return .tag")) == ["LT-1", "PH-1"]
    expect tab.texts(css(".alert")) == ["Overdue. Last day Feb 26, 2027 (3 days ago)."]
    tab.click("Manage account")
    tab.click("Change name")
    tab.type("Name", "Anne")
    tab.click("Save")
    expect tab.texts(css(".route")) == ["From Anne to Bo"]
  })
}

test "an employee can't rename anyone, and a manager can't rename an admin" with scenarios {
  play(() => {
    (admin, meg, ann) = (the_admin(), hire("Meg", :manager), hire("Ann"))
    expect ann.client.send(Server.people.rename(ann.id, Edit.of("Ann", "Meg"))) fails e
      and e.kind is :forbidden
    expect meg.client.send(Server.people.rename(admin.id, Edit.of("Admin", "Meg"))) fails e
      and e.kind is :forbidden
  })
}

test "an invitation isn't withdrawn while equipment is on offer to the invitee"
    with scenarios, test_tabs {
  play(() => {
    admin = the_admin()
    admin.client.send(Server.people.invite("Ann", "ann@example.com", :employee))
    id = id_of(admin.client, "Ann")
    _ = admin.client.send(Server.offers.issue(admin.buy("LT-1"), id, ""))
    admin.client.send(Server.last_days.add("UTC", id, march(5)))

    tab = admin.client.open_tab("/people/{id}")
    tab.click("Manage account")
    tab.click("Withdraw invitation")
    expect tab.is_visible("Equipment is on offer to them. Withdraw those offers first.")
    tab.click("Withdraw LT-1")
    tab.click("Manage account")
    tab.click("Withdraw invitation")
    expect tab.address() == "/people" and tab.count(css("tbody tr")) == 1
    expect admin.client.send(Server.leavers.list()).is_empty()
  })
}

test "a manager renames herself and employees, but not another manager" with scenarios {
  play(() => {
    (meg, mo, ann) = (hire("Meg", :manager), hire("Mo", :manager), hire("Ann"))
    _ = meg.client.send(Server.people.rename(meg.id, Edit.of("Meg", "Megan")))
    _ = meg.client.send(Server.people.rename(ann.id, Edit.of("Ann", "Anne")))
    expect meg.client.send(Server.people.rename(mo.id, Edit.of("Mo", "Moe"))) fails e
      and e.kind is :forbidden

    // Inviting someone again sets their name and their role too.
    the_admin().client.send(Server.people.invite("Cy", "cy@example.com", :manager))
    expect meg.client.send(Server.people.invite("Sy", "cy@example.com", :employee)) fails e
      and e.kind is :forbidden
    expect meg.client.send(Server.people.list()).map(person => Text(person.name))
      == ["Admin", "Megan", "Mo", "Anne", "Cy"]
  })
}

test "a manager invites and disables employees, who then can't sign in" with scenarios {
  play(() => {
    (meg, since) = (hire("Meg", :manager), checkpoint())
    meg.client.send(Server.people.invite("Ann", "ann@example.com", :employee))
    anonymous().send(Server.reset.set_password(mailed_code("Ann", since), "a-password"))
    (id, signing_in) =
      (id_of(meg.client, "Ann"), Server.account.sign_in("ann@example.com", "a-password"))

    _ = meg.client.send(Server.people.set_disabled(id, true))
    expect anonymous().send(signing_in) fails e and e.message == "That account has been disabled."
    _ = meg.client.send(Server.people.set_disabled(id, false))
    expect signed_in("Ann").send(Server.account.me()).id == id
  })
}

test "a new invitation from an old screen doesn't make someone an admin again"
    with scenarios, test_tabs {
  play(() => {
    (admin, other_admin) = (the_admin().client, hire("Bea", :admin).client)
    admin.send(Server.people.invite("Cy", "cy@example.com", :admin))
    id = id_of(admin, "Cy")
    tab = admin.open_tab("/people/{id}")
    tab.click("Manage account")
    tab.set_network(:late_request(2s))
    since = checkpoint()
    tab.click("Send a new invitation")
    _ = other_admin.send(Server.people.set_role(id, :employee))
    wait(20s)

    anonymous().send(Server.reset.set_password(mailed_code("Cy", since), "a-password"))
    expect not signed_in("Cy").send(Server.account.me()).is_manager
  })
}

test "a new link ends the old one, and only goes to an invitee whom the sender outranks"
    with scenarios {
  play(() => {
    (admin, meg, since) = (the_admin().client, hire("Meg", :manager).client, checkpoint())
    admin.send(Server.people.invite("Bo", "bo@example.com", :manager))
    expect meg.send(Server.people.send_new_link(id_of(meg, "Bo"))) fails e and e.kind is :forbidden

    admin.send(Server.people.invite("Cy", "cy@example.com", :employee))
    (old_code, sending) = (mailed_code("Cy", since), Server.people.send_new_link(id_of(meg, "Cy")))
    since_first = checkpoint()
    meg.send(sending)
    expect anonymous().send(Server.reset.set_password(old_code, "a-password")) fails _
    anonymous().send(Server.reset.set_password(mailed_code("Cy", since_first), "a-password"))
    expect meg.send(sending) fails e and e.message == "They've already used their invitation."
  })
}

table AccountChange | menu_item: Str {
  make_employee     | "Make employee"
  make_admin        | "Make admin"
  disable           | "Disable account"
  invite_again      | "Send a new invitation"
  withdraw          | "Withdraw invitation"
}

data Account { name: Text, role: Role, is_disabled: Bool = false }

// What a menu item says that it does. None means that there's no such account.
fn AccountChange.promised(self, before: Account?) -> Account? {
  found = try before
  match self {
    :make_employee => Account { ..found, role: :employee }
    :make_admin => Account { ..found, role: :admin }
    :disable => Account { ..found, is_disabled: true }
    :invite_again => found
    :withdraw => none
  }
}

fn AccountChange.choose(self, tab: BrowserTab) {
  tab.click("Manage account")
  tab.click(@menu_item)
  if self is :disable { tab.click("Disable") }
}

test "each item of an account's menu does just what it says, whatever has changed meanwhile"
    with scenarios, test_tabs {
  set_time_limit(5m)
  late = AccountChange.all[each(0..AccountChange.all.size)]
  meanwhile = AccountChange.all[each(0..AccountChange.all.size)]
  play(() => {
    (admin, other_admin) = (the_admin().client, hire("Bea", :admin).client)
    admin.send(Server.people.invite("Cy", "cy@example.com", :manager))
    id = id_of(admin, "Cy")
    (slow_tab, other_tab) = (admin.open_tab("/people/{id}"), other_admin.open_tab("/people/{id}"))
    slow_tab.set_network(:late_request(1s))
    late.choose(slow_tab)
    _ = other_admin.send(Server.people.rename(id, Edit.of("Cy", "Cyd")))
    meanwhile.choose(other_tab)
    wait(5s)

    listed = admin.send(Server.people.list()).first_where(it => it.email == "cy@example.com")
    expect listed.map(it => Account { name: it.name, role: it.role, is_disabled: it.is_disabled })
      == late.promised(meanwhile.promised(Account { name: "Cyd", role: :manager }))
  })
}
