import tasks
import test_tabs { BrowserTab, css }
import server/scenarios { anonymous, checkpoint, wait }
import ./account
import ./mailbox { mailed_code, mails }
import ./main { play }
import ./office { Invitee, hire, last_friday, march, signed_in, the_admin }
import ./people
import ./reset
import ./roles { Role }
import ./offers
import ./last_days

test "an admin invites a manager, demotes them, and disables them" with scenarios, test_tabs {
  play(() => {
    (office, since) = (the_admin().client.open_tab("/account"), checkpoint())
    office.click("People")
    office.click("Invite someone")
    office.type("Their name", "ann")
    office.type("Their email", "ann@example.com")
    office.type("Their role", "manager")
    office.click("Invite")
    anonymous().send(Server.reset.set_password(mailed_code("ann", since), "a-password"))

    ann = signed_in("ann")
    expect ann.send(Server.people.list()).size == 2
    office.click(css("a[aria-label=ann]"))
    office.click("Manage account")
    office.click("Make employee")
    expect ann.send(Server.people.list()) fails e and e.kind is :forbidden
    office.click("Manage account")
    office.click("Disable account")
    office.click("Disable")
    expect ann.send(Server.people.list()) fails e and e.kind is :signed_out
  })
}

test "an address that can't be mailed is refused, and stays in the dialog to correct"
    with scenarios, test_tabs {
  play(() => {
    meg = hire("Meg", :manager).client
    (tab, since) = (meg.open_tab("/people"), checkpoint())
    tab.click("Invite someone")
    tab.type("Their name", "Dee")
    tab.type("Their email", "a%2f?#@example.com")
    tab.click("Invite")
    expect tab.is_visible("This isn't a valid address.")
    expect tab.value("Their name") == "Dee" and tab.value("Their email") == "a%2f?#@example.com"
    expect meg.send(Server.people.list()).size == 2

    tab.type("Their email", "o'neil+it@example.com")
    tab.click("Invite")
    expect mails("o'neil+it", since).size == 1
    expect tab.count(css("a[aria-label=Dee]")) == 1
  })
}

test "only a new address has to be one that can be mailed" with scenarios {
  settings: [Str] = ["ADMIN_EMAIL=a%b@example.com", "ADMIN_PASSWORD=a-password", "SMTP=log"]
  scenarios.run(main.main, settings: settings, () => {
    admin = signed_in("a%b")
    expect admin.send(Server.people.invite("Al", "A%B@example.com", :employee)) fails e
      and e.code == "taken"
    expect admin.send(Server.people.invite("Al", "a%c@example.com", :employee)) fails e
      and e.message == "This isn't a valid address."
  })
}

test "a manager can't give a role, or change their equals or an admin" with scenarios {
  play(() => {
    (meg, _) = (hire("Meg", :manager), hire("Mo", :manager))
    expect meg.invite("Cy", :manager) fails e and e.kind is :forbidden
    for person in meg.client.send(Server.people.list()) {
      expect meg.disable(person.id) fails e and e.kind is :forbidden
    }
  })
}

test "an admin can disable another, even the first, but not themselves" with scenarios {
  play(() => {
    (first, bea) = (the_admin(), hire("Bea", :admin))
    bea.disable(first.id)
    expect first.client.send(Server.people.list()) fails e and e.kind is :signed_out
    expect bea.disable(bea.id) fails e and e.kind is :forbidden
  })
}

test "when two admins demote or disable each other at once, one is left" with scenarios {
  play(() => {
    (admins, is_demoting) = ([the_admin(), hire("Bea", :admin)], each(true, false))
    simulate(only: [], () => {
      refused = tasks.map_index(2, i => {
        if is_demoting {
          admins[i].set_role(admins[1 - i].id, :manager) fails _
        } else {
          admins[i].disable(admins[1 - i].id) fails _
        }
      })

      expect refused[0] != refused[1]
    })
  })
}

test "an item isn't issued to someone whose invitation is being withdrawn" with scenarios {
  play(() => {
    (admin, mo) = (the_admin(), hire("Mo", :manager))
    (id, laptop, issues_at) = (admin.invite("Cy", :employee).id, admin.buy("LT-1"), each(0, 1))
    simulate(only: [], () => {
      refused = tasks.map_index(2, i => {
        if i == issues_at {
          admin.client.send(Server.offers.issue(laptop, id, "")) fails _
        } else {
          mo.client.send(Server.people.withdraw(id)) fails _
        }
      })

      expect refused[0] != refused[1]
    })
  })
}

test "a manager sees how much each person holds, and corrects a name" with scenarios, test_tabs {
  play(() => {
    (admin, ann, bo) = (the_admin(), hire("Ann"), hire("Bo"))
    _ = (admin.equip(ann, "LT-1"), ann.pass_on(admin.equip(ann, "PH-1"), bo))
    admin.set_last_day(ann, last_friday())
    tab = admin.client.open_tab("/people")
    expect tab.texts(css("td:nth-child(3)")) == ["Active", "Left, but can sign in", "Active"]
    expect tab.texts(css("td:nth-child(4)")) == ["0", "2", "0"]
    expect tab.texts(css("td:nth-child(5)")) == ["0", "0", "1"]

    tab.visit("/people/{ann.id}")
    expect tab.texts(css(".to-return .tag")) == ["LT-1", "PH-1"]
    expect tab.texts(css(".alert")) == ["Overdue. Last day Feb 26, 2027 (3 days ago)."]
    tab.click("Manage account")
    tab.click("Change name")
    tab.type("Name", "Anne")
    tab.click("Save")
    expect tab.texts(css(".route")) == ["From Anne to Bo"]
  })
}

test "an employee can't rename anyone, and a manager can't rename an admin" with scenarios {
  play(() => {
    (admin, meg, ann) = (the_admin(), hire("Meg", :manager), hire("Ann"))
    expect ann.rename(ann.id, "Ann", "Meg") fails e and e.kind is :forbidden
    expect meg.rename(admin.id, "Admin", "Meg") fails e and e.kind is :forbidden
  })
}

test "an invitation isn't withdrawn while equipment is on offer to the invitee"
    with scenarios, test_tabs {
  play(() => {
    admin = the_admin()
    id = admin.invite("Ann", :employee).id
    _ = admin.client.send(Server.offers.issue(admin.buy("LT-1"), id, ""))
    admin.client.send(Server.last_days.add("UTC", id, march(5)))

    tab = admin.client.open_tab("/people/{id}")
    tab.click("Manage account")
    tab.click("Withdraw invitation")
    expect tab.is_visible("Equipment is on offer to them. Withdraw those offers first.")
    tab.click("Withdraw LT-1")
    tab.click("Manage account")
    tab.click("Withdraw invitation")
    expect tab.address() == "/people" and tab.count(css("tbody tr")) == 1
    expect admin.client.send(Server.leavers.list()).is_empty()
  })
}

test "a manager renames herself and employees, but not another manager" with scenarios {
  play(() => {
    (meg, mo, ann) = (hire("Meg", :manager), hire("Mo", :manager), hire("Ann"))
    meg.rename(meg.id, "Meg", "Megan")
    meg.rename(ann.id, "Ann", "Anne")
    expect meg.rename(mo.id, "Mo", "Moe") fails e and e.kind is :forbidden

    // Inviting someone again sets their name and their role too.
    _ = the_admin().invite("Cy", :manager)
    expect meg.client.send(Server.people.invite("Sy", "cy@example.com", :employee)) fails e
      and e.kind is :forbidden
    expect meg.client.send(Server.people.list()).map(person => Text(person.name))
      == ["Admin", "Megan", "Mo", "Anne", "Cy"]
  })
}

test "a manager invites and disables employees, who then can't sign in" with scenarios {
  play(() => {
    meg = hire("Meg", :manager)
    id = meg.invite("Ann", :employee).join().id
    signing_in = Server.account.sign_in("ann@example.com", "a-password")

    meg.disable(id)
    expect anonymous().send(signing_in) fails e and e.message == "That account has been disabled."
    meg.enable(id)
    expect signed_in("Ann").send(Server.account.me()).id == id
  })
}

test "a new invitation from an old screen doesn't make someone an admin again"
    with scenarios, test_tabs {
  play(() => {
    (admin, other_admin) = (the_admin(), hire("Bea", :admin))
    cy = admin.invite("Cy", :admin)
    tab = admin.client.open_tab("/people/{cy.id}")
    tab.click("Manage account")
    tab.set_network(:late_request(2s))
    since = checkpoint()
    tab.click("Send a new invitation")
    other_admin.set_role(cy.id, :employee)
    wait(20s)

    joined = Invitee { ..cy, code: mailed_code("Cy", since) }.join()
    expect not joined.client.send(Server.account.me()).is_manager
  })
}

test "a new link ends the old one, and only goes to an invitee whom the sender outranks"
    with scenarios {
  play(() => {
    (admin, meg) = (the_admin(), hire("Meg", :manager))
    bo = admin.invite("Bo", :manager)
    expect meg.send_new_link(bo) fails e and e.kind is :forbidden

    with_old_link = admin.invite("Cy", :employee)
    with_new_link = meg.send_new_link(with_old_link)
    expect anonymous().send(Server.reset.set_password(with_old_link.code, "a-password")) fails _
    _ = with_new_link.join()
    expect meg.send_new_link(with_new_link) fails e
      and e.message == "They've already used their invitation."
  })
}

table AccountChange | menu_item: Str {
  make_employee     | "Make employee"
  make_admin        | "Make admin"
  disable           | "Disable account"
  invite_again      | "Send a new invitation"
  withdraw          | "Withdraw invitation"
}

data Account { name: Text, role: Role, is_disabled: Bool = false }

// What a menu item says that it does. None means that there's no such account.
fn AccountChange.promised(self, before: Account?) -> Account? {
  found = try before
  match self {
    :make_employee => Account { ..found, role: :employee }
    :make_admin => Account { ..found, role: :admin }
    :disable => Account { ..found, is_disabled: true }
    :invite_again => found
    :withdraw => none
  }
}

fn AccountChange.choose(self, tab: BrowserTab) {
  tab.click("Manage account")
  tab.click(@menu_item)
  if self is :disable { tab.click("Disable") }
}

test "each item of an account's menu does just what it says, whatever has changed meanwhile"
    with scenarios, test_tabs {
  set_time_limit(5m)
  late = AccountChange.all[each(0..AccountChange.all.size)]
  meanwhile = AccountChange.all[each(0..AccountChange.all.size)]
  play(() => {
    (admin, other_admin) = (the_admin(), hire("Bea", :admin))
    id = admin.invite("Cy", :manager).id
    slow_tab = admin.client.open_tab("/people/{id}")
    other_tab = other_admin.client.open_tab("/people/{id}")
    slow_tab.set_network(:late_request(1s))
    late.choose(slow_tab)
    other_admin.rename(id, "Cy", "Cyd")
    meanwhile.choose(other_tab)
    wait(5s)

    listed = admin.client.send(Server.people.list()).first_where(it => it.email == "cy@example.com")
    expect listed.map(it => Account { name: it.name, role: it.role, is_disabled: it.is_disabled })
      == late.promised(meanwhile.promised(Account { name: "Cyd", role: :manager }))
  })
}
