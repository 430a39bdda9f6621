// What becomes of an admin's unused invitations when she's disabled or demoted.
import tasks
import test_tabs { css }
import server/scenarios { anonymous, checkpoint, wait }
import ./account
import ./holdings
import ./mailbox { address_of, mailed_code, mails }
import ./main { play }
import ./offers
import ./office { Invitee, Worker, hire, the_admin }
import ./people
import ./reset

with scenarios, test_tabs

data Cast { admin: Worker, ola: Worker, zed: Invitee, eve: Invitee, yan: Invitee, kit: Invitee }

// Ola gave Zed and Yan their roles.
fn Cast.new() -> Cast {
  (admin, ola) = (the_admin(), hire("Ola", :admin))
  (zed, eve) = (ola.invite("Zed", :admin), ola.invite("Eve", :employee))
  (yan, kit) = (admin.invite("Yan", :employee), admin.invite("Kit", :manager))
  ola.set_role(yan.id, :manager)
  Cast { admin, ola, zed, eve, yan, kit }
}

fn Worker.disabled_names(self) -> List<Text> {
  @client.send(Server.people.list()).filter(it => it.is_disabled).map(it => Text(it.name))
}

const notice = "Zed and Yan were disabled as a result, since Ola gave them their role and they hadn't used their invitation."

test "disabling an admin shuts out the invitees whom she made managers or admins" {
  play(() => {
    Cast { admin, ola, zed, eve, yan, kit } = Cast()
    tab = admin.client.open_tab("/people/{ola.id}")
    tab.click("Manage account")
    tab.click("Disable account")
    tab.click("Disable")
    expect zed.join() fails _
    expect yan.join() fails _

    wait(11m)  // An earlier mail no longer holds up a reset.
    expect tab.has_text(css("body"), notice)
    since = checkpoint()
    for name in ["Zed", "Yan"] { anonymous().send(Server.reset.send_link(address_of(name))) }
    wait(1m)
    expect mails("Zed", since) == [] and mails("Yan", since) == []

    expect admin.disabled_names() == ["Ola", "Zed", "Yan"]
    expect not eve.join().client.send(Server.account.me()).is_manager
    expect kit.join().client.send(Server.account.me()).is_manager
  })
}

test "demoting her does too, and each stays disabled until an admin enables them" {
  play(() => {
    Cast { admin, ola, yan, .. } = Cast()
    _ = admin.client.send(Server.offers.issue(admin.buy("LT-5"), yan.id, ""))
    tab = admin.client.open_tab("/people/{ola.id}")
    tab.click("Manage account")
    tab.click("Make office manager")
    expect admin.disabled_names() == ["Zed", "Yan"] and tab.has_text(css("body"), notice)
    expect ola.enable(yan.id) fails e and e.kind is :forbidden

    admin.enable(yan.id)
    expect yan.join() fails _
    joined = admin.send_new_link(yan).join()
    expect joined.client.send(Server.account.me()).is_manager
    joined.accept(joined.client.send(Server.holdings.mine()).incoming[0])
    expect joined.held() == ["LT-5"]

    admin.set_role(ola.id, :admin)
    expect admin.disabled_names() == ["Zed"]
  })
}

test "an invitation that races its sender's removal is refused or disabled" {
  play(() => {
    (admin, ola) = (the_admin(), hire("Ola", :admin))
    (invites_at, is_demoting, since) = (each(0, 1), each(true, false), checkpoint())
    simulate(only: [], () => {
      refused = tasks.map_index(2, i => {
        if i == invites_at {
          ola.client.send(Server.people.invite("Zed", "zed@example.com", :admin)) fails _
        } else if is_demoting {
          admin.set_role(ola.id, :manager) fails _
        } else {
          admin.disable(ola.id) fails _
        }
      })

      expect not refused[1 - invites_at]
      expect admin.disabled_names().has("Zed") != refused[invites_at]
      if not mails("Zed", since).is_empty() {
        expect anonymous()
          .send(Server.reset.set_password(mailed_code("Zed", since), "a-password")) fails _
      }
    })
  })
}
