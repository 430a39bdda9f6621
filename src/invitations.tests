// What becomes of an admin's unused invitations when she's disabled or demoted.
import test_tabs { css }
import server/scenarios { anonymous, checkpoint, wait }
import ./account { address_of, mailed_code }
import ./holdings
import ./main { play }
import ./offers
import ./office { Invitee, Worker, hire, the_manager }
import ./people
import ./reset

with scenarios, test_tabs

data Cast { admin: Worker, ola: Worker, zed: Invitee, eve: Invitee, yan: Invitee, kit: Invitee }

// Ola gave Zed and Yan their roles.
fn Cast.new() -> Cast {
  (admin, ola) = (the_manager(), hire("Ola", :admin))
  (zed, eve) = (ola.invite("Zed", :admin), ola.invite("Eve", :employee))
  (yan, kit) = (admin.invite("Yan", :employee), admin.invite("Kit", :manager))
  ola.set_role(yan.id, :manager)
  Cast { admin, ola, zed, eve, yan, kit }
}

fn Worker.disabled_names(self) -> List<Text> {
  @client.send(Server.people.list()).filter(it => it.is_disabled).map(it => Text(it.name))
}

const notice =
  "Zed and Yan were disabled too. Ola gave them their role, and they hadn't used their invitation."

test "disabling an admin shuts out the invitees whom she made managers or admins" {
  play(() => {
    Cast { admin, ola, zed, eve, yan, kit } = Cast()
    tab = admin.client.open_tab("/people/{ola.id}")
    tab.click("Manage account")
    tab.click("Disable account")
    tab.click("Disable")
    expect zed.join() fails _
    expect yan.join() fails _

    wait(11m)  // An earlier mail no longer holds up a reset.
    expect tab.has_text(css("body"), notice)
    since = checkpoint()
    for name in ["Zed", "Yan"] { anonymous().send(Server.reset.send_link(address_of(name))) }
    wait(1m)
    for name in ["Zed", "Yan"] {
      expect since.outgoing_calls("MAIL {address_of(name)}").is_empty()
    }

    expect admin.disabled_names() == ["Ola", "Zed", "Yan"]
    expect not eve.join().client.send(Server.account.me()).is_manager
    expect kit.join().client.send(Server.account.me()).is_manager
  })
}

test "demoting her does too, and each stays disabled until an admin enables them" {
  play(() => {
    Cast { admin, ola, yan, .. } = Cast()
    _ = admin.client.send(Server.offers.issue(admin.buy("LT-5"), yan.id, ""))
    tab = admin.client.open_tab("/people/{ola.id}")
    tab.click("Manage account")
    tab.click("Make office manager")
    expect admin.disabled_names() == ["Zed", "Yan"] and tab.has_text(css("body"), notice)
    expect ola.enable(yan.id) fails e and e.kind is :forbidden

    admin.enable(yan.id)
    expect yan.join() fails _
    joined = admin.send_new_link(yan).join()
    expect joined.client.send(Server.account.me()).is_manager
    joined.accept(joined.client.send(Server.holdings.mine()).incoming[0])
    expect joined.held() == ["LT-5"]

    admin.set_role(ola.id, :admin)
    expect admin.disabled_names() == ["Zed"]
  })
}
