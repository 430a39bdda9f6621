// What a manager has to leave to another manager, whenever there is one.
import calls { Edit, Seen }
import test_tabs { css }
import server/scenarios { wait }
import ./last_days
import ./leavers
import ./main { play }
import ./offers
import ./office { Invitee, Worker, hire, last_friday, march, the_manager }
import ./state { Details }

with scenarios, test_tabs

fn asks_for_another(refusal: calls.CallError) -> Bool {
  refusal.kind is :forbidden and refusal.message.starts_with("Another manager has to")
}

fn Worker.returns_to_confirm(self) -> Int { @client.send(Server.offers.waiting()).for_office }

test "a manager who has left can't clear herself, and another manager can clear her" {
  play(() => {
    (admin, meg) = (the_manager(), hire("Meg", :manager))
    (first, second) = (admin.equip(meg, "LT-1"), admin.equip(meg, "LT-2"))
    meg.set_last_day(meg, last_friday())
    returning = meg.give_back(first)

    expect meg.accept(returning) fails e and asks_for_another(e)
    expect meg.decline(returning) fails e and asks_for_another(e)
    expect meg.take_back(second) fails e and asks_for_another(e)
    expect meg.retire(second) fails e and asks_for_another(e)
    expect meg.set_details(second, Details { tag: "X", name: "Pen" }) fails e
      and asks_for_another(e)
    moving = Server.last_days.change("UTC", meg.id, Edit.of(last_friday(), march(9)))
    expect meg.client.send(moving) fails e and asks_for_another(e)
    removing = Server.last_days.remove(meg.id, Seen.of(last_friday()))
    expect meg.client.send(removing) fails e and asks_for_another(e)

    expect meg.held() == ["LT-1", "LT-2"]
    expect meg.client.send(Server.leavers.mine())?.last_day == last_friday()
    expect admin.returns_to_confirm() == 1 and meg.returns_to_confirm() == 0
    admin.accept(returning)
    admin.retire(second)
    expect meg.client.send(Server.leavers.mine())?.is_cleared == true
  })
}

// Adds three managers who don't count as a second one. Returns the one who's only invited.
fn add_absent_managers(admin: Worker) -> Invitee {
  admin.disable(hire("Di", :manager).id)
  admin.set_last_day(hire("Meg", :manager), last_friday())
  admin.invite("Kit", :manager)
}

test "with no second manager, a manager confirms her own return" {
  play(() => {
    (admin, _) = (the_manager(), hire("Ann"))
    _ = add_absent_managers(admin)
    returning = admin.give_back(admin.equip(admin, "LT-3"))
    expect admin.returns_to_confirm() == 1
    admin.accept(returning)
    expect admin.look_at(returning.item_id).value.holder == :office
  })
}

test "Accept is refused if a second manager has joined since it was shown" {
  play(() => {
    admin = the_manager()
    invitee = add_absent_managers(admin)
    returning = admin.give_back(admin.equip(admin, "LT-3"))
    tab = admin.client.open_tab("/handovers")
    tab.set_network(:late_request(5s))
    tab.click("Accept LT-3")
    kit = invitee.join()
    wait(10s)
    expect tab.has_text(css("body"), "Another manager has to do that, since it's your own.")
    expect admin.held() == ["LT-3"] and kit.returns_to_confirm() == 1
    kit.accept(returning)
    expect admin.held() == []
  })
}

test "a second manager counts until her last day is over, and an own return can be withdrawn" {
  play(() => {
    (admin, meg) = (the_manager(), hire("Meg", :manager))
    laptop = admin.equip(admin, "LT-1")
    admin.set_last_day(meg, march(1))
    wait(14h + 59m)
    admin.withdraw(admin.give_back(laptop))
    expect admin.take_back(laptop) fails e and asks_for_another(e)
    wait(1m)
    admin.take_back(laptop)
    expect admin.held() == []
  })
}
