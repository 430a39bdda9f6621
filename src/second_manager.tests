// What a manager has to leave to another manager, whenever there is one.
import calls
import test_tabs { css }
import server/scenarios { becomes_true, wait }
import ./last_days
import ./leavers
import ./main { play }
import ./offers
import ./office { Invitee, Worker, hire, last_friday, march, the_admin }
import ./state { Details, WorkingDay }

with scenarios, test_tabs

fn asks_for_another(refusal: calls.CallError) -> Bool {
  refusal.kind is :forbidden and refusal.message.starts_with("Another manager has to")
}

fn Worker.returns_to_confirm(self) -> Int { @client.send(Server.offers.waiting()).for_office }

test "a manager who has left can't clear herself, and another manager can clear her" {
  play(() => {
    (admin, meg) = (the_admin(), hire("Meg", :manager))
    (first, second) = (admin.equip(meg, "LT-1"), admin.equip(meg, "LT-2"))
    meg.set_last_day(meg, last_friday())
    returning = meg.give_back(first)

    expect meg.accept(returning) fails e and asks_for_another(e)
    expect meg.decline(returning) fails e and asks_for_another(e)
    expect meg.take_back(second) fails e and asks_for_another(e)
    expect meg.retire(second) fails e and asks_for_another(e)
    expect meg.set_details(second, Details { tag: "X", name: "Pen" }) fails e
      and asks_for_another(e)
    expect meg.move_last_day(meg, last_friday(), march(9)) fails e and asks_for_another(e)
    expect meg.remove_last_day(meg, last_friday()) fails e and asks_for_another(e)

    expect meg.held() == ["LT-1", "LT-2"]
    expect meg.client.send(Server.leavers.mine())?.last_day == last_friday()
    expect admin.returns_to_confirm() == 1 and meg.returns_to_confirm() == 0
    admin.accept(returning)
    admin.retire(second)
    expect meg.client.send(Server.leavers.mine())?.is_cleared == true
  })
}

// Adds three managers who don't count as a second one. Returns the one who's only invited.
fn add_absent_managers(admin: Worker) -> Invitee {
  admin.disable(hire("Di", :manager).id)
  admin.set_last_day(hire("Meg", :manager), last_friday())
  admin.invite("Kit", :manager)
}

test "with no second manager, a manager confirms her own return" {
  play(() => {
    (admin, _) = (the_admin(), hire("Ann"))
    _ = add_absent_managers(admin)
    returning = admin.give_back(admin.equip(admin, "LT-3"))
    expect admin.returns_to_confirm() == 1
    admin.accept(returning)
    expect admin.look_at(returning.item_id).value.holder == :office
  })
}

test "an admin can confirm her own return once she has demoted the other managers" {
  play(() => {
    (admin, meg, _) = (the_admin(), hire("Meg", :manager), hire("Ann"))
    returning = admin.give_back(admin.equip(admin, "LT-1"))
    expect admin.accept(returning) fails e and asks_for_another(e)
    admin.set_role(meg.id, :employee)
    admin.accept(returning)
    expect admin.held() == []
  })
}

test "Accept is refused if a second manager has joined since it was shown" {
  play(() => {
    admin = the_admin()
    invitee = add_absent_managers(admin)
    returning = admin.give_back(admin.equip(admin, "LT-3"))
    tab = admin.client.open_tab("/handovers")
    tab.set_network(:late_request(5s))
    tab.click("Accept LT-3")
    kit = invitee.join()
    wait(10s)
    expect tab.has_text(css("body"), "Another manager has to do that, since it's your own.")
    expect admin.held() == ["LT-3"] and kit.returns_to_confirm() == 1
    kit.accept(returning)
    expect admin.held() == []
  })
}

test "a second manager counts until her last day is over, and an own return can be withdrawn" {
  play(() => {
    (admin, meg) = (the_admin(), hire("Meg", :manager))
    laptop = admin.equip(admin, "LT-1")
    admin.set_last_day(meg, march(1))
    wait(14h + 59m)
    admin.withdraw(admin.give_back(laptop))
    expect admin.take_back(laptop) fails e and asks_for_another(e)
    wait(1m)
    admin.take_back(laptop)
    expect admin.held() == []
  })
}

test "her screens say that another manager has to, in place of each button, while there is one" {
  play(() => {
    (admin, meg, ann) = (the_admin(), hire("Meg", :manager), hire("Ann"))
    laptop = admin.equip(meg, "LT-1")
    _ = (meg.give_back(laptop), ann.give_back(admin.equip(ann, "LT-2")))
    for leaver in [meg, ann] { admin.set_last_day(leaver, march(5)) }

    answering: List<Text> = ["Accept LT-1", "Decline LT-1"]
    screens: List<(Text, Text, List<Text>)> = [
      ("/", "accept or decline it", []),
      ("/handovers", "accept or decline it", answering),
      ("/people/{meg.id}", "accept or decline it", answering),
      ("/leavers", "accept or decline it", answering),
      ("/leavers", "change or remove it", ["Change Meg's last day"]),
      ("/register/{laptop}", "accept or decline it", answering),
      (
        "/register/{laptop}",
        "edit, retire or take back what you hold",
        ["Edit", "Retire", "Take back"],
      ),
    ]

    tab = meg.client.open_tab("/leavers")
    expect tab.is_visible("Accept LT-2") and tab.is_visible("Change Ann's last day")
    for (address, job, buttons) in screens {
      tab.visit(address)
      expect tab.is_visible("Another manager has to {job}.") and tab.is_visible("Withdraw LT-1")
      expect not buttons.any(button => tab.is_visible(button))
    }

    admin.set_last_day(admin, last_friday())
    expect becomes_true(5s, () => tab.is_visible("Take back"))
    for (address, _, buttons) in screens {
      tab.visit(address)
      expect tab.count(css(".another-manager")) == 0
      expect buttons.all(button => tab.is_visible(button))
    }
  })
}

test "her own return isn't among those for her to confirm" {
  play(() => {
    (admin, meg, ann) = (the_admin(), hire("Meg", :manager), hire("Ann"))
    _ = (meg.give_back(admin.equip(meg, "LT-1")), ann.give_back(admin.equip(ann, "LT-2")))
    tab = meg.client.open_tab("/handovers")
    expect tab.texts(css("#returns .tag")) == ["LT-2"] and tab.texts(css("nav .count")) == ["1"]
    expect tab.texts(css("#own-returns .tag")) == ["LT-1"]
    tab.click("Accept LT-2")
    expect tab.is_visible("Nobody else is returning anything.")
      and tab.count(css("nav .count")) == 0
    tab.click("Withdraw LT-1")
    expect tab.is_visible("Nobody is returning anything.") and meg.held() == ["LT-1"]
  })
}

fn asks_for_an_admin(refusal: calls.CallError) -> Bool {
  refusal.kind is :forbidden and refusal.message.starts_with("Only an admin can enter or change")
}

test "a manager can't be rid of her second manager by giving her a last day" {
  play(() => {
    (admin, meg, ann) = (the_admin(), hire("Meg", :manager), hire("Ann"))
    returning = meg.give_back(admin.equip(meg, "LT-1"))
    meg.set_last_day(meg, last_friday())
    next_year: WorkingDay = march(1).plus_days(366) else panic("that's a date")
    for date in [last_friday(), next_year] {
      expect meg.set_last_day(admin, date) fails e and asks_for_an_admin(e)
    }

    expect meg.accept(returning) fails e and asks_for_another(e)

    admin.set_last_day(admin, next_year)
    expect meg.move_last_day(admin, next_year, last_friday()) fails e and asks_for_an_admin(e)
    meg.remove_last_day(admin, next_year)
    expect admin.client.send(Server.leavers.mine()) is none

    meg.set_last_day(ann, march(5))
    meg.move_last_day(ann, march(5), march(9))
    admin.move_last_day(meg, last_friday(), march(9))
  })
}

test "nor can she give one to another manager, even one who's disabled or only invited" {
  play(() => {
    (admin, meg) = (the_admin(), hire("Meg", :manager))
    (mo, di, kit) = (hire("Mo", :manager), hire("Di", :manager), admin.invite("Kit", :manager))
    admin.disable(di.id)
    for id in [mo.id, di.id, kit.id] {
      expect meg.client.send(Server.last_days.add("UTC", id, march(5))) fails e
        and asks_for_an_admin(e)
    }
  })
}

test "Leavers offers a manager only the last days that she may enter or change" {
  play(() => {
    (admin, meg, mo) = (the_admin(), hire("Meg", :manager), hire("Mo", :manager))
    _ = hire("Ann")
    admin.set_last_day(mo, march(5))
    (megs, admins) = (meg.client.open_tab("/leavers"), admin.client.open_tab("/leavers"))
    expect admins.is_visible("Change Mo's last day") and not megs.is_visible("Change Mo's last day")
    expect megs.is_visible("Only an admin can change it.")
    megs.click("Remove Mo's last day")
    megs.click("Remove it")
    expect becomes_true(5s, () => admins.count(css(".leaver")) == 0)

    for tab in [megs, admins] {
      tab.click("Enter a last day")
      tab.type("Who is leaving?", "example")
    }

    expect megs.texts(css("[role=option]")) == ["Ann (ann@example.com)", "Meg (meg@example.com)"]
    expect admins.count(css("[role=option]")) == 4
  })
}
