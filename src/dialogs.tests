// What every dialog that has a form has to do.
import test_tabs { css }
import server/scenarios
import ./main { play }
import ./office { hire, march, the_admin }

with scenarios, test_tabs

test "a stray click beside a dialog doesn't throw away what was typed in it" {
  set_time_limit(2m)
  play(() => {
    (admin, ann) = (the_admin(), hire("Ann"))
    laptop = admin.equip(admin, "LT-1")
    _ = admin.issue(admin.buy("LT-2"), admin)
    admin.set_last_day(ann, march(5))
    tab = admin.client.open_tab("/")
    forms: List<(Text, Text, Text)> = [
      ("/register", "Import", "Rows"),
      ("/register", "Add an item", "Asset tag"),
      ("/register/{laptop}", "Edit", "Asset tag"),
      ("/register/{laptop}", "Take back", "Reason"),
      ("/register/{laptop}", "Retire", "Reason"),
      ("/register/{admin.buy("LT-3")}", "Issue", "Note (optional)"),
      ("/", "Pass on LT-1", "Note (optional)"),
      ("/", "Return LT-1", "Note (optional)"),
      ("/", "Decline LT-2", "Reason (optional)"),
      ("/leavers", "Enter a last day", "Last working day"),
      ("/leavers", "Change Ann's last day", "Last working day"),
      ("/people", "Invite someone", "Their name"),
      ("/people/{ann.id}", "Change name", "Name"),
    ]

    for (address, opener, field) in forms {
      tab.visit(address)
      if opener == "Change name" { tab.click("Manage account") }
      tab.click(opener)
      tab.type(field, "2027-03-19")
      tab.point_at(css("dialog[open]"), -20.0, 20.0)
      tab.pointer_down()
      tab.pointer_up()
      expect tab.count(css("dialog[open]")) == 1 and tab.value(field) == "2027-03-19"
      tab.press("escape")
      expect tab.count(css("dialog[open]")) == 0
    }
  })
}
