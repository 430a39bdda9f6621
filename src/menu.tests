// Getting from one screen to another by the menu.
import test_tabs { BrowserTab, css }
import server/scenarios
import ./main { play }
import ./office { hire, the_admin }
import ./roles { Role }

with scenarios, test_tabs

fn current_entries(tab: BrowserTab) -> List<Text> {
  tab.texts(css("header nav [aria-current=page]"))
}

test "Ann gets from her account to her equipment, by mouse or keyboard, and on a phone" {
  set_time_limit(2m)
  play(() => {
    (meg, ann) = (hire("Meg", :manager), hire("Ann"))
    _ = (meg.equip(ann, "PH-1", "Pixel", :phone), meg.issue(meg.buy("LT-1"), ann))
    (tab, entry) = (ann.client.open_tab("/account"), css("header nav a"))
    if each(false, true) { tab.resize(390, 800) }
    expect current_entries(tab) == []

    if each(false, true) { tab.press_in(entry, "enter") } else { tab.click(entry) }
    expect tab.texts(css(".held .item-name")) == ["Pixel PH-1"] and tab.is_visible("Accept LT-1")
    expect current_entries(tab) == ["My equipment 1"]
  })
}

// The entries are read from the page, so a new one is pressed too.
test "every entry opens its screen, from every screen, for everyone who sees it" {
  set_time_limit(5m)
  role = Role.all[each(0..Role.all.size)]
  play(() => {
    (admin, user) = (the_admin(), hire("Ann", role))
    var screens: List<Text> = ["/", "/account"]
    if role != :employee {
      screens.extend(["/register", "/handovers", "/leavers", "/people"])
      screens.extend(["/register/{admin.buy("LT-1")}", "/people/{admin.id}"])
    }

    tab = user.client.open_tab("/")
    entries = tab.texts(css("header nav a"))
    expect entries.first() == "My equipment"
    for screen in screens {
      for entry in entries {
        tab.visit(screen)
        tab.click(css("header nav a", text: entry))
        expect tab.texts(css("h1")) == [entry] and current_entries(tab) == [entry]
      }
    }
  })
}
