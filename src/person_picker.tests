// What "Who gets it?" and "Who is leaving?" have in common, and whom each suggests.
import test_tabs { BrowserTab, css }
import server/scenarios
import ./mailbox { address_of }
import ./main { play }
import ./offers
import ./office { Worker, hire, the_admin }

with scenarios, test_tabs

pub const who_gets_it = "Who gets it?"
const who_is_leaving = "Who is leaving?"

pub fn start_issuing(manager: Worker) -> BrowserTab {
  tab = manager.client.open_tab("/register/{manager.buy("LT-1")}")
  tab.click("Issue")
  tab
}

fn start_entering_last_day(manager: Worker) -> BrowserTab {
  tab = manager.client.open_tab("/leavers")
  tab.click("Enter a last day")
  tab
}

pub fn suggestions(tab: BrowserTab, typed: Str, field: Str = who_gets_it) -> List<Text> {
  tab.type(field, typed)
  tab.texts(css("[role=option]"))
}

test "the first 100 people are suggested, and typing finds any other" {
  set_time_limit(2m)
  play(() => {
    (admin, meg, _) = (the_admin(), hire("Meg", :manager), hire("Ann"))
    rows = List.filled_by(120, n => "MN-{n},Dell,p{101 + n}@example.com,P{101 + n}")
    meg.import_rows(rows.join("\n"))
    (leaving, issuing) = (start_entering_last_day(admin), start_issuing(admin))

    var first_100 = ["Admin", "Ann", "Meg"].map(name => "{name} ({address_of(name)})")
    for n in 101..=197 { first_100.push("P{n} (p{n}@example.com)") }
    for (tab, field) in [(leaving, who_is_leaving), (issuing, who_gets_it)] {
      expect suggestions(tab, "example", field) == first_100
      expect suggestions(tab, "p220", field) == ["P220 (p220@example.com)"]
    }

    issuing.click("P220 (p220@example.com)")
    issuing.click("Issue it")
    latest = admin.client.send(Server.offers.all_open()).last() else panic("there are 121")
    expect latest.details.tag == "LT-1" and latest.receiver.id == admin.id_of("P220")
  })
}

test "someone who's disabled can't be chosen to get an item, but can be given a last day" {
  set_time_limit(2m)
  play(() => {
    (meg, ann) = (hire("Meg", :manager), hire("Ann"))
    meg.disable(ann.id)
    expect suggestions(start_issuing(meg), "ann") == []

    tab = start_entering_last_day(meg)
    expect suggestions(tab, "ann", who_is_leaving) == ["Ann (ann@example.com)"]
    tab.click("Ann (ann@example.com)")
    expect tab.count(css("dialog .alert")) == 0
    tab.type("Last working day", "2027-03-05")
    tab.click("Save")
    expect tab.texts(css(".leaver h2")) == ["Ann"]
    expect tab.texts(css(".leaver .badge")) == ["Cleared"]
  })
}
