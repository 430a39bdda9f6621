// What "Who gets it?" and "Who is leaving?" have in common, and whom each suggests.
import test_tabs { BrowserTab, css }
import server/scenarios
import ./mailbox { address_of }
import ./main { play }
import ./offers
import ./office { Worker, hire, the_admin }

with scenarios, test_tabs

pub const who_gets_it = "Who gets it?"
const who_is_leaving = "Who is leaving?"

pub fn start_issuing(manager: Worker) -> BrowserTab {
  tab = manager.client.open_tab("/register/{manager.buy("LT-1")}")
  tab.click("Issue")
  tab
}

fn start_entering_last_day(manager: Worker) -> BrowserTab {
  tab = manager.client.open_tab("/leavers")
  tab.click("Enter a last day")
  tab
}

pub fn suggestions(tab: BrowserTab, typed: Str, field: Str = who_gets_it) -> List<Text> {
  tab.type(field, typed)
  tab.texts(css("[role=option]"))
}

test "the first 100 people are suggested, and typing finds any other" {
  set_time_limit(2m)
  play(() => {
    (admin, meg, _) = (the_admin(), hire("Meg", :manager), hire("Ann"))
    rows = List.filled_by(120, n => "MN-{n},Dell,p{101 + n}@example.com,P{101 + n}")
    meg.import_rows(rows.join("\n"))
    (leaving, issuing) = (start_entering_last_day(admin), start_issuing(admin))

    var first_100 = ["Admin", "Ann", "Meg"].map(name => "{name} ({address_of(name)})")
    for n in 101..=197 { first_100.push("P{n} (p{n}@example.com)") }
    for (tab, field) in [(leaving, who_is_leaving), (issuing, who_gets_it)] {
      expect suggestions(tab, "example", field) == first_100
      expect suggestions(tab, "p220", field) == ["P220 (p220@example.com)"]
    }

    issuing.click("P220 (p220@example.com)")
    issuing.click("Issue it")
    latest = admin.client.send(Server.offers.all_open()).last() else panic("there are 121")
    expect latest.details.tag == "LT-1" and latest.receiver.id == admin.id_of("P220")
  })
}

test "someone who's disabled can't be chosen to get an item, but can be given a last day" {
  set_time_limit(2m)
  play(() => {
    (meg, ann) = (hire("Meg", :manager), hire("Ann"))
    meg.disable(ann.id)
    expect suggestions(start_issuing(meg), "ann") == []

    tab = start_entering_last_day(meg)
    expect suggestions(tab, "ann", who_is_leaving) == ["Ann (ann@example.com)"]
    tab.click("Ann (ann@example.com)")
    expect tab.count(css("dialog .alert")) == 0
    tab.type("Last working day", "2027-03-05")
    tab.click("Save")
    expect tab.texts(css(".leaver h2")) == ["Ann"]
    expect tab.texts(css(".leaver .badge")) == ["Cleared"]
  })
}

// ## By keyboard and mouse

type Step = enter(Str) | press(Str) | click_field | click_first

// `sends` is whose id the form would get. With nobody's, it gets the text.
data Sight { step: Step, text: Str = "", sends: Str? = none, shows: List<Str> = [] }

const admin_label = "Admin (admin@example.com)"
const ann_label = "Ann (ann@example.com)"
const bo_label = "Bo (bo@example.com)"
const everyone: List<Str> = [admin_label, ann_label, bo_label]
const not_listed = "Choose someone from the list."

// What the field has, would send, and suggests or complains of after each step.
const sights: List<Sight> = [
  Sight { step: :click_field, shows: everyone },
  Sight { step: :enter("an"), text: "an", shows: [ann_label] },
  Sight { step: :click_first, text: ann_label, sends: "Ann" },
  Sight { step: :click_field, text: ann_label, sends: "Ann", shows: everyone },
  Sight { step: :press("escape"), text: ann_label, sends: "Ann" },

  // Enter never guesses, even with one suggestion. Escape takes back what was typed.
  Sight { step: :enter("zz"), text: "zz" },
  Sight { step: :press("enter"), text: "zz", shows: [not_listed] },
  Sight { step: :press("escape"), text: ann_label, sends: "Ann" },
  Sight { step: :enter("b"), text: "b", shows: [bo_label] },
  Sight { step: :press("enter"), text: "b", shows: [not_listed] },
  Sight { step: :click_field, text: "b", shows: [bo_label, not_listed] },
  Sight { step: :click_first, text: bo_label, sends: "Bo" },

  // A whole label chooses someone, in any case, but not with a space after it.
  Sight {
    step: :enter("ann (ANN@example.com)"),
    text: "ann (ANN@example.com)",
    sends: "Ann",
    shows: [ann_label],
  },
  Sight { step: :enter("{ann_label} "), text: "{ann_label} " },
  Sight { step: :press("escape"), text: "{ann_label} " },
  Sight { step: :press("escape"), text: bo_label, sends: "Bo" },

  // A space is no choice, and the arrows and Enter make one.
  Sight { step: :enter(" "), shows: everyone },
  Sight { step: :press("enter"), shows: ["This is required."] },
  Sight { step: :enter("a"), text: "a", shows: everyone },
  Sight { step: :press("down"), text: "a", shows: everyone },
  Sight { step: :press("down"), text: "a", shows: everyone },
  Sight { step: :press("enter"), text: ann_label, sends: "Ann" },

  // The first Escape only closes the list.
  Sight { step: :enter(""), shows: everyone },
  Sight { step: :press("escape") },
  Sight { step: :press("escape"), text: ann_label, sends: "Ann" },
]

fn start_choosing(manager: Worker, field: Str) -> BrowserTab {
  if field == who_gets_it { start_issuing(manager) } else { start_entering_last_day(manager) }
}

test "someone is chosen by a click, the arrows or their whole label, and Escape undoes typing" {
  set_time_limit(2m)
  field = each(who_gets_it, who_is_leaving)
  play(() => {
    (admin, _, _) = (the_admin(), hire("Ann"), hire("Bo"))
    tab = start_choosing(admin, field)
    for sight in sights {
      match sight.step {
        :enter(text) => tab.type(field, text)
        :press(key) => tab.press_in(field, key)
        :click_field => tab.click(field)
        :click_first => tab.click(css("[role=option]", text: tab.texts(css("[role=option]"))[0]))
      }

      expect tab.value(field) == sight.text
      expect (tab.attribute(field, "form-value") else "")
        == (sight.sends.map(name => admin.id_of(name)) else sight.text)
      expect tab.texts(css("form > div:has([role=combobox]) :is([role=option], .field-error)"))
        == sight.shows.map(text => Text(text))
    }

    tab.press("escape")
    expect tab.count(css("dialog[open]")) == 0
  })
}

test "once the field has been emptied and left, Escape brings back a receiver, but not a leaver" {
  set_time_limit(2m)
  field = each(who_gets_it, who_is_leaving)
  play(() => {
    tab = start_choosing(the_admin(), field)
    tab.click(field)
    tab.click(admin_label)
    tab.type(field, "")
    tab.press_in(field, "tab")
    tab.press_in(field, "escape")
    if field == who_gets_it {
      expect tab.value(field) == admin_label
    } else {
      expect tab.count(css("dialog[open]")) == 0
    }
  })
}
