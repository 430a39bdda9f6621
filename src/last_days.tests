import test_tabs { open_blank_tab }
import time
import server/scenarios { wait }
import ./leavers
import ./main { play }
import ./office { Worker, hire, march, sign_in_by_form, the_admin }

fn day(text: Str) -> WorkingDay? {
  WorkingDay.of(time.Date.parse(text) else panic("that's a date"))
}

fn end_of(date: Str, zone: Str) -> Text {
  "{end_of_day(day(date) else panic("that's a working day"), zone)}"
}

// The days in 2025 had clock changes, and Havana skipped midnight. Future changes may be called
// off.
test end_of {
  "2027-03-05", "UTC"                => "2027-03-06T00:00:00.000Z"
  "2027-03-05", "Pacific/Kiritimati" => "2027-03-05T10:00:00.000Z"
  "2025-03-09", "America/New_York"   => "2025-03-10T04:00:00.000Z"
  "2025-11-02", "America/New_York"   => "2025-11-03T05:00:00.000Z"
  "2025-03-08", "America/Havana"     => "2025-03-09T05:00:00.000Z"
  "2028-02-28", "Nowhere"            => "2028-02-29T00:00:00.000Z"
  "2000-01-01", ""                   => "2000-01-02T00:00:00.000Z"
  "2099-12-31", "UTC"                => "2100-01-01T00:00:00.000Z"
}

expect day(each("1999-12-31", "2100-01-01")) is none

fn has_left(leaver: Worker) -> Bool { leaver.client.send(Server.leavers.mine())?.has_left == true }

test "a last day ends in the zone of the manager's browser, whether she enters or moves it"
    with scenarios, test_tabs {
  play(() => {
    (admin, ann, bo) = (the_admin(), hire("Ann"), hire("Bo"))
    admin.set_last_day(bo, march(9))
    tab = open_blank_tab()
    tab.set_time_zone("Asia/Tokyo")
    tab.visit("/leavers")
    sign_in_by_form(tab, "admin", "a-password")

    tab.click("Enter a last day")
    tab.type("Who is leaving?", "ann")
    tab.click("Ann (ann@example.com)")
    tab.type("Last working day", "2027-03-01")
    tab.click("Save")
    tab.click("Change Bo's last day")
    tab.type("Last working day", "2027-03-01")
    tab.click("Save")
    tab.close()

    // The scene starts at six in the evening there.
    wait(5h + 50m)
    expect not has_left(ann) and not has_left(bo)
    wait(20m)
    expect has_left(ann) and has_left(bo)
  })
}

test "only someone on the staff list has a last day" with scenarios {
  play(() => {
    expect the_admin().client.send(Server.last_days.add("UTC", "nobody", march(5))) fails e
      and e.message == "That person isn't on the staff list."
  })
}
