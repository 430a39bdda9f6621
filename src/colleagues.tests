// Whose last day comes with the list of receivers, and for whom.
import server/scenarios { wait }
import ./main { play }
import ./office { Worker, hire, last_friday, march, the_admin }

with scenarios

fn Worker.receivers(self) -> List<Text> {
  listed = @client.send(Server.colleagues.list()).sorted_by(person => person.name)
  listed.map(person => {
    if person.leaving_on is some(date) { "{person.name} {date}" } else { person.name }
  })
}

test "someone is leaving soon from 720 hours before her last day is over, wherever it ends" {
  play(() => {
    (admin, ann, bo) = (the_admin(), hire("Ann"), hire("Bo"))
    admin.set_last_day(ann, march(31))
    admin.set_last_day(bo, march(31), zone: "Asia/Tokyo")
    wait(5h + 55m)
    expect admin.receivers() == ["Admin", "Ann", "Bo"]
    wait(10m)  // It's now just past midnight in Tokyo.
    expect admin.receivers() == ["Admin", "Ann", "Bo 2027-03-31"]
    wait(8h + 50m)
    expect admin.receivers() == ["Admin", "Ann", "Bo 2027-03-31"]
    wait(10m)
    expect admin.receivers() == ["Admin", "Ann 2027-03-31", "Bo 2027-03-31"]
  })
}

test "managers and admins get everyone's date, and an employee only her own" {
  play(() => {
    (admin, meg) = (the_admin(), hire("Meg", :manager))
    (ann, bo, cy) = (hire("Ann"), hire("Bo"), hire("Cy"))
    admin.set_last_day(ann, march(5))
    admin.set_last_day(meg, march(9))
    admin.set_last_day(cy, last_friday())
    expect admin.receivers() == ["Admin", "Ann 2027-03-05", "Bo", "Meg 2027-03-09"]
    expect meg.receivers() == admin.receivers()
    expect ann.receivers() == ["Admin", "Ann 2027-03-05", "Bo", "Meg"]
    expect bo.receivers() == ["Admin", "Ann", "Bo", "Meg"]
  })
}
