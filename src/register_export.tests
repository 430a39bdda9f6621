import test_tabs
import server/scenarios { anonymous }
import ./main { play }
import ./office { hire, the_admin }

test "only a manager downloads the register" with scenarios, test_tabs {
  play(() => {
    (admin, ann, bo) = (the_admin(), hire("Ann"), hire("Bo"))
    admin.retire(admin.buy("PH-1", "Pixel", :phone))
    _ = ann.pass_on(admin.equip(ann, "LT-1"), bo)
    sheet = admin.client.get("/register.csv")
    expect sheet.contains("LT-1,ThinkPad,Laptop,,Ann,Bo\r\nPH-1,Pixel,Phone,,retired,\r\n")
    expect ann.client.get("/register.csv").status() == 403
    expect anonymous().get("/register.csv").status() == 401

    tab = admin.client.open_tab("/register")

    // A test tab does not follow a download link, so this checks where it leads.
    tab.click("Export")
    expect tab.address() == "/register" and tab.attribute("Export", "href") == "/register.csv"
  })
}
