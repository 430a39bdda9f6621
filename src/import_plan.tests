// What a preview says of each row.
import server/scenarios { wait }
import ../share/import_counts { Counts }
import ../share/paste { Choices }
import ./main { play }
import ./office { Worker, hire, last_friday, march, the_admin }
import ./items
import ./people

with scenarios

fn Worker.problems(self, pasted: Str) -> List<Text> {
  @preview(pasted).plan.problems.map(problem => "{problem.number}: {problem.reason}")
}

fn Worker.outcomes(self, pasted: Str) -> List<Outcome> {
  @preview(pasted).plan.rows.map(row => row.outcome)
}

test "each problem row has its number and its reason" {
  play(() => {
    (meg, ann, bo) = (hire("Meg", :manager), hire("Ann"), hire("Bo"))
    _ = (meg.equip(ann, "LT-1"), meg.buy("LT-3"))
    meg.retire(meg.buy("LT-2"))
    meg.set_last_day(bo, last_friday())
    expect meg.problems(nine_problems) == [
      "1: Ann has it now.",
      "2: It has been retired.",
      "3: LT-3 is already the tag of ThinkPad.",
      "4: Bo's last day is over.",
      "5: This tag is on another row too.",
      "6: This tag is on another row too.",
      "7: This isn't a valid address.",
      "8: A new person needs a name of up to 100 characters.",
      "9: This holder needs an address.",
    ]
    expect meg.preview(nine_problems).counts
      == Counts { listed: 1, offers: 1, invitations: 1, skipped: 0, problems: 9 }

    expect meg.import_rows(nine_problems) fails e and e.message == "Correct the problem rows first."
    expect meg.client.send(Server.items.list()).size == 3
    expect meg.client.send(Server.people.list()).size == 4
  })
}

const nine_problems = """
  LT-1,ThinkPad,meg@example.com,
  LT-2,ThinkPad,ann@example.com,
  LT-3,MacBook,,
  LT-4,ThinkPad,bo@example.com,
  LT-5,ThinkPad,,
  lt-5,ThinkPad,,
  LT-6,ThinkPad,nonsense,Dee
  LT-7,ThinkPad,eve@example.com,
  LT-8,ThinkPad,,Ann
  LT-9,ThinkPad,fay@example.com,Fay
  """

test "so has a bad cell, an item that's on offer, and a receiver who's disabled" {
  play(() => {
    (admin, ann, bo) = (the_admin(), hire("Ann"), hire("Bo"))
    _ = (admin.issue(admin.buy("LT-1"), bo), admin.buy("LT-2"))
    admin.disable(bo.id)
    pasted = """
      LT-1,ThinkPad,ann@example.com
      LT-2,ThinkPad,bo@example.com

      LT-3,
      LT-3,ThinkPad
      LT-4,ThinkPad,a%b@example.com,Al
      LT-5,ThinkPad,,,"two
      lines"
      """
    expect admin.problems(pasted) == [
      "1: It's on offer to Bo.",
      "2: Bo's account is disabled.",
      "4: Row 4 needs a name of up to 80 characters.",
      "5: This tag is on another row too.",
      "6: This isn't a valid address.",
      "7: Row 7 runs over several lines. Check its quotation marks.",
    ]
    expect ann.preview(pasted) fails e and e.kind is :forbidden
  })
}

test "ditto marks don't turn a holder's address into a serial number" {
  play(() => {
    (meg, ann) = (hire("Meg", :manager), hire("Ann"))
    choices = Choices { tag: 0, name: 1, kind: 2, serial: 3, address: 4 }
    dittoed = "LT-2\tDell\t\"\t\"\tann@example.com"
    expect meg.preview(dittoed, choices).plan.problems.map(problem => problem.reason)
      == ["Row 1 has a tab inside a cell. Check its quotation marks."]
    expect meg.import_rows(dittoed, choices) fails e
      and e.message == "Correct the problem rows first."

    meg.import_rows("LT-2\tDell\tLaptop\tS2\tann@example.com", choices)
    expect ann.offered() == ["LT-2"]
  })
}

test "a row that asks for nothing new is skipped, even if its item is retired or its holder gone" {
  play(() => {
    (admin, ann) = (the_admin(), hire("Ann"))
    _ = (admin.equip(ann, "LT-1"), admin.issue(admin.buy("LT-2"), ann), admin.equip(ann, "LT-3"))
    admin.retire(admin.buy("LT-4"))
    admin.set_last_day(ann, last_friday())
    admin.disable(ann.id)
    hers = Outcome.already_theirs(Receiver { name: "Ann", email: "ann@example.com", is_new: false })
    pasted = "lt-1,THINKPAD,ANN@example.com\nLT-2,ThinkPad,ann@example.com\n"
      + "LT-3,ThinkPad,,The Office\nLT-4,ThinkPad"
    expect admin.outcomes(pasted) == [hers, hers, :already_listed, :already_listed]
    expect admin.preview(pasted).plan.rows[0].details == Details { tag: "LT-1", name: "ThinkPad" }
  })
}

test "a new person has the first name that goes with her address, which has to be valid" {
  play(() => {
    (admin, long_name) = (the_admin(), "n".repeat(101))
    zoe = Outcome.listed_and_issued(Receiver {
      name: "Zoë",
      email: "zoë@example.com",
      is_new: true,
    })

    expect admin.outcomes(
      "1,Mac,zoë@example.com\n2,Mac,ZOË@example.com,Zoë\n3,Mac,Zoë@example.com,Z"
    ) == [zoe, zoe, zoe]
    expect admin.problems("1,Mac,cy@example.com,{long_name}\n2,Mac,cy@example.com,Cy").size == 2
  })
}

test "the office can't be a new person's name, and is ignored beside a known address or none" {
  play(() => {
    (meg, _) = (hire("Meg", :manager), hire("Ann"))
    pasted = """
      MN-1,Dell 27,desk@example.com,The Office
      MN-2,Dell 27,desk@example.com,Dee
      MN-3,Dell 27,ann@example.com,the office
      MN-4,Dell 27,,the office
      """
    reason = "The office isn't a person. Remove the address, or give a person's name."
    ann = Receiver { name: "Ann", email: "ann@example.com", is_new: false }
    expect meg.problems(pasted) == ["1: {reason}", "2: {reason}"]
    expect meg.outcomes(pasted) == [:listed_and_issued(ann), :listed]
    expect meg.import_rows(pasted) fails e and e.message == "Correct the problem rows first."
    expect meg.client.send(Server.items.list()).is_empty()

    // Only the first name that's beside the address counts, whichever row it's on.
    expect meg.problems("1,Mac,desk@example.com\n2,Mac,DESK@example.com, THE OFFICE ")
      == ["1: {reason}", "2: {reason}"]
    expect meg.problems("1,Mac,dee@example.com,Dee\n2,Mac,dee@example.com,the office") == []
  })
}

test "a known address keeps its name, and shows a last day until that's over" {
  play(() => {
    admin = the_admin()
    admin.set_last_day(admin, march(1))
    pasted = "1,Mac,ADMIN@example.com,{"n".repeat(101)}"
    receiver = Receiver {
      name: "Admin",
      email: "admin@example.com",
      is_new: false,
      coming_last_day: march(1),
    }

    expect admin.outcomes(pasted) == [:listed_and_issued(receiver)]
    wait(15h)
    expect admin.problems(pasted) == ["1: Admin's last day is over."]
  })
}

test "a row with a stray quotation mark is a problem first, and its tag still counts as repeated" {
  play(() => {
    pasted = "LT-1\tMac\t\"\t\"\nLT-1\tMac\nLT-2\t\t\"\t\""
    meg = hire("Meg", :manager)
    shown = meg.preview(pasted, paste.first_choices(paste.split(pasted)))
    expect shown.plan.problems.map(problem => "{problem.number}: {problem.reason}") == [
      "1: Row 1 has a tab inside a cell. Check its quotation marks.",
      "2: This tag is on another row too.",
      "3: Row 3 has a tab inside a cell. Check its quotation marks.",
    ]
  })
}
