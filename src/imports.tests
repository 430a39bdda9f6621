// What confirming an import saves and mails.
import tasks
import server/scenarios { Checkpoint, kill, set_peer, start, wait }
import ./mailbox { after_earlier_mail, code_in, mails }
import ./main { play }
import ./office { Invitee, Worker, hire, march, the_admin, with_holders }
import ./people
import ./state { Details }
import ./holdings

with scenarios

pub const office_sheet = """
  User,Mail,Asset ID,Model,Type,Cost
  Annie,ANN@example.com,LT-1,ThinkPad,Laptop,900
  ,cy@example.com,LT-2,ThinkPad,Laptop,900
  Cy Young,Cy@Example.com,PH-1,Pixel 9,Phone,500
  the office,,MN-1,Dell 27,Monitor,200
  """

const its_columns = Choices { has_heading: true, holder: 0, address: 1, tag: 2, name: 3, kind: 4 }

pub const two_rows = "LT-1,ThinkPad,ann@example.com,\nLT-2,ThinkPad,cy@example.com,Cy"

fn mail_counts(since: Checkpoint) -> List<Int> {
  ["Ann", "Bo", "Cy"].map(name => Int(mails(name, since).size))
}

fn listed_in(mail: Str) -> List<Text> {
  mail.lines().filter_map(line => line.strip_prefix("- ").map(rest => Text(rest)))
}

fn Worker.register(self) -> List<Text> {
  @client.send(Server.items.list()).map(item => {
    "{item.details.tag}, {item.holder.name}, {item.offer?.receiver.name else "no offer"}"
  })
}

fn Worker.staff(self) -> List<Text> {
  @client.send(Server.people.list()).map(person => "{person.name}, {person.role.name}")
}

test "one paste lists, invites and issues, and each person answers once" {
  play(() => {
    (meg, _, _) = (hire("Meg", :manager), hire("Ann"), hire("Bo"))
    since = after_earlier_mail()
    shown = meg.preview(office_sheet, its_columns)
    expect shown.counts == Counts { listed: 4, offers: 3, invitations: 1, skipped: 0, problems: 0 }
    expect shown.plan.rows[0].offered_to()?.name == "Ann"
    expect meg.register() == [] and mail_counts(since) == [0, 0, 0]

    meg.confirm(shown, office_sheet, its_columns)
    expect meg.register() == [
      "LT-1, the office, Ann",
      "LT-2, the office, Cy Young",
      "PH-1, the office, Cy Young",
      "MN-1, the office, no offer",
    ]
    expect mail_counts(since) == [1, 0, 2]
    [about_offers, invitation] = mails("Cy", since).sorted() else panic("there are two")
    expect listed_in(about_offers) == ["ThinkPad (LT-2)", "Pixel 9 (PH-1)"]

    cy = Invitee { name: "Cy", id: meg.id_of("Cy"), code: code_in(invitation) }.join()
    waiting = copy cy.client.send(Server.holdings.mine()).incoming
    cy.accept_together(waiting)
    if each(false, true) {
      kill()
      start([])
    }

    expect cy.held() == ["LT-2", "PH-1"] and mail_counts(since) == [1, 0, 2]
    expect meg.staff()[2..] == ["Ann, employee", "Bo, employee", "Cy Young, employee"]
    events = meg.client.send(Server.items.one(waiting[0].item_id)).events
    expect events.map(event => "{event.kind.name} by {event.actor.name}")
      == ["accepted by Cy Young", "offered by Meg", "listed by Meg"]
  })
}

test "the same paste again does nothing, and with one row changed does just that" {
  play(() => {
    (meg, _, bo) = (hire("Meg", :manager), hire("Ann"), hire("Bo"))
    meg.import_rows(office_sheet, its_columns)
    since = after_earlier_mail()
    expect meg.preview(office_sheet, its_columns).counts
      == Counts { listed: 0, offers: 0, invitations: 0, skipped: 4, problems: 0 }
    expect meg.import_rows(office_sheet, its_columns) fails e
      and e.message == "There's nothing new to import."

    changed = office_sheet.replace(
      "the office,,MN-1,Dell 27,Monitor,200",
      "Bo,bo@example.com,mn-1,DELL 27,Other,200",
    )
    expect meg.preview(changed, its_columns).counts
      == Counts { listed: 0, offers: 1, invitations: 0, skipped: 3, problems: 0 }
    meg.import_rows(changed, its_columns)
    expect bo.client.send(Server.holdings.mine()).incoming.map(offer => offer.details)
      == [Details { tag: "MN-1", name: "Dell 27", kind: :monitor }]
    expect mail_counts(since) == [0, 1, 0]
  })
}

test "a confirmation does nothing if its preview would now be different" {
  play(() => {
    (admin, meg, ann) = (the_admin(), hire("Meg", :manager), hire("Ann"))
    shown = meg.preview(two_rows)
    match each("list", "invite", "disable", "last day", "rename") {
      "list" => _ = admin.buy("LT-1", "ThinkPad", :other)
      "invite" => _ = admin.invite("Cy", :employee)
      "disable" => admin.disable(ann.id)
      "last day" => admin.set_last_day(ann, march(31))
      else => admin.rename(ann.id, "Ann", "Anne")
    }

    (register, staff, since) = (meg.register(), meg.staff(), after_earlier_mail())
    expect meg.confirm(shown, two_rows) fails e and e.message.starts_with("Something has changed")
    expect meg.register() == register and meg.staff() == staff and mail_counts(since) == [0, 0, 0]
  })
}

test "other changes don't stop it, and it counts once, whatever crashes or is lost" {
  play(() => {
    (admin, meg, ann) = (the_admin(), hire("Meg", :manager), hire("Ann"))
    fingerprint = Seen.of(meg.preview(two_rows).fingerprint)
    _ = admin.issue(admin.buy("MN-9"), ann)
    confirming = Server.imports.confirm(two_rows, with_holders, fingerprint)
    same_call = meg.client.with_header("idempotency-key", "confirming")
    _ = simulate(() => same_call.post_call(confirming))
    expect (meg.register().size, meg.staff().size) is (1, 3) | (3, 4)
    same_call.send(confirming)
    expect meg.register()
      == ["MN-9, the office, Ann", "LT-1, the office, Ann", "LT-2, the office, Cy"]
    expect meg.staff()[3..] == ["Cy, employee"]
  })
}

test "when two managers confirm the same paste at once, one of them imports it" {
  play(() => {
    (managers, _) = ([the_admin(), hire("Meg", :manager)], hire("Ann"))
    (shown, since) = (managers[0].preview(two_rows), after_earlier_mail())
    simulate(only: [], () => {
      refused = tasks.map_index(2, i => managers[i].confirm(shown, two_rows) fails _)
      expect refused[0] != refused[1]
    })

    expect managers[0].register().size == 2 and mail_counts(since) == [1, 0, 2]
  })
}

test "an invited manager keeps her name, her role and her link" {
  play(() => {
    (admin, meg) = (the_admin(), hire("Meg", :manager))
    (invitee, pasted) = (admin.invite("Kit", :manager), "LT-1,ThinkPad,kit@example.com,Kitty")
    expect meg.preview(pasted).counts
      == Counts { listed: 1, offers: 1, invitations: 0, skipped: 0, problems: 0 }
    [meg, admin][each(0, 1)].import_rows(pasted)
    wait(20s)
    expect invitee.join().offered() == ["LT-1"] and meg.staff()[2..] == ["Kit, manager"]
  })
}

test "a preview counts two spellings as one person just when the accounts do" {
  play(() => {
    admin = the_admin()
    (first, second, invitations) = each(
      ("zoe\u{308}", "ZOË", 1),
      ("ς", "Σ", 1),
      ("weiß", "weiss", 2),
      ("İpek", "ipek", 2),
      ("İpek", "i\u{307}pek", 2),
      ("J\u{30c}", "\u{1f0}", 1),
    )
    pasted = "1,Mac,{first}@example.com,Al\n2,Mac,{second}@example.com,Bo"
    expect admin.preview(pasted).counts.invitations == invitations
    admin.import_rows(pasted)
    expect admin.staff().size == 1 + invitations
  })
}

test "an import's mail lists only its own offers that are still open, and a reminder just one" {
  play(() => {
    (admin, ann, _) = (the_admin(), hire("Ann"), hire("Bo"))
    wait(20s)
    set_peer("smtp", :down)
    admin.import_rows(
      "1,Mac,ann@example.com\n2,Mac,ann@example.com\n3,Mac,ann@example.com\n4,Mac,bo@example.com"
    )
    admin.import_rows("5,Mac,ann@example.com")
    open = admin.client.send(Server.offers.all_open())
    ann.accept(open[1])
    admin.withdraw(open[3])

    since = after_earlier_mail()
    set_peer("smtp", :ok)
    wait(1h)
    expect mail_counts(since) == [2, 0, 0]
    expect mails("Ann", since).map(mail => listed_in(mail).join(", ")).sorted()
      == ["Mac (1), Mac (3)", "Mac (5)"]

    reminding = Server.offers.remind(open[0].id)
    expect admin.client.send(reminding) fails e and e.message.contains("less than a day ago")
    wait(23h)
    admin.client.send(reminding)
    expect mails("Ann", since)[2].starts_with("Mac (1) has been offered to you by the office.")
  })
}

test "only an import that invites someone needs the mail settings" {
  settings: [Str] = ["ADMIN_EMAIL=admin@example.com", "ADMIN_PASSWORD=a-password", "MAIL_FROM=?"]
  scenarios.run(main.main, settings: settings, () => {
    admin = the_admin()
    admin.import_rows("LT-1,ThinkPad,admin@example.com")
    expect admin.import_rows("LT-2,ThinkPad,cy@example.com,Cy") fails e
      and e.message == "This site can't send email yet."
    expect admin.register() == ["LT-1, the office, Admin"]
  })
}
