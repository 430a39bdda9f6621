// Pastes random rows, and compares each preview with a plain reading of NOTES.md, and
// what's then saved with that preview.
import random
import server/scenarios
import ./import_plan { Plan }
import ./items
import ./main { play }
import ./office { Worker, hire, last_friday, the_admin }
import ./people { Person }
import ./shown { ShownItem }

data Line { tag: Text, name: Text, address: Text, holder: Text }

const tags: List<Text> = [
  "stock", "STOCK", "held", "offered", "passed", "retired", "n1", "N1", "n2", "n3", "n4", "n5",
]

const names: List<Text> = [
  "ThinkPad", "ThinkPad", "ThinkPad", "ThinkPad", "THINKPAD", "thinkpad", "Mac", "",
]

const holders: List<Text> = ["", "", "the office", "Fay", "Gus"]

const mailboxes: List<Text> = [
  "", "", "ann", "ANN", "admin", "left", "shut", "kit", "fay", "Fay", "gus", "no good",
]

fn draw_line(edit dice: random.Rng) -> Line {
  mailbox = mailboxes[dice.below(mailboxes.size)]
  Line {
    tag: tags[dice.below(tags.size)],
    name: names[dice.below(names.size)],
    address: if mailbox == "" { "" } else { "{mailbox}@example.com" },
    holder: holders[dice.below(holders.size)],
  }
}

data Office { register: List<ShownItem>, staff: List<Person> }

fn Office.new(manager: Worker) -> Office {
  client = manager.client
  Office { register: client.send(Server.items.list()), staff: client.send(Server.people.list()) }
}

fn same(one: Str, other: Str) -> Bool { one.equals_no_case_ascii(other) }

// As in "list and issue to Ann". It's none for a problem.
fn Office.outcome(self, lines: [Line], line: Line) -> Text? {
  item = @register.first_where(it => same(it.details.tag, line.tag))
  person = @staff.first_where(it => same(it.email, line.address))
  if line.name == "" or lines.count(it => same(it.tag, line.tag)) > 1 { return none }
  if not same(item?.details.name else line.name, line.name) { return none }
  if line.address == "" {
    if line.holder is not "" | "the office" { return none }
    return if item is none { "list" } else { "keep" }
  }

  if item is some(listed) {
    if person is some(known)
        and (listed.holder.id == known.id or listed.offer?.receiver.id == known.id) {
      return "keep"
    }

    if listed.is_retired or listed.holder.id is not none or listed.offer is not none { return none }
  }

  deed = if item is none { "list and issue" } else { "keep and issue" }
  if person is some(known) {
    return if known.is_disabled or known.has_left { none } else { "{deed} to {known.name}" }
  }

  if line.address.has(' ') { return none }
  named = try lines.first_where(it => same(it.address, line.address) and it.holder != "")
  if same(named.holder, "the office") { return none }
  "{deed} to {named.holder}"
}

fn outcome_in(plan: Plan, number: Int) -> Text? {
  row = try plan.rows.first_where(it => it.number == number)
  deed = if row.is_new_item() { "list" } else { "keep" }
  if row.offered_to() is some(receiver) {
    "{deed} and issue to {receiver.name}"
  } else {
    Text(deed)
  }
}

// All that there is to say about the register and the staff.
fn Office.facts(self) -> List<Text> {
  var facts =
    @staff.map(it => "{it.email} is {it.name}, {it.role.name}, {it.is_invited}, {it.is_disabled}")
  for item in @register {
    details = item.details
    facts.push(
      "{details.tag} is {details.name}, {details.kind.name}, {item.holder.id else "office"}, {item.is_retired}"
    )
    if @staff.first_where(it => it.id == item.offer?.receiver.id) is some(receiver) {
      facts.push("{details.tag} is offered to {receiver.email}")
    }
  }

  facts.sorted()
}

fn promises(plan: Plan) -> List<Text> {
  var facts = List<Text>()
  for row in plan.rows {
    details = row.details
    if row.is_new_item() {
      facts.push("{details.tag} is {details.name}, {details.kind.name}, office, false")
    }

    receiver = row.offered_to() else continue
    facts.push("{details.tag} is offered to {receiver.email}")
    invited = "{receiver.email} is {receiver.name}, employee, true, false"
    if receiver.is_new and not facts.has(invited) { facts.push(invited) }
  }

  facts
}

test "a preview follows the rules, and an import does just what it showed" with scenarios {
  set_time_limit(2m)
  var dice = random.new(each(0..8))
  play(() => {
    (admin, ann) = (the_admin(), hire("Ann"))
    admin.set_last_day(hire("Left"), last_friday())
    admin.disable(hire("Shut").id)
    admin.retire(admin.buy("retired"))
    _ = (admin.invite("Kit", :manager), admin.buy("stock"), admin.equip(ann, "held"))
    _ = (admin.issue(admin.buy("offered"), ann), ann.pass_on(admin.equip(ann, "passed"), admin))

    var import_count = 0
    for round in 0..60 {
      var lines = List<Line>()
      for _ in 0..=dice.below(3) { lines.push(draw_line(edit dice)) }

      // Otherwise the new tags would soon all be taken.
      for edit line in lines {
        if line.tag.size == 2 { line.tag += "-{round / 5}" }
      }

      pasted = lines.map(it => "{it.tag},{it.name},{it.address},{it.holder}").join("\n")
      (before, shown) = (Office(admin), admin.preview(pasted))
      expected = lines.map(line => before.outcome(lines, line))
      expect List.filled_by(lines.size, index => outcome_in(shown.plan, index + 1)) == expected
      expect shown.counts.problems == expected.count(outcome => outcome is none)

      promised: List<Text> = if shown.counts.problems == 0 { promises(shown.plan) } else { [] }
      expect (admin.confirm(shown, pasted) fails e and e.kind is :invalid) == promised.is_empty()
      expect Office(admin).facts() == (before.facts() + promised).sorted()
      if not promised.is_empty() { import_count += 1 }
    }

    expect import_count >= 4
  })
}
