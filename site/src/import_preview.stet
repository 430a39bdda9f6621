// What an import would do, row by row. It shows every part of the plan, since a change to any of
// them stops the confirmation.
import fields
import locale
import extra/data_table
import ../../src/import_plan { Outcome, PlannedRow, Problem, Receiver }
import ../../src/imports { Preview }

data Row {
  number: Int,
  outcome: Text,
  reason: Text = "",
  is_problem: Bool = false,
  tag: Text,
  name: Text,
  about_item: Text = "",
  person: Text,
  email: Text,
  about_person: Text = "",
}

Row is fields.Fields

fn problem_row(problem: Problem) -> Row {
  Problem { number, tag, name, holder, address, reason } = problem
  Row {
    number,
    outcome: "Problem",
    reason,
    is_problem: true,
    tag,
    name,
    person: holder,
    email: address,
  }
}

fn planned_row(planned: PlannedRow) -> Row {
  (details, receiver) = (planned.details, receiver_in(planned.outcome))
  serial = if details.serial.is_empty() { Text("") } else { " · Serial {details.serial}" }
  Row {
    number: planned.number,
    outcome: label_of(planned.outcome),
    reason: reason_for(planned.outcome),
    tag: details.tag,
    name: details.name,
    about_item: "{details.kind.label}{serial}",
    person: receiver.map(it => Text(it.name)) else "",
    email: receiver?.email else "",
    about_person: receiver.map(remark_on) else "",
  }
}

table label_of(outcome: Outcome) -> Str {
  :listed                               => "List"
  :listed_and_issued(_)                 => "List and issue"
  :issued(_)                            => "Issue"
  :already_listed or :already_theirs(_) => "Skip"
}

table reason_for(outcome: Outcome) -> Str {
  :already_listed    => "It's already listed."
  :already_theirs(_) => "They hold it, or are being offered it."
  else               => ""
}

fn receiver_in(outcome: Outcome) -> Receiver? {
  match outcome {
    :listed_and_issued(receiver) | :issued(receiver) | :already_theirs(receiver) => receiver
    :listed | :already_listed => none
  }
}

fn remark_on(receiver: Receiver) -> Text {
  if receiver.is_new { return "New person" }
  if receiver.coming_last_day is some(date) { "Last day {locale.date(date)}" } else { "" }
}

// The columns can't be sorted, so the problems stay first.
fn columns() -> List<data_table.Column> {
  [
    data_table.column("number", "Row", sortable: false),
    data_table.column("outcome", "Outcome", sortable: false, cell_class: "wrap"),
    data_table.column("name", "Item", sortable: false, cell_class: "wrap"),
    data_table.column("person", "Receiver", sortable: false, cell_class: "wrap"),
  ]
}

pub view ImportPreview(preview: Preview) {
  live counts = preview.counts
  live rows = preview.plan.problems.map(problem_row) + preview.plan.rows.map(planned_row)
  live table = data_table.table(@rows, row => "{row.number}", columns())

  <div class="import-preview">
    <dl class="stats">
      <div><dt>"Listed"</dt><dd>{@counts.listed.with_commas()}</dd></div>
      <div><dt>"Offers"</dt><dd>{@counts.offers.with_commas()}</dd></div>
      <div><dt>"Invitations"</dt><dd>{@counts.invitations.with_commas()}</dd></div>
      <div><dt>"Skipped"</dt><dd>{@counts.skipped.with_commas()}</dd></div>
      <div><dt>"Problems"</dt><dd>{@counts.problems.with_commas()}</dd></div>
    </dl>
    match @counts.verdict() {
      :has_problems => <div class="alert danger">
        "Correct the problem rows in your paste, and preview again."
      </div>
      :nothing_new => <div class="alert">"There's nothing new to import."</div>
      :ready => {}
    }
    <data_table.Table table={@table} label="Rows to import">
      view cell(row, field) { <Cell row={row} field={field}/> }
    </data_table.Table>
    <data_table.Footer table={@table} label="Pages of the preview"/>
  </div>
}

view Cell(row: Row, field: Str) {
  match field {
    "number" => "{row.number}"
    "outcome" => <div>
      <span class="badge" class.danger={row.is_problem}>{row.outcome}</span>
      if not row.reason.is_empty() { <small class="under">{row.reason}</small> }
    </div>
    "name" => <div>
      "{row.name} "
      if not row.tag.is_empty() { <span class="tag">{row.tag}</span> }
      <small class="under">{row.about_item}</small>
    </div>
    else => <div>
      "{row.person} "
      if not row.about_person.is_empty() { <span class="badge warning">{row.about_person}</span> }
      <small class="under">{row.email}</small>
    </div>
  }
}
