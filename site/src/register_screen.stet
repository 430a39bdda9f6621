// Every item that the company owns, and who has it now.
import fields
import icons { Icon }
import locale
import extra/data_table { DataTable, FilterOption, Query }
import ../../share/kinds { Kind }
import ../../src/items
import ../../src/shown { ShownItem }
import ./import_dialog { ImportDialog }
import ./item_dialogs { NewItemDialog }
import ./item_status { Status, StatusBadge, status_of }
import ./layout { Shell }
import ./parts { KindIcon }
import ./wording

data Row {
  id: Text,
  name: Text,
  tag: Text,
  serial: Text,
  kind: Kind,
  holder: Text,
  receiver: Text,
  status: Status,
  since: Moment,
}

Row is fields.Fields

fn Row.new(item: ShownItem) -> Row {
  Row {
    id: item.id,
    name: item.details.name,
    tag: item.details.tag,
    serial: item.details.serial,
    kind: item.details.kind,
    holder: if item.is_retired { "" } else { wording.heading(item.holder) },
    receiver: item.offer?.receiver.name else "",
    status: status_of(item),
    since: item.since,
  }
}

fn columns() -> List<data_table.Column> {
  [
    data_table.column("name", "Item", cell_class: "wrap", also_shows: ["serial"]),
    data_table.column("tag", "Tag"),
    data_table.column(
      "kind",
      "Kind",
      options: Kind.all.map(kind => FilterOption { value: kind.name, label: kind.label }),
      cell_class: "wide-only",
    ),
    data_table.column("holder", "Who has it", cell_class: "wrap", also_shows: ["receiver"]),
    data_table.column("status", "Status", options: Status.all.map(status => FilterOption {
      value: status.name,
      label: status.label,
    })),
    data_table.column("since", "Since", cell_class: "wide-only"),
  ]
}

view RegisterScreen(
  edit search: Text = "",
  edit filter: Text = "",
  edit sort: Text = "",
  edit page: Int = 1,
  edit page_size: Int = 25,
) at "/register" in Shell {
  live listed = await Server.items.list()
  live rows = @listed.map(item => Row(item))
  live query = Query {
    search: @search,
    filter: @filter,
    sort: @sort,
    page: @page,
    page_size: @page_size,
  }

  live table = data_table.table(
    @rows,
    row => row.id,
    columns(),
    @query,
    default_sort: "tag",
    on.query: (@search, @filter, @sort, @page, @page_size) = value.parts(),
  )
  var is_adding = false
  var is_importing = false

  <title>"Register"</title>
  <header>
    <hgroup><h1>"Register"</h1><p>"All company equipment, and who has it now."</p></hgroup>
    <div class="row">
      <a class="button ghost" href="/register.csv" download="register.csv">
        <Icon name={icons.download}/>"Export"
      </a>
      <button class="ghost" on.click={@is_importing = true}>
        <Icon name={icons.clipboard_paste}/>"Import"
      </button>
      <button class="primary" on.click={@is_adding = true}>
        <Icon name={icons.plus}/>"Add an item"
      </button>
    </div>
  </header>
  <dl class="stats">
    for status in Status.all {
      <div><dt>{status.label}</dt><dd>"{@rows.count(row => row.status == status)}"</dd></div>
    }
  </dl>
  <DataTable table={@table} label="Equipment" empty="Nothing is listed yet. Add your first item.">
    view cell(row, field) { <Cell row={row} field={field}/> }
  </DataTable>
  if @is_importing { <ImportDialog on.close={@is_importing = false}/> }
  if @is_adding { <NewItemDialog on.close={@is_adding = false}/> }
}

view Cell(row: Row, field: Str) {
  match field {
    "name" => <a class="row-link with-picture" href="/register/{row.id}">
      <KindIcon kind={row.kind}/>{row.name}
    </a>
    "tag" => <span class="tag">{row.tag}</span>
    "kind" => "{row.kind.label}"
    "holder" => <div>
      <span class="holder">{row.holder}</span>
      if not row.receiver.is_empty() { <small class="under">"Offered to {row.receiver}"</small> }
    </div>
    "status" => <StatusBadge status={row.status}/>
    else => "{locale.moment_date(row.since)}"
  }
}
