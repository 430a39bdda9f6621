// The register as a spreadsheet, for a manager to download.
import csv
import server/backend { Staff }
import server/http { Request }
import server/sheets
import server/verbs { Verbs }
import ./shown
import ./state { database, Details, State }

pub fn add_download(edit router: backend.Router) {
  router.read("GET /register.csv", (_manager: Staff, request: Request) => {
    database.read(request, db => sheets.download("register.csv", register_sheet(db)))
  })
}

fn register_sheet(db: State) -> csv.Writer {
  var sheet = csv.Writer.for_people(',', List.filled(6, csv.ColumnFormat.words))
  sheet.write_row(["Tag", "Name", "Kind", "Serial", "Who has it", "Offered to"])
  for row in db.items.all_by(it => it.tag) {
    item = row.value()
    Details { tag, name, kind, serial } = item.details
    holder: Text = if item.is_retired { "retired" } else { shown.who(db, item.holder).name }
    receiver = db.open_offer(row.key()).map(((_, offer)) => shown.who(db, offer.receiver).name)
    sheet.write_row([tag, name, kind.label, serial, holder, receiver else ""])
  }

  sheet
}
