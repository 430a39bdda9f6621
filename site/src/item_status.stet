// One word for where an item stands.
import ../../src/shown { ShownItem }

pub table Status | label: Str | tone: Literal {
  issued         | "Issued"   | "primary"
  on_offer       | "On offer" | "warning"
  in_stock       | "In stock" | "success"
  retired        | "Retired"  | "muted"
}

pub fn status_of(item: ShownItem) -> Status {
  if item.is_retired { return :retired }
  if item.offer is not none { return :on_offer }
  if item.holder.id is none { :in_stock } else { :issued }
}

pub view StatusBadge(status: Status) { <span class="badge {status.tone}">{status.label}</span> }
