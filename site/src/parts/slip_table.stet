// A table of slips to search, sort and filter.
import fields
import locale
import time { Date }
import extra/data_table { DataTable, FilterOption }
import ../desk
import ../rules/book { Book }
import ../rules/slips { Slip, Status }
import ../words
import ./printout { PrintedWhole }
import ./tables { Worded, worded_column, worded_number }

data SlipRow {
  number: Worded<Int>,
  date: Date,
  from: Text,
  to: Text,
  trolleys: Int,
  shelves: Int,
  buckets: Int,
  status: Status,
  note: Text,
}

SlipRow is fields.Fields

fn row_for(slip: Slip, book: Book) -> SlipRow {
  SlipRow {
    number: worded_number(slip.number),
    date: slip.date,
    from: words.sender(slip, book),
    to: words.receiver(slip, book),
    trolleys: slip.lines.trolleys.count,
    shelves: slip.lines.shelves.count,
    buckets: slip.lines.buckets.count,
    status: slip.status(),
    note: slip.note,
  }
}

fn columns() -> List<data_table.Column> {
  statuses = Status.all.map(it => FilterOption { value: it.name, label: it.title })
  [
    worded_column("number", "Slip", also_shows: ["note"]),
    data_table.column("date", "Date"),
    data_table.column("from", "From", cell_class: "wrap"),
    data_table.column("to", "To", cell_class: "wrap"),
    data_table.column("trolleys", "Trolleys", searchable: false),
    data_table.column("shelves", "Shelves", searchable: false),
    data_table.column("buckets", "Buckets", searchable: false),
    data_table.column("status", "Status", options: statuses, cell_class: "card-top"),
  ]
}

pub view SlipTable(listed: List<Slip>, empty: Str, prints_whole: Bool = false) {
  live rows = listed.map(slip => row_for(slip, desk.current))
  live table =
    data_table.table(@rows, row => "{row.number.value}", columns(), default_sort: "-number.value")

  if prints_whole {
    <PrintedWhole table={@table} empty={empty} cell={SlipCell}>
      <PagedSlips table={@table} empty={empty}/>
    </PrintedWhole>
  } else {
    <PagedSlips table={@table} empty={empty}/>
  }
}

view PagedSlips(table: data_table.table<SlipRow>, empty: Str) {
  <DataTable table={table} label="Slips" empty={empty} cell={SlipCell} class="slips in-pane"/>
}

view SlipCell(row: SlipRow, field: Text) {
  match field {
    "number.value" => <a class="row-link" href="/slips/{row.number.value}">{row.number.words}</a>
    "date" => "{locale.date(row.date)}"
    "from" => "{row.from}"
    "to" => "{row.to}"
    "trolleys" => "{words.number(row.trolleys)}"
    "shelves" => "{words.number(row.shelves)}"
    "buckets" => "{words.number(row.buckets)}"
    else => <span
      class="badge"
      class.warning={row.status == :disputed}
      class.void={row.status == :void}
    >
      {row.status.title}
    </span>
  }
}
