// The tables of invoices: all of them, or one party's.
import browser
import csv
import fields
import icons { Icon }
import locale
import time { Date, YearMonth }
import extra/data_table { DataTable }
import ../calendar
import ../desk
import ../rules/due_dates { due_date, is_overdue }
import ../rules/equipment { Euros }
import ../rules/payments { outstanding }
import ../rules/postings { PartyId }
import ../rules/spreadsheet { as_csv }
import ../words
import ./printout { PrintedWhole }
import ./tables { PlainTable }

data InvoiceRow {
  number: Int,
  date: Date,
  month: YearMonth,
  party: Text,
  total: Euros,
  unpaid: Euros,
  due: Date?,
  shown: InvoiceWords = InvoiceWords {},
}

// The search reads a row's fields and not its cells, so these are the words that the cells show.
data InvoiceWords {
  number: Text = "",
  month: Text = "",
  total: Text = "",
  unpaid: Text = "",
  mark: Text = "",
}

InvoiceRow is fields.Fields
InvoiceRow is csv.Csv { skip shown }

fn rows_of(party: PartyId) -> List<InvoiceRow> {
  outstanding(party, desk.current.invoices, desk.current.payments).map(it => {
    total = it.invoice.total()
    due = due_date(it.invoice, desk.current.details_on(it.invoice))
    InvoiceRow {
      number: it.invoice.number,
      date: it.invoice.date,
      month: it.invoice.month,
      party: it.invoice.bill.name,
      total,
      unpaid: it.unpaid,
      due,
      shown: InvoiceWords {
        number: "No. {it.invoice.number}",
        month: words.month(it.invoice.month),
        total: words.euros(total),
        unpaid: words.euros(it.unpaid),
        mark: if is_overdue(due, it.unpaid, calendar.today) { "Overdue" } else { "" },
      },
    }
  })
}

fn columns() -> List<data_table.Column> {
  [
    data_table.column("number", "Invoice", also_shows: ["shown.number"]),
    data_table.column("date", "Date"),
    data_table.column("month", "Month", also_shows: ["shown.month"]),
    data_table.column("party", "Party", cell_class: "wrap"),
    data_table.column("total", "Total", also_shows: ["shown.total"]),
    data_table.column("unpaid", "Unpaid", also_shows: ["shown.unpaid"]),
    data_table.column("due", "Due", cell_class: "wrap", also_shows: ["shown.mark"]),
  ]
}

pub view AllInvoices() {
  live rows = desk.current.parties.flat_map(party => rows_of(party.id)).sorted_by(it => it.number)
  live table = data_table.table(@rows, row => "{row.number}", columns(), default_sort: "-number")

  fn download() {
    // The month would otherwise count as words, and get an apostrophe in front of it.
    sheet = as_csv(@rows, formats: [:general, :general, :general])
    Files.download(File([sheet], "Invoices to {calendar.today}.csv"))
  }

  <DataTable
    table={@table}
    label="Invoices"
    class="invoices in-pane"
    empty="There are no invoices yet."
    cell={InvoiceCell}
  >
    view buttons() {
      <button class="ghost" on.click={download()}>
        <Icon name={icons.download}/>"Download all"
      </button>
    }
  </DataTable>
}

pub view InvoicesOf(party: PartyId) {
  live rows = rows_of(party)
  live shown = columns().filter(it => it.field != "party")
  live table = data_table.table(@rows, row => "{row.number}", @shown, default_sort: "-number")

  if not @rows.is_empty() {
    <div class="invoices">
      <h3>"Invoices"</h3>
      <PrintedWhole table={@table} cell={InvoiceCell}>
        <PlainTable table={@table} label="Invoices" cell={InvoiceCell}/>
      </PrintedWhole>
    </div>
  }
}

view InvoiceCell(row: InvoiceRow, field: Text) {
  match field {
    "number" => <a class="row-link" href="/invoices/{row.number}">{row.shown.number}</a>
    "date" => "{locale.date(row.date)}"
    "month" => "{row.shown.month}"
    "party" => "{row.party}"
    "total" => "{row.shown.total}"
    "unpaid" => "{row.shown.unpaid}"
    else => if row.due is some(due) {
      <span class="due">{locale.date(due)}</span>
      if not row.shown.mark.is_empty() { " " <span class="badge danger">{row.shown.mark}</span> }
    }
  }
}
