// The tables of invoices: all of them, or one party's.
import browser
import csv
import fields
import icons { Icon }
import locale
import time { Date, YearMonth }
import extra/data_table { DataTable }
import ../desk
import ../rules/due_dates { due_date, is_overdue }
import ../rules/equipment { Euros }
import ../rules/payments { outstanding }
import ../rules/postings { PartyId }
import ../rules/spreadsheet { as_csv }
import ../words
import ./printout { PrintedWhole }

data InvoiceRow {
  number: Int,
  date: Date,
  month: YearMonth,
  party: Text,
  total: Euros,
  unpaid: Euros,
  due: Date?,
}

InvoiceRow is fields.Fields
InvoiceRow is csv.Csv

fn rows_of(party: PartyId) -> List<InvoiceRow> {
  outstanding(party, desk.current.invoices, desk.current.payments).map(it => InvoiceRow {
    number: it.invoice.number,
    date: it.invoice.date,
    month: it.invoice.month,
    party: it.invoice.bill.name,
    total: it.invoice.total(),
    unpaid: it.unpaid,
    due: due_date(it.invoice, desk.current.details_on(it.invoice)),
  })
}

fn columns() -> List<data_table.Column> {
  [
    data_table.column("number", "Invoice"),
    data_table.column("date", "Date"),
    data_table.column("month", "Month"),
    data_table.column("party", "Party", cell_class: "wrap"),
    data_table.column("total", "Total"),
    data_table.column("unpaid", "Unpaid"),
    data_table.column("due", "Due", cell_class: "wrap"),
  ]
}

pub view AllInvoices() {
  live rows = desk.current.parties.flat_map(party => rows_of(party.id)).sorted_by(it => it.number)
  live table = data_table.table(@rows, row => "{row.number}", columns(), default_sort: "-number")

  fn download() {
    // The month would otherwise count as words, and get an apostrophe in front of it.
    sheet = as_csv(@rows, formats: [:general, :general, :general])
    Files.download(File([sheet], "Invoices to {desk.today}.csv"))
  }

  <DataTable
    table={@table}
    label="Invoices"
    class="invoices in-pane"
    empty="There are no invoices yet."
    cell={InvoiceCell}
  >
    view buttons() {
      <button class="ghost" on.click={download()}>
        <Icon name={icons.download}/>"Download all"
      </button>
    }
  </DataTable>
}

pub view InvoicesOf(party: PartyId) {
  live rows = rows_of(party)
  live shown = columns().filter(it => it.field != "party")
  live table = data_table.table(@rows, row => "{row.number}", @shown, default_sort: "-number")

  if not @rows.is_empty() {
    <div class="invoices">
      <h3>"Invoices"</h3>
      <PrintedWhole table={@table} cell={InvoiceCell}>
        <data_table.Table table={@table} label="Invoices" cell={InvoiceCell}/>
        if @table.page_count > 1 { <data_table.Footer table={@table}/> }
      </PrintedWhole>
    </div>
  }
}

view InvoiceCell(row: InvoiceRow, field: Text) {
  match field {
    "number" => <a class="row-link" href="/invoices/{row.number}">"No. {row.number}"</a>
    "date" => "{locale.date(row.date)}"
    "month" => "{words.month(row.month)}"
    "party" => "{row.party}"
    "total" => "{words.euros(row.total)}"
    "unpaid" => "{words.euros(row.unpaid)}"
    else => if row.due is some(due) {
      <span class="due">{locale.date(due)}</span>
      if is_overdue(due, row.unpaid, desk.today) { " " <span class="badge danger">"Overdue"</span> }
    }
  }
}
