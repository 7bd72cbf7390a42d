// The tables of invoices: all of them, or one party's.
import browser
import csv
import fields
import icons { Icon }
import locale
import time { Date, YearMonth }
import extra/data_table { DataTable }
import ../calendar
import ../desk
import ../rules/due_dates { due_date, is_overdue }
import ../rules/equipment { Euros }
import ../rules/payments { outstanding }
import ../rules/postings { PartyId }
import ../rules/spreadsheet { as_csv }
import ../words
import ./printout { PrintedWhole }
import ./tables { PlainTable, Worded, worded_column, worded_euros, worded_number }

// An invoice as it's listed, which is a line of the CSV file.
data Listing {
  number: Int,
  date: Date,
  month: YearMonth,
  party: Text,
  total: Euros,
  unpaid: Euros,
  due: Date?,
}

Listing is csv.Csv

fn listings_of(party: PartyId) -> List<Listing> {
  outstanding(party, desk.current.invoices, desk.current.payments).map(it => Listing {
    number: it.invoice.number,
    date: it.invoice.date,
    month: it.invoice.month,
    party: it.invoice.bill.name,
    total: it.invoice.total(),
    unpaid: it.unpaid,
    due: due_date(it.invoice, desk.current.details_on(it.invoice)),
  })
}

data InvoiceRow {
  number: Worded<Int>,
  date: Date,
  month: Worded<YearMonth>,
  party: Text,
  total: Worded<Euros>,
  unpaid: Worded<Euros>,
  // The table finds a date by itself, so these words are just the mark that follows it.
  due: Worded<Date?>,
}

InvoiceRow is fields.Fields

fn row_for(listed: Listing, today: Date) -> InvoiceRow {
  mark = if is_overdue(listed.due, listed.unpaid, today) { "Overdue" } else { "" }
  InvoiceRow {
    number: worded_number(listed.number),
    date: listed.date,
    month: Worded { value: listed.month, words: words.month(listed.month) },
    party: listed.party,
    total: worded_euros(listed.total),
    unpaid: worded_euros(listed.unpaid),
    due: Worded { value: listed.due, words: mark },
  }
}

fn columns() -> List<data_table.Column> {
  [
    worded_column("number", "Invoice"),
    data_table.column("date", "Date"),
    worded_column("month", "Month"),
    data_table.column("party", "Party", cell_class: "wrap"),
    worded_column("total", "Total"),
    worded_column("unpaid", "Unpaid"),
    data_table.Column { ..worded_column("due", "Due"), cell_class: "wrap" },
  ]
}

pub view AllInvoices() {
  live listings =
    desk.current.parties.flat_map(party => listings_of(party.id)).sorted_by(it => it.number)
  live rows = @listings.map(it => row_for(it, calendar.today))
  live table =
    data_table.table(@rows, row => "{row.number.value}", columns(), default_sort: "-number.value")

  fn download() {
    // The month would otherwise count as words, and get an apostrophe in front of it.
    sheet = as_csv(@listings, formats: [:general, :general, :general])
    Files.download(File([sheet], "Invoices to {calendar.today}.csv"))
  }

  <DataTable
    table={@table}
    label="Invoices"
    class="invoices in-pane"
    empty="There are no invoices yet."
    cell={InvoiceCell}
  >
    view buttons() {
      <button class="ghost" on.click={download()}>
        <Icon name={icons.download}/>"Download all"
      </button>
    }
  </DataTable>
}

pub view InvoicesOf(party: PartyId) {
  live rows = listings_of(party).map(it => row_for(it, calendar.today))
  live shown = columns().filter(it => it.field != "party")
  live table =
    data_table.table(@rows, row => "{row.number.value}", @shown, default_sort: "-number.value")

  if not @rows.is_empty() {
    <div class="invoices">
      <h3>"Invoices"</h3>
      <PrintedWhole table={@table} cell={InvoiceCell}>
        <PlainTable table={@table} label="Invoices" cell={InvoiceCell}/>
      </PrintedWhole>
    </div>
  }
}

view InvoiceCell(row: InvoiceRow, field: Text) {
  match field {
    "number.value" => <a class="row-link" href="/invoices/{row.number.value}">{row.number.words}</a>
    "date" => "{locale.date(row.date)}"
    "month.value" => "{row.month.words}"
    "party" => "{row.party}"
    "total.value" => "{row.total.words}"
    "unpaid.value" => "{row.unpaid.words}"
    else => if row.due.value is some(due) {
      <span class="due">{locale.date(due)}</span>
      if not row.due.words.is_empty() { " " <span class="badge danger">{row.due.words}</span> }
    }
  }
}
