// The two tables of a party's rent.
import browser
import fields
import format { Flat }
import icons { Icon }
import locale
import time { Date }
import extra/data_table { DataTable }
import ../calendar
import ../desk
import ../rules/equipment { Euros, Kind }
import ../rules/parties { Party }
import ../rules/spreadsheet { as_csv }
import ../rules/standing { Period, months_back_to, rent_for, rent_of }
import ../rules/statement { Charge, Outcome, charges_of }
import ../words
import ./printout { PrintedWhole }
import ./tables { PlainTable }

data Month { last_day: Date, trolleys: Euros, shelves: Euros, buckets: Euros, total: Euros }
Month is fields.Fields

pub view RentByMonth(party: Party) {
  fn rent(kind: Kind, period: Period) -> Euros {
    rent_for(desk.ledger.of(kind).account(party.id), party.role, desk.current.terms, kind, period)
  }

  live first =
    desk.current.slips.filter(it => it.names(party.id) and not it.is_void).map(it => it.date).min()
  live months = months_back_to(@first else calendar.today, calendar.today).map(period => Month {
    last_day: Date.from_day_number(period.through),
    trolleys: rent(:trolley, period),
    shelves: rent(:shelf, period),
    buckets: rent(:bucket, period),
    total: rent_of(party, desk.ledger, desk.current.terms, period),
  })

  live columns = [data_table.column("last_day", "Month")]
    + Kind.all.map(kind => data_table.column(kind.many, kind.title))
    + [data_table.column("total", "Total")]
  live table = data_table.table(@months, month => "{month.last_day}", @columns)

  <PrintedWhole table={@table} cell={MonthCell}>
    <PlainTable table={@table} label="Rent by month" cell={MonthCell}/>
  </PrintedWhole>
}

view MonthCell(month: Month, field: Text) {
  match field {
    "last_day" => "{locale.date(month.last_day, :month_and_year)}"
    "trolleys" => "{words.euros(month.trolleys)}"
    "shelves" => "{words.euros(month.shelves)}"
    "buckets" => "{words.euros(month.buckets)}"
    else => <strong>{words.euros(month.total)}</strong>
  }
}

data ChargeRow { charge: Flat<Charge>, shown: ChargeWords }
ChargeRow is fields.Fields

// The search reads a row's fields and not its cells, so these are the words that the cells show.
data ChargeWords { count: Text, issued: Text, returned: Text, days_charged: Text, rent: Text }

table outcome_words(status: Outcome) -> Str {
  :handed_on  => ""
  :lost       => "Lost"
  :in_dispute => "In dispute"
  :still_owed => "Still owed"
}

fn row_for(charge: Charge) -> ChargeRow {
  var returned = Text(outcome_words(charge.status))
  if charge.returned is some(date) and charge.return_slip is some(number) {
    if charge.status != :handed_on { returned.add(", ") }
    returned.add("{locale.date(date)}, No. {number}")
  }

  shown = ChargeWords {
    count: words.number(charge.count),
    issued: "{locale.date(charge.issued)}, No. {charge.issue_slip}",
    returned,
    days_charged: words.number(charge.days_charged),
    rent: words.euros(charge.rent),
  }

  ChargeRow { charge: Flat(charge), shown }
}

pub view RentByIssue(party: Party) {
  live charges = charges_of(party.id, desk.ledger, desk.current.terms, calendar.day)
  live rows = @charges.map(row_for)
  live columns = [
    data_table.column("equipment", "Equipment", filter: true),
    data_table.column("count", "Count", also_shows: ["shown.count"]),
    data_table.column("issued", "Issued", also_shows: ["shown.issued"]),
    data_table.column("returned", "Handed on or lost", also_shows: ["shown.returned"]),
    data_table.column("days_charged", "Days charged", also_shows: ["shown.days_charged"]),
    data_table.column("rent", "Rent", also_shows: ["shown.rent"]),
  ]
  live table = data_table.table(@rows, row => "{row.charge.value.line}", @columns)
  live empty = "Nothing has been issued to {party.name}."

  fn download() {
    Files.download(File([as_csv(@charges)], "Rent of {party.name} to {calendar.today}.csv"))
  }

  <PrintedWhole table={@table} empty={@empty} cell={ChargeCell}>
    <DataTable table={@table} label="Rent by issue" empty={@empty} cell={ChargeCell}>
      view buttons() {
        <button class="ghost" on.click={download()}>
          <Icon name={icons.download}/>"Download all"
        </button>
      }
    </DataTable>
  </PrintedWhole>
}

view ChargeCell(row: ChargeRow, field: Text) {
  charge = row.charge.value

  match field {
    "equipment" => "{charge.equipment}"
    "count" => "{row.shown.count}"
    "issued" => <DatedSlip date={charge.issued} number={charge.issue_slip}/>
    "returned" => if charge.returned is some(date) and charge.return_slip is some(number) {
      <span>
        if charge.status != :handed_on { <strong>{outcome_words(charge.status)}</strong> ", " }
        <DatedSlip date={date} number={number}/>
      </span>
    } else {
      <strong>{outcome_words(charge.status)}</strong>
    }
    "days_charged" => "{row.shown.days_charged}"
    else => "{row.shown.rent}"
  }
}

view DatedSlip(date: Date, number: Int) {
  <span>"{locale.date(date)}, " <a href="/slips/{number}">"No. {number}"</a></span>
}
