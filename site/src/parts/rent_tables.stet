// The two tables of a party's rent.
import browser
import fields
import icons { Icon }
import locale
import time { Date }
import extra/data_table { DataTable }
import ../desk
import ../rules/equipment { Euros, Kind }
import ../rules/parties { Party }
import ../rules/spreadsheet { as_csv }
import ../rules/standing { Period, months_back_to, rent_for, rent_of }
import ../rules/statement { Charge, charges_of }
import ../words
import ./printout { PrintedWhole }

data Month { last_day: Date, trolleys: Euros, shelves: Euros, buckets: Euros, total: Euros }
Month is fields.Fields

pub view RentByMonth(party: Party) {
  fn rent(kind: Kind, period: Period) -> Euros {
    rent_for(desk.ledger.of(kind).account(party.id), party.role, desk.current.terms, kind, period)
  }

  live first =
    desk.current.slips.filter(it => it.names(party.id) and not it.is_void).map(it => it.date).min()
  live months = months_back_to(@first else desk.today, desk.today).map(period => Month {
    last_day: Date.from_day_number(period.through),
    trolleys: rent(:trolley, period),
    shelves: rent(:shelf, period),
    buckets: rent(:bucket, period),
    total: rent_of(party, desk.ledger, desk.current.terms, period),
  })

  live columns = [data_table.column("last_day", "Month")]
    + Kind.all.map(kind => data_table.column(kind.many, kind.title))
    + [data_table.column("total", "Total")]
  live table = data_table.table(@months, month => "{month.last_day}", @columns)

  <PrintedWhole table={@table} cell={MonthCell}>
    <data_table.Table table={@table} label="Rent by month" cell={MonthCell}/>
    if @table.page_count > 1 { <data_table.Footer table={@table}/> }
  </PrintedWhole>
}

view MonthCell(month: Month, field: Text) {
  match field {
    "last_day" => "{locale.date(month.last_day, :month_and_year)}"
    "trolleys" => "{words.euros(month.trolleys)}"
    "shelves" => "{words.euros(month.shelves)}"
    "buckets" => "{words.euros(month.buckets)}"
    else => <strong>{words.euros(month.total)}</strong>
  }
}

pub view RentByIssue(party: Party) {
  live charges = charges_of(party.id, desk.ledger, desk.current.terms, desk.day)
  live columns = [
    data_table.column("equipment", "Equipment", filter: true),
    data_table.column("count", "Count"),
    data_table.column("issued", "Issued", also_shows: ["issue_slip"]),
    data_table.column("returned", "Handed on or lost", also_shows: ["return_slip"]),
    data_table.column("days_charged", "Days charged"),
    data_table.column("rent", "Rent"),
  ]
  live table = data_table.table(@charges, charge => "{charge.line}", @columns)
  live empty = "Nothing has been issued to {party.name}."

  fn download() {
    Files.download(File([as_csv(@charges)], "Rent of {party.name} to {desk.today}.csv"))
  }

  <PrintedWhole table={@table} empty={@empty} cell={ChargeCell}>
    <DataTable table={@table} label="Rent by issue" empty={@empty} cell={ChargeCell}>
      view buttons() {
        <button class="ghost" on.click={download()}>
          <Icon name={icons.download}/>"Download all"
        </button>
      }
    </DataTable>
  </PrintedWhole>
}

view ChargeCell(charge: Charge, field: Text) {
  match field {
    "equipment" => "{charge.equipment}"
    "count" => "{words.number(charge.count)}"
    "issued" => <DatedSlip date={charge.issued} number={charge.issue_slip}/>
    "returned" => if charge.returned is some(date) and charge.return_slip is some(number) {
      <span>
        if charge.status == :in_dispute { <strong>"In dispute"</strong> ", " }
        if charge.status == :lost { <strong>"Lost"</strong> ", " }
        <DatedSlip date={date} number={number}/>
      </span>
    } else {
      <strong>"Still owed"</strong>
    }
    "days_charged" => "{words.number(charge.days_charged)}"
    else => "{words.euros(charge.rent)}"
  }
}

view DatedSlip(date: Date, number: Int) {
  <span>"{locale.date(date)}, " <a href="/slips/{number}">"No. {number}"</a></span>
}
