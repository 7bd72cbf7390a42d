// The two tables of a party's rent.
import browser
import fields
import icons { Icon }
import locale
import time { Date }
import extra/data_table { DataTable }
import ../calendar
import ../desk
import ../rules/equipment { Euros, Kind }
import ../rules/parties { Party }
import ../rules/spreadsheet { as_csv }
import ../rules/standing { Period, months_back_to, rent_for, rent_of }
import ../rules/statement { Charge, Outcome, charges_of }
import ../words
import ./printout { PrintedWhole }
import ./tables { PlainTable, Worded, worded_column, worded_count, worded_euros, worded_number }

data MonthRow { last_day: Date, trolleys: Euros, shelves: Euros, buckets: Euros, total: Euros }
MonthRow is fields.Fields

pub view RentByMonth(party: Party) {
  fn rent(kind: Kind, period: Period) -> Euros {
    rent_for(desk.ledger.of(kind).account(party.id), party.role, desk.current.terms, kind, period)
  }

  live first =
    desk.current.slips.filter(it => it.names(party.id) and not it.is_void).map(it => it.date).min()
  live months = months_back_to(@first else calendar.today, calendar.today).map(period => MonthRow {
    last_day: Date.from_day_number(period.through),
    trolleys: rent(:trolley, period),
    shelves: rent(:shelf, period),
    buckets: rent(:bucket, period),
    total: rent_of(party, desk.ledger, desk.current.terms, period),
  })

  live columns = [data_table.column("last_day", "Month")]
    + Kind.all.map(kind => data_table.column(kind.many, kind.title))
    + [data_table.column("total", "Total")]
  live table = data_table.table(@months, month => "{month.last_day}", @columns)

  <PrintedWhole table={@table} cell={MonthCell}>
    <PlainTable table={@table} label="Rent by month" cell={MonthCell}/>
  </PrintedWhole>
}

view MonthCell(month: MonthRow, field: Text) {
  match field {
    "last_day" => "{locale.date(month.last_day, :month_and_year)}"
    "trolleys" => "{words.euros(month.trolleys)}"
    "shelves" => "{words.euros(month.shelves)}"
    "buckets" => "{words.euros(month.buckets)}"
    else => <strong>{words.euros(month.total)}</strong>
  }
}

data ChargeRow {
  line: Int,
  equipment: Text,
  count: Worded<Int>,
  issued: Worded<Date>,
  returned: Worded<Date?>,
  days_charged: Worded<Int>,
  rent: Worded<Euros>,
  // The words of `issued` and `returned`, in the pieces that their cells draw.
  issue: Phrase = Phrase {},
  outcome: Phrase = Phrase {},
}

// A search of thousands of lines is quicker if the table doesn't have to step over the pieces.
ChargeRow is fields.Fields { skip issue, outcome }

// As in "Lost, Feb 20, 2027, No. 7", which starts in bold and ends in a link to that slip.
data Phrase { bold: Text = "", plain: Text = "", slip: Worded<Int>? = none }

fn Phrase.words(self) -> Text { "{@bold}{@plain}{@slip?.words else ""}" }

view PhraseCell(phrase: Phrase) {
  <span>
    if not phrase.bold.is_empty() { <strong>{phrase.bold}</strong> }
    {phrase.plain}
    if phrase.slip is some(slip) { <a href="/slips/{slip.value}">{slip.words}</a> }
  </span>
}

fn dated_slip(date: Date, number: Int, bold: Str = "") -> Phrase {
  comma = if bold.is_empty() { "" } else { ", " }
  Phrase { bold, plain: "{comma}{locale.date(date)}, ", slip: worded_number(number) }
}

table outcome_words(status: Outcome) -> Str {
  :handed_on  => ""
  :lost       => "Lost"
  :in_dispute => "In dispute"
  :still_owed => "Still owed"
}

fn outcome_of(charge: Charge) -> Phrase {
  bold = outcome_words(charge.status)
  (some(date), some(number)) = (charge.returned, charge.return_slip) else return Phrase { bold }
  dated_slip(date, number, bold)
}

fn row_for(charge: Charge) -> ChargeRow {
  (issue, outcome) = (dated_slip(charge.issued, charge.issue_slip), outcome_of(charge))
  ChargeRow {
    line: charge.line,
    equipment: charge.equipment,
    count: worded_count(charge.count),
    issued: Worded { value: charge.issued, words: issue.words() },
    returned: Worded { value: charge.returned, words: outcome.words() },
    days_charged: worded_count(charge.days_charged),
    rent: worded_euros(charge.rent),
    issue,
    outcome,
  }
}

pub view RentByIssue(party: Party) {
  live charges = charges_of(party.id, desk.ledger, desk.current.terms, calendar.day)
  live rows = @charges.map(row_for)
  live columns = [
    data_table.column("equipment", "Equipment", filter: true),
    worded_column("count", "Count"),
    worded_column("issued", "Issued"),
    worded_column("returned", "Handed on or lost"),
    worded_column("days_charged", "Days charged"),
    worded_column("rent", "Rent"),
  ]
  live table = data_table.table(@rows, row => "{row.line}", @columns)
  live empty = "Nothing has been issued to {party.name}."

  fn download() {
    Files.download(File([as_csv(@charges)], "Rent of {party.name} to {calendar.today}.csv"))
  }

  <PrintedWhole table={@table} empty={@empty} cell={ChargeCell}>
    <DataTable table={@table} label="Rent by issue" empty={@empty} cell={ChargeCell}>
      view buttons() {
        <button class="ghost" on.click={download()}>
          <Icon name={icons.download}/>"Download all"
        </button>
      }
    </DataTable>
  </PrintedWhole>
}

view ChargeCell(row: ChargeRow, field: Text) {
  match field {
    "equipment" => "{row.equipment}"
    "count.value" => "{row.count.words}"
    "issued.value" => <PhraseCell phrase={row.issue}/>
    "returned.value" => <PhraseCell phrase={row.outcome}/>
    "days_charged.value" => "{row.days_charged.words}"
    else => "{row.rent.words}"
  }
}
