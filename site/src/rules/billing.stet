// Works out the lines of a party's invoice for a month.
import ./account { Account }
import ./equipment { DailyRent, Euros, Kind, PerKind, per_kind }
import ./invoices {
  Invoice, InvoiceLine, Month, cents_in, cents_on, days_of, invoiced, month_before, total_of,
}
import ./ledger { Ledger }
import ./lots { Day }
import ./postings { PartyId, only_if }
import ./schedule { Schedule }
import ./slips { Slip }
import ./standing { Period, all_days_to, rent_day_by_day }

// A party's rent and losses in a period, in cents.
pub spec fn owed_in(
  period: Period,
  party: PartyId,
  slips: [Slip],
  ledger: Ledger,
  terms: Schedule,
) -> Int {
  Kind.all.sum(
    kind => rent_day_by_day(
      ledger.of(kind).account(party),
      terms,
      kind,
      period.after,
      period.through,
    )
  ) + slips.sum(slip => lost_in(period, party, slip, terms))
}

spec fn lost_in(period: Period, party: PartyId, slip: Slip, terms: Schedule) -> Int {
  day = slip.date.day_number()
  only_if(
    slip.movement == :loss(party) and not slip.is_void and period.after < day <= period.through,
    Kind.all.sum(kind => terms.on(day, kind).loss_price.units * slip.lines.of(kind).count),
  )
}

// `issued` has the invoices of all the earlier months.
pub fn lines_for(
  party: PartyId,
  month: Month,
  slips: [Slip],
  ledger: Ledger,
  terms: Schedule,
  issued: [Invoice],
) -> List<InvoiceLine> {
  claim invoiced(issued, party) + cents_in(result)
    == owed_in(all_days_to(days_of(month).through), party, slips, ledger, terms)
  claim every line in result { cents_on(line) != 0 }

  usage = Usage {
    accounts: per_kind(kind => ledger.of(kind).account(party)),
    losses: slips.filter(slip => slip.movement == :loss(party) and not slip.is_void),
  }

  lines = charges_in(days_of(month), usage, terms)
    + adjustments_before(month, usage, terms, billed_by_month(issued, party))
  lines.filter(line => line.amount() != 0)
}

// What one party has held, and its loss slips that aren't void.
data Usage { accounts: PerKind<Account>, losses: List<Slip> }

// A late slip may be dated before the first month that was closed, and a void may have emptied a
// month that was billed. So this goes back until nothing earlier is either owed or invoiced.
fn adjustments_before(
  month: Month,
  usage: Usage,
  terms: Schedule,
  take billed: Map<Month, Euros>,
) -> List<InvoiceLine> {
  var owed = total_of(charges_in(all_days_to(days_of(month).after), usage, terms))
  var lines = List<InvoiceLine>(), earlier = month
  while owed != 0 or not billed.is_empty() {
    earlier = month_before(earlier)
    due = total_of(charges_in(days_of(earlier), usage, terms))
    lines.push(:adjustment(earlier, due - (billed.swap_remove(earlier) else 0)))
    owed -= due
  }

  lines.reversed()
}

fn billed_by_month(issued: [Invoice], party: PartyId) -> Map<Month, Euros> {
  var billed = Map<Month, Euros>()
  for invoice in issued {
    if invoice.bill.party != party { continue }
    for line in invoice.bill.lines {
      billed.get_or_insert(line.month(invoice.month), 0) += line.amount()
    }
  }

  billed
}

fn charges_in(period: Period, usage: Usage, terms: Schedule) -> List<InvoiceLine> {
  var lines = List<InvoiceLine>()
  for kind in Kind.all {
    lines.append(rent_lines(usage.accounts.of(kind), terms, kind, period))
  }

  for slip in usage.losses {
    day = slip.date.day_number()
    if not (period.after < day <= period.through) { continue }
    for kind in Kind.all {
      lines.push(
        :loss(kind, slip.number, slip.lines.of(kind).count, terms.on(day, kind).loss_price)
      )
    }
  }

  lines
}

// All the days at one rent share a line, even if other terms came between them.
fn rent_lines(account: Account, terms: Schedule, kind: Kind, period: Period) -> List<InvoiceLine> {
  var item_days = Map<DailyRent, Int>()
  for stretch in terms.stretches(kind, period.after, period.through) {
    item_days.get_or_insert(stretch.daily_rent, 0) += account.rent_days(
      stretch.after, stretch.through,
    )
  }

  item_days.map((daily_rent, count) => InvoiceLine.rent(kind, count, daily_rent))
}
