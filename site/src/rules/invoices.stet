// An invoice has its own copy of all that it bills, so nothing that happens later can change it.
// The book keeps a copy of our details for each month's invoices.
import json { Json }
import time { Date, YearMonth }
import ./equipment { Count, DailyRent, Euros, Kind, LossPrice }
import ./postings { PartyId, only_if }
import ./standing { Period }

// No slip is dated before 2000, so there's nothing to bill for an earlier month.
pub type Month = YearMonth where it.year >= 2000

pub fn month_before(month: Month) -> YearMonth {
  if month.month == 1 { return YearMonth { year: month.year - 1, month: 12 } }
  YearMonth { ..month, month: month.month - 1 }
}

pub fn days_of(month: Month) -> Period {
  claim 0 < result.after < result.through

  Period {
    after: month_before(month).last_day().day_number(),
    through: month.last_day().day_number(),
  }
}

pub type InvoiceLine =
  | rent(kind: Kind, item_days: Int, daily_rent: DailyRent)
  | loss(kind: Kind, slip: Int, count: Count, price: LossPrice)
  | adjustment(month: Month, difference: Euros)

pub InvoiceLine is Json

pub fn InvoiceLine.amount(self) -> Euros {
  claim result.units == cents_on(self)

  match self {
    :rent(_, item_days, daily_rent) => Euros.units(daily_rent.units * item_days)
    :loss(_, _, count, price) => Euros.units(price.units * count)
    :adjustment(_, difference) => difference
  }
}

pub spec fn cents_on(line: InvoiceLine) -> Int {
  match line {
    :rent(_, item_days, daily_rent) => daily_rent.units * item_days
    :loss(_, _, count, price) => price.units * count
    :adjustment(_, difference) => difference.units
  }
}

// The month whose rent or losses a line is for, if it's on an invoice for `billed`.
pub fn InvoiceLine.month(self, billed: Month) -> Month {
  if self is :adjustment(month, _) { month } else { billed }
}

pub fn total_of(lines: [InvoiceLine]) -> Euros {
  claim result.units == cents_in(lines)

  lines.sum(line => line.amount())
}

pub spec fn cents_in(lines: [InvoiceLine]) -> Int { lines.sum(line => cents_on(line)) }

// What closing a month charges one party.
pub data Bill is Json { party: PartyId, name: Text, town: Text, lines: List<InvoiceLine> }

pub data Invoice is Json { key number: Int, date: Date, month: Month, bill: Bill }

pub fn Invoice.total(self) -> Euros {
  claim result.units == cents_in(@bill.lines)

  total_of(@bill.lines)
}

// All that a party has been invoiced, in cents.
pub spec fn invoiced(invoices: [Invoice], party: PartyId) -> Int {
  invoices.sum(it => only_if(it.bill.party == party, cents_in(it.bill.lines)))
}

// All that it has been invoiced for one month, on that month's invoice and in adjustments.
pub spec fn invoiced_for(month: Month, invoices: [Invoice], party: PartyId) -> Int {
  invoices.sum(it => only_if(it.bill.party == party, cents_for(month, it.bill.lines, it.month)))
}

pub spec fn cents_for(month: Month, lines: [InvoiceLine], billed: Month) -> Int {
  lines.sum(line => only_if(line.month(billed) == month, cents_on(line)))
}

pub proof fn months_follow(earlier: Month, later: Month) {
  require earlier < later
  decreases later.year * 12 + later.month
  claim days_of(earlier).through <= days_of(later).after

  if earlier < month_before(later) { months_follow(earlier, month_before(later)) }
}
