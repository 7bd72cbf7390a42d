// Works out the lines of a party's invoice for a month.
import ./account { Account, charged_day_by_day }
import ./equipment { DailyRent, Euros, Kind, PerKind, per_kind }
import ./invoices {
  Invoice, InvoiceLine, Month, cents_for, cents_in, cents_on, days_of, invoiced, invoiced_for,
  month_before, total_of,
}
import ./ledger { Ledger }
import ./lots { Day }
import ./postings { PartyId, only_if }
import ./schedule { Schedule }
import ./slips { Slip }
import ./standing { Period, all_days_to, rent_day_by_day }

part lemmas/billing

// A party's rent and losses in a period, in cents.
pub spec fn owed_in(
  period: Period,
  party: PartyId,
  slips: [Slip],
  ledger: Ledger,
  terms: Schedule,
) -> Int {
  Kind.all.sum(
    kind => rent_day_by_day(
      ledger.of(kind).account(party),
      terms,
      kind,
      period.after,
      period.through,
    )
  )
    + slips.sum(
      slip => only_if(
        slip.movement == :loss(party) and not slip.is_void,
        price_in(period, slip, terms),
      )
    )
}

spec fn price_in(period: Period, slip: Slip, terms: Schedule) -> Int {
  day = slip.date.day_number()
  only_if(
    period.after < day <= period.through,
    Kind.all.sum(kind => terms.on(day, kind).loss_price.units * slip.lines.of(kind).count),
  )
}

// `issued` has the invoices of all the earlier months.
pub fn lines_for(
  party: PartyId,
  month: Month,
  slips: [Slip],
  ledger: Ledger,
  terms: Schedule,
  issued: [Invoice],
) -> List<InvoiceLine> {
  claim invoiced(issued, party) + cents_in(result)
    == owed_in(all_days_to(days_of(month).through), party, slips, ledger, terms)

  // The month's own lines come to its rent and losses, and each earlier month is put right.
  claim cents_for(month, result, month) == owed_in(days_of(month), party, slips, ledger, terms)
  claim every earlier: Month {
    earlier >= month
      or invoiced_for(earlier, issued, party) + cents_for(earlier, result, month)
        == owed_in(days_of(earlier), party, slips, ledger, terms)
  }

  claim every line in result { cents_on(line) != 0 and line.month(month) <= month }

  usage = Usage {
    accounts: per_kind(kind => ledger.of(kind).account(party)),
    losses: slips.filter(slip => slip.movement == :loss(party) and not slip.is_void),
  }

  // Leaving out the other slips makes no difference.
  prove every period: Period {
    cost_in(period, usage, terms) == owed_in(period, party, slips, ledger, terms)
  }

  own = charges_in(days_of(month), usage, terms)
  adjustments = adjustments_before(month, usage, terms, billed_by_month(issued, party))
  proof cost_splits(usage, terms, 0, days_of(month).after, days_of(month).through)
  prove cents_for(month, own, month) == cents_in(own) and cents_for(month, adjustments, month) == 0
  prove every earlier: Month { earlier >= month or cents_for(earlier, own, month) == 0 }
  without_zeros(own + adjustments)
}

fn without_zeros(lines: [InvoiceLine]) -> List<InvoiceLine> {
  claim every line in result { cents_on(line) != 0 and lines.has(line) }
  claim cents_in(result) == cents_in(lines)
  claim every month: Month {
    every billed: Month {
      cents_for(month, result, billed) == cents_for(month, lines, billed)
    }
  }

  lines.filter(line => line.amount() != 0)
}

// What one party has held, and its loss slips that aren't void.
data Usage { accounts: PerKind<Account>, losses: List<Slip> }

spec fn cost_in(period: Period, usage: Usage, terms: Schedule) -> Int {
  Kind.all.sum(
    kind => rent_day_by_day(usage.accounts.of(kind), terms, kind, period.after, period.through)
  ) + usage.losses.sum(slip => price_in(period, slip, terms))
}

// A late slip may be dated before the first month that was closed, and a void may have emptied a
// month that was billed. So this goes back until nothing earlier is either owed or invoiced.
fn adjustments_before(
  month: Month,
  usage: Usage,
  terms: Schedule,
  take billed: Map<Month, Euros>,
) -> List<InvoiceLine> {
  claim cents_in(result)
    == cost_in(all_days_to(days_of(month).after), usage, terms)
      - (old billed).values().sum(it => it.units)
  claim every line in result { line.month(month) < month }
  claim every it: Month {
    it >= month
      or cents_for(it, result, month)
        == cost_in(days_of(it), usage, terms) - ((old billed).get(it) else 0).units
  }

  var owed = total_of(charges_in(all_days_to(days_of(month).after), usage, terms))
  var lines = List<InvoiceLine>(), earlier = month
  while owed != 0 or not billed.is_empty() {
    invariant earlier <= month
      and owed.units == cost_in(all_days_to(days_of(earlier).after), usage, terms)
    invariant cents_in(lines) + owed.units - billed.values().sum(it => it.units)
      == cost_in(all_days_to(days_of(month).after), usage, terms)
        - (old billed).values().sum(it => it.units)
    invariant every line in lines { line.month(month) < month }
    invariant every it: Month {
      it >= earlier or (cents_for(it, lines, month) == 0 and billed.get(it) == (old billed).get(it))
    }

    invariant every it: Month {
      it < earlier
        or it >= month
        or cents_for(it, lines, month)
          == cost_in(days_of(it), usage, terms) - ((old billed).get(it) else 0).units
    }

    earlier = month_before(earlier)
    due = total_of(charges_in(days_of(earlier), usage, terms))
    lines.push(:adjustment(earlier, due - (billed.swap_remove(earlier) else 0)))
    owed -= due
    proof cost_splits(usage, terms, 0, days_of(earlier).after, days_of(earlier).through)
  }

  // No month costs less than nothing, so each of those that are left cost nothing.
  prove every it: Month { it >= earlier or cost_in(days_of(it), usage, terms) == 0 } by {
    if it < earlier { costs_no_more(usage, terms, it, earlier) }
  }

  lines.reversed()
}

fn billed_by_month(issued: [Invoice], party: PartyId) -> Map<Month, Euros> {
  claim result.values().sum(it => it.units) == invoiced(issued, party)
  claim every month: Month {
    (result.get(month) else 0).units == invoiced_for(month, issued, party)
  }

  var billed = Map<Month, Euros>()
  for at, invoice in issued {
    invariant billed.values().sum(it => it.units) == invoiced(issued[..at], party)
    invariant every month: Month {
      (billed.get(month) else 0).units == invoiced_for(month, issued[..at], party)
    }

    if invoice.bill.party != party { continue }
    lines = invoice.bill.lines
    for done, line in lines {
      invariant billed.values().sum(it => it.units)
        == invoiced(issued[..at], party) + cents_in(lines[..done])
      invariant every month: Month {
        (billed.get(month) else 0).units
          == invoiced_for(month, issued[..at], party)
            + cents_for(month, lines[..done], invoice.month)
      }

      billed.get_or_insert(line.month(invoice.month), 0) += line.amount()
    }
  }

  billed
}

fn charges_in(period: Period, usage: Usage, terms: Schedule) -> List<InvoiceLine> {
  claim cents_in(result) == cost_in(period, usage, terms)
  claim every line in result { line is not :adjustment(_, _) }

  rent_lines(usage.accounts.trolleys, terms, :trolley, period)
    + rent_lines(usage.accounts.shelves, terms, :shelf, period)
    + rent_lines(usage.accounts.buckets, terms, :bucket, period)
    + loss_lines(usage.losses, terms, period)
}

// All the days at one rent share a line, even if other terms came between them.
fn rent_lines(account: Account, terms: Schedule, kind: Kind, period: Period) -> List<InvoiceLine> {
  claim cents_in(result) == rent_day_by_day(account, terms, kind, period.after, period.through)
  claim every line in result { line is :rent(_, _, _) }

  stretches = terms.stretches(kind, period.after, period.through)
  var item_days = Map<DailyRent, Int>()
  for at, stretch in stretches {
    invariant item_days.entry_list().sum(it => it.key.units * it.value) == stretches[..at].sum(
      it => it.daily_rent.units * charged_day_by_day(account, it.after, it.through)
    )

    item_days.get_or_insert(stretch.daily_rent, 0) += account.rent_days(
      stretch.after, stretch.through,
    )
  }

  proof standing.stretches_add_up(account, stretches, terms, kind, period.after, period.through)
  item_days.map((daily_rent, count) => InvoiceLine.rent(kind, count, daily_rent))
}

fn loss_lines(losses: [Slip], terms: Schedule, period: Period) -> List<InvoiceLine> {
  claim cents_in(result) == losses.sum(slip => price_in(period, slip, terms))
  claim every line in result { line is :loss(_, _, _, _) }

  var lines = List<InvoiceLine>()
  for at, slip in losses {
    invariant cents_in(lines) == losses[..at].sum(it => price_in(period, it, terms))

    day = slip.date.day_number()
    if not (period.after < day <= period.through) { continue }
    lines.append(
      Kind.all.map(
        kind => InvoiceLine.loss(
          kind,
          slip.number,
          slip.lines.of(kind).count,
          terms.on(day, kind).loss_price,
        )
      )
    )
  }

  lines
}
