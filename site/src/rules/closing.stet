// How the book closes a month, and what that locks.
part of book

// What closing a month would bill, in the order that the parties were added.
pub data Closing { month: Month, bills: List<Bill> }

// The month that's next to be closed, whether or not it's over.
pub fn Book.open_month(self) -> Month? {
  if @closed_through is some(last) { return Month.of(try last.plus_months(1)) }
  first = try @slips.filter(it => not it.is_void).map(it => it.date).min()
  Month.of(first.year_month())
}

pub fn Book.next_closing(self, today: Date) -> Closing {
  month = @open_month() else refuse("There's no month to close.")
  if today <= month.last_day() { refuse("A month can't be closed until it's over.") }
  ledger = @ledger()
  var bills = List<Bill>()
  for party in @parties {
    if not party.role.pays_rent { continue }
    lines = lines_for(party.id, month, @slips, ledger, @terms, @invoices)
    if lines.is_empty() { continue }
    bills.push(Bill { party: party.id, name: party.name, town: party.place.town, lines })
  }

  Closing { month, bills }
}

// `seen` is what the clerk agreed to, so that nothing else is billed after a change in another tab.
pub fn Book.close_month(edit self, seen: Closing, today: Date) {
  // Nothing is billed twice or missed.
  claim if succeeds and is_sound(old self) {
    every party in @parties {
      party.role == :depot
        or invoiced(@invoices, party.id) == owed_in(
          all_days_to(days_of(seen.month).through),
          party.id,
          @slips,
          (old self).ledger(),
          @terms,
        )
    }
  }

  claim if fails { identical(self, old self) }
  claim identical(self, Book { ..old self, invoices: @invoices, closed_through: @closed_through })
  claim if succeeds {
    (old self).open_month() == seen.month
      and today > seen.month.last_day()
      and @closed_through == seen.month
  }

  // The new invoices are just the bills that the clerk saw.
  claim if succeeds {
    @invoices.size == (old @invoices).size + seen.bills.size and every at, bill in seen.bills {
      @invoices[(old @invoices).size + at]
        == Invoice { number: (old @invoices).size + at + 1, date: today, month: seen.month, bill }
    }
  }

  if @closed_through is some(last) and last >= seen.month {
    refuse("That month has been closed meanwhile.")
  }

  if @open_month() != seen.month or @next_closing(today) != seen {
    refuse("What that month would bill has changed meanwhile. Please look at it again.")
  }

  for bill in seen.bills {
    @invoices.push(Invoice { number: @invoices.size + 1, date: today, month: seen.month, bill })
  }

  @closed_through = seen.month
}

spec fn starts_after(terms: DatedTerms, closed_through: Month?) -> Bool {
  last = closed_through else return true
  terms.first_day() > days_of(last).through
}

fn Book.check_open(self, terms: DatedTerms) {
  if @closed_through is some(last) and terms.first_day() <= days_of(last).through {
    refuse("Terms that start in or before a closed month can't be added, replaced or removed.")
  }
}

fn Book.check_invoices(self) {
  claim succeeds == are_in_order(@invoices, @closed_through, @parties)

  for at, invoice in @invoices {
    if invoice.number != at + 1 { refuse("Its invoices are wrongly numbered.") }
    if not @can_bill(invoice.bill.party) {
      refuse("One of its invoices isn't for a grower or a buyer.")
    }

    is_closed = @closed_through is some(last) and invoice.month <= last
    if not is_closed or invoice.bill.lines.any(it => it.month(invoice.month) > invoice.month) {
      refuse("One of its invoices is for a month that wasn't closed.")
    }
  }
}

fn Book.can_bill(self, id: PartyId) -> Bool {
  claim result == is_billable(@parties, id)

  @parties.any(it => it.id == id and it.role.pays_rent)
}
