// How the book closes a month.
part of book

// What closing a month would bill, in the order that the parties were added, and the losses that it
// would leave unbilled.
pub data Closing { month: Month, bills: List<Bill>, unpriced: List<UnpricedLoss> }

// The month that's next to be closed, whether or not it's over.
pub fn Book.open_month(self) -> Month? {
  claim if @closed_through is some(last) {
    if result is some(month) {
      month_before(month) == last
    } else {
      last.year == 9999 and last.month == 12
    }
  }

  claim if @closed_through is none and result is some(month) {
    (any slip in @slips { not slip.is_void and slip.date.year_month() == month })
      and every slip in @slips { slip.is_void or slip.date.year_month() >= month }
  }

  claim if @closed_through is none and is_sound(self) {
    (result is none) == every slip in @slips { slip.is_void }
  }

  if @closed_through is some(last) { return Month.of(try last.plus_months(1)) }
  first = try @slips.filter(it => not it.is_void).map(it => it.date).min()
  Month.of(first.year_month())
}

pub fn Book.next_closing(self, today: Date) -> Closing {
  claim succeeds == (@open_month() is some(open) and today > open.last_day())
  claim if succeeds { @open_month() == result.month }
  claim if succeeds {
    are_the_unpriced(result.unpriced, result.month, @slips, @parties, @terms)
  }

  claim if succeeds {
    every bill in result.bills { is_addressed(bill, result.month, @parties) }
  }

  claim if succeeds and is_sound(self) {
    every party in @parties {
      party.role == :depot
        or invoiced(@invoices, party.id) + billed_to(party.id, result.bills)
          == owed_through(result.month, party.id, self)
    }
  }

  month = @open_month() else refuse("There's no month to close.")
  if today <= month.last_day() { refuse("A month can't be closed until it's over.") }
  ledger = @ledger()
  var bills = List<Bill>()
  for at, party in @parties {
    invariant every bill in bills { is_addressed(bill, month, @parties) }
    invariant if is_sound(self) {
      every index, it in @parties {
        if index >= at {
          billed_to(it.id, bills) == 0
        } else {
          it.role == :depot
            or invoiced(@invoices, it.id) + billed_to(it.id, bills)
              == owed_through(month, it.id, self)
        }
      }
    }

    if not party.role.pays_rent { continue }
    lines = lines_for(party.id, month, @slips, ledger, @terms, @invoices)
    if lines.is_empty() { continue }
    bills.push(Bill { party: party.id, name: party.name, town: party.place.town, lines })
  }

  Closing { month, bills, unpriced: unpriced_in(month, @slips, @parties, @terms) }
}

// Our details, now or at any earlier closing, make no difference to who is billed, in what order or
// for what. An invoice's number follows from that order, and a balance from the invoices.
pub proof fn details_bill_nothing(
  book: Book,
  our_details: OurDetails,
  closed_with: Map<Month, OurDetails>,
  today: Date,
) {
  claim if book.next_closing(today) returns closing {
    Book { ..book, our_details, closed_with }.next_closing(today) returns other and other == closing
  }
}

// A party's rent and losses through a month's end, in cents.
spec fn owed_through(month: Month, party: PartyId, book: Book) -> Int {
  owed_in(all_days_to(days_of(month).through), party, book.slips, book.ledger(), book.terms)
}

spec fn billed_to(party: PartyId, bills: [Bill]) -> Int {
  bills.sum(it => only_if(it.party == party, cents_in(it.lines)))
}

// The bill has a grower's or a buyer's name and town, and some lines, none for a later month.
spec fn is_addressed(bill: Bill, month: Month, parties: [Party]) -> Bool {
  (any it in parties {
    it.id == bill.party
      and it.role != :depot
      and it.name == bill.name
      and it.place.town == bill.town
  })
    and bill.lines.size > 0
    and every line in bill.lines { line.month(month) <= month }
}

// `seen` is what the clerk agreed to, so that nothing else is billed after a change in another tab.
pub fn Book.close_month(edit self, seen: Closing, today: Date) {
  // Nothing is billed twice or missed.
  claim if succeeds and is_sound(old self) {
    every party in @parties {
      party.role == :depot
        or invoiced(@invoices, party.id) == owed_through(seen.month, party.id, old self)
    }
  }

  // No loss goes unbilled without the clerk's having been told.
  claim if succeeds {
    are_the_unpriced(seen.unpriced, seen.month, old @slips, old @parties, old @terms)
  }

  claim if (old self).next_closing(today) returns closing { succeeds == (closing == seen) }
  claim if fails { identical(self, old self) }
  claim identical(self, Book {
    ..old self,
    invoices: @invoices,
    closed_through: @closed_through,
    closed_with: @closed_with,
  })

  claim if succeeds {
    (old self).open_month() == seen.month
      and today > seen.month.last_day()
      and @closed_through == seen.month
  }

  // The new invoices are just the bills that the clerk saw.
  claim if succeeds {
    @invoices.size == (old @invoices).size + seen.bills.size and every at, bill in seen.bills {
      @invoices[(old @invoices).size + at]
        == Invoice { number: (old @invoices).size + at + 1, date: today, month: seen.month, bill }
    }
  }

  // They have our details as they are now.
  claim if succeeds {
    every at in (old @invoices).size..@invoices.size { @details_on(@invoices[at]) == @our_details }
  }

  if @closed_through is some(last) and last >= seen.month {
    refuse("That month has been closed meanwhile.")
  }

  if @open_month() != seen.month or @next_closing(today) != seen {
    refuse("What that month would bill has changed meanwhile. Please look at it again.")
  }

  issue(edit @invoices, seen, today)
  @closed_through = seen.month
  @closed_with[seen.month] = @our_details
}

fn issue(edit issued: List<Invoice>, closing: Closing, today: Date) {
  spec count = (old issued).size
  claim issued.size == count + closing.bills.size and identical(issued[..count], old issued)
  claim every at, bill in closing.bills {
    identical(issued[count + at], Invoice {
      number: count + at + 1,
      date: today,
      month: closing.month,
      bill,
    })
  }

  claim every party: PartyId {
    invoiced(issued, party) == invoiced(old issued, party) + billed_to(party, closing.bills)
  }

  for bill in closing.bills {
    issued.push(Invoice { number: issued.size + 1, date: today, month: closing.month, bill })
  }
}
