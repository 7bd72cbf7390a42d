import time { Date, YearMonth }
import ../testing/billing_books { raised_book }
import ../testing/dates { in_2027 }
import ../testing/fixtures { bos, counts, depot, groen, kok, set_terms, slip_of, trolley_terms }
import ./book { Book }
import ./invoices { Bill }

const january: Month = YearMonth { year: 2027, month: 1 }
const february: Month = YearMonth { year: 2027, month: 2 }

// The party has been invoiced `billed` for January.
fn february_lines(book: Book, party: PartyId, billed: Euros) -> List<InvoiceLine> {
  bill = Bill { party, name: "", town: "", lines: [:rent(:trolley, billed.units, 0.01)] }
  issued = [Invoice { number: 1, date: in_2027(2, 1), month: january, bill }]
  lines_for(party, february, book.slips, book.ledger(), book.terms, issued)
}

test "a month has a line for each daily rent and each loss, and none of €0.00" {
  expect february_lines(raised_book(), bos, billed: 80)
    == [:rent(:trolley, 124, 1), :rent(:trolley, 76, 1.50), :loss(:trolley, 7, 1, 90)]
  expect february_lines(raised_book(), groen, billed: 0) == [:rent(:trolley, 71, 1.50)]
}

test "a rent that comes back shares its line, and a loss has the price of its own day" {
  var book = raised_book()
  set_terms(edit book, trolley_terms(in_2027(2, 21), 5, 1, 500))
  set_terms(edit book, trolley_terms(in_2027(2, 27), 5, 0, 500))
  expect february_lines(book, bos, billed: 80)
    == [:rent(:trolley, 124 + 30, 1), :rent(:trolley, 36, 1.50), :loss(:trolley, 7, 1, 90)]
}

test "an earlier month is adjusted by what it differs from its invoices" {
  expect february_lines(raised_book(), kok, billed: 5)[2..] == [:adjustment(january, 7)]
  expect february_lines(raised_book(), groen, billed: 5)[1..] == [:adjustment(january, -5)]
}

test "a month that was never closed is adjusted too, however long ago it was" {
  var book = raised_book()
  (first, today) = (schedule.first_start, in_2027(3, 1))
  back = Date.of(2000, 2, 29) else panic("that's a leap year")
  _ = book.add_slip(slip_of(first, :purchase(depot), counts(1, 0, 0)), today)
  _ = book.add_slip(slip_of(first, :handover(depot, groen), counts(1, 0, 0)), today)
  _ = book.add_slip(slip_of(back, :handover(groen, depot), counts(1, 0, 0)), today)
  expect february_lines(book, groen, billed: 0)[1..]
    == [:adjustment(first.year_month(), 27), :adjustment(back.year_month(), 29)]
}
