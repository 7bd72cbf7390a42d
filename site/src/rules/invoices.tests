// The months of a book are closed, and its slips, terms and parties are changed in between.
import json
import ../testing/billing_books { billed_book, move_slip_3_to_groen, raised_book }
import ../testing/dates { in_2027 }
import ../testing/fixtures {
  bos, change_slip, close_next, counts, depot, kok, party_at, set_terms, slip_of, small_book,
  trolley_terms,
}
import ./book { Book, Refusal, read_book }
import ./parties { Party }
import ./schedule

const january: Month = in_2027(1, 1).year_month()
const february: Month = in_2027(2, 1).year_month()
const today = in_2027(3, 1)

fn listed(invoices: [Invoice]) -> List<Text> {
  invoices.map(it => "{it.number} {it.date} {it.month} {it.bill.name} {it.total()}")
}

test "a month's days run from its first to its last, in any year" (month: Month) {
  expect days_of(month).after + 1 == month.first_day().day_number()
  expect Date.from_day_number(days_of(month).through).year_month() == month
  expect month.last_day().plus_days(1)?.year_month() != month
}

test "months are closed in order, each once it's over" {
  var book = billed_book()
  expect listed(book.invoices) == [
    "1 2027-03-01 2027-01 Bos 80.00", "2 2027-03-01 2027-01 Kok 12.00",
    "3 2027-03-01 2027-02 Bos 328.00", "4 2027-03-01 2027-02 Kok 140.00",
    "5 2027-03-01 2027-02 Groen 106.50",
  ]
  expect book.invoices[3].bill.lines == [:rent(:trolley, 56, 1), :rent(:trolley, 56, 1.50)]
  expect close_next(edit book, in_2027(3, 31)) fails Refusal {
    reason: "A month can't be closed until it's over.",
  }
}

test "the first month is that of the earliest slip that isn't void, even if it bills nothing" {
  expect Book().open_month() is none
  var book = small_book(in_2027(2, 3))
  _ = book.add_slip(slip_of(in_2027(1, 31), :purchase(depot), counts(1, 0, 0)), today)
  expect book.open_month() == january
  change_slip(edit book, 2, (edit it) => it.is_void = true)
  close_next(edit book, today)
  expect book.closed_through == february and book.invoices.is_empty()
}

test "terms that start in or before a closed month are locked" {
  var book = billed_book()
  for start in [in_2027(2, 28), in_2027(2, 15), schedule.first_start] {
    expect set_terms(edit book, trolley_terms(start, 1, 1)) fails Refusal { .. }
  }

  expect book.remove_terms(trolley_terms(in_2027(2, 15), 5, 1.50, 90)) fails Refusal {
    reason: "Terms that start in or before a closed month can't be added, replaced or removed.",
  }

  set_terms(edit book, trolley_terms(today, 1, 1))
  book.remove_terms(trolley_terms(today, 1, 1))
  expect book == billed_book()
}

test "changes to closed months are billed once, as adjustments" {
  var book = billed_book()
  change_slip(edit book, 4, (edit it) => it.date = in_2027(1, 30))
  change_slip(edit book, 7, (edit it) => it.is_void = true)
  change_slip(edit book, 3, (edit it) => {
    it.lines.trolleys.arrived = 2
    it.settled_on = in_2027(2, 16)
  })

  close_next(edit book, in_2027(4, 1))
  close_next(edit book, in_2027(5, 1))
  expect book.invoices[..5] == billed_book().invoices
  expect listed(book.invoices[5..]) == [
    "6 2027-04-01 2027-03 Bos 157.00", "7 2027-04-01 2027-03 Kok 300.00",
    "8 2027-04-01 2027-03 Groen 325.50", "9 2027-05-01 2027-04 Bos 270.00",
    "10 2027-05-01 2027-04 Kok 270.00", "11 2027-05-01 2027-04 Groen 315.00",
  ]
  expect book.invoices[5].bill.lines
    == [:rent(:trolley, 186, 1.50), :adjustment(january, -4), :adjustment(february, -118)]
  expect book.invoices[6].bill.lines == [:rent(:trolley, 186, 1.50), :adjustment(february, 21)]
  expect book.invoices[7..].all(it => it.bill.lines.size == 1)
}

test "a party that's on no slip any more keeps its place and its role, and is credited" {
  var book = billed_book()
  move_slip_3_to_groen(edit book)
  seen = copy book.parties[kok - 1]
  expect book.remove_party(seen) fails Refusal {
    reason: "A party with an invoice or a payment can't be removed.",
  }

  expect book.change_party(seen, Party { ..seen, role: each(:depot, :grower) }) fails Refusal {
    reason: "A party with an invoice or a payment can't change its role.",
  }

  book.change_party(seen, Party { ..seen, name: "Kok BV" })
  close_next(edit book, in_2027(4, 1))
  expect book.invoices[..5] == billed_book().invoices
  expect listed(book.invoices[5..]) == [
    "6 2027-04-01 2027-03 Bos 232.50",
    "7 2027-04-01 2027-03 Kok BV -152.00",
    "8 2027-04-01 2027-03 Groen 663.50",
  ]
  expect book.invoices[6].bill.lines == [:adjustment(january, -12), :adjustment(february, -140)]
  expect book.invoices[7].bill.lines
    == [:rent(:trolley, 341, 1.50), :adjustment(january, 12), :adjustment(february, 140)]
}

test "a yes is refused if the bills have changed, even to the same totals, but not for a later slip" {
  var book = raised_book()
  seen = book.next_closing(today)
  set_terms(edit book, trolley_terms(in_2027(1, 30), 3, 0.50))
  set_terms(edit book, trolley_terms(in_2027(1, 31), 3, 1.50))
  expect book.next_closing(today).bills.map(it => total_of(it.lines)) == [80, 12]
  expect book.close_month(seen, today) fails Refusal { .. }

  book = raised_book()
  _ = book.add_slip(slip_of(today, :handover(depot, bos), counts(1, 0, 0)), today)
  _ = book.add_party(party_at("Smit", :buyer, 52))
  book.close_month(seen, today)
  expect book.close_month(seen, today) fails Refusal {
    reason: "That month has been closed meanwhile.",
  }
}

test "a backup's invoices read back, unless they break a rule" {
  text = json.encode(billed_book())
  expect read_book(text) == billed_book()
  for (sound, damaged) in [
    (`"number":5,"date":"2027-03-01"`, `"number":6,"date":"2027-03-01"`),
    (`"party":4`, `"party":1`),
    (`"party":4`, `"party":5`),
    (`"closed_through":"2027-02"`, `"closed_through":"2027-01"`),
    (`"closed_through":"2027-02"`, `"closed_through":null`),
    (`"month":"2027-01"`, `"month":"1999-12"`),
    (`{"rent":["trolley",71,1.50]}`, `{"adjustment":["2027-03",1.50]}`),
  ] {
    expect text.contains(sound)
    expect read_book(text.replace(sound, damaged)) fails Refusal { .. }
  }
}
