// Books that earlier pages saved still open.
import ../../testing/billing_books { billed_book, pool_details, rents_to_date }
import ../../testing/dates { in_2027 }
import ../../testing/fixtures { bos, close_next, party_at, trolley_terms }
import ../../testing/old_backups { old_backup, old_billed_backup }

test "an old book opens as it was, with terms from 2000 and loss prices of zero" {
  var book = read_book(old_backup())
  expect rents_to_date(book) == [0, 285, 128, 82]
  expect book.terms.sets
    == [trolley_terms(Date.of(2000, 1, 1) else panic("that's a date"), 3, 1, 0)]
  expect (book.slips.size, book.nearby_km, book.is_sample) == (7, 22, false)
  expect book.add_party(party_at("Smit", :buyer, 52)) == 7
  expect read_book(json.encode(book)) == book
}

test "a book from before our details opens as it was, and its invoices never get any" {
  payment = `{"number":1,"party":2,"date":"2027-02-20","amount":100.00,"is_void":false}`
  var book = read_book(old_billed_backup().replace(`"payments":[]`, `"payments":[` + payment + "]"))
  var same = billed_book()
  same.add_payment(copy same.parties[bos - 1], 100, in_2027(2, 20), in_2027(3, 1))
  expect (book.parties, book.slips, book.terms) == (same.parties, same.slips, same.terms)
  expect (book.invoices, book.payments) == (same.invoices, same.payments)
  expect (book.closed_through, book.nearby_km) == (same.closed_through, 22)
  expect book.add_party(party_at("Smit", :buyer, 52)) == 7
  expect book.our_details == OurDetails {}

  book.our_details = pool_details
  close_next(edit book, in_2027(4, 1))
  expect book.invoices.map(it => book.details_on(it))
    == List.filled(5, OurDetails {}) + List.filled(3, pool_details)
}

test "just a book that this page has saved is up to date" {
  expect is_up_to_date(json.encode(Book())) and is_up_to_date(json.encode(billed_book()))
  expect not is_up_to_date(old_backup()) and not is_up_to_date(old_billed_backup())
}
