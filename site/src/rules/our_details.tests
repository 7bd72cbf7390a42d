import json
import ../sample { sample_book }
import ../testing/billing_books { billed_book, pool_details, raised_book }
import ../testing/dates { in_2027 }
import ../testing/fixtures { close_next }
import ../testing/old_backups { old_backup }
import ./book { Book, Refusal, read_book }

const today = in_2027(3, 1)

test "the details start blank" {
  for book in [Book(), sample_book(today), read_book(old_backup())] {
    expect book.our_details == OurDetails { name: "", address: "", account: "", days_to_pay: none }
  }
}

test "an invoice keeps the details that its month was closed with" {
  var book = raised_book()
  moved = OurDetails { ..pool_details, address: "Kade 2, Lisse", days_to_pay: 30 }
  for details in [pool_details, moved, OurDetails {}] {
    book.our_details = details
    close_next(edit book, in_2027(4, 1))
  }

  book.our_details = OurDetails { name: "Later" }
  expect book.invoices.map(it => book.details_on(it))
    == List.filled(2, pool_details) + List.filled(3, moved) + List.filled(3, OurDetails {})
  expect read_book(json.encode(book)) == book
}

test "a yes to a closing stands if the details change, and the invoices get the new ones" {
  var book = raised_book()
  seen = book.next_closing(today)
  book.our_details = pool_details
  book.close_month(seen, today)
  expect book.invoices.map(it => book.details_on(it)) == [pool_details, pool_details]
}

test "a backup's details read back, unless they break a rule" {
  text = json.encode(billed_book(pool_details))
  expect read_book(text) == billed_book(pool_details)
  for (sound, damaged) in [
    (`"days_to_pay":14`, `"days_to_pay":366`),
    (`"days_to_pay":14`, `"days_to_pay":-1`),
    ("Trolley Pool", "x".repeat(81)),
    ("Dijkweg 1, ", `Dijkweg 1\n`),
  ] {
    expect text.contains(sound)
    expect read_book(text.replace(sound, damaged)) fails Refusal { .. }
  }
}
