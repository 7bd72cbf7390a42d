import test_tabs { BrowserTab, css, open_tab, role }
import ../rules/book { Book }
import ../rules/schedule { first_start }
import ../testing/billing_books { billed_book, move_slip_3_to_groen, plain_book, raised_book }
import ../testing/dates { clock_at, in_2027 }
import ../testing/fixtures {
  change_slip, close_next, counts, depot, groen, kok, set_terms, slip_of, small_book, trolley_terms,
}
import ../testing/opening { open_book, reopen_after }
import ../testing/reading { ask_about, download_all, question, rows }
import ../testing/steps { close_in, save_loss, save_trolley_price, save_trolley_rent }

with test_tabs

fn state(tab: BrowserTab) -> Text { tab.texts(css("hgroup p"))[0] }

test "January and February are closed in turn, and March has to wait" {
  tab = open_book("/invoices", raised_book())
  expect state(tab) == "No month has been closed yet."
    and tab.is_visible("There are no invoices yet.")
  expect not tab.is_visible("Close February 2027")
  close_in(tab, "January")
  close_in(tab, "February")
  expect tab.is_visible("February 2027 is closed.")
  tab.reload()
  expect rows(tab, ".invoices") == [
    "No. 5 | Mar 1, 2027 | February 2027 | Groen | €106.50 | €106.50 | ",
    "No. 4 | Mar 1, 2027 | February 2027 | Kok | €140.00 | €140.00 | ",
    "No. 3 | Mar 1, 2027 | February 2027 | Bos | €328.00 | €328.00 | ",
    "No. 2 | Mar 1, 2027 | January 2027 | Kok | €12.00 | €12.00 | ",
    "No. 1 | Mar 1, 2027 | January 2027 | Bos | €80.00 | €80.00 | ",
  ]
  expect state(tab)
    == "The book is closed through February 2027. March 2027 can be closed once it's over."
  expect not tab.is_visible("Close March 2027")
}

test "Settings says why the terms of a closed month can't be changed" {
  locked = "Terms that start in or before a closed month can't be added, replaced or removed."
  tab = open_book("/settings", billed_book())
  if each(true, false) {
    save_trolley_rent(tab, "2027-02-28", "2")
  } else {
    tab.click("Remove the terms from Feb 15, 2027")
  }

  expect tab.is_visible(locked) and rows(tab, ".dated-terms").size == 2
  save_trolley_rent(tab, "2027-03-01", "2")
  expect rows(tab, ".dated-terms").size == 3
  tab.click("Remove the terms from Mar 1, 2027")
  expect rows(tab, ".dated-terms").size == 2
}

test "a no changes nothing, and a yes is refused once another tab has changed or closed the month" {
  set_time_limit(120s)
  (tab, other) = (open_book("/invoices", raised_book()), open_tab("/slips/2"))
  saved = tab.stored(:unsent, "book")
  tab.click("Close January 2027")
  expect question(tab)
    == "Close January 2027? This makes 2 invoices, for €92.00 in all, and can't be undone. Bos: €80.00 Kok: €12.00"
  tab.click("Cancel")
  expect tab.stored(:unsent, "book") == saved

  tab.click("Close January 2027")
  other.click("Correct or dispute")
  other.type(role(:field, "Trolleys"), "11")
  other.click("Save slip")
  tab.click("Close the month")
  expect tab.is_visible(
    "What that month would bill has changed meanwhile. Please look at it again."
  )
  expect state(tab) == "No month has been closed yet."

  tab.click("Close January 2027")
  expect question(tab).contains("Bos: €88.00 Kok: €12.00")
  close_in(other, "January")
  tab.click("Close the month")
  expect tab.is_visible("That month has been closed meanwhile.")
  expect tab.is_visible("Close February 2027")
  expect tab.texts(css(".invoices td:nth-last-child(2)")) == ["€12.00", "€88.00"]
}

test "the sample starts with nothing closed, and its January has eight invoices" {
  tab = open_tab("/")
  save_trolley_rent(tab, "2027-03-01", "1.50")
  tab.click("Invoices")
  tab.click("Close January 2027")
  expect question(tab).contains("This makes 8 invoices, for €949.37 in all")
  tab.click("Close the month")
  listed = rows(tab, ".invoices")
  expect listed.size == 8
    and listed[7] == "No. 1 | Mar 1, 2027 | January 2027 | Spaarne Bloemen | €216.54 | €216.54 | "
}

test "an empty book has no month to close" {
  tab = open_book("/invoices", Book())
  expect state(tab) == "No month has been closed yet." and not tab.is_visible(css("header button"))
}

test "a month with nothing to bill is closed all the same" {
  tab = open_book("/invoices", small_book(in_2027(1, 5)))
  tab.click("Close January 2027")
  expect question(tab) == "Close January 2027? There's nothing to bill. Closing can't be undone."
  tab.click("Close the month")
  expect tab.is_visible("Close February 2027") and tab.is_visible("There are no invoices yet.")
}

test "the file has every invoice, under the name that it was issued to"
    with Clock = clock_at("2027-04-01", "12:00") {
  var book = billed_book()
  move_slip_3_to_groen(edit book)
  tab = open_book("/parties/{kok}", book)
  expect not tab.is_visible("Remove")
  tab.click("Edit")
  tab.type("Name", "Kok BV")
  tab.click("Save party")
  close_in(tab, "March")
  lines = download_all(tab)
  expect tab.downloads()[0].name == "Invoices to 2027-04-01.csv"
  expect lines == [
    "number,date,month,party,total,unpaid,due",
    "1,2027-03-01,2027-01,Bos,80.00,80.00,",
    "2,2027-03-01,2027-01,Kok,12.00,0.00,",
    "3,2027-03-01,2027-02,Bos,328.00,328.00,",
    "4,2027-03-01,2027-02,Kok,140.00,0.00,",
    "5,2027-03-01,2027-02,Groen,106.50,106.50,",
    "6,2027-04-01,2027-03,Bos,232.50,232.50,",
    "7,2027-04-01,2027-03,Kok BV,-152.00,0.00,",
    "8,2027-04-01,2027-03,Groen,663.50,663.50,",
  ]
}

const warning =
  "Unpriced losses will never be billed unless you first set a price for their dates in Settings."

fn after_january(take book: Book) -> Book {
  close_next(edit book, in_2027(3, 1))
  book
}

test "a loss from before its price is named in its month's question, until the price reaches it" {
  set_time_limit(120s)
  tab = open_book("/", plain_book())
  save_trolley_price(tab, "2027-03-01", "90.00")
  expect ask_about(tab, "January")
    == "This makes 2 invoices, for €92.00 in all, and can't be undone. Bos: €80.00 Kok: €12.00"
  close_in(tab, "January")
  expect ask_about(tab, "February")
    == "{warning} Bos: 1 trolley on slip 7 This makes 3 invoices, for €387.00 in all, and can't be undone. Bos: €200.00 Kok: €112.00 Groen: €75.00"
  save_trolley_price(tab, "2027-02-01", "90.00")
  expect ask_about(tab, "February")
    == "This makes 3 invoices, for €477.00 in all, and can't be undone. Bos: €290.00 Kok: €112.00 Groen: €75.00"
}

test "a void loss isn't named, and nor is a depot's" {
  var book = after_january(plain_book())
  today = in_2027(3, 1)
  change_slip(edit book, 7, (edit it) => it.is_void = true)
  _ = book.add_slip(slip_of(in_2027(2, 21), :loss(depot), counts(2, 0, 0)), today)
  expect ask_about(open_book("/", book), "February")
    == "This makes 3 invoices, for €395.00 in all, and can't be undone. Bos: €208.00 Kok: €112.00 Groen: €75.00"
}

test "an unpriced loss is named even if there's nothing to bill" {
  var book = plain_book()
  set_terms(edit book, trolley_terms(first_start, 3, 0))
  expect ask_about(open_book("/", after_january(book)), "February")
    == "{warning} Bos: 1 trolley on slip 7 There's nothing to bill. Closing can't be undone."
}

test "of the kinds on a loss slip, just those with no price are named" {
  var book = after_january(plain_book())
  set_terms(edit book, trolley_terms(in_2027(2, 1), 3, 1, 90))
  for slip in [
    slip_of(in_2027(2, 1), :purchase(depot), counts(0, 10, 0)),
    slip_of(in_2027(2, 26), :handover(depot, kok), counts(0, 3, 0)),
    slip_of(in_2027(2, 27), :loss(kok), counts(1, 2, 0)),
  ] {
    _ = book.add_slip(slip, in_2027(3, 1))
  }

  expect ask_about(open_book("/", book), "February")
    == "{warning} Kok: 2 shelves on slip 10 This makes 3 invoices, for €566.00 in all, and can't be undone. Bos: €290.00 Kok: €201.00 Groen: €75.00"
}

test "a yes is refused once another tab has added an unpriced loss, though no total has changed" {
  set_time_limit(120s)
  tab = open_book("/invoices", after_january(plain_book()))
  tab.click("Close February 2027")
  other = open_tab("/slips")
  save_loss(other, "Groen", "2027-02-28", "1")
  expect other.is_visible("Slip 8 is saved.")
  tab.click("Close the month")
  expect state(tab) == "The book is closed through January 2027."

  tab.click("Close February 2027")
  expect question(tab)
    .contains("{warning} Bos: 1 trolley on slip 7 Groen: 1 trolley on slip 8 This makes 3 invoices")
  tab.click("Close the month")
  expect tab.texts(css(".invoices td:nth-child(5)"))[..3] == ["€75.00", "€112.00", "€200.00"]
}

test "an unpriced loss isn't named again in a later month"
    with Clock = clock_at("2027-04-01", "12:00") {
  var book = after_january(plain_book())
  _ = book.add_slip(slip_of(in_2027(2, 28), :loss(groen), counts(1, 0, 0)), in_2027(3, 1))
  close_next(edit book, in_2027(3, 1))
  expect ask_about(open_book("/", book), "March")
    == "This makes 3 invoices, for €465.00 in all, and can't be undone. Bos: €155.00 Kok: €124.00 Groen: €186.00"
}

test "losses that are written late are billed as adjustments, and bring no warning" {
  set_time_limit(120s)
  march = open_book("/", billed_book())
  save_loss(march, "Kok", "2027-02-10", "1")
  save_loss(march, "Groen", "2027-02-28", "1")
  tab = reopen_after(march, days: 31)
  expect ask_about(tab, "March")
    == "This makes 3 invoices, for €716.00 in all, and can't be undone. Bos: €232.50 Kok: €114.50 Groen: €369.00"
  close_in(tab, "March")

  tab.visit("/invoices/7")
  expect tab.texts(css(".addressee a, .total")) == ["Kok", "Total €114.50"]
  expect rows(tab, ".invoice")
    == ["Rent | 93 trolley-days | €1.50 | €139.50", "Adjustment for February 2027 |  |  | -€25.00"]

  tab.visit("/invoices/8")
  expect tab.texts(css(".addressee a, .total")) == ["Groen", "Total €369.00"]
  expect rows(tab, ".invoice")
    == ["Rent | 186 trolley-days | €1.50 | €279.00", "Adjustment for February 2027 |  |  | €90.00"]
}
