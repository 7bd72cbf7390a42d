// The search boxes of all the tables that have one.
import clock { FakeClock }
import test_tabs { BrowserTab, css, wait }
import ./old_book { billed_book, bos, close_next, in_2027 }
import ./rules/book { Book }
import ./rules/our_details { OurDetails }
import ./worked_book { open_book }

// The clock says 1 June.
with test_tabs, Clock = FakeClock { ms: 1_811_851_200_000 }

// March, April and May are each closed on the first of the next month.
fn billed_through_may() -> Book {
  var book = billed_book(OurDetails { days_to_pay: 14 })
  for month in 4..=6 { close_next(edit book, in_2027(month, 1)) }
  book
}

fn search(tab: BrowserTab, typed: Str) {
  tab.type(css("input[type=search]"), typed)
  wait(1s)
}

// The numbers of the invoices or the slips that are found, lowest first.
fn found(tab: BrowserTab, typed: Str) -> List<Int> {
  search(tab, typed)
  links = tab.texts(css(":is(.invoices, .slips) .row-link"))
  links.filter_map(it => it.replace("No. ", "").to_int()).sorted()
}

fn numbers(first: Int, last: Int) -> List<Int> {
  List.filled_by(last + 1 - first, at => first + at)
}

test "invoices are found by their months, amounts, numbers and marks" {
  set_time_limit(120s)
  tab = open_book("/invoices", billed_through_may())
  expect found(tab, "January") == [1, 2]
  expect found(tab, "May 2027") == numbers(9, 14)
  expect found(tab, "Overdue") == numbers(1, 11)
  expect found(tab, "overdue bos") == [1, 3, 6, 9]
  expect found(tab, "€328.00") == [3]
  expect found(tab, "No. 3").has(3)
  tab.click("Slips")
  expect found(tab, "No. 3").has(3)

  tab.visit("/parties/{bos}")
  tab.click("Record a payment")
  tab.type("Amount in €", "80")
  tab.click("Save payment")
  tab.click("Invoices")
  expect found(tab, "Overdue") == numbers(2, 11)
}

test "a statement's lines are found by what became of their items" {
  tab = open_book("/parties/{bos}", billed_through_may())
  tab.click("Rent by issue")
  for (typed, count) in [("Still owed", "5"), ("Lost", "1")] {
    search(tab, typed)
    expect tab.texts(css(".details td:nth-child(2)")) == [count]
  }
}
