// The book that the page tests open. Its figures are worked out by hand below.
//
// The tests' clock starts on 1 March 2027. By then, Bloom Export has run up this rent.
//   Trolleys  4 × 17 + 6 × 32 (slip 2) + 6 × 17 (slip 3) + 3 × 7 (slip 5) = 383 days    €459.60
//   Shelves   20 × 32 = 640 days                                                         €96.00
//   Buckets   100 × 13 = 1,300 days                                                      €26.00
import json
import test_tabs { BrowserTab, css, open_tab, role, wait }
import time { Date }
import ./rules/book { Book }
import ./rules/fixtures { buyer, counts, depot, grower, slip_of, small_book }

pub fn days_ago(days: Int) -> Date {
  Date.of(2027, 3, 1)?.plus_days(-days) else panic("that's a date")
}

pub fn worked_book() -> Book {
  var book = small_book(days_ago(59))
  for slip in [
    slip_of(days_ago(35), :handover(depot, buyer), counts(10, 20, 100)),
    slip_of(days_ago(20), :handover(depot, buyer), counts(6, 0, 0)),
    slip_of(days_ago(15), :handover(buyer, depot), counts(4, 0, 100)),
    slip_of(days_ago(10), :handover(depot, buyer), counts(5, 0, 0), disputed: counts(2, 0, 0)),
    slip_of(days_ago(2), :handover(depot, grower), counts(1, 0, 10)),
    slip_of(days_ago(1), :loss(depot), counts(3, 5, 0)),
  ] {
    _ = book.add_slip(slip, days_ago(0))
  }

  book
}

pub fn open_book(address: Str, book: Book = worked_book()) -> BrowserTab {
  tab = open_tab(address)
  tab.store(:unsent, "book", json.encode(book))
  tab.reload()
  tab
}

// Each row of the tables inside an element, with " | " between its cells.
pub fn rows(tab: BrowserTab, within: Str) -> List<Text> {
  cells = tab.texts(css("{within} tbody :is(td, th)"))
  cells.chunks(tab.count(css("{within} thead th"))).map(row => row.join(" | "))
}

// Fills in a new slip, and leaves it unsaved.
pub fn write_slip(tab: BrowserTab, from: Str, to: Str, trolleys: Str) {
  tab.click("New slip")
  tab.type("From", from)
  tab.type("To", to)
  tab.type(role(:field, "Trolleys"), trolleys)
}

// The trolleys in depots, with growers, with buyers and in dispute, as the overview has them.
pub fn trolley_shares(tab: BrowserTab) -> Text {
  tab.click("Overview")
  tab.texts(css("[aria-label='Fleet of trolleys'] dd")).join(" ")
}

pub fn problem(tab: BrowserTab) -> Text { tab.texts(css(".problem")).join(" ") }

// It's ten seconds into 2 March, and the page last looked at the clock on the 1st. A laptop that's
// just woken is in the same state, however long it slept.
pub fn open_past_midnight(address: Str, book: Book = worked_book()) -> BrowserTab {
  tab = open_book(address, book)
  wait(30s)
  tab.reload()
  wait(15h - 20s)
  tab
}
