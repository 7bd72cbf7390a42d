// The book that the page tests open. Its figures are worked out by hand below.
//
// The tests' clock starts on 1 March 2027. By then, Bloom Export has run up this rent.
//   Trolleys  4 × 17 + 6 × 32 (slip 2) + 6 × 17 (slip 3) + 3 × 7 (slip 5) = 383 days    €459.60
//   Shelves   20 × 32 = 640 days                                                         €96.00
//   Buckets   100 × 13 = 1,300 days                                                      €26.00
import ../rules/book { Book }
import ./dates { days_ago }
import ./fixtures { buyer, counts, depot, grower, slip_of, small_book }

pub fn worked_book() -> Book {
  var book = small_book(days_ago(59))
  for slip in [
    slip_of(days_ago(35), :handover(depot, buyer), counts(10, 20, 100)),
    slip_of(days_ago(20), :handover(depot, buyer), counts(6, 0, 0)),
    slip_of(days_ago(15), :handover(buyer, depot), counts(4, 0, 100)),
    slip_of(days_ago(10), :handover(depot, buyer), counts(5, 0, 0), disputed: counts(2, 0, 0)),
    slip_of(days_ago(2), :handover(depot, grower), counts(1, 0, 10)),
    slip_of(days_ago(1), :loss(depot), counts(3, 5, 0)),
  ] {
    _ = book.add_slip(slip, days_ago(0))
  }

  book
}
