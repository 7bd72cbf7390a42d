// The books that billing is tested on. They have Depot, Bos, Kok and Groen, and the seven slips in
// old_backups.tests.
import ../rules/book { Book, read_book }
import ../rules/equipment { Euros }
import ../rules/our_details { OurDetails }
import ../rules/standing { all_days_to, rent_of }
import ./dates { in_2027 }
import ./fixtures { change_slip, close_next, depot, groen, set_terms, trolley_terms }
import ./old_backups { old_backup }

pub const pool_details = OurDetails {
  name: "Trolley Pool",
  address: "Dijkweg 1, Aalsmeer",
  account: "NL00 TEST 0123 4567 89",
  days_to_pay: 14,
}

// Its only terms are those of 2000, so Bos's loss on slip 7 has no price.
pub fn plain_book() -> Book { read_book(old_backup()) }

// From 15 February, a trolley has 5 free days, costs €1.50 a day, and €90.00 if it's lost.
pub fn raised_book() -> Book {
  var book = plain_book()
  set_terms(edit book, trolley_terms(in_2027(2, 15), 5, 1.50, 90))
  book
}

// January and February are closed on 1 March.
pub fn billed_book(details: OurDetails = OurDetails {}) -> Book {
  var book = raised_book()
  book.our_details = details
  for _ in 0..2 { close_next(edit book, in_2027(3, 1)) }
  book
}

// Each party's rent through 1 March.
pub fn rents_to_date(book: Book) -> List<Euros> {
  period = all_days_to(in_2027(3, 1).day_number())
  book.parties.map(party => rent_of(party, book.ledger(), book.terms, period))
}

// Kok is then on no slip, and is due a credit for all that it's been invoiced.
pub fn move_slip_3_to_groen(edit book: Book) {
  change_slip(edit book, 3, (edit it) => it.movement = :handover(depot, groen))
}
