// The clerk's desk has the saved book, and the commands that change it. All that the screens show
// follows from that book and the calendar.
import browser
import json
import storage
import time { Date }
import ./calendar { local_today }
import ./rules/book { Book, Closing, Kilometers, Refusal, is_sound, is_up_to_date, read_book }
import ./rules/equipment { Amendment, Euros, PerKind }
import ./rules/our_details { OurDetails }
import ./rules/parties { Party }
import ./rules/payments { Payment }
import ./rules/schedule { DatedTerms }
import ./rules/slips { Slip }
import ./sample

part old_copies

const book_key = "book"

var opened_on = local_today()

live store = storage.slot(
  book_key,
  sample.sample_book(@opened_on),
  from_text: read_saved,
  area: :unsent,
  shows_notice: false,
)

pub live current = @store.value
pub live ledger = @current.ledger()
pub live ahead = @current.slips.filter(slip => slip.is_ahead(calendar.today))
pub live has_save_failed = @store.has_failed
pub live is_unreadable = @store.is_unreadable

pub fn add_slip(slip: Slip) -> Int {
  date = local_today()
  change_book(book => book.add_slip(slip, date))
}

pub fn replace_slip(seen: Slip, changed: Slip) {
  date = local_today()
  change_book(book => book.replace_slip(seen, changed, date))
}

pub fn add_party(party: Party) { _ = change_book(book => book.add_party(party)) }

pub fn change_party(seen: Party, changed: Party) {
  change_book(book => book.change_party(seen, changed))
}

pub fn remove_party(seen: Party) { change_book(book => book.remove_party(seen)) }

pub fn amend_terms(start: Date, typed: PerKind<Amendment>) {
  change_book(book => book.amend_terms(start, typed))
}

pub fn remove_terms(seen: DatedTerms) { change_book(book => book.remove_terms(seen)) }

pub fn set_nearby_km(nearby_km: Kilometers) { change_book(book => book.nearby_km = nearby_km) }

pub fn set_our_details(details: OurDetails) { change_book(book => book.our_details = details) }

pub fn close_month(seen: Closing) {
  date = local_today()
  change_book(book => book.close_month(seen, date))
}

pub fn add_payment(seen: Party, amount: Euros, paid_on: Date) {
  date = local_today()
  change_book(book => book.add_payment(seen, amount, paid_on, date))
}

pub fn void_payment(seen: Payment) { change_book(book => book.void_payment(seen)) }

fn change_book<R: Owned + Copy>(make_change: pure fn(edit Book) -> R fails Refusal) -> R {
  check_readable()
  make_room()
  @store.change(make_change)
}

// The sample stands in for a book that can't be read, and a change to it would be saved over that.
fn check_readable() {
  if @store.is_unreadable {
    fail Refusal {
      reason: "Your saved book can't be read. Download it, and then restore a backup or start over in Settings.",
    }
  }
}

pub fn replace_book(replacement: Book) {
  proved require is_sound(replacement)

  // The slot would keep a copy of what it can't read, which may leave no room for the new book.
  if @store.is_unreadable { _ = Storage.set(:unsent, book_key, none) }
  make_room()
  @store.set(replacement)
}

pub fn saved_text() -> Text { Storage.get(:unsent, book_key) else "" }

// The slot reports a none as unreadable, and keeps a copy of its text.
fn read_saved(text: Str) -> Book? {
  claim if result is some(book) { is_sound(book) }

  read_book(text) catch _ { return none }
}
