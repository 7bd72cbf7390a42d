// The clerk's desk has the saved book, and the commands that change it. All that the screens show
// follows from that book and the calendar.
import browser
import json
import storage
import time { Date }
import ./calendar { local_today }
import ./rules/book { Book, Closing, Kilometers, Refusal, is_sound, read_book }
import ./rules/equipment { Amendment, Euros, PerKind }
import ./rules/our_details { OurDetails }
import ./rules/parties { Party }
import ./rules/payments { Payment }
import ./rules/schedule { DatedTerms }
import ./rules/slips { Slip }
import ./sample

var opened_on = local_today()

live store = storage.slot(
  "book",
  sample.sample_book(@opened_on),
  from_text: read_saved,
  area: :unsent,
  shows_notice: false,
)

pub live current = @store.value
pub live ledger = @current.ledger()
pub live ahead = @current.slips.filter(slip => slip.is_ahead(calendar.today))
pub live has_save_failed = @store.has_failed
pub live is_unreadable = @store.is_unreadable

pub fn add_slip(slip: Slip) -> Int {
  date = local_today()
  change_book(book => book.add_slip(slip, date))
}

pub fn replace_slip(seen: Slip, changed: Slip) {
  date = local_today()
  change_book(book => book.replace_slip(seen, changed, date))
}

pub fn add_party(party: Party) { _ = change_book(book => book.add_party(party)) }

pub fn change_party(seen: Party, changed: Party) {
  change_book(book => book.change_party(seen, changed))
}

pub fn remove_party(seen: Party) { change_book(book => book.remove_party(seen)) }

pub fn amend_terms(start: Date, typed: PerKind<Amendment>) {
  change_book(book => book.amend_terms(start, typed))
}

pub fn remove_terms(seen: DatedTerms) { change_book(book => book.remove_terms(seen)) }

pub fn set_nearby_km(nearby_km: Kilometers) { change_book(book => book.nearby_km = nearby_km) }

pub fn set_our_details(details: OurDetails) { change_book(book => book.our_details = details) }

pub fn close_month(seen: Closing) {
  date = local_today()
  change_book(book => book.close_month(seen, date))
}

pub fn add_payment(seen: Party, amount: Euros, paid_on: Date) {
  date = local_today()
  change_book(book => book.add_payment(seen, amount, paid_on, date))
}

pub fn void_payment(seen: Payment) { change_book(book => book.void_payment(seen)) }

fn change_book<R: Owned + Copy>(make_change: pure fn(edit Book) -> R fails Refusal) -> R {
  check_readable()
  make_room()
  @store.change(make_change)
}

// The sample stands in for a book that can't be read, and a change to it would be saved over that.
fn check_readable() {
  if @store.is_unreadable {
    fail Refusal {
      reason: "Your saved book can't be read. Download it, and then restore a backup or start over in Settings.",
    }
  }
}

pub fn replace_book(replacement: Book) {
  proved require is_sound(replacement)

  // The slot would keep a copy of what it can't read, which may leave no room for the new book.
  if @store.is_unreadable { _ = Storage.set(:unsent, "book", none) }
  make_room()
  @store.set(replacement)
}

// How a book begins if this page has saved it, which is with its version.
const own_version = Text(json.encode(Book()).cut(',').0) + ","

// Before the slot saves over a book of an earlier version, it makes a copy that's never used, and
// that may leave no room for the save itself. It makes none if the book's been brought up to date.
fn make_room() {
  drop_old_copy()
  saved = saved_text()
  if not saved.starts_with(own_version) and read_saved(saved) is some(book) {
    _ = Storage.set(:unsent, "book", json.encode(book))
  }
}

fn drop_old_copy() {
  claim before Storage.set(_, key, value) { key == "book.replaced" and value is none }

  if Storage.keys(:unsent).has("book.replaced") { _ = Storage.set(:unsent, "book.replaced", none) }
}

// What an earlier page couldn't read may be the only copy of a book. So it's moved to the browser's
// files, which take none of the book's room.
fn move_unread_copy() {
  claim before Storage.set(_, key, _) { key == "book.unread" }

  text = Storage.get(:unsent, "book.unread") else return
  if await Storage.set_file("book.unread", File([text], "return-book-unreadable.json")) {
    _ = Storage.set(:unsent, "book.unread", none)
  }
}

// This gives back the room that an earlier page's copies took.
task take_back_room {
  run while not @store.is_unreadable

  check_readable() catch _ { return }
  drop_old_copy()
  await move_unread_copy()
}

pub fn saved_text() -> Text { Storage.get(:unsent, "book") else "" }

// The slot reports a none as unreadable, and keeps a copy of its text.
fn read_saved(text: Str) -> Book? {
  claim if result is some(book) { is_sound(book) }

  read_book(text) catch _ { return none }
}
