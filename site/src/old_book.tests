// The book that billing is tested on, as the page saved it before terms had dates. A trolley has 3
// free days, and then costs €1.00 a day. The tests' clock starts on 1 March 2027.
import json
import test_tabs { BrowserTab, css }
import time { Date }
import ./rules/book { Book, read_book }
import ./rules/fixtures { trolley_terms }
import ./rules/our_details { OurDetails }
import ./rules/standing { all_days_to, rent_of }
import ./rules/equipment

pub const bos = 2
pub const kok = 3
pub const groen = 4

pub const pool_details = OurDetails {
  name: "Trolley Pool",
  address: "Dijkweg 1, Aalsmeer",
  account: "NL00 TEST 0123 4567 89",
  days_to_pay: 14,
}

pub fn in_2027(month: Int, day: Int) -> Date {
  Date.of(2027, month, day) else panic("that's a date")
}

fn old_party(id: Int, name: Str, role: Str, town: Str) -> Text {
  `{"id":#id,"name":"#name","role":"#role","place":{"town":"#town","latitude":52.200000,"longitude":4.700000},"working_stock":{"trolleys":0,"shelves":0,"buckets":0}}`
    .replace("#id", "{id}")
    .replace("#name", name)
    .replace("#role", role)
    .replace("#town", town)
}

fn old_slip(number: Int, date: Str, movement: Str, count: Int, disputed: Int = 0) -> Text {
  `{"number":#number,"date":"#date","movement":#movement,"lines":{"trolleys":{"count":#count,"disputed":#disputed,"arrived":0},"shelves":{"count":0,"disputed":0,"arrived":0},"buckets":{"count":0,"disputed":0,"arrived":0}},"note":"","is_void":false}`
    .replace("#number", "{number}")
    .replace("#date", date)
    .replace("#movement", movement)
    .replace("#count", "{count}")
    .replace("#disputed", "{disputed}")
}

// This fills in a backup's #parties and #slips.
fn with_parties_and_slips(backup: Str) -> Text {
  parties = [
    old_party(1, "Depot", "depot", "Aalsmeer"),
    old_party(bos, "Bos", "buyer", "Haarlem"),
    old_party(kok, "Kok", "buyer", "Gouda"),
    old_party(groen, "Groen", "grower", "Boskoop"),
  ]

  slips = [
    old_slip(1, "2027-01-02", `{"purchase":1}`, 100),
    old_slip(2, "2027-01-20", `{"handover":[1,2]}`, 10),
    old_slip(3, "2027-01-25", `{"handover":[1,3]}`, 6, disputed: 2),
    old_slip(4, "2027-02-10", `{"handover":[2,1]}`, 4),
    old_slip(5, "2027-02-14", `{"handover":[1,4]}`, 5),
    old_slip(6, "2027-02-15", `{"handover":[1,4]}`, 2),
    old_slip(7, "2027-02-20", `{"loss":2}`, 1),
  ]

  backup.replace("#parties", parties.join(",")).replace("#slips", slips.join(","))
}

pub fn old_backup() -> Text {
  with_parties_and_slips(
    `{"parties":[#parties],"slips":[#slips],"terms":{"trolleys":{"free_days":3,"daily_rent":1.00},"shelves":{"free_days":3,"daily_rent":0.15},"buckets":{"free_days":7,"daily_rent":0.02}},"nearby_km":22,"is_sample":false,"last_party_id":6}`
  )
}

// `billed_book`, as the page saved it before it had our details.
pub fn old_billed_backup() -> Text {
  issued = [
    `{"number":1,"date":"2027-03-01","month":"2027-01","bill":{"party":2,"name":"Bos","town":"Haarlem","lines":[{"rent":["trolley",80,1.00]}]}}`,
    `{"number":2,"date":"2027-03-01","month":"2027-01","bill":{"party":3,"name":"Kok","town":"Gouda","lines":[{"rent":["trolley",12,1.00]}]}}`,
    `{"number":3,"date":"2027-03-01","month":"2027-02","bill":{"party":2,"name":"Bos","town":"Haarlem","lines":[{"rent":["trolley",124,1.00]},{"rent":["trolley",76,1.50]},{"loss":["trolley",7,1,90.00]}]}}`,
    `{"number":4,"date":"2027-03-01","month":"2027-02","bill":{"party":3,"name":"Kok","town":"Gouda","lines":[{"rent":["trolley",56,1.00]},{"rent":["trolley",56,1.50]}]}}`,
    `{"number":5,"date":"2027-03-01","month":"2027-02","bill":{"party":4,"name":"Groen","town":"Boskoop","lines":[{"rent":["trolley",71,1.50]}]}}`,
  ]

  with_parties_and_slips(
    `{"stet_version":2,"parties":[#parties],"slips":[#slips],"terms":{"sets":[{"start":"2000-01-01","kinds":{"trolleys":{"free_days":3,"daily_rent":1.00,"loss_price":0.00},"shelves":{"free_days":3,"daily_rent":0.15,"loss_price":0.00},"buckets":{"free_days":7,"daily_rent":0.02,"loss_price":0.00}}},{"start":"2027-02-15","kinds":{"trolleys":{"free_days":5,"daily_rent":1.50,"loss_price":90.00},"shelves":{"free_days":3,"daily_rent":0.15,"loss_price":0.00},"buckets":{"free_days":7,"daily_rent":0.02,"loss_price":0.00}}}]},"invoices":[#invoices],"payments":[],"closed_through":"2027-02","nearby_km":22,"is_sample":false,"last_party_id":6}`
  ).replace("#invoices", issued.join(","))
}

pub fn restore_text(tab: BrowserTab, backup: Str) {
  tab.click("Settings")
  tab.add_file("book.json", "application/json", backup)
  tab.type("Restore a backup", "book.json")
  tab.click("Replace the book")
}

pub fn save_trolley_rent(tab: BrowserTab, start: Str, rent: Str) {
  tab.click("Settings")
  tab.type("Starting on", start)
  tab.type("Daily rent for a trolley", rent)
  tab.click("Save terms")
}

pub fn save_trolley_price(tab: BrowserTab, start: Str, price: Str) {
  tab.click("Settings")
  tab.type("Starting on", start)
  tab.type("Loss price for a trolley", price)
  tab.click("Save terms")
}

pub fn save_details(
  tab: BrowserTab,
  name: Str = "",
  address: Str = "",
  account: Str = "",
  days: Str = "",
) {
  if tab.address() != "/settings" { tab.click("Settings") }
  tab.type("Our name", name)
  tab.type("Address", address)
  tab.type("Bank account", account)
  tab.type("Days to pay", days)
  tab.click("Save details")
}

pub fn question(tab: BrowserTab) -> Text {
  tab.texts(css("dialog :is(h2, p)")).join(" ").words().list().join(" ")
}

// The question about the next month, which is then declined.
pub fn ask_about(tab: BrowserTab, month: Str) -> Text {
  tab.click("Invoices")
  tab.click("Close {month} 2027")
  asked = question(tab).replace("Close {month} 2027? ", "")
  tab.click("Cancel")
  asked
}

pub fn close_in(tab: BrowserTab, month: Str) {
  tab.click("Invoices")
  tab.click("Close {month} 2027")
  tab.click("Close the month")
}

// Its only terms are those of 2000, so Bos's loss on slip 7 has no price.
pub fn plain_book() -> Book { read_book(old_backup()) }

// From 15 February, a trolley has 5 free days, costs €1.50 a day, and €90.00 if it's lost.
pub fn raised_book() -> Book {
  var book = plain_book()
  book.save_terms(trolley_terms(in_2027(2, 15), 5, 1.50, 90))
  book
}

// January and February are closed on 1 March.
pub fn billed_book(details: OurDetails = OurDetails {}) -> Book {
  var book = raised_book()
  book.our_details = details
  for _ in 0..2 { close_next(edit book, in_2027(3, 1)) }
  book
}

pub fn close_next(edit book: Book, today: Date) {
  book.close_month(book.next_closing(today), today)
}

fn rents(book: Book) -> List<equipment.Euros> {
  period = all_days_to(in_2027(3, 1).day_number())
  book.parties.map(party => rent_of(party, book.ledger(), book.terms, period))
}

test "an old book opens as it was, with terms from 2000 and loss prices of zero" {
  var book = read_book(old_backup())
  expect rents(book) == [0, 285, 128, 82]
  expect book.terms.sets
    == [trolley_terms(Date.of(2000, 1, 1) else panic("that's a date"), 3, 1, 0)]
  expect (book.slips.size, book.nearby_km, book.is_sample) == (7, 22, false)
  expect book.add_party(fixtures.party_at("Smit", :buyer, 52)) == 7
  expect read_book(json.encode(book)) == book
}

test "new terms change the rent from their date, and the free days of later issues" {
  expect rents(raised_book()) == [0, 325.50, 158, 117]
}

test "a book from before our details opens as it was, and its invoices never get any" {
  payment = `{"number":1,"party":2,"date":"2027-02-20","amount":100.00,"is_void":false}`
  var book = read_book(old_billed_backup().replace(`"payments":[]`, `"payments":[` + payment + "]"))
  var same = billed_book()
  same.add_payment(copy same.parties[bos - 1], 100, in_2027(2, 20), in_2027(3, 1))
  expect (book.parties, book.slips, book.terms) == (same.parties, same.slips, same.terms)
  expect (book.invoices, book.payments) == (same.invoices, same.payments)
  expect (book.closed_through, book.nearby_km) == (same.closed_through, 22)
  expect book.add_party(fixtures.party_at("Smit", :buyer, 52)) == 7
  expect book.our_details == OurDetails {}

  book.our_details = pool_details
  close_next(edit book, in_2027(4, 1))
  expect book.invoices.map(it => book.details_on(it))
    == List.filled(5, OurDetails {}) + List.filled(3, pool_details)
}
