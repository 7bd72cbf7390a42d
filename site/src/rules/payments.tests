import json
import ../testing/billing_books { billed_book }
import ../testing/dates { in_2027 }
import ../testing/fixtures { bos, depot, kok, party_at }
import ./book { Book, Refusal, read_book }
import ./invoices { Bill }
import ./parties { Party }
import ./schedule

const today = in_2027(3, 1)

fn pay(edit book: Book, party: PartyId, amount: Euros, date: Date = today) {
  book.add_payment(copy book.parties[party - 1], amount, date, today)
}

// What's unpaid on each of the party's invoices, and its balance.
fn state_of(party: PartyId, book: Book) -> (List<Euros>, Euros) {
  (
    outstanding(party, book.invoices, book.payments).map(it => it.unpaid),
    balance_of(party, book.invoices, book.payments),
  )
}

test "payments cover the oldest invoices first, unless they're void" {
  var book = billed_book()
  pay(edit book, bos, 100)
  expect state_of(bos, book) == ([0, 308], 308)
  pay(edit book, bos, 400)
  expect state_of(bos, book) == ([0, 0], -92)
  book.void_payment(copy book.payments[0])
  expect state_of(bos, book) == ([0, 8], 8)
  expect state_of(kok, book) == ([12, 140], 152)
}

test "of two payments that are alike, just one is voided, and only once" {
  var book = billed_book()
  for _ in 0..2 { pay(edit book, kok, 10) }
  seen = copy book.payments[1]
  book.void_payment(seen)
  expect book.void_payment(seen) fails Refusal { .. }
  expect book.payments.map(it => it.is_void) == [false, true]
}

fn refusal_of(party: PartyId, amount: Euros, date: Date) -> Text {
  var book = billed_book()
  pay(edit book, party, amount, date) catch e { return e.reason }
  "accepted"
}

test "a payment is a grower's or a buyer's, is above zero, and is dated from 2000 to today" {
  expect refusal_of(bos, 0.01, schedule.first_start) == "accepted"
  expect refusal_of(bos, 1_000_000_000, today) == "accepted"
  expect refusal_of(bos, 1_000_000_000.01, today) == "A payment can't be over €1,000,000,000."
  expect refusal_of(bos, each(0, -5), today) == "A payment has to be above zero."
  expect refusal_of(bos, 5, in_2027(3, 2)) == "A payment can't be dated after today."
  expect refusal_of(bos, 5, Date.from_day_number(10_956)) == "A payment can't be dated before 2000."
  expect refusal_of(depot, 5, today) == "Only a grower or a buyer can make a payment."
}

test "a party with nothing but a void payment can't be removed or change its role" {
  var book = billed_book()
  _ = book.add_party(party_at("Smit", :buyer, 52))
  pay(edit book, 5, 1)
  book.void_payment(copy book.payments[0])
  seen = copy book.parties[4]
  expect book.remove_party(seen) fails Refusal { .. }
  expect book.change_party(seen, Party { ..seen, role: :depot }) fails Refusal { .. }
}

test "a backup's payments read back, unless they break a rule" {
  var book = billed_book()
  pay(edit book, bos, 7, in_2027(1, 9))
  text = json.encode(book)
  expect read_book(text) == book
  for (sound, damaged) in [
    (`"number":1,"party":2`, `"number":2,"party":2`),
    (`"number":1,"party":2`, `"number":1,"party":1`),
    (`"number":1,"party":2`, `"number":1,"party":5`),
    (`"amount":7.00`, `"amount":0.00`),
    ("2027-01-09", "1999-01-09"),
  ] {
    expect text.contains(sound)
    expect read_book(text.replace(sound, damaged)) fails Refusal { .. }
  }
}

type Total = Int where -9 <= it <= 9
type Sum = Int where 1 <= it <= 9
type Who = Int where 1 <= it <= 2

test "what's unpaid agrees with covering a cent at a time" (
  totals: List<(Who, Total)>,
  sums: List<(Who, Sum, Bool)>,
) {
  month = today.year_month()
  invoices = List.filled_by(totals.size, at => Invoice {
    number: at + 1,
    date: today,
    month,
    bill: Bill {
      party: totals[at].0,
      name: "",
      town: "",
      lines: [:adjustment(month, Euros.units(totals[at].1))],
    },
  })

  payments = sums.map(((party, cents, is_void)) => Payment {
    number: 0,
    party,
    date: today,
    amount: Euros.units(cents),
    is_void,
  })

  var unpaid: List<Int> = totals.filter(it => it.0 == 1).map(it => Int(it.1)), cents = 0
  for (party, sum, is_void) in sums {
    if party == 1 and not is_void { cents += sum }
  }

  expect balance_of(1, invoices, payments).units == unpaid.sum() - cents
  for edit total in unpaid {
    if total < 0 { (cents, total) = (cents - total, 0) }
  }

  for _ in 0..cents { unpaid[unpaid.find_where(it => it > 0) else break] -= 1 }
  expect outstanding(1, invoices, payments).map(it => it.unpaid.units) == unpaid
}
