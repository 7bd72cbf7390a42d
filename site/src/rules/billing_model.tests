// Every closing is compared with a slow model, which prices one day at a time and keeps its own
// record of the terms and of what's been invoiced. It counts a day's items by the ledger, which has
// its own model in ledger.tests.
import json
import time { Date }
import ../testing/fixtures { counts, depot, set_terms, slip_of, small_book }
import ./book { Book, read_book, usual_terms }
import ./equipment { Count, DailyRent, Euros, Kind, PerKind, Terms, per_kind }
import ./invoices { InvoiceLine, Month }
import ./our_details { OurDetails }
import ./parties { Party }
import ./schedule { DatedTerms }
import ./slips { Line, Movement, Slip }
import ./unpriced { UnpricedLoss }

type Who = Int where 1 <= it <= 3
type Few = Int where 0 <= it <= 3

// From 1 November 2026 to 28 February 2027.
type SomeDay = Int where 0 <= it < 120

fn date(day: Int) -> Date { Date.from_day_number(20_758 + day) }

const today = date(365)

data Written {
  day: SomeDay,
  from: Who,
  to: Who?,
  counts: PerKind<(Few, Few, Few)>,
  settled_after: SomeDay?,
}

type Action =
  | write(Written)
  | correct(Few, Written)
  | void_or_reinstate(Few)
  | save_terms(SomeDay, PerKind<(Few, Few, Few)>)
  | remove_terms(Few)
  | rename(Who, Few)
  | pay(Who, Few)
  | save_details(OurDetails)

// A month is closed after each round.
type Round = List<Action> where it.size <= 6
type Rounds = List<Round> where it.size <= 4

fn Written.slip(self) -> Slip {
  lines = per_kind(kind => {
    (agreed, arrived, stayed) = @counts.of(kind)
    if @to is none { return Line { count: agreed } }
    Line { count: agreed + arrived + stayed, disputed: arrived + stayed, arrived }
  })

  movement: Movement = if @to is some(to) { :handover(@from, to) } else { :loss(@from) }
  settled_on = @settled_after.map(days => date(@day + days))
  Slip { number: 0, date: date(@day), movement, lines, settled_on }
}

data Model {
  terms: Map<Date, PerKind<Terms>> = Map(),
  invoiced: Map<(Int, Month), Euros> = Map(),
  details: OurDetails = OurDetails {},
  // One for each invoice.
  issued_with: List<OurDetails> = [],
}

fn act(edit book: Book, edit model: Model, action: Action) {
  match action {
    :write(written) => _ = book.add_slip(written.slip(), today)
    :correct(back, written) => book.replace_slip(recent(book, back), written.slip(), today)
    :void_or_reinstate(back) => {
      seen = recent(book, back)
      book.replace_slip(seen, Slip { ..seen, is_void: not seen.is_void }, today)
    }
    :save_terms(day, drawn) => {
      kinds = per_kind(kind => {
        (free_days, rent, price) = drawn.of(kind)
        Terms { free_days, daily_rent: Euros.units(rent * 7), loss_price: Euros.units(price * 900) }
      })

      set_terms(edit book, DatedTerms { start: date(day), kinds })
      model.terms[date(day)] = kinds
    }
    :remove_terms(at) => {
      seen = copy book.terms.sets[at % book.terms.sets.size]
      book.remove_terms(seen)
      _ = model.terms.swap_remove(seen.start)
    }
    :rename(id, mark) => {
      seen = copy book.parties[id - 1]
      book.change_party(seen, Party { ..seen, name: "Party {id}.{mark}" })
    }
    :pay(id, cents) => book.add_payment(copy book.parties[id - 1], Euros.units(cents), today, today)
    :save_details(details) => (book.our_details, model.details) = (details, details)
  }
}

fn recent(book: Book, back: Few) -> Slip { book.slips[max(0, book.slips.size - 1 - back)] }

fn Model.terms_on(self, day: Date, kind: Kind) -> Terms {
  start = @terms.keys().filter(it => it <= day).max() else return usual_terms.of(kind)
  (@terms.get(start) else panic("that's one of its keys")).of(kind)
}

fn Model.charges(self, party: Int, month: Month, book: Book) -> List<InvoiceLine> {
  ledger = book.ledger()
  var lines = List<InvoiceLine>()
  for kind in Kind.all {
    held = ledger.of(kind).account(party)
    var item_days = Map<DailyRent, Int>()
    for day in month.first_day().through(month.last_day()) {
      count = held.rent_days(day.day_number() - 1, day.day_number())
      item_days.get_or_insert(@terms_on(day, kind).daily_rent, 0) += count
    }

    for rent, count in item_days {
      if rent > 0 and count > 0 { lines.push(:rent(kind, count, rent)) }
    }
  }

  for slip in book.slips {
    if slip.is_void or slip.movement != :loss(party) or slip.date.year_month() != month { continue }
    for kind in Kind.all {
      (count, price) = (slip.lines.of(kind).count, @terms_on(slip.date, kind).loss_price)
      if price > 0 and count > 0 { lines.push(:loss(kind, slip.number, count, price)) }
    }
  }

  lines
}

fn Model.bill(edit self, party: Int, month: Month, book: Book) -> List<InvoiceLine> {
  var lines = @charges(party, month, book)
  for each in date(0).year_month().through(month) {
    due = @charges(party, each, book).sum(it => it.amount())
    difference = due - (@invoiced.get((party, each)) else 0)
    if each < month and difference != 0 { lines.push(:adjustment(each, difference)) }
    @invoiced[(party, each)] = due
  }

  lines
}

// What growers and buyers lost in a month, and is on none of the invoices. This doesn't look at any
// price, so it would find a loss that was left off for another reason too.
fn unbilled_losses(month: Month, book: Book) -> List<UnpricedLoss> {
  lines = book.invoices.flat_map(it => it.bill.lines)
  var unbilled = List<UnpricedLoss>()
  for slip in book.slips {
    :loss(party) = slip.movement else continue
    if party == depot or slip.is_void or slip.date.year_month() != month { continue }
    for kind in Kind.all {
      count = slip.lines.of(kind).count
      is_billed = lines.any(it => it is :loss(lost, on, _, _) and (lost, on) == (kind, slip.number))
      if count > 0 and not is_billed {
        unbilled.push(UnpricedLoss { name: book.name_of(party), count, kind, slip: slip.number })
      }
    }
  }

  unbilled
}

// The depot's stock comes on 1 December, and the buyer gets some of it on the 20th. After each
// closing the grower gets some on a late slip from November, which may never have been closed.
test "whatever is changed in between, each closing bills what the model does" (rounds: Rounds) {
  set_time_limit(120s)
  var book = small_book(date(30)), model = Model {}
  _ = book.add_slip(slip_of(date(49), :handover(depot, 2), counts(20, 20, 20)), today)
  for round in rounds {
    issued = copy book.invoices
    for action in round {
      act(edit book, edit model, action) catch _ { continue }
    }

    month = book.open_month() else continue
    closing = book.next_closing(today)
    book.close_month(closing, today)
    expect closing.unpriced == unbilled_losses(month, book)

    var expected = issued
    for party in book.parties[1..] {
      lines = model.bill(party.id, month, book)
      if lines.is_empty() { continue }
      bill = invoices.Bill { party: party.id, name: party.name, town: party.place.town, lines }
      expected.push(invoices.Invoice { number: expected.size + 1, date: today, month, bill })
      model.issued_with.push(model.details)
    }

    expect book.invoices == expected
    expect book.invoices.map(it => book.details_on(it)) == model.issued_with
    expect read_book(json.encode(book)) == book
    _ = book.add_slip(slip_of(date(0), :purchase(depot), counts(5, 5, 5)), today)
    _ = book.add_slip(slip_of(date(9), :handover(depot, 3), counts(5, 5, 5)), today)
  }
}

// Drawn slips are seldom losses that the book takes, so here everyone has plenty to lose.
data Lost { day: SomeDay, by: Who, counts: PerKind<Few>, is_void: Bool }
type Losses = List<Lost> where it.size <= 8
type Prices = List<(SomeDay, PerKind<(Few, Few, Few)>)> where it.size <= 3

test "each loss is either billed in its month, or named before that's closed" (
  losses: Losses,
  prices: Prices,
) {
  set_time_limit(120s)
  var book = small_book(date(0)), model = Model {}
  for party in [2, 3] {
    _ = book.add_slip(slip_of(date(0), :handover(depot, party), counts(30, 30, 30)), today)
  }

  for (day, drawn) in prices { act(edit book, edit model, :save_terms(day, drawn)) }
  for lost in losses {
    slip = slip_of(date(lost.day), :loss(lost.by), per_kind(kind => Count(lost.counts.of(kind))))
    _ = book.add_slip(Slip { ..slip, is_void: lost.is_void }, today) catch _ { continue }
  }

  for _ in 0..4 {
    closing = book.next_closing(today)
    book.close_month(closing, today)
    expect closing.unpriced == unbilled_losses(closing.month, book)
  }
}
