// The search boxes of all the tables that have one.
import json
import test_tabs { BrowserTab, css, wait }
import unicode
import ./rules/book { Book }
import ./rules/our_details { OurDetails }
import ./rules/slips { Slip }
import ./testing/billing_books { billed_book }
import ./testing/dates { clock_at, in_2027 }
import ./testing/fixtures {
  bos, buyer, change_slip, close_next, counts, depot, grower, party_at, slip_of, small_book,
}
import ./testing/opening { open_book, open_in }
import ./testing/reading { rows }
import ./testing/steps { pay }

with test_tabs, Clock = clock_at("2027-06-01", "12:00")

// March, April and May are each closed on the first of the next month.
fn billed_through_may() -> Book {
  var book = billed_book(OurDetails { days_to_pay: 14 })
  for month in 4..=6 { close_next(edit book, in_2027(month, 1)) }
  book
}

fn search(tab: BrowserTab, typed: Str) {
  tab.type(css("input[type=search]"), "")
  tab.paste(css("input[type=search]"), typed)
  wait(1s)
}

// The numbers of the invoices or the slips that are found, lowest first.
fn found(tab: BrowserTab, typed: Str) -> List<Int> {
  search(tab, typed)
  links = tab.texts(css(":is(.invoices, .slips) .row-link"))
  links.filter_map(it => it.replace("No. ", "").to_int()).sorted()
}

fn numbers(first: Int, last: Int) -> List<Int> {
  List.filled_by(last + 1 - first, at => first + at)
}

test "invoices are found by their months, amounts, numbers and marks" {
  set_time_limit(120s)
  tab = open_book("/invoices", billed_through_may())
  expect found(tab, "January") == [1, 2]
  expect found(tab, "May 2027") == numbers(9, 14)
  expect found(tab, "Overdue") == numbers(1, 11)
  expect found(tab, "overdue bos") == [1, 3, 6, 9]
  expect found(tab, "€328.00") == [3]
  expect found(tab, "No. 3").has(3)
  tab.click("Slips")
  expect found(tab, "No. 3").has(3)

  tab.visit("/parties/{bos}")
  pay(tab, "80")
  tab.click("Invoices")
  expect found(tab, "Overdue") == numbers(2, 11)
}

test "a statement's lines are found by what became of their items" {
  tab = open_book("/parties/{bos}", billed_through_may())
  tab.click("Rent by issue")
  for (typed, count) in [("Still owed", "5"), ("Lost", "1")] {
    search(tab, typed)
    expect tab.texts(css(".details td:nth-child(2)")) == [count]
  }
}

// It has every kind of cell: thousands, a dispute, a settlement, a loss, a void, an overdue invoice
// and a credit note.
fn varied_book() -> Book {
  today = in_2027(6, 1)
  var book = small_book(in_2027(1, 2))
  book.our_details = OurDetails { days_to_pay: 14 }
  _ = book.add_party(party_at("Ĳssel & Straße's Café", :grower, 52))
  settled = slip_of(in_2027(1, 8), :handover(depot, 4), counts(2, 0, 0), counts(1, 0, 0))
  for slip in [
    slip_of(in_2027(1, 3), :handover(depot, buyer), counts(60, 0, 1000)),
    slip_of(in_2027(1, 5), :handover(depot, grower), counts(1, 0, 0)),
    Slip { ..settled, settled_on: in_2027(1, 9) },
    slip_of(in_2027(2, 10), :handover(buyer, depot), counts(4, 0, 0), counts(1, 0, 0)),
    slip_of(in_2027(2, 20), :loss(buyer), counts(2, 0, 0)),
  ] {
    _ = book.add_slip(slip, today)
  }

  close_next(edit book, in_2027(2, 1))
  change_slip(edit book, 3, (edit it) => it.is_void = true)
  close_next(edit book, today)
  book
}

// A table's address, the tab that shows it, what it's inside, and its columns that aren't searched.
const tables: List<(Text, Text?, Text, List<Int>)> = [
  ("/invoices", none, ".invoices", []),
  ("/slips", none, ".slips", [4, 5, 6]),
  ("/parties", none, "main", [3, 4, 5, 6]),
  ("/parties/{buyer}", "Rent by issue", ".details", []),
  ("/parties/{buyer}", "Its slips", ".details", [4, 5, 6]),
]

// The words are read from the screen, so this covers whatever a cell is later made to show.
test "in every table and language, each row is found by all of its words, backward and in capitals" {
  set_time_limit(120s)
  tab = open_in(each("en-US", "nl-NL", "fr", "ar-EG"), "/", json.encode(varied_book()))
  for (address, opener, within, unsearched) in tables {
    tab.visit(address)
    if opener is some(label) { tab.click(label) }
    listed = rows(tab, within)
    expect listed.size >= 3
    for row in listed {
      var shown = List<Text>()
      for at, cell in row.split_text(" | ").list() {
        if not unsearched.has(at) {
          shown.extend(unicode.words(cell).map(it => unicode.upper(it)))
        }
      }

      search(tab, shown.reversed().join(" "))
      expect rows(tab, within).has(row)
    }
  }
}

test "the counts and rent in the lists of slips and parties aren't searched" {
  for (address, figure) in [("/slips", "1,000"), ("/slips", "60"), ("/parties", "€")] {
    tab = open_book(address, varied_book())
    expect tab.has_text(css("tbody"), figure)
    search(tab, figure)
    expect tab.count(css(".row-link")) == 0
  }
}
