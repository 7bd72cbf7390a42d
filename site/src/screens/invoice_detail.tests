import test_tabs { BrowserTab, css, open_tab }
import ../rules/our_details { OurDetails }
import ../rules/parties { Party }
import ../rules/slips
import ../testing/billing_books { billed_book, move_slip_3_to_groen, pool_details, raised_book }
import ../testing/dates { in_2027 }
import ../testing/fixtures {
  bos, close_next, counts, depot, kok, set_terms, slip_of, trolley_terms,
}
import ../testing/opening { open_book }
import ../testing/reading { controls, rows }
import ../testing/steps { close_in, save_details, save_trolley_rent }

with test_tabs

fn shown(tab: BrowserTab) -> List<Text> {
  tab.texts(css("hgroup > *, .addressee > *")) + rows(tab, ".invoice") + tab.texts(css(".total"))
}

// The lines above and below the table, in their order.
fn around_table(tab: BrowserTab) -> List<Text> {
  tab.texts(css(".sender > *, .addressee > *, .total, .request"))
}

test "an invoice has its number, date, party and lines" {
  tab = open_book("/invoices", billed_book())
  tab.click("No. 3")
  expect shown(tab) == [
    "Invoice 3",
    "For February 2027 · dated March 1, 2027",
    "Bos",
    "Haarlem",
    "Rent | 124 trolley-days | €1.00 | €124.00",
    "Rent | 76 trolley-days | €1.50 | €114.00",
    "Loss on slip 7 | 1 trolley | €90.00 | €90.00",
    "Total €328.00",
  ]
  expect tab.is_visible("€328.00 of this is unpaid.")
  for number in [0, 6] {
    tab.visit("/invoices/{number}")
    expect tab.is_visible("There's no invoice {number}")
  }
}

test "a negative total makes a credit note, and earlier invoices keep the old name and town" {
  var book = billed_book()
  move_slip_3_to_groen(edit book)
  var moved = Party { ..book.parties[kok - 1], name: "Kok BV" }
  moved.place.town = "Delft"
  book.change_party(copy book.parties[kok - 1], moved)
  close_next(edit book, in_2027(4, 1))
  tab = open_book("/invoices/7", book)
  expect shown(tab) == [
    "Credit note 7",
    "For March 2027 · dated April 1, 2027",
    "Kok BV",
    "Delft",
    "Adjustment for January 2027 |  |  | -€12.00",
    "Adjustment for February 2027 |  |  | -€140.00",
    "Total -€152.00",
  ]
  tab.visit("/invoices/2")
  expect shown(tab)[2..]
    == ["Kok", "Gouda", "Rent | 12 trolley-days | €1.00 | €12.00", "Total €12.00"]
  expect tab.is_visible("This is paid.")
}

test "the sample's first invoice is printed with its lines, and no controls" {
  set_time_limit(120s)
  tab = open_tab("/")
  save_trolley_rent(tab, "2027-03-01", "1.50")
  close_in(tab, "January")
  tab.click("No. 1")
  expect controls(tab).has("button")
  tab.click("Print")
  tab.set_printing(true)
  expect shown(tab) == [
    "Invoice 1",
    "For January 2027 · dated March 1, 2027",
    "Spaarne Bloemen",
    "Haarlem",
    "Rent | 126 trolley-days | €1.20 | €151.20",
    "Rent | 378 shelf-days | €0.15 | €56.70",
    "Rent | 432 bucket-days | €0.02 | €8.64",
    "Total €216.54",
  ]
  expect controls(tab).is_empty() and not tab.is_visible(css(".unpaid, .notice"))
}

test "a long invoice is printed whole" {
  set_time_limit(120s)
  var book = raised_book()
  today = in_2027(3, 1)
  for _ in 0..60 {
    for movement in [slips.Movement.handover(depot, bos), :loss(bos)] {
      _ = book.add_slip(slip_of(in_2027(2, 28), movement, counts(1, 0, 0)), today)
    }
  }

  for _ in 0..2 { close_next(edit book, today) }
  tab = open_book("/invoices/3", book)
  tab.set_printing(true)
  expect rows(tab, ".invoice").size == 63 and tab.is_visible("Total €5,728.00")
}

test "an invoice says who it's from and how to pay, and still does once the details change" {
  set_time_limit(120s)
  tab = open_book("/settings", raised_book())
  save_details(tab, "Trolley Pool", "Dijkweg 1, Aalsmeer", "NL00 TEST 0123 4567 89", "14")
  close_in(tab, "January")
  close_in(tab, "February")
  tab.click("No. 3")
  issued: List<Text> = [
    "Trolley Pool",
    "Dijkweg 1, Aalsmeer",
    "Bos",
    "Haarlem",
    "Total €328.00",
    "Please pay by March 15, 2027 to NL00 TEST 0123 4567 89, quoting invoice 3.",
  ]
  expect around_table(tab) == issued

  save_details(tab, name: "Another Pool", days: "30")
  tab.visit("/invoices/3")
  expect around_table(tab) == issued
  tab.set_printing(true)
  expect around_table(tab) == issued and controls(tab).is_empty()
}

test "an invoice leaves out each detail that's blank" {
  cases: List<(OurDetails, Text)> = [
    (OurDetails {}, "Bos | Haarlem | Total €80.00"),
    (OurDetails { name: "Trolley Pool" }, "Trolley Pool | Bos | Haarlem | Total €80.00"),
    (OurDetails { address: "Dijkweg 1" }, "Dijkweg 1 | Bos | Haarlem | Total €80.00"),
    (
      OurDetails { account: "NL00 TEST 0123 4567 89" },
      "Bos | Haarlem | Total €80.00 | Please pay to NL00 TEST 0123 4567 89, quoting invoice 1.",
    ),
    (
      OurDetails { days_to_pay: 0 },
      "Bos | Haarlem | Total €80.00 | Please pay by March 1, 2027, quoting invoice 1.",
    ),
    (
      OurDetails { days_to_pay: 365 },
      "Bos | Haarlem | Total €80.00 | Please pay by February 29, 2028, quoting invoice 1.",
    ),
  ]

  (details, expected) = cases[each(0..6)]
  tab = open_book("/invoices/1", billed_book(details))
  expect around_table(tab).join(" | ") == expected
}

// Kok is credited its €152.00. A loss at just that price makes it an invoice for €0.00.
test "a credit note or an invoice for nothing has our name and address, and asks for nothing" {
  var book = billed_book(pool_details)
  today = in_2027(4, 1)
  move_slip_3_to_groen(edit book)

  has_loss = each(false, true)
  if has_loss {
    set_terms(edit book, trolley_terms(in_2027(3, 31), 5, 1.50, 152))
    for movement in [slips.Movement.handover(depot, kok), :loss(kok)] {
      _ = book.add_slip(slip_of(in_2027(3, 31), movement, counts(1, 0, 0)), today)
    }
  }

  close_next(edit book, today)
  tab = open_book("/invoices/7", book)
  total = if has_loss { "Total €0.00" } else { "Total -€152.00" }
  expect around_table(tab) == ["Trolley Pool", "Dijkweg 1, Aalsmeer", "Kok", "Gouda", total]
}
