import test_tabs { BrowserTab, css, open_tab }
import ../old_book {
  billed_book, bos, close_in, close_next, groen, in_2027, kok, raised_book, save_trolley_rent,
}
import ../rules/fixtures { counts, depot, slip_of }
import ../rules/parties { Party }
import ../rules/slips { Slip }
import ../worked_book { open_book, rows }

with test_tabs

fn shown(tab: BrowserTab) -> List<Text> {
  tab.texts(css("hgroup > *, .addressee > *")) + rows(tab, ".invoice") + tab.texts(css(".total"))
}

fn has_controls(tab: BrowserTab) -> Bool { tab.is_visible(css("button, input, select, nav")) }

test "an invoice has its number, date, party and lines" {
  tab = open_book("/invoices", billed_book())
  tab.click("No. 3")
  expect shown(tab) == [
    "Invoice 3",
    "For February 2027 · dated March 1, 2027",
    "Bos",
    "Haarlem",
    "Rent | 124 trolley-days | €1.00 | €124.00",
    "Rent | 76 trolley-days | €1.50 | €114.00",
    "Loss on slip 7 | 1 trolley | €90.00 | €90.00",
    "Total €328.00",
  ]
  expect tab.is_visible("€328.00 of this is unpaid.")
  for number in [0, 6] {
    tab.visit("/invoices/{number}")
    expect tab.is_visible("There's no invoice {number}")
  }
}

test "a negative total makes a credit note, and earlier invoices keep the old name and town" {
  var book = billed_book()
  book.replace_slip(
    copy book.slips[2],
    Slip { ..book.slips[2], movement: :handover(depot, groen) },
    in_2027(3, 1),
  )
  var moved = Party { ..book.parties[kok - 1], name: "Kok BV" }
  moved.place.town = "Delft"
  book.change_party(copy book.parties[kok - 1], moved)
  close_next(edit book, in_2027(4, 1))
  tab = open_book("/invoices/7", book)
  expect shown(tab) == [
    "Credit note 7",
    "For March 2027 · dated April 1, 2027",
    "Kok BV",
    "Delft",
    "Adjustment for January 2027 |  |  | -€12.00",
    "Adjustment for February 2027 |  |  | -€140.00",
    "Total -€152.00",
  ]
  tab.visit("/invoices/2")
  expect shown(tab)[2..]
    == ["Kok", "Gouda", "Rent | 12 trolley-days | €1.00 | €12.00", "Total €12.00"]
  expect tab.is_visible("This is paid.")
}

test "the sample's first invoice is printed with its lines, and no controls" {
  set_time_limit(120s)
  tab = open_tab("/")
  save_trolley_rent(tab, "2027-03-01", "1.50")
  close_in(tab, "January")
  tab.click("No. 1")
  expect has_controls(tab)
  tab.click("Print")
  tab.set_printing(true)
  expect shown(tab) == [
    "Invoice 1",
    "For January 2027 · dated March 1, 2027",
    "Spaarne Bloemen",
    "Haarlem",
    "Rent | 126 trolley-days | €1.20 | €151.20",
    "Rent | 378 shelf-days | €0.15 | €56.70",
    "Rent | 432 bucket-days | €0.02 | €8.64",
    "Total €216.54",
  ]
  expect not has_controls(tab) and not tab.is_visible(css(".unpaid, .notice"))
}

test "a long invoice is printed whole" {
  set_time_limit(120s)
  var book = raised_book()
  today = in_2027(3, 1)
  for _ in 0..60 {
    for movement in [slips.Movement.handover(depot, bos), :loss(bos)] {
      _ = book.add_slip(slip_of(in_2027(2, 28), movement, counts(1, 0, 0)), today)
    }
  }

  for _ in 0..2 { close_next(edit book, today) }
  tab = open_book("/invoices/3", book)
  tab.set_printing(true)
  expect rows(tab, ".invoice").size == 63 and tab.is_visible("Total €5,728.00")
}
