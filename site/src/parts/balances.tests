import json
import test_tabs { BrowserTab, css, open_tab }
import ../testing/billing_books { billed_book, raised_book }
import ../testing/dates { in_2027 }
import ../testing/fixtures { bos, close_next, depot }
import ../testing/opening { open_book, reopen_after }
import ../testing/reading { controls, problem, rows }
import ../testing/steps { close_in, pay, restore_backup, save_details }

with test_tabs

// The balance, and then what's unpaid on each invoice, newest first.
fn standing(tab: BrowserTab) -> List<Text> {
  tab.texts(css(".billing h2, .invoices td:nth-last-child(2)"))
}

const void_first = "Void the payment of €100.00 on February 20, 2027"

// All that the terms, the invoices, the payments and the balances show.
fn everything(tab: BrowserTab) -> List<Text> {
  ["/settings", "/invoices", "/invoices/3", "/parties/{bos}"].flat_map(address => {
    tab.visit(address)
    tab.texts(css("tbody tr, h2"))
  })
}

test "payments cover the oldest invoices until they're voided, and a backup keeps it all" {
  set_time_limit(120s)
  tab = open_book("/parties/{bos}", billed_book())
  pay(tab, "100", "2027-02-20")
  expect standing(tab) == ["Balance: €308.00", "€308.00", "€0.00"]
  pay(tab, "400")
  expect standing(tab) == ["Balance: €92.00 in credit", "€0.00", "€0.00"]
  tab.click("Invoices")
  expect rows(tab, ".balances") == ["Kok | €152.00", "Groen | €106.50", "Bos | €92.00 in credit"]

  tab.click("Bos")
  tab.click(void_first)
  tab.click("Cancel")
  expect standing(tab)[0] == "Balance: €92.00 in credit"
  tab.click(void_first)
  tab.click("Void the payment")
  expect rows(tab, ".payments")
    == ["Mar 1, 2027 | €400.00 | Received | Void", "Feb 20, 2027 | €100.00 | Void | "]
  expect tab.texts(css(".billing h2")) == ["Balance: €8.00"]
  expect rows(tab, ".invoices") == [
    "No. 3 | Mar 1, 2027 | February 2027 | €328.00 | €8.00 | ",
    "No. 1 | Mar 1, 2027 | January 2027 | €80.00 | €0.00 | ",
  ]

  before = everything(tab)
  tab.click("Settings")
  tab.click("Download a backup")
  tab.click("Start an empty book")
  tab.click("Replace the book")
  tab.click("Invoices")
  expect tab.is_visible("There are no growers or buyers yet.")
  restore_backup(tab, tab.downloads()[0].text())
  expect everything(tab) == before
}

test "a payment that makes no sense is refused, and a depot can't make one" {
  tab = open_book("/parties/{bos}", billed_book())
  for (amount, date, reason) in [
    ("0.00", "2027-03-01", "A payment has to be above zero."),
    ("-5.00", "2027-03-01", "A payment has to be above zero."),
    ("5", "2027-03-02", "A payment can't be dated after today."),
    ("", "2027-03-01", "Give the payment an amount."),
    ("5", "", "Give the payment a date."),
  ] {
    pay(tab, amount, date)
    expect problem(tab) == reason
    tab.click("Cancel")
  }

  expect standing(tab)[0] == "Balance: €408.00"
  tab.visit("/parties/{depot}")
  expect not tab.is_visible("Record a payment") and standing(tab).is_empty()
}

test "two tabs' payments both count, and only one of them can void a payment" {
  (tab, other) = (open_book("/parties/{bos}", billed_book()), open_tab("/parties/{bos}"))
  tab.click("Record a payment")
  tab.type("Amount in €", "8")
  pay(other, "100", "2027-02-20")
  tab.click("Save payment")
  expect standing(other)[0] == "Balance: €300.00"

  for each in [tab, other] { each.click(void_first) }
  for each in [other, tab] { each.click("Void the payment") }
  expect tab.is_visible("That payment has been changed meanwhile.")
  expect standing(tab)[0] == "Balance: €400.00"
}

test "a payment doesn't go to whoever has that id in another book" {
  tab = open_book("/parties/{bos}", billed_book())
  tab.click("Record a payment")
  tab.type("Amount in €", "8")
  restore_backup(open_tab("/"), json.encode(billed_book()).replace("Bos", "Smit"))
  tab.click("Save payment")
  expect problem(tab) == "Bos has been changed meanwhile. Please open it again."
}

test "a statement is printed with all of its invoices and payments" {
  set_time_limit(120s)
  var book = billed_book()
  today = in_2027(3, 1)
  for _ in 0..28 {
    close_next(edit book, today.plus_days(1000) else panic("that's a date"))
    book.add_payment(copy book.parties[bos - 1], 1, today, today)
  }

  tab = open_book("/parties/{bos}", book)
  expect (rows(tab, ".invoices").size, rows(tab, ".payments").size) == (25, 25)
  tab.set_printing(true)
  expect rows(tab, ".invoices .print-only").size == 30
  expect rows(tab, ".payments .print-only")
    == List.filled(28, Text("Mar 1, 2027 | €1.00 | Received"))
  expect controls(tab).is_empty()
}

test "a statement with neither has no balance on paper" {
  tab = open_book("/parties/2")
  expect standing(tab) == ["Balance: €0.00"]
  tab.set_printing(true)
  expect standing(tab).is_empty()
}

test "a party that has paid in advance is still asked to pay, and its credit covers later invoices" {
  set_time_limit(120s)
  march = open_book("/", raised_book())
  save_details(march, days: "14")
  march.visit("/parties/{bos}")
  pay(march, "500.00")
  close_in(march, "January")
  close_in(march, "February")
  march.click("No. 3")
  expect march.texts(css(".request, .unpaid"))
    == ["Please pay by March 15, 2027, quoting invoice 3.", "This is paid."]

  tab = reopen_after(march, days: 31)
  close_in(tab, "March")
  tab.visit("/parties/{bos}")
  expect standing(tab)[0] == "Balance: €140.50"
  expect rows(tab, ".invoices") == [
    "No. 6 | Apr 1, 2027 | March 2027 | €232.50 | €140.50 | Apr 15, 2027",
    "No. 3 | Mar 1, 2027 | February 2027 | €328.00 | €0.00 | Mar 15, 2027",
    "No. 1 | Mar 1, 2027 | January 2027 | €80.00 | €0.00 | Mar 15, 2027",
  ]
}

test "money goes to the oldest invoice, and not to the first that's due" {
  set_time_limit(120s)
  first_day = open_book("/", raised_book())
  for (days, month) in [("14", "January"), ("0", "February")] {
    save_details(first_day, days: days)
    close_in(first_day, month)
  }

  first_day.visit("/parties/{bos}")
  pay(first_day, "328.00")
  tab = reopen_after(first_day, days: 1)
  tab.visit("/parties/{bos}")
  expect rows(tab, ".invoices") == [
    "No. 3 | Mar 1, 2027 | February 2027 | €328.00 | €80.00 | Mar 1, 2027 Overdue",
    "No. 1 | Mar 1, 2027 | January 2027 | €80.00 | €0.00 | Mar 15, 2027",
  ]
}
