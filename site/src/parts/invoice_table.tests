// The two lists of invoices: their order, their due dates, and which are marked as overdue.
import test_tabs { BrowserTab, css, open_tab, role, wait }
import ../rules/our_details { OurDetails }
import ../testing/billing_books { billed_book, move_slip_3_to_groen, pool_details, raised_book }
import ../testing/dates { clock_at }
import ../testing/fixtures { bos }
import ../testing/old_backups { old_billed_backup }
import ../testing/opening { open_book }
import ../testing/reading { download_all, rows }
import ../testing/steps { close_in, pay, restore_backup, save_details }

with test_tabs

// Oldest first.
fn due(tab: BrowserTab) -> List<Text> { tab.texts(css(".invoices td:last-child")).reversed() }

fn overdue(tab: BrowserTab) -> Text {
  marked = rows(tab, ".invoices").filter(row => row.ends_with("Overdue")).reversed()
  marked.map(row => Text(row.cut_text(" | ").0)).join(", ")
}

test "the lists and the file have the due dates" {
  tab = open_book("/invoices", billed_book(pool_details))
  expect tab.texts(css(".invoices th")).last() == "Due"
  expect rows(tab, ".invoices") == [
    "No. 5 | Mar 1, 2027 | February 2027 | Groen | €106.50 | €106.50 | Mar 15, 2027",
    "No. 4 | Mar 1, 2027 | February 2027 | Kok | €140.00 | €140.00 | Mar 15, 2027",
    "No. 3 | Mar 1, 2027 | February 2027 | Bos | €328.00 | €328.00 | Mar 15, 2027",
    "No. 2 | Mar 1, 2027 | January 2027 | Kok | €12.00 | €12.00 | Mar 15, 2027",
    "No. 1 | Mar 1, 2027 | January 2027 | Bos | €80.00 | €80.00 | Mar 15, 2027",
  ]
  expect download_all(tab)[3] == "3,2027-03-01,2027-02,Bos,328.00,328.00,2027-03-15"
  tab.visit("/parties/{bos}")
  expect due(tab) == ["Mar 15, 2027", "Mar 15, 2027"]
}

test "an invoice is overdue from the day after it's due, while any of it is unpaid"
    with Clock = clock_at("2027-03-15", "23:58") {
  set_time_limit(120s)
  (list, tab) = (open_book("/invoices", billed_book(pool_details)), open_tab("/parties/{bos}"))
  pay(tab, "100")
  expect overdue(list) == "" and overdue(tab) == ""
  wait(3m)
  expect overdue(list) == "No. 2, No. 3, No. 4, No. 5"
  expect due(tab) == ["Mar 15, 2027", "Mar 15, 2027 Overdue"]
  pay(tab, "308")
  expect overdue(list) == "No. 2, No. 4, No. 5" and overdue(tab) == ""
  tab.click("Void the payment of €308.00 on March 16, 2027")
  tab.click("Void the payment")
  expect overdue(list) == "No. 2, No. 3, No. 4, No. 5" and overdue(tab) == "No. 3"

  tab.set_printing(true)
  expect due(tab) == ["Mar 15, 2027", "Mar 15, 2027 Overdue"]
  list.click("No. 3")
  list.set_printing(true)
  expect list.is_visible("Total €328.00") and not list.screen().contains("Overdue")
}

test "a credit note has no due date, and what it covers isn't overdue"
    with Clock = clock_at("2027-04-01", "12:00") {
  var book = billed_book(pool_details)
  move_slip_3_to_groen(edit book)
  tab = open_book("/", book)
  close_in(tab, "March")
  expect due(tab)[5..] == ["Apr 15, 2027", "", "Apr 15, 2027"]
  expect overdue(tab) == "No. 1, No. 3, No. 5"
  expect download_all(tab)[6..] == [
    "6,2027-04-01,2027-03,Bos,232.50,232.50,2027-04-15",
    "7,2027-04-01,2027-03,Kok,-152.00,0.00,",
    "8,2027-04-01,2027-03,Groen,663.50,663.50,2027-04-15",
  ]
}

test "with no days to pay nothing is overdue, even once some are saved"
    with Clock = clock_at("2027-05-01", "12:00") {
  tab = open_book("/", billed_book(OurDetails { account: "NL00 TEST 0123 4567 89" }))
  save_details(tab, days: "0")
  tab.click("Invoices")
  expect due(tab) == ["", "", "", "", ""]
}

test "with 0 days to pay, an invoice is overdue tomorrow" {
  tab = open_book("/", raised_book())
  save_details(tab, days: "0")
  close_in(tab, "January")
  expect due(tab) == ["Mar 1, 2027", "Mar 1, 2027"]
  wait(24h)
  expect due(tab) == ["Mar 1, 2027 Overdue", "Mar 1, 2027 Overdue"]
}

test "the days that count are the last to be saved before the yes, in any tab" {
  set_time_limit(120s)
  (tab, other) = (open_book("/", raised_book()), open_tab("/"))
  for days in ["14", "30"] { save_details(tab, days: days) }
  close_in(tab, "January")
  expect due(tab) == ["Mar 31, 2027", "Mar 31, 2027"]
  tab.click("Close February 2027")
  save_details(other, days: "7")
  tab.click("Close the month")
  save_details(other)
  expect due(tab) == ["Mar 31, 2027", "Mar 31, 2027", "Mar 8, 2027", "Mar 8, 2027", "Mar 8, 2027"]
}

// Our details in Settings, the list, and invoice 3.
fn everything(tab: BrowserTab) -> (Text, List<Text>, Text) {
  tab.click("Settings")
  details = ["Our name", "Address", "Bank account", "Days to pay"].map(label => tab.value(label))
  tab.click("Invoices")
  listed = rows(tab, ".invoices")
  tab.visit("/invoices/3")
  (details.join("|"), listed, tab.texts(css(".sender > *, .request")).join("|"))
}

test "a backup keeps the details and the due dates, and an older one has neither" {
  set_time_limit(120s)
  tab = open_book("/", billed_book(pool_details))
  before = everything(tab)
  expect before.0 == "Trolley Pool|Dijkweg 1, Aalsmeer|NL00 TEST 0123 4567 89|14"
  tab.click("Settings")
  tab.click("Download a backup")
  tab.click("Start an empty book")
  tab.click("Replace the book")
  expect everything(tab) == ("|||", [], "")
  restore_backup(tab, tab.downloads()[0].text())
  expect everything(tab) == before

  restore_backup(tab, old_billed_backup())
  expect everything(tab) == ("|||", before.1.map(row => row.replace("Mar 15, 2027", "")), "")
}

test "invoices are sorted by their totals and months, and not by the words for those" {
  tab = open_book("/invoices", billed_book())
  for (header, order) in [("Total", "2 1 5 4 3"), ("Total", "3 4 5 1 2"), ("Month", "1 2 3 4 5")] {
    tab.click(role(:button, header))
    expect tab.texts(css(".invoices .row-link")).join(" ").replace("No. ", "") == order
  }
}
