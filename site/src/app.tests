import test_tabs { BrowserTab, css, open_tab, role }
import ./rules/book { Book }
import ./rules/our_details { OurDetails }
import ./testing/billing_books { billed_book, raised_book }
import ./testing/dates { days_ago }
import ./testing/fixtures { close_next }
import ./testing/opening { open_book, open_past_midnight }
import ./testing/steps { write_slip }
import ./testing/worked_book { worked_book }

with test_tabs

test "a wrong address leads back to the overview" {
  tab = open_tab("/nowhere")
  tab.click("Go to the overview")
  expect tab.texts(css("h1")) == ["Where everything is"]
}

test "a clerk goes from the sample to a book of their own" {
  tab = open_tab("/")
  tab.click("Start my own book")
  tab.click("Replace the book")
  expect tab.is_visible("Nobody owes any trolleys.")
  tab.click("Handovers")
  expect tab.is_visible("No trip to save just now")
  tab.click("Slips")
  expect tab.is_visible("There are no slips yet.")
  tab.click("Parties")
  expect tab.is_visible("There's nobody in the book yet.")

  tab.click("New party")
  tab.type("Name", "Yard")
  tab.type("Town", "Venlo")
  tab.type("Role", "Depot")
  tab.click("Save party")
  tab.click("Overview")
  tab.click("Record the fleet")
  tab.type(role(:field, "Trolleys"), "40")
  tab.click("Save slip")
  tab.reload()
  expect tab.texts(css(".fleet h2")) == ["40 trolleys", "0 shelves", "0 buckets"]
}

// A form's address, the button that opens it, a field and an entry for that, and its save button.
const forms: List<(Text, Text?, Text, Text, Text)> = [
  ("/slips/3", "Correct or dispute", "Note", "Counted twice.", "Save slip"),
  ("/slips/5", "Settle the dispute", "How many of the 2 trolleys arrived?", "1", "Save settlement"),
  ("/parties/2", "Edit", "Name", "Bloom Imports", "Save party"),
  ("/parties/2", "Record a payment", "Amount in €", "12.50", "Save payment"),
  ("/settings", none, "Free days for a shelf", "30", "Save terms"),
  ("/settings", none, "Longest direct handover, in km", "5", "Save distance"),
]

type Progress = opened | typed | not_stored | saved

test "in any form, a reload asks first just when it would lose something" {
  set_time_limit(120s)
  (address, opener, field, entry, save) = forms[each(0..forms.size)]
  tab = open_book(address)
  for progress in Progress.all {
    asked = tab.browser_messages().size
    tab.set_storage_full(progress == :not_stored)
    if opener is some(button) { tab.click(button) }
    if progress != :opened { tab.type(field, entry) }
    if progress is :saved | :not_stored { tab.click(save) }
    tab.reload()
    expect tab.browser_messages().size - asked
      == if progress is :typed | :not_stored { 1 } else { 0 }
  }
}

test "Back asks before it closes a form with something typed, even after a failed save" {
  tab = open_book("/")
  tab.set_storage_full(true)
  write_slip(tab, "Auction", "Green Roses", "1")
  tab.click("Save slip")
  tab.click("Parties")
  tab.click("New party")
  tab.type("Name", "Dahlia House")
  tab.back()
  expect tab.browser_messages() == ["Leave without saving?"]
  expect tab.value("Name") == "Dahlia House"
}

test "every form that offers a date offers the day on which it's opened" {
  set_time_limit(120s)
  (address, opener, field) = each(
    ("/parties/2", "New slip", "Date"),
    ("/handovers", "Draft slip for Bloom Export → Green Roses", "Date"),
    ("/slips/5", "Settle the dispute", "Settled on"),
    ("/", "Record the fleet", "Date"),
    ("/parties/2", "Record a payment", "Paid on"),
    ("/slips", "Settings", "Starting on"),
  )

  tab = open_past_midnight(address, if address == "/" { Book() } else { worked_book() })
  tab.click(opener)
  expect tab.value(field) == "2027-03-02"
}

const addresses = ["/", "/handovers", "/slips", "/slips/119", "/parties", "/parties/6", "/settings"]

fn expect_to_fit(tab: BrowserTab, screens: [Str]) {
  for address in screens {
    tab.visit(address)
    for width in [390, 1100, 1280] {
      tab.resize(width, 800)
      expect not tab.overflows_horizontally(css("html"))
      for box in tab.bounding_boxes(css("main, table")) { expect box.x + box.width <= F64(width) }
    }
  }
}

test "every screen fits a phone and a laptop, with no column cut off" {
  set_time_limit(120s)
  expect_to_fit(open_tab("/"), addresses)
}

test "so do the screens of invoices and payments" {
  set_time_limit(120s)
  var book = billed_book()
  book.add_payment(copy book.parties[1], 12_345, days_ago(0), days_ago(0))
  tab = open_book("/", book)
  expect_to_fit(tab, ["/invoices", "/invoices/3", "/parties/2", "/settings"])
}

test "so do the longest details, and the marks on overdue invoices" {
  set_time_limit(120s)
  long = "W".repeat(80)
  var book = raised_book()
  book.our_details = OurDetails { name: long, address: long, account: long, days_to_pay: 0 }
  close_next(edit book, days_ago(1))
  tab = open_book("/invoices", book)
  expect tab.is_visible("Overdue")
  expect_to_fit(tab, ["/invoices", "/invoices/1", "/parties/2", "/settings"])
}

test "clicking and typing at random breaks nothing" {
  set_time_limit(120s)
  tab = open_tab(each("/handovers", "/slips/119", "/invoices", "/settings"))
  tab.run_random_steps(40)
}
