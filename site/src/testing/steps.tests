// What a clerk does on the page.
import test_tabs { BrowserTab, role }

// Fills in a new slip, and leaves it unsaved.
pub fn write_slip(tab: BrowserTab, from: Str, to: Str, trolleys: Str) {
  tab.click("New slip")
  tab.type("From", from)
  tab.type("To", to)
  tab.type(role(:field, "Trolleys"), trolleys)
}

pub fn save_trolley_rent(tab: BrowserTab, start: Str, rent: Str) {
  tab.click("Settings")
  tab.type("Starting on", start)
  tab.type("Daily rent for a trolley", rent)
  tab.click("Save terms")
}

pub fn save_trolley_price(tab: BrowserTab, start: Str, price: Str) {
  tab.click("Settings")
  tab.type("Starting on", start)
  tab.type("Loss price for a trolley", price)
  tab.click("Save terms")
}

pub fn save_details(
  tab: BrowserTab,
  name: Str = "",
  address: Str = "",
  account: Str = "",
  days: Str = "",
) {
  if tab.address() != "/settings" { tab.click("Settings") }
  tab.type("Our name", name)
  tab.type("Address", address)
  tab.type("Bank account", account)
  tab.type("Days to pay", days)
  tab.click("Save details")
}

pub fn close_in(tab: BrowserTab, month: Str) {
  tab.click("Invoices")
  tab.click("Close {month} 2027")
  tab.click("Close the month")
}

// Chooses a file to restore, and leaves the question unanswered.
pub fn choose_backup(tab: BrowserTab, backup: Str) {
  if tab.address() != "/settings" { tab.click("Settings") }
  tab.add_file("book.json", "application/json", backup)
  tab.type("Restore a backup", "book.json")
}

pub fn restore_backup(tab: BrowserTab, backup: Str) {
  choose_backup(tab, backup)
  tab.click("Replace the book")
}

pub fn pay(tab: BrowserTab, amount: Str, date: Str? = none) {
  tab.click("Record a payment")
  send_payment(tab, amount, date)
}

// Fills in the form for a payment, which is open already, and saves it.
pub fn send_payment(tab: BrowserTab, amount: Str, date: Str? = none) {
  tab.type("Amount in €", amount)
  if date is some(typed) { tab.type("Paid on", typed) }
  tab.click("Save payment")
}

pub fn save_loss(tab: BrowserTab, from: Str, date: Str, trolleys: Str) {
  tab.click("Slips")
  tab.click("New slip")
  tab.type("What happened", "Loss")
  tab.type("From", from)
  tab.type("Date", date)
  tab.type(role(:field, "Trolleys"), trolleys)
  tab.click("Save slip")
}
