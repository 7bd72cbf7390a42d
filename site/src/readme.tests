// The example in README.md, step by step.
import test_tabs { css, open_tab, role }
import ./testing/dates { clock_at }
import ./testing/reading { question, rows }
import ./testing/steps { pay, write_slip }

test "the example runs as shown, on whatever day it's tried"
    with test_tabs,
      Clock = clock_at(each("2024-02-01", "2024-02-29", "2027-01-09", "2078-12-31"), "12:00") {
  set_time_limit(120s)
  tab = open_tab("/")
  tab.click("Start my own book")
  tab.click("Replace the book")

  tab.click("Parties")
  for (name, party_role, town) in [
    ("Auction", "Depot", "Aalsmeer"), ("Bos", "Buyer", "Lisse"), ("Groen", "Grower", "Hillegom"),
  ] {
    tab.click("New party")
    tab.type("Name", name)
    tab.type("Role", party_role)
    tab.type("Town", town)
    if name == "Groen" { tab.type(role(:field, "Trolleys"), "6") }
    tab.click("Save party")
  }

  tab.click("Overview")
  tab.click("Record the fleet")
  tab.type("Date", "2024-01-02")
  tab.type(role(:field, "Trolleys"), "100")
  tab.click("Save slip")
  write_slip(tab, "Auction", "Bos", "10")
  tab.type("Date", "2024-01-10")
  tab.click("Save slip")
  expect rows(tab, ".ageing")[0].starts_with("Bos | 10 |")

  tab.click("Handovers")
  expect tab.texts(css(".suggestion :is(h2, strong, .badge)"))
    == ["Bos → Groen", "6 trolleys", "Saves 22.5 km"]
  tab.click("Draft slip for Bos → Groen")
  tab.type("Date", "2024-01-20")
  tab.click("Save slip")

  tab.click("Slips")
  write_slip(tab, "Bos", "Auction", "4")
  tab.type("Date", "2024-01-25")
  tab.click("Save slip")

  tab.click("Invoices")
  tab.click("Close January 2024")
  expect question(tab)
    == "Close January 2024? This makes 2 invoices, for €165.60 in all, and can't be undone. Bos: €108.00 Groen: €57.60"
  tab.click("Close the month")
  tab.click("No. 1")
  expect rows(tab, ".invoice") == ["Rent | 90 trolley-days | €1.20 | €108.00"]

  tab.click("Bos")
  pay(tab, "108")
  expect tab.is_visible("Balance: €0.00")
  tab.click(css(".invoices a", text: "No. 1"))
  expect tab.is_visible("This is paid.")
}
