import test_tabs { BrowserTab, css }
import ../old_book { ask_about, close_in, plain_book }
import ../worked_book { open_book }

with test_tabs

const labels = ["Free days", "Daily rent", "Loss price"]

fn trolley_figures(tab: BrowserTab) -> Text {
  labels.map(label => tab.value("{label} for a trolley")).join(" ")
}

// Oldest first.
fn totals(tab: BrowserTab) -> List<Text> { tab.texts(css(".invoices td:nth-child(5)")).reversed() }

test "backdating a loss price leaves the old rent and the later terms as they were" {
  set_time_limit(120s)
  tab = open_book("/settings", plain_book())
  tab.type("Free days for a trolley", "5")
  tab.type("Daily rent for a trolley", "1.50")
  tab.type("Starting on", "2027-02-15")
  tab.click("Save terms")
  tab.type("Loss price for a trolley", "90.00")
  tab.type("Starting on", "2000-01-01")
  expect trolley_figures(tab) == "3 1.00 90.00"
  tab.click("Save terms")
  close_in(tab, "January")
  expect totals(tab) == ["€80.00", "€12.00"]
  asked = ask_about(tab, "February")
  expect asked.contains("Bos: €238.00") and asked.contains("Bos: 1 trolley on slip 7")

  tab.click("Settings")
  tab.type("Starting on", "2027-02-15")
  expect trolley_figures(tab) == "5 1.50 0.00"
  tab.type("Loss price for a trolley", "90.00")
  tab.click("Save terms")
  close_in(tab, "February")
  expect totals(tab)[2..] == ["€328.00", "€140.00", "€106.50"]
}
