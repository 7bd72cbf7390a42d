import test_tabs { css, open_tab }
import ../worked_book { open_book }

with test_tabs

test "new terms change the rent and the suggestions, in every tab" {
  (tab, other) = (open_book("/settings"), open_tab("/settings"))
  tab.type("Free days for a shelf", "30")
  tab.type("Daily rent for a bucket", "0.10")
  tab.type("Longest direct handover, in km", "5")
  tab.click("Save terms")
  expect other.value("Free days for a shelf") == "30"

  // The trolleys still cost €459.60, the shelves 20 × 5 × €0.15, and the buckets 1,300 × €0.10.
  tab.click("Overview")
  expect tab.texts(css(".stats dd")) == ["€604.60", "€21.00", "1 slip", "0.0 km"]
}

test "terms aren't saved while one is blank" {
  tab = open_book("/settings")
  tab.type("Daily rent for a trolley", "")
  tab.click("Save terms")
  expect not tab.is_visible("The terms are saved.")
  tab.type("Daily rent for a trolley", "0")
  tab.click("Save terms")
  expect tab.is_visible("The terms are saved.")
}
