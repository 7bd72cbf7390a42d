import test_tabs { BrowserTab, css, open_tab, wait }
import ../testing/billing_books { raised_book }
import ../testing/fixtures { bos }
import ../testing/old_backups { old_backup }
import ../testing/opening { open_book, open_saved }
import ../testing/reading { rows, stored_book }
import ../testing/steps { restore_backup, save_trolley_rent }

with test_tabs

test "new terms change the rent and the suggestions, in every tab" {
  (tab, other) = (open_book("/settings"), open_tab("/settings"))
  tab.type("Free days for a shelf", "30")
  tab.type("Daily rent for a bucket", "0.10")
  tab.type("Starting on", "2000-01-01")
  tab.click("Save terms")
  tab.type("Longest direct handover, in km", "5")
  tab.click("Save distance")
  expect rows(other, ".dated-terms").size == 1
  expect other.value("Free days for a shelf") == "30"

  // The trolleys still cost €459.60, the shelves 20 × 5 × €0.15, and the buckets 1,300 × €0.10.
  tab.click("Overview")
  expect tab.texts(css(".stats dd")) == ["€604.60", "€21.00", "1 slip", "0.0 km"]
}

test "terms aren't saved while one is blank" {
  tab = open_book("/settings")
  tab.type("Daily rent for a trolley", "")
  tab.click("Save terms")
  expect not tab.is_visible("The terms are saved.")
  tab.type("Daily rent for a trolley", "0")
  tab.click("Save terms")
  expect tab.is_visible("The terms are saved.")
}

// Those of Bos, Groen and Kok.
fn rents(tab: BrowserTab) -> List<Text> {
  tab.click("Parties")
  tab.texts(css("tbody td:last-child")).filter(it => it != "–")
}

const usual = "3 days free, €0.15 a day, €0.00 if lost | 7 days free, €0.02 a day, €0.00 if lost"

test "terms from 15 February leave the rent before that as it was, until they're removed" {
  tab = open_tab("/")
  restore_backup(tab, old_backup())
  expect rents(tab) == ["€285.00", "€82.00", "€128.00"]
  tab.click("Settings")
  tab.type("Free days for a trolley", "5")
  tab.type("Loss price for a trolley", "90")
  save_trolley_rent(tab, "2027-02-15", "1.50")
  expect rows(tab, ".dated-terms") == [
    "Feb 15, 2027 | 5 days free, €1.50 a day, €90.00 if lost | {usual} | Remove",
    "Jan 1, 2000 | 3 days free, €1.00 a day, €0.00 if lost | {usual} | ",
  ]
  expect rents(tab) == ["€325.50", "€117.00", "€158.00"]
  tab.click("Settings")
  tab.click("Remove the terms from Feb 15, 2027")
  expect rents(tab) == ["€285.00", "€82.00", "€128.00"]
}

test "a book that the page saved before terms had dates opens by itself" {
  tab = open_saved("/", old_backup())
  expect rents(tab) == ["€285.00", "€82.00", "€128.00"]
}

test "every figure of rent follows the terms, and leaves out the price of a loss" {
  tab = open_book("/", raised_book())
  expect tab.texts(css(".stats dd"))[..2] == ["€600.50", "€24.00"]
  expect tab.texts(css(".ageing td:last-child")) == ["€117.00", "€325.50", "€158.00"]
  expect tab.is_visible("A trolley is free for 5 days, and then costs €1.50 a day.")
  tab.visit("/parties/{bos}")
  expect tab.is_visible("€325.50 rent to date")
  expect tab.texts(css(".details td:last-child")) == ["€7.50", "€238.00", "€80.00"]
  tab.click("Rent by issue")
  expect rows(tab, ".details") == [
    "Trolleys | 4 | Jan 20, 2027, No. 2 | Feb 10, 2027, No. 4 | 18 | €72.00",
    "Trolleys | 1 | Jan 20, 2027, No. 2 | Lost, Feb 20, 2027, No. 7 | 28 | €31.00",
    "Trolleys | 5 | Jan 20, 2027, No. 2 | Still owed | 37 | €222.50",
  ]

  on_screen = tab.texts(css(".details tbody tr"))
  tab.set_printing(true)
  expect tab.texts(css(".details tbody tr")) == on_screen
}

test "in the sample, a new rent from today leaves January and February alone" {
  tab = open_tab("/")
  expect tab.texts(css(".stats dd"))[..2] == ["€5,258.76", "€154.45"]
  save_trolley_rent(tab, "2027-03-01", "1.50")
  tab.click("Overview")
  expect tab.texts(css(".stats dd"))[..2] == ["€5,284.26", "€179.95"]
}

test "terms for a later day wait for it, and the last that were saved for that day count" {
  tab = open_book("/", raised_book())
  for rent in ["9", "2"] { save_trolley_rent(tab, "2027-03-02", rent) }
  expect rows(tab, ".dated-terms").size == 3 and tab.value("Daily rent for a trolley") == "1.50"
  tab.click("Overview")
  expect tab.texts(css(".stats dd"))[..2] == ["€600.50", "€24.00"]
  wait(24h)
  expect tab.texts(css(".stats dd"))[..2] == ["€632.50", "€32.00"]
  expect tab.is_visible("A trolley is free for 5 days, and then costs €2.00 a day.")
}

test "terms can't start before 2000" {
  tab = open_book("/")
  save_trolley_rent(tab, "1999-12-31", "2")
  expect tab.is_visible("Terms can't start before 2000.") and rows(tab, ".dated-terms").size == 1
}

test "the longest handover is from 1 to 500 km" {
  tab = open_book("/settings", raised_book())
  for (typed, saved) in [("0", 22), ("501", 22), ("500", 500), ("1", 1)] {
    tab.type("Longest direct handover, in km", typed)
    tab.click("Save distance")
    expect stored_book(tab).nearby_km == saved
  }
}

test "there are at most 365 free days" {
  tab = open_book("/settings", raised_book())
  tab.type("Free days for a trolley", "366")
  tab.click("Save terms")
  expect stored_book(tab) == raised_book()
  tab.type("Free days for a trolley", "365")
  tab.click("Save terms")
  expect stored_book(tab).terms.sets[2].kinds.trolleys.free_days == 365
}
