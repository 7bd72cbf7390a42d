import test_tabs { BrowserTab, open_tab }
import ../testing/billing_books { raised_book }
import ../testing/opening { open_book }
import ../testing/reading { problem, rows }
import ../testing/steps { save_details }

with test_tabs

fn shown(tab: BrowserTab) -> List<Text> {
  ["Our name", "Address", "Bank account", "Days to pay"].map(label => tab.value(label))
}

const blank: List<Text> = ["", "", "", ""]
const pool: List<Text> = ["Trolley Pool", "Dijkweg 1, Aalsmeer", "NL00 TEST 0123 4567 89", "14"]

test "our details are saved by themselves, show in every tab, and can be cleared" {
  (tab, other) = (open_book("/settings", raised_book()), open_tab("/settings"))
  expect shown(tab) == blank
  other.type("Longest direct handover, in km", "5")
  save_details(tab, " Trolley Pool ", "Dijkweg 1, Aalsmeer", "NL00 TEST 0123 4567 89", "14")
  expect tab.is_visible("Our details are saved.")
  other.click("Save distance")
  tab.reload()
  expect shown(tab) == pool and shown(other) == pool
  expect tab.value("Longest direct handover, in km") == "5" and rows(tab, ".dated-terms").size == 2
  save_details(other)
  expect shown(tab) == blank
}

test "if one detail is refused, none is saved" {
  tab = open_book("/settings", raised_book())
  saved = tab.stored(:unsent, "book")
  for days in ["-1", "366", "1.5"] {
    save_details(tab, name: "Trolley Pool", days: days)
    expect problem(tab) == "Give the days to pay as a whole number from 0 to 365."
  }

  save_details(tab, name: "x".repeat(81), days: "14")
  expect problem(tab) == "Give our name as one line of at most 80 characters."
  expect tab.stored(:unsent, "book") == saved
  save_details(tab, name: "x".repeat(80))
  tab.reload()
  expect shown(tab) == ["x".repeat(80), "", "", ""]
}

test "an account of only spaces is saved as blank, and leaves nothing unsaved" {
  tab = open_book("/settings", raised_book())
  save_details(tab, days: "366")
  save_details(tab, account: "   ")
  expect shown(tab) == blank and problem(tab) == ""
  tab.click("Invoices")
  expect tab.address() == "/invoices" and tab.browser_messages().is_empty()
}

test "details that are typed and not saved are asked about" {
  tab = open_book("/settings", raised_book())
  tab.type("Address", "Dijkweg 1")
  tab.reload()
  expect tab.browser_messages() == ["Leave site?"]
}
