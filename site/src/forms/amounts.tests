import test_tabs { BrowserTab, open_blank_tab }
import ../old_book { bos, old_backup }
import ../rules/book { Book, read_book }
import ../rules/equipment { Euros }
import ../worked_book { problem }

fn open_in(language: Str, address: Str) -> BrowserTab {
  tab = open_blank_tab()
  tab.set_language(language)
  tab.visit(address)
  tab.store(:unsent, "book", old_backup())
  tab.reload()
  tab
}

fn stored(tab: BrowserTab) -> Book {
  read_book(tab.stored(:unsent, "book") else panic("the book's been stored"))
}

// Gives the amount that was saved. If there's none, the form is left open.
fn pay(tab: BrowserTab, typed: Str) -> Euros? {
  count = stored(tab).payments.size
  if not tab.is_visible("Save payment") { tab.click("Record a payment") }
  tab.type("Amount in €", typed)
  tab.click("Save payment")
  stored(tab).payments.get(count)?.amount
}

// Gives whether that changed the book.
fn save_figure(tab: BrowserTab, label: Str, typed: Str) -> Bool {
  before = stored(tab)
  tab.type(label, typed)
  tab.click("Save terms")
  stored(tab) != before
}

const how_to_write =
  "Write the amount as 1250 or 1250.50, or with its thousands as 1,250.00 or 1.250,00."

test "a payment is read as a bank writes it, in Dutch and in English" with test_tabs {
  set_time_limit(120s)
  tab = open_in(each("nl-NL", "en-US"), "/parties/{bos}")
  for typed in ["1.250,00", "1,250.00", "1250,00", "1250.0", "1250"] {
    expect pay(tab, typed) == 1250
  }

  expect pay(tab, "12,5") == 12.50 and pay(tab, "1.250.000") == 1_250_000
  for typed in ["1.250", "1,250", "1.25,00", "1.250.00", "1.250,005"] {
    expect pay(tab, typed) is none and problem(tab) == how_to_write
  }
}

test "so are a loss price and a daily rent" with test_tabs {
  set_time_limit(120s)
  tab = open_in(each("nl-NL", "en-US"), "/settings")
  expect save_figure(tab, "Loss price for a trolley", "1.250,00")
  expect save_figure(tab, "Daily rent for a trolley", "0,35")
  saved = stored(tab).terms.sets[1].kinds.trolleys
  expect saved.loss_price == 1250 and saved.daily_rent == 0.35
  expect not save_figure(tab, "Daily rent for a trolley", "0.125")
  expect problem(tab) == "Daily rent for a trolley: {how_to_write}"
}
