// Ways to open the page with a book in it.
import json
import test_tabs { BrowserTab, css, open_blank_tab, open_tab, wait }
import ../rules/book { Book }
import ./steps { restore_backup }
import ./worked_book { worked_book }

pub fn open_book(address: Str, book: Book = worked_book()) -> BrowserTab {
  open_saved(address, json.encode(book))
}

// `saved` is the book's text in the browser, which needn't be one that the page can read.
pub fn open_saved(address: Str, saved: Str) -> BrowserTab {
  tab = open_tab(address)
  reload_with(tab, saved)
  tab
}

pub fn reload_with(tab: BrowserTab, saved: Str) {
  tab.store(:unsent, "book", saved)
  tab.reload()
}

// The book comes in as a backup, and not from the browser's storage.
pub fn open_restored(book: Book) -> BrowserTab {
  tab = open_tab("/settings")
  restore_backup(tab, json.encode(book))
  tab
}

// With no book, this shows the sample.
pub fn open_in(language: Str, address: Str, saved: Str? = none) -> BrowserTab {
  tab = open_blank_tab()
  tab.set_language(language)
  tab.visit(address)
  if saved is some(text) { reload_with(tab, text) }
  tab
}

// A question about layout moves the test to Chromium, whose storage has a real limit.
pub fn open_in_chromium(address: Str) -> BrowserTab {
  tab = open_tab(address)
  expect not tab.overflows_horizontally(css("html"))
  tab
}

// It's ten seconds into 2 March, and the page last looked at the clock on the 1st. A laptop that's
// just woken is in the same state, however long it slept.
pub fn open_past_midnight(address: Str, book: Book = worked_book()) -> BrowserTab {
  tab = open_book(address, book)
  wait(30s)
  tab.reload()
  wait(15h - 20s)
  tab
}

// Closes the tab, and opens another some days later. An open one would wake for every minute.
pub fn reopen_after(tab: BrowserTab, days: Int) -> BrowserTab {
  tab.close()
  wait(24h * days)
  open_tab("/")
}
