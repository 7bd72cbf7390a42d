// Ways to open the page with a book in it.
import json
import test_tabs { BrowserTab, open_tab, wait }
import ../rules/book { Book }
import ./worked_book { worked_book }

pub fn open_book(address: Str, book: Book = worked_book()) -> BrowserTab {
  tab = open_tab(address)
  tab.store(:unsent, "book", json.encode(book))
  tab.reload()
  tab
}

// It's ten seconds into 2 March, and the page last looked at the clock on the 1st. A laptop that's
// just woken is in the same state, however long it slept.
pub fn open_past_midnight(address: Str, book: Book = worked_book()) -> BrowserTab {
  tab = open_book(address, book)
  wait(30s)
  tab.reload()
  wait(15h - 20s)
  tab
}

pub fn restore(book: Book) -> BrowserTab {
  tab = open_tab("/settings")
  tab.add_file("book.json", "application/json", json.encode(book))
  tab.type("Restore a backup", "book.json")
  tab.click("Replace the book")
  tab
}
