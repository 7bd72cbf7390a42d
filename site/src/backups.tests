import clock { FakeClock }
import test_tabs { css, open_tab }
import ./testing/opening { open_book }
import ./testing/reading { problem, trolley_shares }
import ./testing/steps { write_slip }

with test_tabs

test "a backup restores in another browser, once the clerk agrees" {
  first = open_book("/settings")
  first.click("Download a backup")
  second = open_tab("/settings", browser: "other")
  second.add_file("book.json", "application/json", first.downloads()[0].body)
  second.type("Restore a backup", "book.json")
  expect second.is_visible("Restore a backup of 7 slips?")
  second.click("Cancel")
  expect second.is_visible("Start my own book")
  second.type("Restore a backup", "book.json")
  second.click("Replace the book")
  expect trolley_shares(second) == "79 1 15 2"
  expect not second.is_visible("Start my own book")
}

test "a clerk is warned before the sample takes the place of their own book" {
  tab = open_book("/settings")
  tab.click("Open the sample")
  expect tab.is_visible(
    "This takes the place of your book. Download a backup first if you may want that again."
  )
  tab.click("Cancel")
  expect trolley_shares(tab) == "79 1 15 2"
  tab.click("Settings")
  tab.click("Open the sample")
  tab.click("Replace the book")
  expect tab.is_visible("Start my own book")
}

test "a file that isn't a backup leaves the book alone" {
  tab = open_book("/settings")
  tab.add_file("other.json", "application/json", "[1, 2]")
  tab.type("Restore a backup", "other.json")
  expect tab.is_visible("That file can't be restored. It isn't a backup of a return book.")
  expect trolley_shares(tab) == "79 1 15 2"
}

test "a saved book that can't be read is offered for download" {
  tab = open_tab("/")
  tab.store(:unsent, "book", "half a book")
  tab.reload()
  tab.click("Download what was saved")
  expect tab.downloads()[0].text() == "half a book"
}

const unreadable =
  "Your saved book can't be read. Download it, and then restore a backup or start over in Settings."

test "trying a slip in the sample doesn't write over a book that can't be read" {
  tab = open_tab("/")
  tab.store(:unsent, "book", "half a book")
  tab.reload()
  write_slip(tab, "Aalsmeer depot", "Spaarne Bloemen", "1")
  tab.click("Save slip")
  expect problem(tab) == unreadable
  tab.click("Cancel")
  tab.click("Settings")
  tab.click("Save terms")
  expect tab.is_visible(unreadable)
  tab.click("Download what was saved")
  expect tab.downloads()[0].text() == "half a book"
}

test "a book that can't be read gives way when the clerk says so, however large it is" {
  tab = open_tab("/settings")

  // A question about layout moves the test to Chromium, whose storage has a real limit.
  expect not tab.overflows_horizontally(css("html"))
  tab.store(:unsent, "book", "x".repeat(3_500_000))
  tab.reload()
  tab.click("Start an empty book")
  expect tab.is_visible(
    "This erases your saved book, which can't be read. Download it first if you may want it mended."
  )
  tab.click("Replace the book")
  tab.reload()
  expect tab.is_visible("Three steps to open the book")
}

test "a saved book that doesn't balance isn't opened" {
  tab = open_book("/")
  saved = tab.stored(:unsent, "book") else panic("it's just been stored")
  tab.store(:unsent, "book", saved.replace(`"count":4,`, `"count":17,`))
  tab.reload()
  expect tab.is_visible("Download what was saved")
  expect tab.texts(css(".fleet h2"))[0] == "318 trolleys"
}

test "a slip that there's no room for isn't called saved, and can be downloaded" {
  tab = open_book("/")
  tab.set_storage_full(true)
  write_slip(tab, "Auction", "Green Roses", "1")
  tab.click("Save slip")
  expect not tab.is_visible("Slip 8 is saved.")
  tab.click("Download them")
  expect read_book(tab.downloads()[0].text()).slips.size == 8
}

test "a clerk is told when a save fails, and is asked before that change is lost" {
  tab = open_book("/")
  tab.set_storage_full(true)
  write_slip(tab, "Auction", "Green Roses", "1")
  tab.click("Save slip")
  expect tab.is_visible("This browser couldn't save that.")

  // Going to another screen loses nothing.
  tab.click("Slips")
  expect tab.address() == "/slips" and tab.browser_messages().is_empty()
  tab.back()
  expect tab.address() == "/" and tab.browser_messages().is_empty()
  tab.reload()
  expect tab.browser_messages() == ["Leave site?"]
}

test "the book opens on a computer whose clock has been reset to 2000"
    with Clock = FakeClock { ms: 946_728_000_000 } {
  tab = open_book("/settings")
  tab.click("Download a backup")
  expect tab.downloads()[0].name == "return-book-2000-01-01.json"
  expect read_book(tab.downloads()[0].text()).slips.size == 7
}
