import test_tabs { css, open_tab }
import ./testing/dates { clock_at }
import ./testing/opening { open_book, open_in_chromium, open_saved, reload_with }
import ./testing/reading { error_toasts, problem, trolley_shares }
import ./testing/steps { choose_backup, close_in, pay, restore_backup, save_details, write_slip }

with test_tabs

test "a backup restores in another browser, once the clerk agrees" {
  first = open_book("/settings")
  first.click("Download a backup")
  second = open_tab("/settings", browser: "other")
  backup = first.downloads()[0].text()
  choose_backup(second, backup)
  expect second.is_visible("Restore a backup of 7 slips?")
  second.click("Cancel")
  expect second.is_visible("Start my own book")
  restore_backup(second, backup)
  expect trolley_shares(second) == "79 1 15 2"
  expect not second.is_visible("Start my own book")
}

test "a clerk is warned before the sample takes the place of their own book" {
  tab = open_book("/settings")
  tab.click("Open the sample")
  expect tab.is_visible(
    "This takes the place of your book. Download a backup first if you may want that again."
  )
  tab.click("Cancel")
  expect trolley_shares(tab) == "79 1 15 2"
  tab.click("Settings")
  tab.click("Open the sample")
  tab.click("Replace the book")
  expect tab.is_visible("Start my own book")
}

test "a file that isn't a backup leaves the book alone" {
  tab = open_book("/settings")
  choose_backup(tab, "[1, 2]")
  expect tab.is_visible("That file can't be restored. It isn't a backup of a return book.")
  expect trolley_shares(tab) == "79 1 15 2"
}

test "a saved book that can't be read is offered for download" {
  tab = open_saved("/", "half a book")
  tab.click("Download what was saved")
  expect tab.downloads()[0].text() == "half a book"
}

const unreadable =
  "Your saved book can't be read. Download it, and then restore a backup or start over in Settings."

test "trying a slip in the sample doesn't write over a book that can't be read" {
  tab = open_saved("/", "half a book")
  write_slip(tab, "Aalsmeer depot", "Spaarne Bloemen", "1")
  tab.click("Save slip")
  expect problem(tab) == unreadable
  tab.click("Cancel")
  tab.click("Settings")
  tab.click("Save terms")
  expect tab.is_visible(unreadable)
  tab.click("Download what was saved")
  expect tab.downloads()[0].text() == "half a book"
}

test "nor do billing and settings" {
  set_time_limit(120s)
  tab = open_saved("/settings", "half a book")
  tab.type("Longest direct handover, in km", "5")
  tab.click("Save distance")
  expect error_toasts(tab) == [unreadable] and problem(tab) == ""
  tab.click("Dismiss")
  save_details(tab, name: "Trolley Pool")
  expect problem(tab) == unreadable and error_toasts(tab).is_empty()

  tab.visit("/parties/4")
  pay(tab, "10")
  expect problem(tab) == unreadable and error_toasts(tab).is_empty()
  tab.click("Cancel")
  close_in(tab, "January")
  expect error_toasts(tab) == [unreadable] and problem(tab) == ""
  expect tab.stored(:unsent, "book") == "half a book"
}

test "a book that can't be read gives way when the clerk says so, however large it is" {
  tab = open_in_chromium("/settings")
  reload_with(tab, "x".repeat(3_500_000))
  tab.click("Start an empty book")
  expect tab.is_visible(
    "This erases your saved book, which can't be read. Download it first if you may want it mended."
  )
  tab.click("Replace the book")
  tab.reload()
  expect tab.is_visible("Three steps to open the book")
}

test "a saved book that leaves someone short isn't opened" {
  tab = open_book("/")
  saved = tab.stored(:unsent, "book") else panic("it's just been stored")
  reload_with(tab, saved.replace(`"count":4,`, `"count":17,`))
  expect tab.is_visible("Download what was saved")
  expect tab.texts(css(".fleet h2"))[0] == "318 trolleys"
}

test "a slip that there's no room for isn't called saved, and can be downloaded" {
  tab = open_book("/")
  tab.set_storage_full(true)
  write_slip(tab, "Auction", "Green Roses", "1")
  tab.click("Save slip")
  expect not tab.is_visible("Slip 8 is saved.")
  tab.click("Download them")
  expect read_book(tab.downloads()[0].text()).slips.size == 8
}

test "a clerk is told when a save fails, and is asked before that change is lost" {
  tab = open_book("/")
  tab.set_storage_full(true)
  write_slip(tab, "Auction", "Green Roses", "1")
  tab.click("Save slip")
  expect tab.is_visible("This browser couldn't save that.")

  // Going to another screen loses nothing.
  tab.click("Slips")
  expect tab.address() == "/slips" and tab.browser_messages().is_empty()
  tab.back()
  expect tab.address() == "/" and tab.browser_messages().is_empty()
  tab.reload()
  expect tab.browser_messages() == ["Leave site?"]
}

test "the book opens on a computer whose clock has been reset to 2000"
    with Clock = clock_at("2000-01-01", "12:00") {
  tab = open_book("/settings")
  tab.click("Download a backup")
  expect tab.downloads()[0].name == "return-book-2000-01-01.json"
  expect read_book(tab.downloads()[0].text()).slips.size == 7
}
