// A book has the same room, whatever an earlier page has left in the browser.
import json
import test_tabs { BrowserTab, becomes_true }
import ./testing/billing_books { billed_book }
import ./testing/old_backups { old_backup, old_billed_backup }
import ./testing/opening { open_in_chromium }
import ./testing/steps { restore_backup, save_details }

with test_tabs

// Slip 1's note takes up the room.
fn padded(backup: Str, size: Int) -> Text {
  (before, after) = backup.cut_text(`"note":"`)
  "{before}\"note\":\"{"x".repeat(size)}{after else panic("a slip has a note")}"
}

// All the ways in which a page has ever left a book, as keys and their texts.
fn left_behind(size: Int) -> List<List<(Text, Text)>> {
  first = padded(old_backup(), size)
  second = padded(old_billed_backup(), size)
  third = padded(json.encode(billed_book()), size)
  [
    [("book", first)],
    [("book", second)],
    [("book", third)],
    [("book", third), ("book.replaced", second)],
    [("book", first), ("book.unread", first[..first.size / 2])],
  ]
}

fn open_with(stored: [(Text, Text)]) -> BrowserTab {
  tab = open_in_chromium("/settings")
  for (key, text) in stored { tab.store(:unsent, key, text) }
  tab.reload()
  tab
}

fn holds_just_the_book(tab: BrowserTab) -> Bool {
  becomes_true(5s, () => tab.stored_keys(:unsent) == ["book"])
}

test "once the page has opened, and after a save, nothing but the book takes up room" {
  set_time_limit(120s)
  stored = left_behind(0)[each(0..5)]
  tab = open_with(stored)
  expect holds_just_the_book(tab) and tab.stored(:unsent, "book") == stored[0].1

  save_details(tab, name: "Trolley Pool")
  tab.reload()
  expect holds_just_the_book(tab)
  var expected = read_book(stored[0].1)
  expected.our_details.name = "Trolley Pool"
  expect tab.stored(:unsent, "book") == json.encode(expected)
}

// A copy that was only removed after the save would be too late for this.
test "the very first save can use all of the browser's room" {
  set_time_limit(120s)
  tab = open_with(left_behind(1_000_000)[each(0..5)])
  full = padded(json.encode(billed_book()), 5_230_000)
  restore_backup(tab, full)
  tab.reload()
  expect tab.stored(:unsent, "book")?.size == full.size
}

test "no book that can't be read is erased to make room" {
  set_time_limit(120s)
  tab = open_with([("book", "half a book"), ("book.replaced", old_billed_backup())])
  tab.click("Download what was saved")
  expect tab.downloads()[0].text() == "half a book"
  expect tab.stored(:unsent, "book.replaced") == old_billed_backup()

  tab.store(:unsent, "book.unread", "the other half")
  restore_backup(tab, old_backup())
  expect holds_just_the_book(tab)
  expect tab.stored_file("book.unread")?.text() == "the other half"
}
