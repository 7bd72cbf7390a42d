// Where a refusal shows, and for how long.
import test_tabs { BrowserTab, open_tab, wait }
import ../testing/billing_books { billed_book }
import ../testing/dates { days_ago }
import ../testing/fixtures { small_book }
import ../testing/opening { open_book }
import ../testing/reading { error_toasts, problem }
import ../testing/steps { choose_backup, save_trolley_rent, write_slip }

with test_tabs

// The toast is still there a second before `time` is up, and has gone a second after.
fn expect_toast(tab: BrowserTab, reason: Str, time: Duration) {
  wait(time - 1s)
  expect error_toasts(tab) == [reason] and problem(tab) == ""
  wait(2s)
  expect error_toasts(tab).is_empty()
}

test "a refusal stays long enough to read" {
  set_time_limit(120s)
  locked = "Terms that start in or before a closed month can't be added, replaced or removed."
  tab = open_book("/settings", billed_book())
  tab.click("Remove the terms from Feb 15, 2027")
  expect_toast(tab, locked, 12s)

  choose_backup(tab, "[1, 2]")
  expect_toast(tab, "That file can't be restored. It isn't a backup of a return book.", 12s)

  save_trolley_rent(tab, "2027-02-28", "2")
  expect_toast(tab, locked, 12s)

  tab.visit("/slips/2")
  tab.click("Void")
  expect_toast(
    tab,
    "That would leave Bos with 0 undisputed trolleys for slip 4, which takes 4.",
    12s,
  )
}

test "a refusal to remove a party stays for five seconds" {
  tab = open_book("/parties/3", small_book(days_ago(1)))
  tab.click("Remove")
  other = open_tab("/")
  write_slip(other, "Auction", "Green Roses", "1")
  other.click("Save slip")
  tab.click("Remove party")
  expect_toast(tab, "A party that's on a slip can't be removed.", 5s)
}
