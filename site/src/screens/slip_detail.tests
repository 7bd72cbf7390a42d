import test_tabs { BrowserTab, css, open_tab, role, wait }
import ../rules/slips { Line }
import ../testing/billing_books { raised_book }
import ../testing/bos_book { bos_book }
import ../testing/dates { days_ago }
import ../testing/fixtures { bos }
import ../testing/opening { open_book }
import ../testing/reading { problem, rows, trolley_shares }
import ../testing/worked_book { worked_book }

with test_tabs

test "a return shows its sides, and the issues that it was matched to" {
  tab = open_book("/slips/4")
  expect tab.texts(css(".sides a")) == ["Bloom Export", "Auction"]
  expect tab.texts(css(".paper li")) == ["4 trolleys", "100 buckets"]
  expect tab.texts(css(".matches li")) == [
    "4 trolleys Issued Jan 25, 2027, kept 20 days No. 2",
    "100 buckets Issued Jan 25, 2027, kept 20 days No. 2",
  ]
}

test "a slip that doesn't exist says so" {
  expect open_book("/slips/8").is_visible("There's no slip 8")
}

const arrived = "How many of the 2 trolleys arrived?"

test "a settlement moves what arrived, and charges nothing for the days in dispute" {
  tab = open_book("/slips/5")
  expect tab.is_visible("Bloom Export denies getting 2 trolleys.")
  tab.click("Settle the dispute")
  for wrong in ["", "3"] {
    tab.type(arrived, wrong)
    tab.click("Save settlement")
    expect problem(tab) == "Say how many trolleys arrived, from 0 to 2."
  }

  tab.type(arrived, "2")
  tab.type("Settled on", "2027-02-25")
  tab.click("Save settlement")
  expect tab.texts(css(".paper li")) == ["5 trolleys 2 disputed, of which 2 arrived"]
  expect trolley_shares(tab) == "79 1 17 0"

  // The two are ten days old, but their three free days only began four days ago.
  expect rows(tab, ".ageing")[0] == "Bloom Export | 17 |  | – | 5 | 6 | 6 | – | €462.00"
}

test "a settlement needs a date" {
  tab = open_book("/slips/3", raised_book())
  tab.click("Settle the dispute")
  tab.type(arrived, "1")
  tab.type("Settled on", "")
  tab.click("Save settlement")
  expect problem(tab) == "Give the settlement a date."
}

test "a correction keeps a settlement, which has to be reopened to change what's disputed" {
  tab = open_book("/slips/5")
  tab.click("Settle the dispute")
  tab.type(arrived, "1")
  tab.click("Save settlement")
  tab.click("Correct or dispute")
  tab.type("Disputed trolleys", "0")
  tab.click("Save slip")
  expect problem(tab) == "This dispute is settled. Reopen it to change what's disputed."
  tab.type("Disputed trolleys", "2")
  tab.type("Trolleys", "6")
  tab.click("Save slip")
  expect tab.texts(css(".paper li")) == ["6 trolleys 2 disputed, of which 1 arrived"]
  tab.click("Reopen the dispute")
  tab.click("Erase the settlement")
  expect trolley_shares(tab) == "78 1 16 2"
}

test "disputing an old issue takes back all of its rent" {
  tab = open_book("/slips/3")
  tab.click("Correct or dispute")
  tab.type("Disputed trolleys", "6")
  tab.click("Save slip")
  expect trolley_shares(tab) == "79 1 9 8"
  expect rows(tab, ".ageing")[0] == "Bloom Export | 9 |  | – | 3 | – | 6 | 8 | €337.20"
}

test "a slip can be voided and reinstated, unless a later one depends on it" {
  tab = open_book("/slips/2")
  tab.click("Void")
  expect tab.is_visible(
    "That would leave Bloom Export with 0 undisputed buckets for slip 4, which takes 100."
  )
  tab.visit("/slips/4")
  tab.click("Void")
  expect tab.texts(css(".stamp")) == ["Void"]
  expect trolley_shares(tab) == "75 1 19 2"
  tab.back()
  tab.click("Reinstate")
  expect trolley_shares(tab) == "79 1 15 2"
}

test "a settlement doesn't write over another tab's change" {
  (first, second) = (open_book("/slips/5"), open_tab("/slips/5"))
  first.click("Settle the dispute")
  first.type(arrived, "2")
  second.click("Void")
  first.click("Save settlement")
  expect problem(first) == "Slip 5 has been changed meanwhile. Please open it again."
}

test "each kind on a return is disputed and settled by itself" {
  tab = open_book("/slips/4")
  tab.click("Correct or dispute")
  for (field, count) in [("Shelves", "8"), ("Disputed shelves", "5"), ("Disputed buckets", "30")] {
    tab.type(field, count)
  }

  tab.click("Save slip")
  expect tab.is_visible("Auction denies getting 5 shelves and 30 buckets.")
  tab.click("Settle the dispute")
  tab.type("How many of the 5 shelves arrived?", "1")
  tab.type("How many of the 30 buckets arrived?", "20")
  tab.click("Save settlement")
  tab.click("Bloom Export")
  expect tab.texts(css(".holding h2")) == ["15 trolleys", "16 shelves", "10 buckets"]
}

// Slip 2 is settled on 25 February, and 5 of its 8 disputed trolleys arrived.
fn open_settled() -> BrowserTab {
  tab = open_book("/slips/2", bos_book())
  tab.click("Settle the dispute")
  tab.type("How many of the 8 trolleys arrived?", "5")
  tab.type("Settled on", "2027-02-25")
  tab.click("Save settlement")
  tab
}

fn debts(statement: BrowserTab) -> List<Text> {
  statement.texts(css(".holding:first-child :is(h2, small), .details h2"))
}

test "reopening a dispute asks first, and says what would be erased" {
  (tab, statement) = (open_settled(), open_tab("/parties/{bos}"))
  saved = tab.stored(:unsent, "book")
  expect debts(statement) == ["7 trolleys", "Owed", "€17.00 rent to date"]
  for says_no in ["button", "escape"] {
    tab.click("Reopen the dispute")
    expect tab.stored(:unsent, "book") == saved
    expect tab.is_visible(
      "This erases the settlement of February 25, 2027, which found that 5 trolleys arrived."
    )
    if says_no == "button" { tab.click("Cancel") } else { tab.press("escape") }
    expect tab.stored(:unsent, "book") == saved
  }

  tab.click("Reopen the dispute")
  tab.click("Erase the settlement")
  expect debts(statement) == ["2 trolleys", "Owed, and 8 more in dispute", "€12.00 rent to date"]
}

test "a yes doesn't reopen a slip that another tab has changed since the question" {
  (first, second) = (open_settled(), open_tab("/slips/2"))
  first.click("Reopen the dispute")
  second.click("Correct or dispute")
  second.type("Note", "Counted twice.")
  second.click("Save slip")
  expect second.texts(css(".paper li")) == ["10 trolleys 8 disputed, of which 5 arrived"]
  first.click("Erase the settlement")
  expect first.is_visible("Slip 2 has been changed meanwhile. Please open it again.")
  first.reload()
  expect first.texts(css(".paper > p, .paper li")) == [
    "10 trolleys 8 disputed, of which 5 arrived",
    "Counted twice.",
    "Settled on February 25, 2027.",
  ]
}

test "the question gives each kind that was disputed, even if none of it arrived" {
  var book = worked_book()
  var settled = Slip { ..book.slips[1], settled_on: days_ago(30) }
  settled.lines.trolleys = Line { count: 10, disputed: 3, arrived: 0 }
  settled.lines.shelves = Line { count: 20, disputed: 2, arrived: 1 }
  book.replace_slip(copy book.slips[1], settled, days_ago(0))
  tab = open_book("/slips/2", book)
  tab.click("Reopen the dispute")
  expect tab.is_visible(
    "This erases the settlement of January 30, 2027, which found that 0 trolleys and 1 shelf arrived."
  )
}
