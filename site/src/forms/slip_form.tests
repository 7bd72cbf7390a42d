import test_tabs { css, open_tab, role }
import ../testing/fixtures { party_at }
import ../testing/opening { open_book, open_past_midnight }
import ../testing/reading { problem, rows, trolley_shares }
import ../testing/steps { write_slip }
import ../testing/worked_book { worked_book }

with test_tabs

test "a late return takes the oldest trolleys, and their rent since then" {
  tab = open_book("/")
  write_slip(tab, "bloom export", "Auction", "7")
  expect tab.texts(css("dialog .headline small")) == ["Has 15 now", "Has 20 now", "Has 0 now"]
  tab.type("Date", "2027-02-27")
  tab.type("Disputed trolleys", "1")
  tab.click("Save slip")
  expect tab.is_visible("Slip 8 is saved.")
  tab.reload()

  // Seven trolleys cost €16.80 for two days.
  expect rows(tab, ".ageing")[0] == "Bloom Export | 8 |  | – | 3 | 5 | – | 3 | €442.80"
  expect trolley_shares(tab) == "85 1 8 3"
}

test "each mistake is explained, and what was typed stays" {
  set_time_limit(120s)
  tab = open_book("/")
  write_slip(tab, "", "Nobody", "16")
  tab.type("Disputed trolleys", "17")
  tab.type("Date", "2027-03-02")
  for (expected, field, mended) in [
    ("Say who the slip is from.", "From", "Bloom Export"),
    ("Nobody in the book is called “Nobody”.", "To", "Auction"),
    ("More trolleys are disputed than are on the slip.", "Disputed trolleys", ""),
    ("A slip can't be dated after today.", "Date", ""),
    ("Give the slip a date.", "Date", "2027-03-01"),
  ] {
    tab.press_in("Note", "enter")
    expect problem(tab) == expected
    tab.type(field, mended)
  }

  tab.click("Save slip")
  expect problem(tab)
    == "Bloom Export had 15 undisputed trolleys at that point, and this slip takes 16."
  tab.click("Cancel")
  expect trolley_shares(tab) == "79 1 15 2"
  tab.click("New slip")
  expect tab.value("From") == "" and problem(tab) == ""
}

test "a quantity that isn't a number isn't taken for a zero" {
  tab = open_book("/")
  write_slip(tab, "Auction", "Green Roses", "1")
  tab.type(role(:field, "Shelves"), "-3")
  tab.click("Save slip")
  tab.click("Cancel")
  expect trolley_shares(tab) == "79 1 15 2"
}

test "a purchase and a loss ignore the fields that they hide" {
  tab = open_book("/")
  for (purpose, count) in [("New equipment", "20"), ("Loss", "4")] {
    write_slip(tab, "Bloom Export", "Auction", count)
    tab.type("Disputed trolleys", "1")
    tab.type("What happened", purpose)
    tab.click("Save slip")
  }

  expect tab.is_visible("Fleet of 120, less 7 lost")
  expect trolley_shares(tab) == "99 1 11 2"
}

test "Enter picks the party that's been begun" {
  tab = open_book("/")
  tab.click("New slip")
  tab.type("From", "gre")
  tab.press("enter")
  expect tab.value("From") == "Green Roses" and problem(tab) == ""
}

test "Enter keeps a whole name, though another differs only by an accent" {
  var book = worked_book()
  for name in ["Muller", "Müller"] { _ = book.add_party(party_at(name, :buyer, 52)) }
  tab = open_book("/", book)
  tab.click("New slip")
  tab.type("To", "Müller")
  tab.press("enter")
  expect tab.value("To") == "Müller"
}

test "two tabs can't return the same trolleys" {
  (first, second) = (open_book("/"), open_tab("/"))
  write_slip(first, "Bloom Export", "Auction", "10")
  write_slip(second, "Bloom Export", "Green Roses", "10")
  first.click("Save slip")
  second.click("Save slip")
  expect problem(second)
    == "Bloom Export had 5 undisputed trolleys at that point, and this slip takes 10."
  second.type(role(:field, "Trolleys"), "5")
  second.click("Save slip")
  expect second.is_visible("Slip 9 is saved.")
  expect trolley_shares(first) == "89 6 0 2"
}

test "returned buckets don't cancel an owed trolley" {
  tab = open_book("/parties/3")
  write_slip(tab, "Green Roses", "Auction", "")
  tab.type(role(:field, "Buckets"), "10")
  tab.click("Save slip")
  expect tab.texts(css(".holding h2")) == ["1 trolley", "0 shelves", "0 buckets"]
}

test "a clerk is asked before a reload takes a half-written slip" {
  tab = open_book("/")
  write_slip(tab, "Auction", "Green Roses", "1")
  tab.reload()
  expect tab.browser_messages() == ["Leave site?"]
}

test "the day's first slip isn't dated yesterday" {
  tab = open_past_midnight("/")
  write_slip(tab, "Auction", "Green Roses", "1")
  tab.click("Save slip")
  tab.visit("/slips/8")
  expect tab.is_visible("No. 8 · March 2, 2027")
}
