// What a party's page puts on paper. Only Chromium applies the styles for that.
import test_tabs { BrowserTab, css, open_tab, role, wait }
import ../rules/book { Book }
import ../rules/equipment { Euros }
import ../testing/dates { days_ago }
import ../testing/fixtures { buyer, counts, depot, slip_of, small_book }
import ../testing/opening { open_book, reload_with }
import ../testing/reading { controls }
import ../testing/steps { write_slip }

with test_tabs

fn lines(tab: BrowserTab) -> List<Text> { tab.texts(css(".details tbody tr")) }

fn amount(text: Str) -> Euros {
  Euros.read(text.replace("€", "").replace(",", "")) else panic("{text} isn't an amount")
}

fn sum_of_lines(tab: BrowserTab) -> Euros {
  tab.texts(css(".details tbody tr > :last-child")).sum(it => amount(it))
}

test "a printed statement has all of its lines, whichever page or filter is on screen" {
  set_time_limit(120s)
  tab = open_tab("/parties/4")
  tab.click("Rent by issue")
  tab.click("Page 2")
  tab.set_printing(true)
  printed = lines(tab)
  expect printed.size == 34 and sum_of_lines(tab) == 1028.70
  expect tab.texts(css(".details :is(h2, h3)")) == ["€1,028.70 rent to date", "Rent by issue"]
  expect controls(tab).is_empty()
  tab.set_printing(false)
  expect lines(tab) == printed[25..] and controls(tab).has("button")

  tab.click("Filter by Equipment")
  tab.click(role(:checkbox, "Trolleys"))
  tab.set_printing(true)
  expect lines(tab) == printed and controls(tab).is_empty()
  tab.set_printing(false)
  expect lines(tab) == printed.filter(it => it.starts_with("Trolleys"))
}

// An issue every 30 days gives each table a second page. One trolley of a return is in dispute, and
// the last two slips are ahead.
fn long_book() -> Book {
  var book = small_book(days_ago(900))
  for months in reverse 0..30 {
    issue = slip_of(days_ago(months * 30), :handover(depot, buyer), counts(1, months % 2, 0))
    _ = book.add_slip(issue, days_ago(0))
  }

  back = slip_of(days_ago(40), :handover(buyer, depot), counts(3, 0, 0), counts(1, 0, 0))
  _ = book.add_slip(back, days_ago(0))
  for (ago, from, to) in [(-40, depot, buyer), (-60, buyer, depot)] {
    _ = book.add_slip(slip_of(days_ago(ago), :handover(from, to), counts(2, 0, 0)), days_ago(ago))
  }

  book
}

// Prints, and checks the paper against the whole table, and the screen against what it was.
fn expect_whole_printout(tab: BrowserTab, title: Str, whole: [Text]) {
  before = tab.screen()
  tab.set_printing(true)
  expect lines(tab) == whole and controls(tab).is_empty()
  headings = tab.texts(css(".details :is(h2, h3)"))
  expect headings.last() == title
  if title != "Its slips" { expect sum_of_lines(tab) == amount(headings[0].cut(' ').0) }
  tab.set_printing(false)
  expect tab.screen() == before
}

test "any table of any party is printed whole, whatever has been done to it on screen" {
  set_time_limit(120s)
  (party, title, filter, column) = each(
    (buyer, "Rent by month", none, ""),
    (buyer, "Rent by issue", some(("Equipment", "Shelves")), "Rent"),
    (buyer, "Its slips", some(("Status", "Disputed")), "Date"),
    (depot, "Its slips", some(("Status", "Disputed")), "Date"),
  )

  tab = open_book("/parties/{party}", long_book())
  if party != depot { tab.click(role(:tab, title)) }
  first_page = lines(tab)
  tab.click("Next page")
  whole = first_page + lines(tab)
  expect whole.size > 25 and tab.is_disabled("Next page")
  expect_whole_printout(tab, title, whole)

  (filtered, choice) = filter else return
  for (menu, box) in [("Filter by {filtered}", choice), ("Columns", column)] {
    tab.click(menu)
    tab.click(role(:checkbox, box))
    expect_whole_printout(tab, title, whole)
    tab.press("escape")
  }

  tab.type(css("input[type=search]"), "nothing has this")
  wait(1s)
  expect not tab.is_visible(css(".details tbody a"))
  expect_whole_printout(tab, title, whole)
}

test "a printout keeps the order that's on screen" {
  set_time_limit(120s)
  tab = open_book("/parties/2", long_book())
  tab.click("Rent by issue")
  tab.click(role(:button, "Rent"))
  first_page = lines(tab)
  expect first_page[..3].map(it => "{it.cut_text("€").1 else ""}") == ["0.00", "0.00", "4.05"]
  tab.click("Next page")
  expect_whole_printout(tab, "Rent by issue", first_page + lines(tab))
}

test "no notice puts a button on a printout" {
  set_time_limit(120s)
  tab = open_tab("/parties/4")
  notice = each("Start my own book", "Download them", "Download what was saved")
  if notice == "Download them" {
    tab.set_storage_full(true)
    write_slip(tab, "Aalsmeer depot", "Spaarne Bloemen", "1")
    tab.click("Save slip")
  } else if notice == "Download what was saved" {
    reload_with(tab, "half a book")
  }

  expect tab.is_visible(notice)
  tab.set_printing(true)
  expect controls(tab).is_empty()
}

test "the Print button prints every line, and leaves the screen as it was" {
  set_time_limit(120s)
  tab = open_tab("/parties/4")
  tab.click("Rent by issue")
  before = tab.screen()
  tab.click("Print")
  expect tab.screen() == before
  tab.set_printing(true)
  expect lines(tab).size == 34
}

test "a printout with no lines says why" {
  set_time_limit(120s)
  tab = open_book("/parties/3", small_book(days_ago(1)))
  tab.click("Rent by issue")
  tab.set_printing(true)
  expect tab.is_visible("Nothing has been issued to Green Roses.")
}
