import test_tabs { css }
import ../testing/dates { days_ago }
import ../testing/fixtures { party_at, small_book }
import ../testing/opening { open_book }
import ../testing/reading { rows }

with test_tabs

test "the slips are listed newest first, and can be searched and opened" {
  tab = open_book("/slips")
  expect rows(tab, ".slips") == [
    "No. 7 | Feb 28, 2027 | Auction | Lost | 3 | 5 | 0 | Agreed",
    "No. 6 | Feb 27, 2027 | Auction | Green Roses | 1 | 0 | 10 | Agreed",
    "No. 5 | Feb 19, 2027 | Auction | Bloom Export | 5 | 0 | 0 | Disputed",
    "No. 4 | Feb 14, 2027 | Bloom Export | Auction | 4 | 0 | 100 | Agreed",
    "No. 3 | Feb 9, 2027 | Auction | Bloom Export | 6 | 0 | 0 | Agreed",
    "No. 2 | Jan 25, 2027 | Auction | Bloom Export | 10 | 20 | 100 | Agreed",
    "No. 1 | Jan 1, 2027 | New equipment | Auction | 100 | 200 | 1,000 | Agreed",
  ]

  tab.type(css("input[type=search]"), "roses")
  expect test_tabs.becomes_true(1s, () => tab.texts(css(".row-link")) == ["No. 6"])
  tab.click("No. 6")
  expect tab.address() == "/slips/6"
}

test "an empty selection of slips doesn't say that the book has none" {
  (address, message) = each(
    ("/slips?only_disputed=true", "No slip is in dispute."),
    ("/slips?only_ahead=true", "No slip is dated or settled after today."),
    ("/parties/4", "Yard isn't on any slip yet."),
    ("/parties/2", "Bloom Export isn't on any slip yet."),
  )

  var book = small_book(days_ago(1))
  _ = book.add_party(party_at("Yard", :depot, 52))
  tab = open_book(address, book)
  if address == "/parties/2" { tab.click("Its slips") }
  expect tab.is_visible(message)
}
