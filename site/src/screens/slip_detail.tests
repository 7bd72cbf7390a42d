import test_tabs { css }
import ../worked_book { open_book }

with test_tabs

test "a return shows its sides, and the issues that it was matched to" {
  tab = open_book("/slips/4")
  expect tab.texts(css(".sides a")) == ["Bloom Export", "Auction"]
  expect tab.texts(css(".paper li")) == ["4 trolleys", "100 buckets"]
  expect tab.texts(css(".matches li")) == [
    "4 trolleys Issued Jan 25, 2027, kept 20 days No. 2",
    "100 buckets Issued Jan 25, 2027, kept 20 days No. 2",
  ]
}

test "a slip that doesn't exist says so" {
  expect open_book("/slips/8").is_visible("There's no slip 8")
}
