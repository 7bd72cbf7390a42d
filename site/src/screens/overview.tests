import test_tabs { css, open_blank_tab, role, wait }
import ../testing/opening { open_book }
import ../testing/reading { rows }

with test_tabs

test "each kind's holdings add up to its fleet, less losses" {
  tab = open_book("/")
  expect tab.texts(css(".fleet h2")) == ["97 trolleys", "195 shelves", "1,000 buckets"]
  expect tab.texts(css(".fleet small"))
    == ["Fleet of 100, less 3 lost", "Fleet of 200, less 5 lost", "Fleet of 1,000, less 0 lost"]
  expect tab.texts(css(".fleet dd")).join(" ") == "79 1 15 2 175 0 20 0 990 10 0 0"
  expect tab.attribute(css("[aria-label='Fleet of trolleys'] .bar .tone-buyer"), "style")
    == "flex-grow: 15;"
}

test "debts are aged, one kind at a time" {
  tab = open_book("/")
  expect rows(tab, ".ageing") == [
    "Bloom Export | 15 |  | – | 3 | 6 | 6 | 2 | €459.60",
    "Green Roses | 1 |  | 1 | – | – | – | – | €0.00",
  ]
  expect tab.attribute(css(".ageing .bar .tone-ripe"), "style") == "flex-grow: 3;"
  expect tab.attribute(css(".ageing tr:last-child .bar"), "style") == "width: 6%;"

  tab.click(role(:tab, "Buckets"))
  expect tab.is_visible("A bucket is free for 7 days, and then costs €0.02 a day.")
  expect rows(tab, ".ageing") == [
    "Green Roses | 10 |  | 10 | – | – | – | – | €0.00",
    "Bloom Export | 0 |  | – | – | – | – | – | €26.00",
  ]
}

test "a page that's left open overnight charges the new day" {
  tab = open_book("/")
  expect tab.texts(css(".stats dd"))[..2] == ["€581.60", "€21.00"]
  wait(24h)
  expect tab.is_visible("Tuesday, March 2, 2027")
  expect tab.texts(css(".stats dd"))[..2] == ["€602.60", "€21.00"]
}

test "the count of open disputes leads to their slips" {
  tab = open_book("/")
  tab.click("1 slip")
  expect tab.texts(css(".row-link")) == ["No. 5"]
}

test "today is the clerk's own day, and not that of UTC" {
  tab = open_blank_tab()
  tab.set_time_zone("Pacific/Honolulu")
  tab.visit("/")
  expect tab.is_visible("Sunday, February 28, 2027")
}
