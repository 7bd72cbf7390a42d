import ./rules/handovers

test "the sample has disputes to settle and handovers to draft" {
  today = Date.from_day_number(20_000)
  book = sample_book(today)
  expect book.slips.count(it => it.status() == :disputed) == 2
  expect handovers.suggest(book, book.ledger(), today).size >= 3
}

type FromNewYear2000 = Int where -100 <= it <= 100

test "there's a sample whatever the clock says" (anywhen: time.DayNumber, days: FromNewYear2000) {
  for day in [anywhen, 10_957 + days] {
    expect sample_book(Date.from_day_number(day)).slips.size == 130
  }
}
