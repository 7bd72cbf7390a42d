import ./rules/handovers

test "the sample has disputes to settle and handovers to draft" {
  book = sample_book(Date.from_day_number(20_000))
  expect book.slips.count(it => it.status() == :disputed) == 2
  expect handovers.suggest(book, book.ledger()).size >= 3
}
