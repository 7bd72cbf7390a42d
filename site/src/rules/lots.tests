fn lot(slip: Int, issued: Day, count: Positive) -> Lot {
  Lot { slip, issued, free_until: issued + 3, count }
}

test "a return uses up the oldest lot, and splits the next" {
  var lots: List<Lot> = [lot(1, 10, 4), lot(2, 12, 6), lot(3, 15, 1)]
  expect take_oldest(edit lots, 5) == [lot(1, 10, 4), lot(2, 12, 1)]
  expect lots == [lot(2, 12, 5), lot(3, 15, 1)]
}

test "nothing or everything can be taken" {
  var lots: List<Lot> = [lot(1, 10, 4)]
  expect take_oldest(edit lots, 0).is_empty()
  expect take_oldest(edit lots, 4) == [lot(1, 10, 4)]
  expect lots.is_empty()
}

test "a lot goes in by its day, and then by its slip" {
  var lots: List<Lot> = [lot(5, 10, 1), lot(3, 12, 1)]
  insert_by_age(edit lots, lot(2, 12, 1))
  insert_by_age(edit lots, lot(9, 8, 1))
  insert_by_age(edit lots, lot(1, 20, 1))
  expect lots.map(it => it.slip) == [9, 5, 2, 3, 1]
}
