// The lemmas that the proofs about an account use.
part of account

proof fn denies_each(taken: [Lot], matched: [Return], slip: Int, day: Day) {
  require matched.size == taken.size
  require every at, it in matched {
    identical(it.lot, taken[at]) and it.slip == slip and it.day == day
  }

  claim denied_in(matched) == items_in(taken).map(item => Denied { item, slip, day })

  if taken.size == 0 { return }
  denies_each(taken[1..], matched[1..], slip, day)
  items.copies_map(item_of(taken[0]), taken[0].count, item => Denied { item, slip, day })
}

proof fn resumes_each(disputes: [Return], resumed: [Lot], day: Day) {
  require resumed.size == disputes.size
  require every at, it in disputes {
    resumed[at].count == it.lot.count and item_of(resumed[at]) == items.resumed(denial(it), day)
  }

  claim items_in(resumed) == denied_in(disputes).map(it => items.resumed(it, day))

  if disputes.size == 0 { return }
  resumes_each(disputes[1..], resumed[1..], day)
}

proof fn denials_split_by_slip(disputes: [Return], slip: Int) {
  claim denied_in(disputes.filter(it => it.slip == slip))
    == denied_in(disputes).filter(it => it.slip == slip)
  claim denied_in(disputes.filter(it => it.slip != slip))
    == denied_in(disputes).filter(it => it.slip != slip)

  if disputes.size == 0 { return }
  denials_split_by_slip(disputes[1..], slip)
  head = copies(denial(disputes[0]), disputes[0].lot.count)
  if disputes[0].slip == slip {
    filter_all(head, it => it.slip == slip)
    filter_none(head, it => it.slip != slip)
  } else {
    filter_none(head, it => it.slip == slip)
    filter_all(head, it => it.slip != slip)
  }
}

proof fn splits_by_slip(taken: [Return], slip: Int) {
  claim every after: Day {
    every through: Day {
      whole_rent(taken, after, through)
        == whole_rent(taken.filter(it => it.slip == slip), after, through)
          + whole_rent(taken.filter(it => it.slip != slip), after, through)
    }
  }

  if taken.size > 0 { splits_by_slip(taken[1..], slip) }
}

// Adding up lot by lot gives the same as adding up day by day.
pub proof fn days_add_up(account: Account, after: Day, through: Day) {
  decreases through - after
  claim charged_day_by_day(account, after, through)
    == account.lots.sum(lot => item_days(lot, after, through))
      + account.returns.sum(it => item_days(it.lot, after, min(through, it.day)))

  if through <= after { return }
  days_add_up(account, after, through - 1)

  // Each lot's rent is that of the days before, and that of the last day.
  sum_splits(
    account.lots,
    lot => item_days(lot, after, through),
    lot => item_days(lot, after, through - 1),
    lot => if lot.free_until < through { lot.count } else { 0 },
  )

  // So is each returned lot's, except that it stops on the day of the return.
  sum_splits(
    account.returns,
    it => item_days(it.lot, after, min(through, it.day)),
    it => item_days(it.lot, after, min(through - 1, it.day)),
    it => if it.lot.free_until < through <= it.day { it.lot.count } else { 0 },
  )
}

pub proof fn sum_splits<T: Exact>(
  items: [T],
  whole: fn(T) -> Int,
  first: fn(T) -> Int,
  second: fn(T) -> Int,
) {
  require every item in items { whole(item) == first(item) + second(item) }
  claim items.sum(whole) == items.sum(first) + items.sum(second)

  if items.size > 0 { sum_splits(items[1..], whole, first, second) }
}
