// The lemmas that the proofs about a statement use.
part of statement

// Adding up lot by lot gives the same as adding up stretch by stretch.
proof fn items_add_up(held: Account, taken: [Return], stretches: [Stretch]) {
  require is_permutation(taken, held.gone + held.disputes)
  claim taken.sum(it => cost_of(it.lot, it.day, stretches))
      + held.lots.sum(lot => cost_of(lot, none, stretches))
    == stretches.sum(it => it.daily_rent.units * charged_day_by_day(held, it.after, it.through))

  last = stretches.last() else return
  earlier = stretches[..stretches.size - 1]
  items_add_up(held, taken, earlier)
  adds_a_stretch(taken, it => it.lot, it => it.day, earlier, last)
  adds_a_stretch(held.lots, lot => lot, _ => none, earlier, last)
  item_days_add_up(held, taken, last)
}

proof fn adds_a_stretch<T: Exact>(
  items: [T],
  lot: fn(T) -> Lot,
  left: fn(T) -> Day?,
  earlier: [Stretch],
  last: Stretch,
) {
  claim items.sum(it => cost_of(lot(it), left(it), earlier + [last]))
    == items.sum(it => cost_of(lot(it), left(it), earlier))
      + last.daily_rent.units * items.sum(it => item_days_in(lot(it), left(it), last))

  if items.size > 0 { adds_a_stretch(items[1..], lot, left, earlier, last) }
}

proof fn item_days_add_up(held: Account, taken: [Return], stretch: Stretch) {
  require is_permutation(taken, held.gone + held.disputes)
  claim taken.sum(it => item_days_in(it.lot, it.day, stretch))
      + held.lots.sum(lot => item_days_in(lot, none, stretch))
    == charged_day_by_day(held, stretch.after, stretch.through)

  (after, through) = (stretch.after, stretch.through)
  account.days_add_up(held, after, through)
  permutation_sum(taken, held.gone + held.disputes, it => item_days_in(it.lot, it.day, stretch))

  // Each item is gone, in dispute or in hand, and carries its own rent wherever it is.
  prove held.gone.sum(it => item_days_in(it.lot, it.day, stretch))
    == whole_rent(held.gone, after, through)
  prove held.disputes.sum(it => item_days_in(it.lot, it.day, stretch))
    == whole_rent(held.disputes, after, through)
  prove held.lots.sum(lot => item_days_in(lot, none, stretch))
    == earlier_rent(held.lots, after, through)
      + held.lots.sum(lot => item_days(lot, after, through))
}
