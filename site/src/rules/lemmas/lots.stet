// The lemmas that the proofs about lots use.
part of lots

proof fn joins_at(lots: [Lot], at: Int, lot: Lot) {
  require 0 <= at <= lots.size
  require every it in lots[..at] { not is_newer(item_of(it), item_of(lot)) }
  require every it in lots[at..] { is_newer(item_of(it), item_of(lot)) }
  claim items_in(lots[..at] + [lot] + lots[at..]) == joined(items_in(lots), items_in([lot]))

  items.copies_stay_together(items_in(lots[..at]), items_in(lots[at..]), item_of(lot), lot.count)
}

pub proof fn counts_its_items(lots: [Lot]) {
  claim items_in(lots).size == total(lots)
  claim every day: Day {
    items_in(lots).count(it => it.free_until < day) == past_free_days_on(lots, day)
  }

  if lots.size > 0 { counts_its_items(lots[1..]) }
}

proof fn splits_off_the_front(taken: [Lot], lots: [Lot], part: Positive) {
  require lots.size > 0 and part <= lots[0].count

  spec more = items_in(taken + [Lot { ..lots[0], count: part }])
  claim if part == lots[0].count {
    more + items_in(lots.without(0)) == items_in(taken) + items_in(lots)
  } else {
    more + items_in([Lot { ..lots[0], count: lots[0].count - part }] + lots[1..])
      == items_in(taken) + items_in(lots)
  }

  items.copies_add_up(item_of(lots[0]), part, lots[0].count - part)
}
