// A lot is some equipment of one kind that a party got on one slip, and hasn't handed on yet.
import ./items { Item, copies, is_newer, joined }

part lemmas/lots

// Days are counted from 1970, so that ages and rent are plain sums.
pub type Day = Int
pub type Positive = Int where it > 0

// A stretch of rent that a dispute ended: the days after `after`, up to and including `through`.
// It points to the one before, so that lots can share a long history and needn't copy it.
pub data Spell { after: Day, through: Day, earlier: Frozen<Spell>? = none }

pub data Lot {
  slip: Int,
  issued: Day,
  // Rent is due for each day after this one.
  free_until: Day,
  count: Positive,
  // The rent that ran before each dispute that these items have come back from.
  earlier: Frozen<Spell>? = none,
}

// The rent for the days after `after`, up to and including `through`, as items times days.
pub fn Lot.rent_days(self, after: Day, through: Day) -> Int {
  @count * max(0, through - max(after, @free_until))
}

// How many of those same days each item was charged for before its disputes.
pub fn Lot.earlier_days(self, after: Day, through: Day) -> Int {
  claim result == days_in(@earlier, after, through)

  var days = 0, next = @earlier
  while next is some(spell) {
    days += max(0, min(through, spell.through) - max(after, spell.after))
    next = spell.earlier
  }

  days
}

pub spec fn days_in(spells: Frozen<Spell>?, after: Day, through: Day) -> Int {
  spell = spells else return 0
  max(0, min(through, spell.through) - max(after, spell.after))
    + days_in(spell.earlier, after, through)
}

// The rent that these lots ran up before their disputes, as items times days.
pub spec fn earlier_rent(lots: [Lot], after: Day, through: Day) -> Int {
  lots.sum(lot => lot.count * days_in(lot.earlier, after, through))
}

pub fn count_items(lots: [Lot]) -> Int { lots.sum(lot => lot.count) }

pub spec fn total(lots: [Lot]) -> Int { lots.sum(lot => lot.count) }

pub spec fn is_oldest_first(lots: [Lot]) -> Bool {
  every later in 0..lots.size {
    every earlier in 0..later { not is_newer(item_of(lots[earlier]), item_of(lots[later])) }
  }
}

pub spec fn item_of(lot: Lot) -> Item {
  Item { slip: lot.slip, issued: lot.issued, free_until: lot.free_until }
}

pub spec fn items_in(lots: [Lot]) -> [Item] {
  lots.flat_map(lot => copies(item_of(lot), lot.count))
}

// How many of these items are past their free days on a day.
pub spec fn past_free_days_on(lots: [Lot], day: Day) -> Int {
  lots.sum(lot => if lot.free_until < day { lot.count } else { 0 })
}

// Puts a lot in its place by age. Those of one day go in the order of their slips.
pub fn insert_by_age(edit lots: List<Lot>, lot: Lot) {
  proved require is_oldest_first(lots)
  claim is_oldest_first(lots)
  claim items_in(lots) == joined(items_in(old lots), items_in([lot]))

  var at = lots.size
  while at > 0 and (lot.issued, lot.slip) < (lots[at - 1].issued, lots[at - 1].slip) { at -= 1 }
  proof joins_at(lots, at, lot)
  lots.insert(at, lot)
}

pub fn insert_all(edit lots: List<Lot>, more: [Lot]) {
  proved require is_oldest_first(lots)
  claim is_oldest_first(lots) and total(lots) == total(old lots) + total(more)
  claim every day: Day {
    past_free_days_on(lots, day) == past_free_days_on(old lots, day) + past_free_days_on(more, day)
  }

  claim every after: Day {
    every through: Day {
      earlier_rent(lots, after, through)
        == earlier_rent(old lots, after, through) + earlier_rent(more, after, through)
    }
  }

  claim items_in(lots) == joined(items_in(old lots), items_in(more))

  for at, lot in more {
    invariant items_in(lots) == joined(items_in(old lots), items_in(more[..at]))

    insert_by_age(edit lots, lot)
    proof items.joins_in_turn(items_in(old lots), items_in(more[..at]), items_in([lot]))
  }
}

// Takes the `count` oldest items. If that's only part of a lot, the rest of it keeps its dates.
pub fn take_oldest(edit lots: List<Lot>, count: Int) -> List<Lot> {
  proved require is_oldest_first(lots) and 0 <= count <= total(lots)
  claim total(result) == count and total(lots) == total(old lots) - count

  // Every item keeps its dates and its place in the queue, and the rent from before its disputes.
  claim items_in(result) + items_in(lots) == items_in(old lots)
  claim every after: Day {
    every through: Day {
      earlier_rent(result, after, through) + earlier_rent(lots, after, through)
        == earlier_rent(old lots, after, through)
    }
  }

  // These two follow from the queue's being kept, but the proofs about an account need them said of
  // lots. `settle` needs the first to show that what arrived ran up no more rent, and both it and
  // `hand_on` need the second to show that the past is kept.
  claim every taken in result {
    any lot in old lots { lot.free_until == taken.free_until }
  }

  claim every day: Day {
    past_free_days_on(result, day) + past_free_days_on(lots, day)
      == past_free_days_on(old lots, day)
  }

  var taken = List<Lot>(), wanted = count
  while wanted > 0 {
    invariant wanted >= 0 and total(taken) + wanted == count
    invariant total(taken) + total(lots) == total(old lots)

    // What's been taken and what's left are still the same queue.
    invariant items_in(taken) + items_in(lots) == items_in(old lots)

    // Nothing that's been taken is newer than anything that's left, so the next goes at the end.
    invariant is_oldest_first(taken) and is_oldest_first(lots)
    invariant every gone in taken {
      every left in lots { not is_newer(item_of(gone), item_of(left)) }
    }

    oldest = lots[0]
    part = min(wanted, oldest.count)

    // The items that are taken leave the front of the queue, and the others stay as they were.
    proof splits_off_the_front(taken, lots, part)
    taken.push(Lot { ..oldest, count: part })
    if part == oldest.count { _ = lots.remove(0) } else { lots[0].count -= part }
    wanted -= part
  }

  taken
}
