// What the postings mean for one party, followed one item at a time. None of this runs: the lots,
// the accounts and the pool are proved against it.

part lemmas/items

// One trolley, shelf or bucket. Its rent is due for each day after `free_until`.
pub spec data Item { slip: Int, issued: Int, free_until: Int }

pub spec fn copies<T: Exact>(one: T, count: Int) -> [T] {
  decreases count
  claim result.size == max(0, count) and every it in result { identical(it, one) }

  if count <= 0 { [] } else { copies(one, count - 1) + [one] }
}

pub spec fn is_newer(a: Item, b: Item) -> Bool {
  a.issued > b.issued or (a.issued == b.issued and a.slip > b.slip)
}

// Items queue by the dates of their issues, and then by the slips' numbers. One that comes into
// hand goes behind all those of its own issue that are there already.
pub spec fn joined(queue: [Item], more: [Item]) -> [Item] {
  claim every it in result { queue.has(it) or more.has(it) }

  last = more.last() else return queue
  before = joined(queue, more[..more.size - 1])
  before.filter(it => not is_newer(it, last)) + [last] + before.filter(it => is_newer(it, last))
}

// An item that went on a slip on some day, and that the other side denies getting.
pub spec data Denied { item: Item, slip: Int, day: Int }

// All of one kind that's with one party. An item is either in hand or in dispute, and never both.
pub spec data Holding { in_hand: [Item], in_dispute: [Denied] }

// Only what's in hand pays rent, and all of that does once its free days are over.
pub spec fn paying(holding: Holding, day: Int) -> Int {
  holding.in_hand.count(item => item.free_until < day)
}

pub spec fn after_getting(holding: Holding, count: Int, item: Item) -> Holding {
  Holding { ..holding, in_hand: joined(holding.in_hand, copies(item, count)) }
}

pub spec fn after_giving(holding: Holding, count: Int) -> Holding {
  Holding { ..holding, in_hand: all_but_oldest(holding.in_hand, count) }
}

pub spec fn after_disputing(holding: Holding, count: Int, slip: Int, day: Int) -> Holding {
  denied = oldest(holding.in_hand, count).map(item => Denied { item, slip, day })
  Holding { ..after_giving(holding, count), in_dispute: holding.in_dispute + denied }
}

// The oldest of a slip's disputed items are those that arrived, and the others come back into hand.
pub spec fn after_settling(holding: Holding, slip: Int, day: Int, arrived: Int) -> Holding {
  released =
    joined([], holding.in_dispute.filter(it => it.slip == slip).map(it => resumed(it, day)))
  Holding {
    in_hand: joined(holding.in_hand, all_but_oldest(released, arrived)),
    in_dispute: holding.in_dispute.filter(it => it.slip != slip),
  }
}

// An item comes back with the free days that it had left.
pub spec fn resumed(denied: Denied, day: Int) -> Item {
  Item { ..denied.item, free_until: day + max(0, denied.item.free_until - denied.day) }
}

spec fn oldest(queue: [Item], count: Int) -> [Item] { queue[..max(0, min(count, queue.size))] }

spec fn all_but_oldest(queue: [Item], count: Int) -> [Item] {
  queue[max(0, min(count, queue.size))..]
}
