// The lemmas that the proofs about queues of items use.
part of items

pub proof fn joins_in_turn(queue: [Item], earlier: [Item], more: [Item]) {
  claim joined(queue, earlier + more) == joined(joined(queue, earlier), more)

  if more.size > 0 { joins_in_turn(queue, earlier, more[..more.size - 1]) }
}

pub proof fn copies_stay_together(ahead: [Item], behind: [Item], item: Item, count: Int) {
  require every it in ahead { not is_newer(it, item) }
  require every it in behind { is_newer(it, item) }
  decreases count
  claim joined(ahead + behind, copies(item, count)) == ahead + copies(item, count) + behind

  if count <= 0 { return }
  copies_stay_together(ahead, behind, item, count - 1)
  front = ahead + copies(item, count - 1)
  filter_join(front, behind, it => not is_newer(it, item))
  filter_all(front, it => not is_newer(it, item))
  filter_none(behind, it => not is_newer(it, item))
  filter_join(front, behind, it => is_newer(it, item))
  filter_none(front, it => is_newer(it, item))
  filter_all(behind, it => is_newer(it, item))
}

pub proof fn copies_add_up<T: Exact>(one: T, first: Int, second: Int) {
  require first >= 0 and second >= 0
  decreases second
  claim identical(copies(one, first + second), copies(one, first) + copies(one, second))

  if second > 0 { copies_add_up(one, first, second - 1) }
}

pub proof fn copies_map<T: Exact, U: Exact>(one: T, count: Int, change: fn(T) -> U) {
  decreases count
  claim identical(copies(one, count).map(change), copies(change(one), count))

  if count > 0 { copies_map(one, count - 1, change) }
}
