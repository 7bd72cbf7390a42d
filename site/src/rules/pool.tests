import ./book { usual_terms }

const depot = 1
const buyer = 2

fn history_with(take more: List<Posting>) -> List<Posting> {
  [
    Posting { slip: 1, day: 0, change: :purchase(depot, 100) },
    Posting { slip: 2, day: 1, change: :handover(depot, buyer, 10, 0) },
  ] + more
}

fn pool_of(take history: List<Posting>) -> Pool {
  history.sort_by(it => it.day)
  Pool(:trolley, history, Schedule(usual_terms))
}

test "a loss leaves the fleet as it was, and comes off the holder's account" {
  pool = pool_of(history_with([Posting { slip: 3, day: 2, change: :loss(buyer, 4) }]))
  expect (pool.fleet, pool.lost) == (100, 4)
  expect (pool.account(depot).agreed(), pool.account(buyer).agreed()) == (90, 6)
}

test "disputed items stay with the sender, who can't hand them on again" {
  disputed = Posting { slip: 3, day: 2, change: :handover(buyer, depot, 5, 3) }
  pool = pool_of(history_with([disputed]))
  expect (pool.account(buyer).agreed(), pool.account(buyer).disputed()) == (2, 3)
  expect pool.account(depot).agreed() == 95

  again = Posting { slip: 4, day: 2, change: :handover(buyer, depot, 3, 0) }
  expect pool_of(history_with([disputed, again])) fails Shortfall {
    slip: 4,
    party: 2,
    kind: :trolley,
    held: 2,
    wanted: 3,
  }
}
