import ../rules/handovers { suggest }
import ../rules/plan_model { Market, today }
import ../worked_book { days_ago, worked_book }

test "every suggestion can be drafted and saved, in either order, and then none is left" (
  market: Market,
  is_reversed: Bool,
) {
  set_time_limit(120s)
  var book = market.book()
  plan = suggest(book, book.ledger())
  for handover in if is_reversed { plan.reversed() } else { plan } {
    slip = draft_for(handover, today).to_slip(book)
    (buyer, grower) = handover.pair()
    expect slip.movement == :handover(buyer, grower) and slip.date == today
    for kind in Kind.all {
      expect slip.lines.of(kind) == Line { count: handover.load.of(kind) }
    }

    _ = book.add_slip(slip, today)
  }

  expect suggest(book, book.ledger()).is_empty()
}

test "a correction that changes nothing gives back its slip, whatever happened on it" {
  book = worked_book()
  var settled = Slip { ..book.slips[4], settled_on: days_ago(3), note: "Found at the dock." }
  settled.lines.trolleys.arrived = 1
  for slip in book.slips + [settled] {
    expect correction_of(slip, book).to_slip(book) == Slip { ..slip, number: 0 }
  }
}
