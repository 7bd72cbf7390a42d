// The lemmas that the proofs about the plan use.
part of handovers

proof fn uses_up_its_route(plan: [Handover], next: Handover, book: Book, ledger: Ledger) {
  require every it in plan { saving(it.route) >= saving(next.route) }
  require every kind: Kind {
    next.load.of(kind) == room_on(next.route, kind, plan, book, ledger)
  }

  claim is_used_up(next.route, plan + [next], book, ledger)
  claim if every kind: Kind { next.load.of(kind) == 0 } {
    is_used_up(next.route, plan, book, ledger)
  }

  filter_all(plan, it => saving(it.route) >= saving(next.route))
  filter_all(plan + [next], it => saving(it.route) >= saving(next.route))
}

proof fn stays_used_up(route: Route, plan: [Handover], next: Handover, book: Book, ledger: Ledger) {
  require is_used_up(route, plan, book, ledger)
  claim is_used_up(route, plan + [next], book, ledger)

  filter_join(plan, [next], it => saving(it.route) >= saving(route))
}

// A party that's on a slip that's ahead sends nothing. Any other holds, from today on, just what
// all of its slips add up to.
proof fn has_it_today(plan: [Handover], party: PartyId, kind: Kind, book: Book, today: Date) {
  require every it in plan { not is_on_a_slip_ahead(it.route.buyer.id, book, today) }
  require sent(plan, party, kind) <= max(0, book.slips.sum(slip => gain(slip, kind, party)))
  claim can_spare(sent(plan, party, kind), party, kind, book, today)

  if is_on_a_slip_ahead(party, book, today) { return }

  prove every day: Day {
    day <= today.day_number()
      or book.slips.sum(slip => gain(slip, kind, party))
        == book.slips.sum(slip => gain_before(slip, kind, party, day))
  }
}
