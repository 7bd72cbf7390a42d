// The lemmas that the proofs about the plan use.
part of handovers

proof fn uses_up_its_route(plan: [Handover], next: Handover, book: Book, ledger: Ledger) {
  require every it in plan { saving(it.route) >= saving(next.route) }
  require every kind: Kind {
    next.load.of(kind) == room_on(next.route, kind, plan, book, ledger)
  }

  claim is_used_up(next.route, plan + [next], book, ledger)
  claim if every kind: Kind { next.load.of(kind) == 0 } {
    is_used_up(next.route, plan, book, ledger)
  }

  filter_all(plan, it => saving(it.route) >= saving(next.route))
  filter_all(plan + [next], it => saving(it.route) >= saving(next.route))
}

proof fn stays_used_up(route: Route, plan: [Handover], next: Handover, book: Book, ledger: Ledger) {
  require is_used_up(route, plan, book, ledger)
  claim is_used_up(route, plan + [next], book, ledger)

  filter_join(plan, [next], it => saving(it.route) >= saving(route))
}
