// Shares out the buyers' empties among the nearby growers who need them.
import time { Date }
import ./account { agreed_in }
import ./book { Book, is_sound }
import ./equipment { Kind, PerKind }
import ./ledger { Ledger, follows }
import ./lots { Day }
import ./meaning { gain, gain_before }
import ./parties { Party }
import ./postings { PartyId, Quantity, only_if }
import ./routes { Route, is_worthwhile, saving, worthwhile_routes }

part lemmas/handovers

pub data Handover { route: Route, load: PerKind<Quantity> }

// A buyer and a grower.
pub type Pair = (PartyId, PartyId)

pub fn Handover.pair(self) -> Pair { (@route.buyer.id, @route.grower.id) }

// What a party holds undisputed beyond its working stock. It's negative if the party is short.
pub fn surplus(book: Book, ledger: Ledger, party: PartyId, kind: Kind) -> Int {
  claim result == agreed_in(ledger.of(kind).account(party)) - working_stock(book, party, kind)

  ledger.of(kind).agreed(party) - working_stock(book, party, kind)
}

fn working_stock(book: Book, party: PartyId, kind: Kind) -> Quantity {
  claim if is_sound(book) {
    every it in book.parties { it.id != party or result == it.working_stock.of(kind) }
  }

  if book.party(party) is some(found) { found.working_stock.of(kind) } else { 0 }
}

// The ledger already counts a slip that's ahead, so it can't say what these parties have today.
pub fn left_out(book: Book, today: Date) -> List<Party> {
  claim identical(
    result,
    book.parties.filter(it => it.role != :depot and is_on_a_slip_ahead(it.id, book, today)),
  )

  ahead = book.slips.filter(slip => slip.is_ahead(today))
  book.parties.filter(it => it.role != :depot and ahead.any(slip => slip.names(it.id)))
}

spec fn is_on_a_slip_ahead(party: PartyId, book: Book, today: Date) -> Bool {
  any slip in book.slips { slip.is_ahead(today) and slip.names(party) }
}

spec fn is_ruled_out(route: Route, book: Book, today: Date, skipped: [Pair]) -> Bool {
  skipped.has((route.buyer.id, route.grower.id))
    or is_on_a_slip_ahead(route.buyer.id, book, today)
    or is_on_a_slip_ahead(route.grower.id, book, today)
}

// Each route, from the best down, carries as much as is still spare and still needed. So the
// handovers can all be made, in any order.
pub fn suggest(book: Book, ledger: Ledger, today: Date, skipped: [Pair] = []) -> List<Handover> {
  // All of a buyer's handovers together take nothing that's disputed, and leave its working stock.
  claim every party: PartyId {
    every kind: Kind {
      sent(result, party, kind)
        <= max(0, agreed_in(ledger.of(kind).account(party)) - working_stock(book, party, kind))
    }
  }

  // Whatever the dates on its slips, the buyer has those items undisputed as today ends, and as
  // every later day does. So none is in dispute today, has yet to come, or is wanted for a later
  // slip.
  claim if follows(ledger, book.slips, book.terms) {
    every party: PartyId {
      every kind: Kind {
        can_spare(sent(result, party, kind), party, kind, book, today)
      }
    }
  }

  // No grower gets, and so pays rent for, more than it needs.
  claim every party: PartyId {
    every kind: Kind {
      received(result, party, kind)
        <= max(0, working_stock(book, party, kind) - agreed_in(ledger.of(kind).account(party)))
    }
  }

  claim every it in result {
    is_worthwhile(it.route, book)
      and not is_ruled_out(it.route, book, today, skipped)
      and any kind: Kind { it.load.of(kind) > 0 }
  }

  claim every later in 0..result.size {
    every earlier in 0..later { saving(result[earlier].route) >= saving(result[later].route) }
  }

  // Each handover carries all that those above it have left spare and needed.
  claim every at, it in result {
    every kind: Kind {
      it.load.of(kind) == room_on(it.route, kind, result[..at], book, ledger)
    }
  }

  // No trip is missed. On any route that could be made, the buyer's empties or the grower's need
  // are used up by the handovers that save at least as much.
  claim every route: Route {
    if is_worthwhile(route, book) and not is_ruled_out(route, book, today, skipped) {
      is_used_up(route, result, book, ledger)
    }
  }

  var planned = List<Handover>()
  ranked = worthwhile_routes(book)
  absent = left_out(book, today)
  for at, route in ranked {
    invariant every it in planned {
      every next in at..ranked.size { saving(it.route) >= saving(ranked[next]) }
    }

    invariant every it in planned { not is_ruled_out(it.route, book, today, skipped) }
    invariant every later in 0..planned.size {
      every earlier in 0..later {
        saving(planned[earlier].route) >= saving(planned[later].route)
      }
    }

    invariant every done in ranked[..at] {
      is_ruled_out(done, book, today, skipped) or is_used_up(done, planned, book, ledger)
    }

    if skipped.has((route.buyer.id, route.grower.id)) { continue }
    if absent.any(it => it.id == route.buyer.id or it.id == route.grower.id) { continue }
    prove not is_ruled_out(route, book, today, skipped)
    load = PerKind {
      trolleys: largest_load(book, ledger, planned, route, :trolley),
      shelves: largest_load(book, ledger, planned, route, :shelf),
      buckets: largest_load(book, ledger, planned, route, :bucket),
    }

    // This load uses up its own route, and no load makes room on an earlier one.
    proof uses_up_its_route(planned, Handover { route, load }, book, ledger)
    prove every done in ranked[..at] {
      if is_used_up(done, planned, book, ledger) {
        is_used_up(done, planned + [Handover { route, load }], book, ledger)
      }
    } by {
      stays_used_up(done, planned, Handover { route, load }, book, ledger)
    }

    if Kind.all.any(kind => load.of(kind) > 0) { planned.push(Handover { route, load }) }
  }

  // Any route that could be made has the same parties and the same saving as a ranked one.
  prove every route: Route {
    if is_worthwhile(route, book) and not is_ruled_out(route, book, today, skipped) {
      is_used_up(route, planned, book, ledger)
    }
  } by {
    if ranked.first_where(it => routes.is_alike(it, route)) is some(alike) {
      prove is_used_up(alike, planned, book, ledger)
      filter_same(
        planned,
        it => saving(it.route) >= saving(route),
        it => saving(it.route) >= saving(alike),
      )
    }
  }

  prove every party: PartyId {
    every kind: Kind {
      not follows(ledger, book.slips, book.terms)
        or can_spare(sent(planned, party, kind), party, kind, book, today)
    }
  } by {
    if follows(ledger, book.slips, book.terms) { has_it_today(planned, party, kind, book, today) }
  }

  planned
}

fn largest_load(
  book: Book,
  ledger: Ledger,
  planned: [Handover],
  route: Route,
  kind: Kind,
) -> Quantity {
  claim result == room_on(route, kind, planned, book, ledger)

  (buyer, grower) = (route.buyer.id, route.grower.id)
  spare = surplus(book, ledger, buyer, kind)
    - planned.sum(it => if it.route.buyer.id == buyer { it.load.of(kind) } else { 0 })
  needed = -surplus(book, ledger, grower, kind)
    - planned.sum(it => if it.route.grower.id == grower { it.load.of(kind) } else { 0 })
  max(0, min(spare, needed))
}

// How many more items a route could carry, once a plan has been carried out.
spec fn room_on(route: Route, kind: Kind, plan: [Handover], book: Book, ledger: Ledger) -> Int {
  (buyer, grower) = (route.buyer.id, route.grower.id)
  buyer_holds = agreed_in(ledger.of(kind).account(buyer)) - sent(plan, buyer, kind)
  grower_holds = agreed_in(ledger.of(kind).account(grower)) + received(plan, grower, kind)
  max(
    0,
    min(
      buyer_holds - working_stock(book, buyer, kind),
      working_stock(book, grower, kind) - grower_holds,
    ),
  )
}

spec fn is_used_up(route: Route, plan: [Handover], book: Book, ledger: Ledger) -> Bool {
  as_good = plan.filter(it => saving(it.route) >= saving(route))
  every kind: Kind { room_on(route, kind, as_good, book, ledger) == 0 }
}

spec fn can_spare(count: Int, party: PartyId, kind: Kind, book: Book, today: Date) -> Bool {
  count == 0 or every day: Day {
    day <= today.day_number()
      or count <= book.slips.sum(slip => gain_before(slip, kind, party, day))
  }
}

spec fn sent(plan: [Handover], party: PartyId, kind: Kind) -> Int {
  plan.sum(it => if it.route.buyer.id == party { it.load.of(kind) } else { 0 })
}

spec fn received(plan: [Handover], party: PartyId, kind: Kind) -> Int {
  plan.sum(it => if it.route.grower.id == party { it.load.of(kind) } else { 0 })
}

// What the handovers save together, which is zero if they'd take as much driving as they replace.
pub fn total_saved_meters(plan: [Handover]) -> Int {
  claim result == max(0, first_trips(plan) - plan.sum(it => it.route.direct_meters))

  var trips = Map<PartyId, Int>()
  for at, it in plan {
    invariant trips.values().sum() == first_trips(plan[..at])
    invariant every party: PartyId { trips.has(party) == is_in(plan[..at], party) }

    _ = trips.get_or_insert(it.route.buyer.id, it.route.buyers_meters)
    _ = trips.get_or_insert(it.route.grower.id, it.route.growers_meters)
  }

  max(0, trips.values().sum() - plan.sum(it => it.route.direct_meters))
}

// A party's trip to its depot counts on the first handover that it's in, and on no other.
spec fn first_trips(plan: [Handover]) -> Int {
  route = plan.last()?.route else return 0
  earlier = plan[..plan.size - 1]
  (buyer, grower) = (route.buyer.id, route.grower.id)
  first_trips(earlier)
    + only_if(not is_in(earlier, buyer), route.buyers_meters)
    + only_if(not is_in(earlier, grower) and grower != buyer, route.growers_meters)
}

spec fn is_in(plan: [Handover], party: PartyId) -> Bool {
  any it in plan { it.route.buyer.id == party or it.route.grower.id == party }
}
