// Shares out the buyers' empties among the nearby growers who need them.
import ./account { agreed_in }
import ./book { Book }
import ./equipment { Kind, PerKind }
import ./ledger { Ledger }
import ./postings { Amount, PartyId, only_if }
import ./routes { Route, is_worthwhile, worthwhile_routes }

pub data Handover { route: Route, load: PerKind<Amount> }

// A buyer and a grower.
pub type Pair = (PartyId, PartyId)

pub fn Handover.pair(self) -> Pair { (@route.buyer.id, @route.grower.id) }

// What a party holds undisputed beyond its working stock. It's negative if the party is short.
pub fn surplus(book: Book, ledger: Ledger, party: PartyId, kind: Kind) -> Int {
  claim result == agreed_in(ledger.of(kind).account(party)) - working_stock(book, party, kind)

  ledger.of(kind).agreed(party) - working_stock(book, party, kind)
}

fn working_stock(book: Book, party: PartyId, kind: Kind) -> Amount {
  if book.party(party) is some(found) { found.working_stock.of(kind) } else { 0 }
}

// Each route, from the best down, carries as much as is still spare and still needed. So the
// handovers can all be made, in any order.
pub fn suggest(book: Book, ledger: Ledger, skipped: [Pair] = []) -> List<Handover> {
  // All of a buyer's handovers together take nothing that's disputed, and leave its working stock.
  claim every party: PartyId {
    every kind: Kind {
      sent(result, party, kind)
        <= max(0, agreed_in(ledger.of(kind).account(party)) - working_stock(book, party, kind))
    }
  }

  // No grower gets, and so pays rent for, more than it needs.
  claim every party: PartyId {
    every kind: Kind {
      received(result, party, kind)
        <= max(0, working_stock(book, party, kind) - agreed_in(ledger.of(kind).account(party)))
    }
  }

  claim every it in result { is_worthwhile(it.route, book) }

  var planned = List<Handover>()
  for route in worthwhile_routes(book) {
    if skipped.has((route.buyer.id, route.grower.id)) { continue }
    load = PerKind {
      trolleys: largest_load(book, ledger, planned, route, :trolley),
      shelves: largest_load(book, ledger, planned, route, :shelf),
      buckets: largest_load(book, ledger, planned, route, :bucket),
    }

    if Kind.all.any(kind => load.of(kind) > 0) { planned.push(Handover { route, load }) }
  }

  planned
}

fn largest_load(
  book: Book,
  ledger: Ledger,
  planned: [Handover],
  route: Route,
  kind: Kind,
) -> Amount {
  (buyer, grower) = (route.buyer.id, route.grower.id)
  spare = surplus(book, ledger, buyer, kind)
    - planned.sum(it => if it.route.buyer.id == buyer { it.load.of(kind) } else { 0 })
  needed = -surplus(book, ledger, grower, kind)
    - planned.sum(it => if it.route.grower.id == grower { it.load.of(kind) } else { 0 })
  max(0, min(spare, needed))
}

spec fn sent(plan: [Handover], party: PartyId, kind: Kind) -> Int {
  plan.sum(it => if it.route.buyer.id == party { it.load.of(kind) } else { 0 })
}

spec fn received(plan: [Handover], party: PartyId, kind: Kind) -> Int {
  plan.sum(it => if it.route.grower.id == party { it.load.of(kind) } else { 0 })
}

// What the handovers save together, which is zero if they'd take as much driving as they replace.
pub fn total_saved_meters(plan: [Handover]) -> Int {
  claim result == max(0, first_trips(plan) - plan.sum(it => it.route.direct_meters))

  var trips = Map<PartyId, Int>()
  for at, it in plan {
    invariant trips.values().sum() == first_trips(plan[..at])
    invariant every party: PartyId { trips.has(party) == is_in(plan[..at], party) }

    _ = trips.get_or_insert(it.route.buyer.id, it.route.buyers_meters)
    _ = trips.get_or_insert(it.route.grower.id, it.route.growers_meters)
  }

  max(0, trips.values().sum() - plan.sum(it => it.route.direct_meters))
}

// A party's trip to its depot counts on the first handover that it's in, and on no other.
spec fn first_trips(plan: [Handover]) -> Int {
  route = plan.last()?.route else return 0
  earlier = plan[..plan.size - 1]
  (buyer, grower) = (route.buyer.id, route.grower.id)
  first_trips(earlier)
    + only_if(not is_in(earlier, buyer), route.buyers_meters)
    + only_if(not is_in(earlier, grower) and grower != buyer, route.growers_meters)
}

spec fn is_in(plan: [Handover], party: PartyId) -> Bool {
  any it in plan { it.route.buyer.id == party or it.route.grower.id == party }
}
