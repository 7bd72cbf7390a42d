import time { Date }
import ../testing/fixtures { buyer, counts, depot, grower, party_at, slip_of, small_book }
import ./equipment { Count }
import ./parties { Role }
import ./places { Degrees, meters_between }

const today = Date.from_day_number(20_000)

fn issue(edit book: Book, to: PartyId, sent: PerKind<Count>) {
  _ = book.add_slip(slip_of(today, :handover(depot, to), sent), today)
}

fn loads(book: Book, skipped: [Pair] = []) -> List<Text> {
  suggest(book, book.ledger(), today, skipped).map(
    it => "{it.route.buyer.name} to {it.route.grower.name}: {it.load.trolleys} {it.load.shelves} {it.load.buckets}"
  )
}

test "a load is what's both spare and needed" {
  var book = small_book(today)
  expect loads(book).is_empty()
  issue(edit book, buyer, counts(10, 5, 80))
  issue(edit book, grower, counts(1, 0, 10))
  expect loads(book) == ["Bloom Export to Green Roses: 8 0 20"]

  route = copy suggest(book, book.ledger(), today)[0].route
  expect (route.direct_meters, route.depot_meters()) == (5600, 11_100 + 16_700)
}

test "nothing that's disputed is offered, whichever side the buyer is on" {
  var book = small_book(today)
  _ = book.add_slip(
    slip_of(today, :handover(depot, buyer), counts(10, 0, 0), counts(3, 0, 0)),
    today,
  )
  expect loads(book) == ["Bloom Export to Green Roses: 5 0 0"]
  _ = book.add_slip(
    slip_of(today, :handover(buyer, depot), counts(4, 0, 0), counts(4, 0, 0)),
    today,
  )
  expect loads(book) == ["Bloom Export to Green Roses: 1 0 0"]
}

test "the best saving is served first, unless it's skipped" {
  var book = small_book(today)
  issue(edit book, buyer, counts(17, 0, 0))
  _ = book.add_party(party_at("Tulips", :grower, 52.28, stock: counts(9, 0, 0)))
  expect loads(book) == ["Bloom Export to Green Roses: 12 0 0", "Bloom Export to Tulips: 3 0 0"]
  expect loads(book, [(buyer, grower)]) == ["Bloom Export to Tulips: 9 0 0"]
}

test "two buyers share one grower's need" {
  var book = small_book(today)
  second = book.add_party(party_at("Posies", :buyer, 52.36))
  issue(edit book, buyer, counts(20, 0, 0))
  issue(edit book, second, counts(5, 0, 0))
  expect loads(book) == ["Posies to Green Roses: 5 0 0", "Bloom Export to Green Roses: 7 0 0"]
}

test "a trip that's too long, or that saves nothing, isn't suggested" {
  var book = small_book(today)
  issue(edit book, buyer, counts(10, 0, 0))
  book.nearby_km = 5
  expect loads(book).is_empty()
  book.nearby_km = 6
  expect loads(book).size == 1
  _ = book.add_party(party_at("South yard", :depot, 52.30))
  _ = book.add_party(party_at("North yard", :depot, 52.36))
  expect loads(book).is_empty()
}

// A party's place, in hundredths of a degree from the first depot, and what it has spare or lacks.
type Offset = Int where 0 <= it <= 15
type Few = Int where 1 <= it <= 4
data Trader { role: Role, north: Offset, east: Offset, trolleys: Few }

test "the total is each party's one trip to its nearest depot, less the direct trips" (
  traders: [Trader; 8],
  skips_first: Bool,
) {
  var book = small_book(today)
  for at, trader in traders {
    stock = counts(if trader.role == :grower { trader.trolleys } else { 0 }, 0, 0)
    var party = party_at("Trader {at}", trader.role, 52.20, stock: stock)
    party.place.latitude += Degrees.units(trader.north * 10_000)
    party.place.longitude += Degrees.units(trader.east * 10_000)
    id = book.add_party(party)
    if trader.role == :buyer { issue(edit book, id, counts(trader.trolleys, 0, 0)) }
  }

  var plan = suggest(book, book.ledger(), today)
  if skips_first and plan.first()?.pair() is some(pair) {
    plan = suggest(book, book.ledger(), today, [pair])
  }

  depots = book.parties.filter(it => it.role == :depot)
  var saved = -plan.sum(it => meters_between(it.route.buyer.place, it.route.grower.place))
  for party in book.parties {
    if plan.any(it => it.route.buyer == party or it.route.grower == party) {
      saved += depots.map(it => meters_between(party.place, it.place)).min()
        else panic("there's a depot")
    }
  }

  expect total_saved_meters(plan) == max(0, saved)
}
