// The suggested handovers are compared with a slow model, which finds a home for one item at a
// time. It works from what was drawn, and never looks at the book, the ledger or the routes.
import time { Date }
import ../testing/fixtures { counts, party_at, slip_of }
import ./book { Book }
import ./equipment { Count, Kind, PerKind, per_kind }
import ./handovers { Pair, suggest }
import ./parties { Role }
import ./places { Degrees, Place, meters_between }
import ./slips { Line, Slip }

pub const today = Date.from_day_number(20_000)

// Places are on a small grid, so that savings often tie. A step is 2.2 km north, or 2.0 km east.
type Step = Int where 0 <= it <= 5
type Few = Int where 0 <= it <= 5
type Reach = Int where 1 <= it <= 15
type TraderId = Int where 3 <= it <= 10

data Spot { north: Step, east: Step }

// Beside what a trader holds, it denies getting some items, and the depot denies getting others
// back.
data Stock { held: Few, wanted: Few, denied_by_it: Few, denied_to_it: Few }
data Trader { is_buyer: Bool, spot: Spot, stock: PerKind<Stock> }

// Something that happens to three of each kind, today or in a day or two.
type Event = issued | found_to_have_arrived | returned
type Soon = Int where 0 <= it <= 2
data Extra { trader: TraderId, event: Event, in_days: Soon, is_void: Bool }
type Extras = List<Extra> where it.size <= 3

pub type Market { depots: [Spot; 2], traders: [Trader; 8], nearby_km: Reach, extras: Extras }

fn Spot.place(self) -> Place {
  Place {
    town: "Polder",
    latitude: Degrees.units(52_200_000 + @north * 20_000),
    longitude: Degrees.units(4_700_000 + @east * 30_000),
  }
}

fn Market.trader(self, id: Int) -> Trader { @traders[id - 3] }

// The depots are parties 1 and 2, and the traders follow.
pub fn Market.book(self) -> Book {
  var book = Book()
  book.nearby_km = @nearby_km
  for at, spot in @depots {
    _ = book.add_party(parties.Party { ..party_at("Depot {at}", :depot, 0), place: spot.place() })
  }

  _ = book.add_slip(slip_of(today, :purchase(1), counts(999, 999, 999)), today)
  for at, trader in @traders {
    role: Role = if trader.is_buyer { :buyer } else { :grower }
    wanted = per_kind(kind => Count(trader.stock.of(kind).wanted))
    party = party_at("Trader {at}", role, 0, stock: wanted)
    id = book.add_party(parties.Party { ..party, place: trader.spot.place() })
    denied = per_kind(kind => Count(trader.stock.of(kind).denied_by_it))
    back = per_kind(kind => Count(trader.stock.of(kind).denied_to_it))
    out = per_kind(kind => Count(trader.stock.of(kind).held + denied.of(kind) + back.of(kind)))
    for (from, to, sent, disputed) in [(1, id, out, denied), (id, 1, back, back)] {
      if sent == equipment.nothing { continue }
      _ = book.add_slip(slip_of(today, :handover(from, to), sent, disputed: disputed), today)
    }
  }

  for extra in @extras {
    for slip in extra.slips() { _ = book.add_slip(slip, in_days(2)) }
  }

  book
}

fn in_days(days: Int) -> Date { Date.from_day_number(today.day_number() + days) }

fn Extra.slips(self) -> List<Slip> {
  (date, three) = (in_days(@in_days), counts(3, 3, 3))
  issue = slip_of(today, :handover(1, @trader), three)
  match @event {
    :issued => [Slip { ..issue, date, is_void: @is_void }]
    :found_to_have_arrived => {
      lines = per_kind(_ => Line { count: 3, disputed: 3, arrived: 3 })
      [Slip { ..issue, lines, settled_on: date, is_void: @is_void }]
    }
    :returned => [issue, Slip { ..slip_of(date, :handover(@trader, 2), three), is_void: @is_void }]
  }
}

// What a trader has beyond its wants. One with a slip that's ahead has nothing spare, and needs
// nothing.
fn Market.over(self, id: Int, kind: Kind) -> Int {
  extras = @extras.filter(it => it.trader == id)
  if extras.any(it => it.in_days > 0 and not it.is_void) { return 0 }
  stock = @trader(id).stock.of(kind)
  stock.held - stock.wanted + 3 * extras.count(it => it.is_void == (it.event == :returned))
}

// The distance to a trader's nearest depot, and that depot's id.
fn Market.nearest(self, id: Int) -> (Int, Int) {
  here = @trader(id).spot.place()
  (first, second) =
    (meters_between(here, @depots[0].place()), meters_between(here, @depots[1].place()))
  if second < first { (second, 2) } else { (first, 1) }
}

fn Market.direct(self, pair: Pair) -> Int {
  meters_between(@trader(pair.0).spot.place(), @trader(pair.1).spot.place())
}

fn Market.saving(self, pair: Pair) -> Int {
  @nearest(pair.0).0 + @nearest(pair.1).0 - @direct(pair)
}

fn Market.cards(self, skipped: [Pair]) -> List<Text> {
  var pairs = List<Pair>()
  for buyer in 3..=10 {
    for grower in 3..=10 {
      if @trader(buyer).is_buyer and not @trader(grower).is_buyer { pairs.push((buyer, grower)) }
    }
  }

  pairs.retain(it => @direct(it) <= @nearby_km * 1000 and @saving(it) > 0 and not skipped.has(it))
  pairs.sort_by(it => (-@saving(it), it.0, it.1))

  var moved = List<(Pair, Kind)>()
  for kind in Kind.all {
    var over = List.filled_by(8, at => @over(at + 3, kind))
    while pairs.first_where(it => over[it.0 - 3] > 0 and over[it.1 - 3] < 0) is some(best) {
      over[best.0 - 3] -= 1
      over[best.1 - 3] += 1
      moved.push((best, kind))
    }
  }

  pairs.filter(pair => moved.any(it => it.0 == pair)).map(pair => {
    load = Kind.all.map(kind => moved.count(it => it == (pair, kind)))
    card(pair, load, @direct(pair), @nearest(pair.0), @nearest(pair.1))
  })
}

fn card(pair: Pair, load: [Int], direct: Int, first: (Int, Int), second: (Int, Int)) -> Text {
  trips = "{first.0} m to depot {first.1} and {second.0} m from depot {second.1}"
  "{pair.0} takes {load[0]}, {load[1]} and {load[2]} to {pair.1}: {direct} m, or {trips}"
}

fn suggested_cards(book: Book, skipped: [Pair]) -> List<Text> {
  suggest(book, book.ledger(), today, skipped).map(
    it => card(
      it.pair(),
      Kind.all.map(kind => Int(it.load.of(kind))),
      it.route.direct_meters,
      (it.route.buyers_meters, it.route.buyers_depot.id),
      (it.route.growers_meters, it.route.growers_depot.id),
    )
  )
}

test "the plan is the one that moving one item at a time gives" (market: Market, skips: Few) {
  set_time_limit(120s)
  book = market.book()
  var skipped = List<Pair>()
  for turn in 0..=skips {
    expect suggested_cards(book, skipped) == market.cards(skipped)
    plan = suggest(book, book.ledger(), today, skipped)
    if plan.is_empty() { return }
    skipped.push(plan[turn % plan.size].pair())
  }
}
