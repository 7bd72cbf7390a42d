// Which buyers are near enough to which growers for a direct trip to be worth making.
import ./book { Book }
import ./parties { Party, Role }
import ./places { meters_between }

pub data Route {
  buyer: Party,
  grower: Party,
  direct_meters: Int,
  // Otherwise the buyer would take the empties to one depot, and the grower would fetch some from
  // another, or the same.
  buyers_depot: Party,
  growers_depot: Party,
  buyers_meters: Int,
  growers_meters: Int,
}

pub fn Route.depot_meters(self) -> Int { @buyers_meters + @growers_meters }

pub fn Route.saved_meters(self) -> Int { @depot_meters() - @direct_meters }

pub spec fn saving(route: Route) -> Int {
  route.buyers_meters + route.growers_meters - route.direct_meters
}

// A route from one of the book's buyers to one of its growers, rightly measured, that's near enough
// and saves something.
pub spec fn is_worthwhile(route: Route, book: Book) -> Bool {
  is_one_of(book.parties, route.buyer, :buyer)
    and is_one_of(book.parties, route.grower, :grower)
    and is_measured(route, book.parties)
    and route.direct_meters <= book.nearby_km * 1000
    and saving(route) > 0
}

spec fn is_one_of(parties: [Party], party: Party, role: Role) -> Bool {
  party.role == role and any it in parties { identical(it, party) }
}

spec fn is_measured(route: Route, parties: [Party]) -> Bool {
  route.direct_meters == meters_between(route.buyer.place, route.grower.place)
    and is_nearest(route.buyers_depot, route.buyers_meters, route.buyer, parties)
    and is_nearest(route.growers_depot, route.growers_meters, route.grower, parties)
}

spec fn is_nearest(depot: Party, meters: Int, to: Party, parties: [Party]) -> Bool {
  is_one_of(parties, depot, :depot)
    and meters == meters_between(to.place, depot.place)
    and every other in parties {
      other.role != :depot or meters <= meters_between(to.place, other.place)
    }
}

// Such routes may still differ in a depot, if two depots are as near as each other.
pub spec fn is_alike(a: Route, b: Route) -> Bool {
  a.buyer.id == b.buyer.id and a.grower.id == b.grower.id and saving(a) == saving(b)
}

spec fn is_listed(route: Route, routes: [Route]) -> Bool {
  any it in routes { is_alike(it, route) }
}

// The routes that save the most come first.
pub fn worthwhile_routes(book: Book) -> List<Route> {
  claim every route in result { is_worthwhile(route, book) }
  claim every route: Route {
    if is_worthwhile(route, book) { is_listed(route, result) }
  }

  claim every later in 0..result.size {
    every earlier in 0..later { saving(result[earlier]) >= saving(result[later]) }
  }

  depots = book.parties.filter(it => it.role == :depot)
  var found = List<Route>()
  for at, buyer in book.parties {
    invariant every route: Route {
      if is_worthwhile(route, book) and is_one_of(book.parties[..at], route.buyer, :buyer) {
        is_listed(route, found)
      }
    }

    if buyer.role == :buyer { found.append(routes_from(buyer, depots, book)) }
  }

  found.sort_by(route => -route.saved_meters())
  found
}

fn routes_from(buyer: Party, depots: [Party], book: Book) -> List<Route> {
  proved require identical(depots, book.parties.filter(it => it.role == :depot))
  proved require is_one_of(book.parties, buyer, :buyer)
  claim every route in result { is_worthwhile(route, book) }
  claim every route: Route {
    if is_worthwhile(route, book) and identical(route.buyer, buyer) { is_listed(route, result) }
  }

  var found = List<Route>()
  for at, grower in book.parties {
    invariant every route: Route {
      if is_worthwhile(route, book)
          and identical(route.buyer, buyer)
          and is_one_of(book.parties[..at], route.grower, :grower) {
        is_listed(route, found)
      }
    }

    if grower.role != :grower { continue }
    route = route_between(buyer, grower, depots) else continue
    if route.direct_meters <= book.nearby_km * 1000 and route.saved_meters() > 0 {
      found.push(route)
    }
  }

  found
}

fn route_between(buyer: Party, grower: Party, depots: [Party]) -> Route? {
  proved require every it in depots { it.role == :depot }
  claim (result is none) == depots.is_empty()
  claim if result is some(route) {
    identical(route.buyer, buyer) and identical(route.grower, grower) and is_measured(route, depots)
  }

  buyers_depot = try depots.min_by(it => meters_between(buyer.place, it.place))
  growers_depot = try depots.min_by(it => meters_between(grower.place, it.place))
  Route {
    buyer,
    grower,
    direct_meters: meters_between(buyer.place, grower.place),
    buyers_depot,
    growers_depot,
    buyers_meters: meters_between(buyer.place, buyers_depot.place),
    growers_meters: meters_between(grower.place, growers_depot.place),
  }
}
