// Which buyers are near enough to which growers for a direct trip to be worth making.
import ./book { Book }
import ./parties { Party }
import ./places { meters_between }

pub data Route {
  buyer: Party,
  grower: Party,
  direct_meters: Int,
  // Otherwise the buyer would take the empties to one depot, and the grower would fetch some from
  // another, or the same.
  buyers_depot: Party,
  growers_depot: Party,
  buyers_meters: Int,
  growers_meters: Int,
}

pub fn Route.depot_meters(self) -> Int { @buyers_meters + @growers_meters }

pub fn Route.saved_meters(self) -> Int { @depot_meters() - @direct_meters }

pub spec fn is_worthwhile(route: Route, book: Book) -> Bool {
  route.buyer.role == :buyer
    and route.grower.role == :grower
    and route.direct_meters <= book.nearby_km * 1000
    and route.direct_meters < route.buyers_meters + route.growers_meters
}

// The routes that save the most come first.
pub fn worthwhile_routes(book: Book) -> List<Route> {
  claim every route in result { is_worthwhile(route, book) }

  depots = book.parties.filter(it => it.role == :depot)
  var found = List<Route>()
  for buyer in book.parties.filter(it => it.role == :buyer) {
    for grower in book.parties.filter(it => it.role == :grower) {
      route = route_between(buyer, grower, depots) else continue
      if route.direct_meters <= book.nearby_km * 1000 and route.saved_meters() > 0 {
        found.push(route)
      }
    }
  }

  found.sort_by(route => -route.saved_meters())
  found
}

fn route_between(buyer: Party, grower: Party, depots: [Party]) -> Route? {
  buyers_depot = try depots.min_by(it => meters_between(it.place, buyer.place))
  growers_depot = try depots.min_by(it => meters_between(it.place, grower.place))
  Route {
    buyer,
    grower,
    direct_meters: meters_between(buyer.place, grower.place),
    buyers_depot,
    growers_depot,
    buyers_meters: meters_between(buyer.place, buyers_depot.place),
    growers_meters: meters_between(growers_depot.place, grower.place),
  }
}
