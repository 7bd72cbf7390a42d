import ../testing/fixtures { party_at }
import ../towns

test "every town fits, with north up and east to the right" {
  frame = frame_round(towns.all)
  for town in towns.all {
    spot = frame.plot(degrees(town.latitude), degrees(town.longitude))
    expect 59.0 < spot.x < width - 59.0 and 59.0 < spot.y < height - 59.0
  }

  (near, far) = (frame.plot(52.0, 4.0), frame.plot(53.0, 5.0))
  expect far.y < near.y and far.x > near.x
}

test "parties in one place don't hide each other" {
  crowd = List.filled_by(12, i => party_at("Grower {i}", :grower, 52))
  pins = place_pins(crowd, frame_round(crowd.map(it => it.place)))
  for pin in pins {
    expect pins.count(it => it.at.distance_to(pin.at) < 2.0 * pin_radius) == 1
  }
}

fn is_on_the_map(spot: Point) -> Bool {
  pin_radius <= spot.x <= width - pin_radius and pin_radius <= spot.y <= height - pin_radius
}

test "forty growers in the northernmost town are all on the map" {
  crowd = List.filled_by(40, i => party_at("Grower {i}", :grower, 52.6))
    + [party_at("Auction", :depot, 52.2)]
  pins = place_pins(crowd, frame_round(crowd.map(it => it.place)))
  expect pins.count(it => is_on_the_map(it.at)) == 41
}

type Town = Int where 0 <= it < towns.all.size
type Crowd = Int where 1 <= it <= 50
type Crowds = List<(Town, Crowd)> where it.size <= 3

test "every pin and name is on the map, and no pin hides another" (crowds: Crowds) {
  set_time_limit(120s)
  parties = crowds.flat_map(((town, size)) => List.filled(size, Party {
    ..party_at("Grower", :grower, 0),
    place: towns.all[town],
  }))

  pins = with_labels(place_pins(parties, frame_round(parties.map(it => it.place))), [])
  expect pins.size == parties.size
  for pin in pins {
    expect is_on_the_map(pin.at) and is_on_the_map(pin.label?.at else pin.at)
    expect pins.count(it => it.at.distance_to(pin.at) < 2.0 * pin_radius) == 1
  }
}

test "once the map is full, a town's other parties share its own spot" {
  crowd = List.filled(400, party_at("Grower", :grower, 52))
  pins = place_pins(crowd, frame_round(crowd.map(it => it.place)))
  expect pins.all(it => is_on_the_map(it.at)) and pins[399].at == pins[0].at
}
