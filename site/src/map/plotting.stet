// Where things go on the map.
import ../rules/parties { Party }
import ../rules/places { Place, degrees }

pub const width = 560.0
pub const height = 620.0
pub const pin_radius = 8.0

const margin = 60.0
const least_span_km = 15.0

// These hold at the latitude of Holland, which is near enough for a picture.
const km_per_degree_north = 111.2
const km_per_degree_east = 68.3

pub data Point { x: F64, y: F64 }

pub fn Point.distance_to(self, other: Point) -> F64 {
  ((@x - other.x) * (@x - other.x) + (@y - other.y) * (@y - other.y)).sqrt()
}

// The middle of the map, and its scale.
pub data Frame { north: F64, east: F64, pixels_per_km: F64 }

pub fn frame_round(shown: [Place]) -> Frame {
  (north, tall) = middle_and_span(shown.map(it => degrees(it.latitude)), 52.2)
  (east, wide) = middle_and_span(shown.map(it => degrees(it.longitude)), 4.5)
  pixels_per_km = min(
    (height - 2.0 * margin) / max(least_span_km, tall * km_per_degree_north),
    (width - 2.0 * margin) / max(least_span_km, wide * km_per_degree_east),
  )
  Frame { north, east, pixels_per_km }
}

fn middle_and_span(values: [F64], usual: F64) -> (F64, F64) {
  (low, high) = (values.min() else usual, values.max() else usual)
  ((low + high) / 2.0, high - low)
}

pub fn Frame.plot(self, north: F64, east: F64) -> Point {
  Point {
    x: width / 2.0 + (east - @east) * km_per_degree_east * @pixels_per_km,
    y: height / 2.0 - (north - @north) * km_per_degree_north * @pixels_per_km,
  }
}

// A name's middle, and about half of its width.
pub data Label { at: Point, reach: F64 }
pub data Pin { party: Party, at: Point, label: Label? = none }

pub fn place_pins(parties: [Party], frame: Frame) -> List<Pin> {
  var pins = List<Pin>()
  for party in parties {
    home = frame.plot(degrees(party.place.latitude), degrees(party.place.longitude))
    pins.push(Pin { party, at: clear_spot(home, pins) else home })
  }

  pins
}

// From anywhere on the map, a spiral has left it for good by then.
const last_turn = 840

// Parties in one town would hide each other, so a later one spirals outward until it's clear. This
// is none if the map is full.
fn clear_spot(home: Point, pins: [Pin]) -> Point? {
  for step in 0..last_turn {
    turn = F64(step)
    spot = Point { x: home.x + turn * turn.cos(), y: home.y + turn * turn.sin() }
    if fits(spot, pin_radius) and pins.all(pin => pin.at.distance_to(spot) >= 2.5 * pin_radius) {
      return spot
    }
  }

  none
}

// Whether a pin or a name is all on the map. `reach` is half of its width.
fn fits(middle: Point, reach: F64) -> Bool {
  reach <= middle.x <= width - reach and pin_radius <= middle.y <= height - pin_radius
}

// Each name takes the first free spot beside its pin, and is left off if there's none. `avoided`
// has the other points that mustn't be covered.
pub fn with_labels(take pins: List<Pin>, avoided: [Point]) -> List<Pin> {
  var taken = (pins.map(pin => pin.at) + avoided).map(spot => Label { at: spot, reach: pin_radius })
  for edit pin in pins {
    pin.label = spots_beside(pin).first_where(it => is_free(it, taken))
    if pin.label is some(label) { taken.push(label) }
  }

  pins
}

const line_height = 17.0
const letter_width = 7.2

fn spots_beside(pin: Pin) -> List<Label> {
  reach = F64(pin.party.name.char_count()) * letter_width / 2.0
  (aside, below) = (reach + pin_radius + 4.0, line_height + 3.0)
  offsets = [
    (0.0, below),
    (0.0, -below),
    (aside, 0.0),
    (-aside, 0.0),
    (reach, below),
    (-reach, -below),
  ]
  offsets.map(((right, down)) => Label {
    at: Point { x: pin.at.x + right, y: pin.at.y + down },
    reach,
  })
}

fn is_free(label: Label, taken: [Label]) -> Bool {
  fits(label.at, label.reach)
    and taken.all(
      other => (other.at.x - label.at.x).abs() > other.reach + label.reach
        or (other.at.y - label.at.y).abs() > line_height
    )
}
