// This finds the straight line through the earth, and then the arc above it.
fn meters_by_chord(a: Place, b: Place) -> F64 {
  [p, q] = [a, b].map(it => {
    (north, east) = (F64(it.latitude.units), F64(it.longitude.units))
    (up, round) = (north * 3.141592653589793 / 180e6, east * 3.141592653589793 / 180e6)
    [up.cos() * round.cos(), up.cos() * round.sin(), up.sin()]
  }) else panic("there are two")

  chord = [0, 1, 2].sum(axis => (p[axis] - q[axis]) * (p[axis] - q[axis])).sqrt()
  12_742_000.0 * min(chord / 2.0, 1.0).asin()
}

test "a distance is the same both ways, and is another formula's to the nearest 100 m" (
  a: Place,
  b: Place,
) {
  expect meters_between(a, b) == meters_between(b, a) and meters_between(a, b) % 100 == 0
  expect (F64(meters_between(a, b)) - meters_by_chord(a, b)).abs() <= 50.5
}
