import ./helpers { at }

const area: Circle = Circle { centre: Point { east: 0, north: 0 }, radius: 100 * metre }

// A ring that's two metres wide, and runs through `target`.
fn ring_through(centre: Point, target: Point) -> Ring {
  radius = centre.distance_squared(target).isqrt()
  inner = max(radius - metre, 0)
  Ring { centre, inner_squared: inner * inner, outer_squared: (radius + metre) * (radius + metre) }
}

fn locate(target: Point, centres: [Point]) -> Circle {
  narrow(area, centres.map(centre => ring_through(centre, target))) else panic("the rings meet")
}

test "rings from three sides pin a point down" {
  found = locate(at(20, 40), [at(-300, 0), at(300, 0), at(0, 300)])
  expect found.holds(at(20, 40)) and found.radius < 2 * metre
}

test "rings from along a line leave the mirror image in the circle" {
  found = locate(at(20, 40), [at(-300, 0), at(0, 0), at(300, 0)])
  expect found.holds(at(20, 40)) and found.holds(at(20, -40))
  expect found.radius < 43 * metre
}

test "the area rules out a mirror image that's outside it" {
  expect locate(at(20, 40), [at(-300, 200), at(300, 200)]).radius < 3 * metre
}

test "the same ring again adds nothing, and no rings leave the area as it was" {
  expect locate(at(20, 40), List.filled(10, at(300, 0))) == locate(at(20, 40), [at(300, 0)])
  expect narrow(area, []) == area
}

test "rings that don't meet give no circle" {
  expect narrow(area, [ring_through(at(0, 0), at(0, 10)), ring_through(at(0, 0), at(0, 20))])
    is none
}

type Nearby = Int where -70 <= it <= 70

test "the circle holds every point that a plain scan finds" (
  target: (Nearby, Nearby),
  centres: [(Nearby, Nearby); 3],
) {
  rings = centres.map(centre => ring_through(at(centre.0, centre.1), at(target.0, target.1)))
  found = narrow(area, rings) else panic("the rings meet")
  for east in -100..=100 {
    for north in -100..=100 {
      point = at(east, north)
      if area.holds(point) and rings.all(ring => ring.holds(point)) { expect found.holds(point) }
    }
  }
}
