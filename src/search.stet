// Finds a small circle around all the points that lie in every one of some rings.
//
// A best-fit position can be confidently wrong: pings from along a straight line fit the trap's
// mirror image just as well as the trap. So this rules places out instead. It covers the area with
// squares, and keeps quartering them and dropping those that miss a ring.
import ./chart { Circle, Length, Point, metre, square_grows }

const finest_reach = metre / 10

// With more squares than this, their size adds little to the circle around them.
const max_squares = 1_000

const centring_steps = 60

// The points whose squared distance from the centre is between two bounds.
pub data Ring { centre: Point, inner_squared: Int, outer_squared: Int }

pub fn Ring.holds(self, point: Point) -> Bool {
  @inner_squared <= @centre.distance_squared(point) <= @outer_squared
}

// The points that are at most `reach` from the centre along both axes.
data Square { centre: Point, reach: Length }

spec fn Square.holds(self, point: Point) -> Bool {
  (point.east - @centre.east).abs() <= @reach and (point.north - @centre.north).abs() <= @reach
}

spec fn covers(squares: [Square], point: Point) -> Bool {
  any square in squares { square.holds(point) }
}

spec fn is_in_all(rings: [Ring], point: Point) -> Bool {
  every ring in rings { ring.holds(point) }
}

// The least squared distance from a point to the square.
fn Square.nearest_squared(self, from: Point) -> Int {
  claim every point: Point {
    if @holds(point) { result <= from.distance_squared(point) }
  }

  east = max((from.east - @centre.east).abs() - @reach, 0)
  north = max((from.north - @centre.north).abs() - @reach, 0)
  prove every point: Point {
    if @holds(point) { east * east + north * north <= from.distance_squared(point) }
  } by {
    square_grows(east, from.east - point.east)
    square_grows(north, from.north - point.north)
  }

  east * east + north * north
}

// The greatest squared distance from a point to the square.
fn Square.farthest_squared(self, from: Point) -> Int {
  claim every point: Point {
    if @holds(point) { result >= from.distance_squared(point) }
  }

  east = (from.east - @centre.east).abs() + @reach
  north = (from.north - @centre.north).abs() + @reach
  prove every point: Point {
    if @holds(point) { east * east + north * north >= from.distance_squared(point) }
  } by {
    square_grows(from.east - point.east, east)
    square_grows(from.north - point.north, north)
  }

  east * east + north * north
}

fn Square.touches(self, ring: Ring) -> Bool {
  claim every point: Point {
    if @holds(point) and ring.holds(point) { result }
  }

  @nearest_squared(ring.centre) <= ring.outer_squared
    and @farthest_squared(ring.centre) >= ring.inner_squared
}

fn Square.quarters(self) -> [Square; 4] {
  claim every point: Point {
    if @holds(point) { covers(result, point) }
  }

  reach = @reach.ceil_div(2)
  [
    Square { centre: @centre.moved(-reach, -reach), reach },
    Square { centre: @centre.moved(-reach, reach), reach },
    Square { centre: @centre.moved(reach, -reach), reach },
    Square { centre: @centre.moved(reach, reach), reach },
  ]
}

// Returns none if it finds that no point of the area is in all of the rings.
pub fn narrow(area: Circle, rings: [Ring]) -> Circle? {
  // No place that's possible is ever left out.
  claim every point: Point {
    if area.holds(point) and every ring in rings { ring.holds(point) } {
      result is some(circle) and circle.holds(point)
    }
  }

  claim if result is some(circle) { circle.radius <= area.radius }

  disc = Ring { centre: area.centre, inner_squared: 0, outer_squared: area.radius * area.radius }
  bounds = rings + [disc]
  var squares: List<Square> = [square_around(area)]
  while 0 < squares.size <= max_squares and squares[0].reach > finest_reach {
    invariant every point: Point {
      if area.holds(point) and is_in_all(rings, point) { covers(squares, point) }
    }

    squares = refine(squares, bounds)
  }

  if squares.is_empty() { return none }
  centre = best_centre(squares)
  radius = radius_around(squares, centre)
  if radius < area.radius { Circle { centre, radius } } else { area }
}

fn square_around(circle: Circle) -> Square {
  claim every point: Point {
    if circle.holds(point) { result.holds(point) }
  }

  Square { centre: circle.centre, reach: circle.radius }
}

fn refine(squares: [Square], rings: [Ring]) -> List<Square> {
  claim every point: Point {
    if covers(squares, point) and is_in_all(rings, point) { covers(result, point) }
  }

  var kept = List<Square>()
  for square in squares { kept.append(quarters_in(square, rings)) }

  kept
}

fn quarters_in(square: Square, rings: [Ring]) -> List<Square> {
  claim every point: Point {
    if square.holds(point) and is_in_all(rings, point) { covers(result, point) }
  }

  square.quarters().filter(quarter => quarter.touches_all(rings))
}

fn Square.touches_all(self, rings: [Ring]) -> Bool {
  claim every point: Point {
    if @holds(point) and is_in_all(rings, point) { result }
  }

  rings.all(ring => @touches(ring))
}

// Comes close to the centre of the smallest circle around the squares, by taking ever shorter steps
// toward the farthest one. Any centre is safe, since the radius is measured afterward.
fn best_centre(squares: [Square]) -> Point {
  var centre = middle(squares)
  var best = centre, best_squared = Int.max_value()
  for step in 0..centring_steps {
    farthest =
      squares.max_by(square => square.farthest_squared(centre)) else panic("there are no squares")
    if farthest.farthest_squared(centre) < best_squared {
      best = centre
      best_squared = farthest.farthest_squared(centre)
    }

    centre = centre.moved(
      (farthest.centre.east - centre.east) / (step + 2),
      (farthest.centre.north - centre.north) / (step + 2),
    )
  }

  best
}

fn middle(squares: [Square]) -> Point {
  Point {
    east: midrange(squares.map(square => Int(square.centre.east))),
    north: midrange(squares.map(square => Int(square.centre.north))),
  }
}

fn midrange(values: [Int]) -> Int {
  (some(low), some(high)) = (values.min(), values.max()) else panic("there are no values")
  (low + high) / 2
}

fn radius_around(squares: [Square], centre: Point) -> Int {
  claim every point: Point {
    if covers(squares, point) { centre.distance_squared(point) <= result * result }
  }

  var farthest_squared = 0
  for at, square in squares {
    invariant every point: Point {
      if covers(squares[..at], point) { centre.distance_squared(point) <= farthest_squared }
    }

    farthest_squared = max(farthest_squared, square.farthest_squared(centre))
  }

  farthest_squared.isqrt() + 1
}
