// The flat grid that positions are given on. Every length is a whole number of centimetres, so the
// geometry behind the safety rules is exact.

pub const metre = 100

pub const max_coordinate = 10_000_000 * metre  // This has room for any UTM northing.

// Boats, traps and buoys can drift past the edge of the chart, though never by this much.
const margin = 100_000 * metre

pub type Coordinate = Int where -max_coordinate - margin <= it <= max_coordinate + margin
pub type Length = Int where 0 <= it <= margin
pub type Depth = Int where 1 * metre <= it <= 1_000 * metre

pub data Point { east: Coordinate, north: Coordinate }

pub type Speed = Int where -20 * metre <= it <= 20 * metre  // A second, along one axis.

pub data Velocity { east: Speed, north: Speed }

pub fn Point.moved(self, east: Int, north: Int) -> Point {
  Point { east: @east + east, north: @north + north }
}

pub fn Point.distance_squared(self, other: Point) -> Int {
  east = @east - other.east
  north = @north - other.north
  east * east + north * north
}

// A position that's only known to within a radius.
pub data Circle { centre: Point, radius: Length }

pub fn Circle.holds(self, point: Point) -> Bool {
  @centre.distance_squared(point) <= @radius * @radius
}

// ## Lemmas

pub proof fn square_grows(small: Int, large: Int) {
  require small.abs() <= large.abs()
  claim small * small <= large * large
}

proof fn root_grows(small: Int, large: Int) {
  require large >= 0, small * small <= large * large
  claim small <= large
}

proof fn product_grows(a: Int, larger_a: Int, b: Int, larger_b: Int) {
  require 0 <= a <= larger_a, 0 <= b <= larger_b
  claim a * b <= larger_a * larger_b
}

// A step shorter than `a`, and one no longer than `b`, together go less far than `a + b`.
pub proof fn triangle(x1: Int, y1: Int, a: Int, x2: Int, y2: Int, b: Int) {
  require a >= 0, b >= 0, x1 * x1 + y1 * y1 < a * a, x2 * x2 + y2 * y2 <= b * b
  claim (x1 + x2) * (x1 + x2) + (y1 + y2) * (y1 + y2) < (a + b) * (a + b)

  dot_at_most(x1, y1, a, x2, y2, b)
}

// The same, where the first step may be as long as `a`.
pub proof fn triangle_at_most(x1: Int, y1: Int, a: Int, x2: Int, y2: Int, b: Int) {
  require a >= 0, b >= 0, x1 * x1 + y1 * y1 <= a * a, x2 * x2 + y2 * y2 <= b * b
  claim (x1 + x2) * (x1 + x2) + (y1 + y2) * (y1 + y2) <= (a + b) * (a + b)

  dot_at_most(x1, y1, a, x2, y2, b)
}

// By Lagrange's identity, a dot product is at most the product of the lengths.
proof fn dot_at_most(x1: Int, y1: Int, a: Int, x2: Int, y2: Int, b: Int) {
  require a >= 0, b >= 0, x1 * x1 + y1 * y1 <= a * a, x2 * x2 + y2 * y2 <= b * b
  claim x1 * x2 + y1 * y2 <= a * b

  dot = x1 * x2 + y1 * y2
  cross = x1 * y2 - y1 * x2

  // This is the identity.
  prove dot * dot + cross * cross == (x1 * x1 + y1 * y1) * (x2 * x2 + y2 * y2)
  product_grows(x1 * x1 + y1 * y1, a * a, x2 * x2 + y2 * y2, b * b)
  prove cross * cross >= 0
  root_grows(dot, a * b)
}
