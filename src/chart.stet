// The flat grid that positions are given on. Every length is a whole number of centimetres, so the
// geometry behind the safety rules is exact.

pub const metre = 100

pub const max_coordinate = 10_000_000 * metre  // This has room for any UTM northing.

// Boats, traps and buoys can drift past the edge of the chart, though never by this much.
const margin = 100_000 * metre

pub type Coordinate = Int where -max_coordinate - margin <= it <= max_coordinate + margin
pub type Length = Int where 0 <= it <= margin
pub type Depth = Int where 1 * metre <= it <= 1_000 * metre

pub data Point { east: Coordinate, north: Coordinate }

pub type Speed = Int where -20 * metre <= it <= 20 * metre  // A second, along one axis.

pub data Velocity { east: Speed, north: Speed }

pub fn Point.moved(self, east: Int, north: Int) -> Point {
  Point { east: @east + east, north: @north + north }
}

pub fn Point.distance_squared(self, other: Point) -> Int {
  east = @east - other.east
  north = @north - other.north
  east * east + north * north
}

// A position that's only known to within a radius.
pub data Circle { centre: Point, radius: Length }

pub fn Circle.holds(self, point: Point) -> Bool {
  @centre.distance_squared(point) <= @radius * @radius
}

pub proof fn square_grows(small: Int, large: Int) {
  require small.abs() <= large.abs()
  claim small * small <= large * large
}
