// The flat grid that positions are given on. Every length is a whole number of centimetres, so the
// geometry behind the safety rules is exact.

pub const metre = 100

pub const max_coordinate = 10_000_000 * metre  // This has room for any UTM northing.

pub type Depth = Int where 1 * metre <= it <= 1_000 * metre

pub data Point { east: Int, north: Int }
