// The simulation of what's under water.
import server/store
import ./chart { Circle, Depth, Length, Point, metre }

// A trap as it really is. The deck unit doesn't get to see its position.
pub type Gear { pub readonly position: Point, pub readonly depth: Depth }

pub Gear is store.Row

// How far a sinking trap strays on one axis, in thousandths of its landing area's radius. At 700 on
// both axes, it's still inside the circle.
pub type Stray = Int where -700 <= it <= 700

pub data Scatter { east: Stray, north: Stray }

pub fn Scatter.draw() -> Scatter {
  Scatter { east: Random.below(1401) - 700, north: Random.below(1401) - 700 }
}

// Where a trap that's dropped here may come to rest.
pub fn landing_area(dropped_at: Point, depth: Depth) -> Circle {
  Circle { centre: dropped_at, radius: 30 * metre + depth / 2 }
}

pub fn sink(dropped_at: Point, depth: Depth, scatter: Scatter) -> Gear {
  claim landing_area(dropped_at, depth).holds(result.position) and result.depth == depth

  radius = landing_area(dropped_at, depth).radius
  Gear {
    position: dropped_at.moved(stray_by(scatter.east, radius), stray_by(scatter.north, radius)),
    depth,
  }
}

fn stray_by(stray: Stray, radius: Length) -> Int {
  claim 2 * result * result <= radius * radius

  distance = radius * stray / 1000
  prove 10 * distance.abs() <= 7 * radius
  distance
}
