// Where a released buoy should come up.
import ./chart { Circle, Depth, Point, Velocity, metre }

const rise_speed = 1 * metre  // A second.

// The current isn't the same all the way down, so the drift may be off by one part in this many.
const drift_doubt = 5

pub data Surfacing { area: Circle, rise_time: Duration }

pub fn forecast(fix: Circle, depth: Depth, current: Velocity) -> Surfacing {
  // Wherever in its circle the trap is, a buoy that drifts with the current comes up in the area.
  claim every trap: Point {
    if fix.holds(trap) {
      east = trap.east + current.east * depth / 100 - result.area.centre.east
      north = trap.north + current.north * depth / 100 - result.area.centre.north
      east * east + north * north <= result.area.radius * result.area.radius
    }
  }

  // So does one that strays from there in any direction, by up to a fifth of the drift.
  spec drift_east = current.east * depth / 100
  spec drift_north = current.north * depth / 100
  spec drift_squared = drift_east * drift_east + drift_north * drift_north
  claim every trap: Point {
    every spot: Point {
      east = spot.east - trap.east - drift_east
      north = spot.north - trap.north - drift_north
      if fix.holds(trap) and 25 * (east * east + north * north) <= drift_squared {
        result.area.holds(spot)
      }
    }
  }

  // The area is no larger than that takes, to the centimetre.
  claim result.area.centre.east == fix.centre.east + drift_east
  claim result.area.centre.north == fix.centre.north + drift_north
  claim is_least_root(5 * (result.area.radius - fix.radius), 5, drift_squared)

  claim result.rise_time.ms() == 10 * depth

  centre = fix.centre.moved(current.east * depth / rise_speed, current.north * depth / rise_speed)
  doubt = root_rounded_up(centre.distance_squared(fix.centre)).ceil_div(drift_doubt)
  area = Circle { centre, radius: fix.radius + doubt }

  // The trap is within the fix's radius of its centre, and the buoy strays by at most `doubt`.
  prove drift_squared <= 25 * doubt * doubt
  prove every trap: Point {
    every spot: Point {
      east = spot.east - trap.east - drift_east
      north = spot.north - trap.north - drift_north
      if fix.holds(trap) and 25 * (east * east + north * north) <= drift_squared {
        area.holds(spot)
      }
    }
  } by {
    chart.triangle_at_most(
      trap.east - fix.centre.east,
      trap.north - fix.centre.north,
      fix.radius,
      spot.east - trap.east - drift_east,
      spot.north - trap.north - drift_north,
      doubt,
    )
  }

  Surfacing { area, rise_time: rise_time(depth) }
}

pub fn rise_time(depth: Depth) -> Duration { Duration.from_ms(depth * 1000 / rise_speed) }

fn root_rounded_up(squared: Int) -> Int {
  claim is_least_root(result, 1, squared)

  root = squared.isqrt()
  if root * root == squared { root } else { root + 1 }
}

// Whether `root` is at least the square root of `squared`, and wouldn't be if it were `step` less.
spec fn is_least_root(root: Int, step: Int, squared: Int) -> Bool {
  root >= 0 and root * root >= squared and (root < step or (root - step) * (root - step) < squared)
}
