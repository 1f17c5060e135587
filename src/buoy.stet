// Where a released buoy should come up.
import ./chart { Circle, Depth, Point, Velocity, metre }

const rise_speed = 1 * metre  // A second.

// The current isn't the same all the way down, so the drift may be off by one part in this many.
const drift_doubt = 5

pub data Surfacing { area: Circle, rise_time: Duration }

pub fn forecast(fix: Circle, depth: Depth, current: Velocity) -> Surfacing {
  // Wherever in its circle the trap is, a buoy that drifts with the current comes up in the area.
  claim every trap: Point {
    if fix.holds(trap) {
      east = trap.east + current.east * depth / 100 - result.area.centre.east
      north = trap.north + current.north * depth / 100 - result.area.centre.north
      east * east + north * north <= result.area.radius * result.area.radius
    }
  }

  claim result.rise_time.ms() == 10 * depth

  centre = fix.centre.moved(current.east * depth / rise_speed, current.north * depth / rise_speed)
  drift = centre.distance_squared(fix.centre).isqrt()
  Surfacing {
    area: Circle { centre, radius: fix.radius + drift.ceil_div(drift_doubt) },
    rise_time: Duration.from_ms(depth * 1000 / rise_speed),
  }
}
