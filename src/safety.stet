// Whether it's safe to let a buoy go.
import ./boat { Boat }
import ./buoy { Surfacing }
import ./chart { Point, Velocity, metre }
import ./refusal { Refusal }
import ./trap { Trap }

const min_answers = 3
const max_uncertainty = 25 * metre
const berth = 30 * metre  // How far the boat has to keep from anywhere that the buoy may surface.

// The boat has to stay clear for this much longer than the buoy takes to rise. That covers the
// call's way down, and gives the crew time to see the buoy and steer.
const grace = 1m

// The claims here have their own numbers, so that a slip in a constant above can't pass.
pub spec fn is_located(trap: Trap) -> Bool { trap.answers >= 3 and trap.fix.radius <= 2_500 }

// The boat is 30 m from every spot where the buoy may surface, from now until a minute after it
// has.
pub spec fn is_clear(boat: Boat, surfacing: Surfacing) -> Bool {
  every spot: Point {
    every ms in 0..=surfacing.rise_time.ms() + 60_000 {
      if surfacing.area.holds(spot) { boat.is_away_at(spot, 3_000, ms) }
    }
  }
}

// The boat comes within 30.03 m of the edge of the buoy's circle in that time.
pub spec fn is_near(boat: Boat, surfacing: Surfacing) -> Bool {
  boat.comes_within(
    surfacing.area.centre,
    surfacing.area.radius + 3_003,
    surfacing.rise_time.ms() + 60_000,
  )
}

// Returns where the buoy should surface, or fails if it isn't safe to release.
pub fn assess(trap: Trap, boat: Boat, current: Velocity) -> Surfacing {
  claim (fails Refusal.position_uncertain) == not is_located(trap)
  claim if succeeds {
    result == buoy.forecast(trap.fix, trap.depth(), current) and is_clear(boat, result)
  }

  // There's no other reason to refuse.
  claim if fails and is_located(trap) {
    fails Refusal.under_boat and is_near(boat, buoy.forecast(trap.fix, trap.depth(), current))
  }

  if trap.answers < min_answers or trap.fix.radius > max_uncertainty {
    fail Refusal.position_uncertain
  }

  surfacing = buoy.forecast(trap.fix, trap.depth(), current)
  if not boat.clears(surfacing.area, berth, surfacing.rise_time + grace) { fail Refusal.under_boat }

  surfacing
}
