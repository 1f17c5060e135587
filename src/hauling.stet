// Whether a trap can be on deck, as a HAUL says that it is.
import ./buoy
import ./chart { Point, metre }
import ./refusal { Refusal }
import ./trap { Trap }

const base_reach = 100 * metre  // The boat may be this far from the trap, plus the trap's depth.

// What the deck unit knew when a HAUL was run.
pub data Lookout { now: MonotonicTime, started_at: MonotonicTime, boat: Point? }

// Fails with the first reason that the trap can't be hauled. `sent_at` is when its last release was
// sent, and is none if the unit has restarted since.
pub fn assess(trap: Trap, sent_at: MonotonicTime?, lookout: Lookout) {
  spec is_up = trap.status is :released and has_risen(trap, sent_at, lookout)
  claim (fails Refusal.not_released) == (trap.status is :set)
  claim (fails Refusal.release_unconfirmed) == (trap.status is :unconfirmed)
  claim (fails Refusal.still_rising) == (trap.status is :released and not is_up)
  claim (fails Refusal.boat_unknown) == (is_up and lookout.boat is none)
  claim (fails Refusal.too_far)
    == (is_up and lookout.boat is some(boat) and not is_in_reach(trap, boat))
  claim succeeds == may_haul(trap, sent_at, lookout)

  trap.check_is_released()
  rising_since = sent_at else lookout.started_at
  if lookout.now - rising_since < buoy.rise_time(trap.depth()) { fail Refusal.still_rising }

  position = lookout.boat else fail Refusal.boat_unknown
  reach = chart.Circle { centre: trap.fix.centre, radius: base_reach + trap.depth() }
  if not reach.holds(position) { fail Refusal.too_far }
}

// These have their own numbers, so that a slip in a constant can't pass.
pub spec fn may_haul(trap: Trap, sent_at: MonotonicTime?, lookout: Lookout) -> Bool {
  trap.status is :released
    and has_risen(trap, sent_at, lookout)
    and lookout.boat is some(boat)
    and is_in_reach(trap, boat)
}

// A buoy rises a centimetre in 10 ms.
spec fn has_risen(trap: Trap, sent_at: MonotonicTime?, lookout: Lookout) -> Bool {
  (lookout.now - (sent_at else lookout.started_at)).ms() >= 10 * trap.depth()
}

spec fn is_in_reach(trap: Trap, boat: Point) -> Bool {
  (east, north) = (boat.east - trap.fix.centre.east, boat.north - trap.fix.centre.north)
  east * east + north * north <= (10_000 + trap.depth()) * (10_000 + trap.depth())
}
