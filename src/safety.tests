import ./helpers { at, located_trap, still, stopped_at, trap_pinged_from }

const eastward: Velocity = Velocity { east: 1 * metre, north: 0 }

test "a located trap may be released from a distance" {
  expect assess(located_trap(), stopped_at(0, 34), still).area.holds(at(0, 0))
}

test "two pings aren't enough, even if they agree closely" {
  trap = trap_pinged_from([at(200, 0), at(0, 200)])
  expect trap.fix.radius < 5 * metre
  expect assess(trap, stopped_at(0, 500), still) fails :position_uncertain
}

test "pings from one spot, or along a line, leave the position too uncertain" {
  places: List<Point> =
    each(List.filled(5, at(200, 0)), [at(-200, 35), at(0, 35), at(200, 35), at(400, 35)])
  expect assess(trap_pinged_from(places), stopped_at(0, 500), still) fails :position_uncertain
}

test "the berth is measured from the edge of the buoy's area" {
  expect assess(located_trap(), stopped_at(0, each(0, 31)), still) fails :under_boat
}

test "in a current, the danger is downstream of the trap and not over it" {
  expect assess(located_trap(), stopped_at(100, 0), eastward) fails :under_boat
  expect assess(located_trap(), stopped_at(0, 0), eastward).area.holds(at(100, 0))
}

test "a boat that drifts with the current would meet the buoy" {
  drifting = Boat { position: at(0, 0), velocity: eastward }
  expect assess(located_trap(), drifting, eastward) fails :under_boat
}

test "a boat may be heading for the spot, if it gets there over a minute after the buoy" {
  expect assess(
    located_trap(),
    Boat { position: at(-190, 0), velocity: eastward },
    still,
  ) fails :under_boat
  _ = assess(located_trap(), Boat { position: at(-195, 0), velocity: eastward }, still)
}
