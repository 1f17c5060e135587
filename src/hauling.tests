import ./helpers { at, released_trap }

// The trap is 100 m down, so its buoy takes 100 s to rise.
test "a buoy rises from when its release was sent, or else from when the unit started" {
  started_at = Clock.monotonic()
  (sent_at, up_at) = each<(MonotonicTime?, MonotonicTime)>(
    (some(started_at + 1h), started_at + 3_700s),
    (none, started_at + 100s),
  )
  lookout = Lookout { now: up_at, started_at, boat: at(0, 0) }
  assess(released_trap(), sent_at, lookout)
  for now in [up_at - 1us, started_at] {
    expect assess(released_trap(), sent_at, Lookout { ..lookout, now }) fails :still_rising
  }
}

test "the boat's reach is 100 m plus the depth, in any direction" {
  trap = released_trap()
  started_at = Clock.monotonic()
  (east, north) = each((20_000, 0), (0, -20_000), (-12_000, 16_000))
  edge = trap.fix.centre.moved(east, north)
  lookout = Lookout { now: started_at + 100s, started_at, boat: edge }
  assess(trap, none, lookout)

  for boat in [edge.moved(east.sign(), north.sign()), at(-10_000_600, 10_000_600)] {
    expect assess(trap, none, Lookout { ..lookout, boat }) fails :too_far
  }
}
