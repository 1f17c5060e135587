import ./chart { metre }
import ./helpers { at }

fn heading_east(position: Point, speed: Int) -> Boat {
  Boat { position, velocity: Velocity { east: speed * metre, north: 0 } }
}

fn Boat.keeps_30_metres(self, time: Duration) -> Bool { @stays_away(at(0, 0), 30 * metre, time) }

test "a boat that's still, or leaving, is judged by where it is now" {
  speed = each(0, 5)
  expect heading_east(at(30, 0), speed).keeps_30_metres(1m)
  expect not heading_east(at(29, 0), speed).keeps_30_metres(1m)
}

test "a boat that's coming is judged by where it gets to in the time" {
  expect heading_east(at(-330, 0), 5).keeps_30_metres(1m)
  expect not heading_east(at(-330, 0), 5).keeps_30_metres(1m + 1ms)
}

test "a boat that passes is judged by its closest point, though it starts and ends far away" {
  expect heading_east(at(-300, 30), 10).keeps_30_metres(1m)
  expect not heading_east(at(-300, 29), 10).keeps_30_metres(1m)
}

test "the far corners of the chart don't overflow" {
  boat = Boat {
    position: at(-10_000_000, 10_000_000),
    velocity: Velocity { east: 2000, north: -2000 },
  }

  expect boat.stays_away(at(10_000_000, -10_000_000), 1_000 * metre, 1h)
}

type Offset = Int where -100 <= it <= 100
type Pace = Int where -1_000 <= it <= 1_000

test "it agrees with sailing the course in small steps" (
  start: (Offset, Offset),
  pace: (Pace, Pace),
) {
  boat = Boat { position: at(start.0, start.1), velocity: Velocity { east: pace.0, north: pace.1 } }
  var closest = F64.infinity()
  for step in 0..=2_000 {
    east = F64(start.0) + F64(pace.0 * step) / 10_000.0
    north = F64(start.1) + F64(pace.1 * step) / 10_000.0
    closest = min(closest, (east * east + north * north).sqrt())
  }

  // Steps of 10 ms can miss the closest point by a hair.
  if (closest - 30.0).abs() > 0.001 { expect boat.keeps_30_metres(20s) == (closest > 30.0) }
}
