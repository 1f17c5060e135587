import ./arrivals { Arrival, ClientId, Look }
import ./boat { Boat }
import ./chart { Point, Velocity, metre }
import ./sea { Call, Noise, Scatter }
import ./trap { Trap }

// The point that's this many whole metres east and north.
pub fn at(east: Int, north: Int) -> Point { Point { east: east * metre, north: north * metre } }

// A request that came no earlier than this, when this many RENAMEs had been saved.
pub fn arrived(earliest: MonotonicTime, client: Int = 1, renames: Int = 0) -> Arrival {
  Arrival { client: ClientId(client), earliest: Look { at: earliest, renames } }
}

// A call in quiet water, with perfect timing.
pub fn clear_call(from: Point) -> Call {
  noise = Noise { call_loss: 0, reply_loss: 0 }
  Call { from, noise, call_roll: 0, reply_roll: 0, sound_speed: 1500, jitter: 0 }
}

pub const still: Velocity = Velocity { east: 0, north: 0 }

pub fn stopped_at(east: Int, north: Int) -> Boat {
  Boat { position: at(east, north), velocity: still }
}

// A trap that's 100 m below the origin, and has answered a ping from each of these places.
pub fn trap_pinged_from(places: [Point]) -> Trap {
  var trap = Trap.set(at(0, 0), 100 * metre, Scatter { east: 0, north: 0 })
  for place in places { expect trap.hear(clear_call(place)) is not none }
  trap
}

// The same trap, with its position known to 2 or 3 m.
pub fn located_trap() -> Trap {
  trap_pinged_from([at(-200, 0), at(200, 0), at(0, 200), at(0, -200)])
}

// The same trap, once it has said that it's released.
pub fn released_trap() -> Trap {
  var trap = located_trap()
  trap.send_release(clear_call(at(0, 100)))
  expect trap.hear(clear_call(at(0, 100))) is not none
  trap
}
