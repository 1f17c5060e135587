import ./chart { metre }
import ./helpers { at, clear_call }
import ./sea { Jitter, Noise, SoundSpeed }

// This one lands 30 m east and 15 m south of where it was dropped.
fn new_trap() -> Trap {
  Trap.set(at(0, 0), 60 * metre, Scatter { east: 500, north: -250 })
}

fn Trap.ping_from(edit self, places: [Point]) {
  for place in places { expect @hear(clear_call(place)) is not none }
}

// Pings from this many metres west, north, east and south of the origin.
fn Trap.survey(edit self, reach: Int, luck: [(SoundSpeed, Jitter); 4]) {
  for i, place in [at(-reach, 0), at(0, reach), at(reach, 0), at(0, -reach)] {
    _ = @hear(Call { ..clear_call(place), sound_speed: luck[i].0, jitter: luck[i].1 })
    expect @fix.holds(@gear.position)
  }
}

test "three pings from around a trap find it" {
  var trap = new_trap()
  trap.ping_from([at(-200, 0), at(200, 0), at(0, 200)])
  expect trap.fix.holds(at(30, -15)) and trap.fix.radius < 3 * metre and trap.answers == 3
}

test "pings from one spot don't, however many there are" {
  var trap = new_trap()
  trap.ping_from(List.filled(40, at(300, 0)))
  expect trap.fix.radius > 50 * metre
}

test "a good position outlasts the ranges that gave it" {
  var trap = new_trap()
  trap.ping_from([at(-200, 0), at(200, 0), at(0, 200)] + List.filled(40, at(1_000, 0)))
  expect trap.fix.radius < 3 * metre and trap.ranges.size == 16
}

test "with any luck and at any depth, a survey gets within 10 m of the trap" (
  depth: Depth,
  scatter: Scatter,
  luck: [(SoundSpeed, Jitter); 4],
) {
  var trap = Trap.set(at(0, 0), depth, scatter)
  trap.survey(100 + depth / metre * 7 / 10, luck)
  expect trap.fix.radius <= 10 * metre
}

fn noisy_call(call_loss: sea.Percent, reply_loss: sea.Percent) -> Call {
  Call { ..clear_call(at(0, 100)), noise: Noise { call_loss, reply_loss } }
}

test "a release is confirmed by its answer, and can't be sent again" {
  var trap = new_trap()
  trap.send_release(noisy_call(0, 0))
  expect trap.status == :unconfirmed
  _ = trap.hear(noisy_call(0, 0))
  expect trap.status == :released
  expect trap.send_release(noisy_call(0, 0)) fails :already_released
}

test "a lost call and a lost reply look the same, until a ping is answered" {
  (call, truth) = each((noisy_call(100, 0), Status.set), (noisy_call(0, 100), Status.released))
  var trap = new_trap()
  trap.send_release(call)
  expect trap.hear(call) is none and trap.status == :unconfirmed
  expect trap.send_release(noisy_call(0, 0)) fails :release_unconfirmed

  trap.ping_from([at(0, 100)])
  expect trap.status == truth
}

// A scan finds that the smallest circle around the places that fit these pings has a radius of
// 8.16 m. One around the middle of their bounding box would need about 10 m.
test "around a lopsided patch, the circle is within 5% of the smallest" {
  var trap = Trap.set(at(0, 0), 97_072, Scatter { east: -404, north: 551 })
  trap.survey(779, [(1503, 0), (1498, 0), (1500, 1), (1499, -387)])
  expect trap.fix.radius * 100 <= 816 * 105
}
