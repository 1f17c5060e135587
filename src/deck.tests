import ./helpers { arrived, at, clear_call, located_trap, still, stopped_at }
import ./sea { Scatter }

// These are words from one client, each run as soon as it's sent.
fn Deck.tell_boat(edit self, boat: Boat, now: MonotonicTime) {
  expect @tell(:boat(boat), arrived(now), now)
}

fn Deck.tell_current(edit self, current: Velocity, now: MonotonicTime) {
  expect @tell(:current(current), arrived(now), now)
}

fn Deck.ask_release(edit self, id: TrapId, trap: Trap, now: MonotonicTime) -> Permit {
  @permit_release(id, trap, arrived(now), now)
}

test "the boat holds its course between reports, and is unknown after 30 seconds" {
  start = Clock.monotonic()
  var deck = Deck { started_at: start }
  expect deck.boat(start) fails :boat_unknown

  deck.tell_boat(
    Boat { position: at(100, 0), velocity: Velocity { east: -200, north: 400 } },
    start,
  )
  expect deck.boat(start + 500ms).position == at(99, 2)
  expect deck.boat(start + 30s).position == at(40, 120)
  expect deck.boat(start + 30s + 1us) fails :boat_unknown
}

fn target(id: TrapId) -> Target { Target { id, setting: located_trap().setting(id) } }

// A deck whose boat is well clear of the trap, with A7 armed.
fn armed_deck(now: MonotonicTime) -> Deck {
  var deck = Deck { started_at: now }
  deck.tell_boat(stopped_at(0, 100), now)
  deck.tell_current(still, now)
  expect deck.tell(:arm(target("A7")), arrived(now), now)
  deck
}

test "an arming permits one release, of exactly that identifier" {
  now = Clock.monotonic()
  var deck = armed_deck(now)
  near_miss: TrapId = each("a7", "A07", "A", "A70")
  expect deck.ask_release(near_miss, located_trap(), now) fails :not_armed
  expect deck.ask_release("A7", located_trap(), now).id == "A7"
  expect deck.ask_release("A7", located_trap(), now) fails :not_armed
}

test "disarming, or arming another trap, ends an arming" {
  now = Clock.monotonic()
  var deck = armed_deck(now)
  if each(true, false) {
    deck.forget(:arming, ClientId(1), now)
  } else {
    expect deck.tell(:arm(target("B2")), arrived(now), now)
  }

  expect deck.ask_release("A7", located_trap(), now) fails :not_armed
}

test "an arming is for one setting, and not for a later one of the same identifier" {
  now = Clock.monotonic()
  var deck = armed_deck(now)
  later = Trap.set(at(0, 0), 10_000, Scatter { east: 0, north: 0 }, serial: 1)
  expect deck.ask_release("A7", later, now) fails :not_armed
}

test "an arming lasts a minute" {
  start = Clock.monotonic()
  var deck = armed_deck(start)
  deck.tell_boat(stopped_at(0, 100), start + 59s)
  expect deck.ask_release("A7", located_trap(), start + 1m + 1us) fails :not_armed
  expect deck.ask_release("A7", located_trap(), start + 1m).id == "A7"
}

test "a RELEASE may wait for two seconds, and one that's too late keeps the arming" {
  start = Clock.monotonic()
  var deck = armed_deck(start)
  expect deck.permit_release("A7", located_trap(), arrived(start), start + 2s + 1us) fails :too_late
  expect deck.permit_release("A7", located_trap(), arrived(start), start + 2s).id == "A7"
}

test "an ARM or a CURRENT that was queued for longer than it lasts is stale" {
  start = Clock.monotonic()
  var deck = armed_deck(start)
  expect deck.tell(:arm(target("A7")), arrived(start), start + 1m)
  expect not deck.tell(:arm(target("A7")), arrived(start), start + 1m + 1us)
  expect deck.arm_order.told is none

  expect deck.tell(:current(still), arrived(start), start + 30m)
  expect deck.current(start + 30m + 1us) fails :current_unknown
  expect not deck.tell(:current(still), arrived(start), start + 30m + 1us)
}

test "a release is judged from where the boat has got to, and a refusal keeps the arming" {
  start = Clock.monotonic()
  var deck = armed_deck(start)
  deck.tell_boat(Boat { position: at(0, 0), velocity: Velocity { east: 200, north: 0 } }, start)
  expect deck.ask_release("A7", located_trap(), start + 10s) fails :under_boat
  expect deck.ask_release("A7", located_trap(), start + 20s).boat_position == at(40, 0)
}

// The claims say nothing of a call that panics, so this tries the largest numbers that a line can
// give.
test "a release is judged in a corner of the chart, at the greatest depth and speeds" {
  sign = each(-1, 1)
  corner = at(sign * 10_000_000, sign * 10_000_000)
  var trap = Trap.set(corner, 100_000, Scatter { east: sign * 700, north: sign * 700 })
  for (east, north) in [(-900, 0), (900, 0), (0, 900), (0, -900)] {
    _ = trap.hear(clear_call(corner.moved(sign * 37_100 + east * 100, sign * 37_100 + north * 100)))
  }

  start = Clock.monotonic()
  outward = Velocity { east: sign * 2_000, north: sign * 2_000 }
  var deck = armed_deck(start)
  deck.tell_current(outward, start)
  deck.tell_boat(Boat { position: corner, velocity: outward }, start)
  expect deck.ask_release("A7", trap, start + 30s) fails :under_boat

  position = at(each(-10_000_000, 10_000_000), -sign * 10_000_000)
  deck.tell_boat(Boat { position, velocity: outward }, start)
  expect deck.ask_release("A7", trap, start + 30s).id == "A7"
}
