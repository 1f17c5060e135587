// The unit on the boat's deck, which all connections share. None of this is saved, since it would
// be out of date after a restart.
import shared_state { SharedState }
import ./boat { Boat, away_as_reported }
import ./buoy { Surfacing }
import ./chart { Point, Velocity }
import ./hauling { Lookout }
import ./refusal { Refusal }
import ./safety
import ./trap { Setting, Trap, TrapId }
import ./turns { Arrival, ClientId, Turns }

const boat_lifetime = 30s
const max_boat_wait = 2s
const max_release_wait = 2s
const current_lifetime = 30m  // The tide turns.
const arm_lifetime = 1m

pub shared port SharedDeck = SharedState<Deck>

pub fn new() -> SharedState<Deck> { shared_state.new(Deck { started_at: Clock.monotonic() }) }

// Something that the chart app said, and when.
data Told<T> { value: T, at: MonotonicTime }

// Returns what was said, unless it's older than `lifetime`.
fn if_fresh<T: Copy>(told: Told<T>?, lifetime: Duration, now: MonotonicTime) -> Told<T>? {
  if told is some(latest) and now - latest.at <= lifetime { latest } else { none }
}

// An ARM is for one identifier, and for the setting that had it then.
pub data Target { id: TrapId, setting: Setting }

pub type Deck {
  started_at: MonotonicTime,
  boat_report: Told<Boat>? = none,
  current_report: Told<Velocity>? = none,
  arm_order: Told<Target>? = none,
  boat_turns: Turns = Turns.new(),
  current_turns: Turns = Turns.new(),
  arm_turns: Turns = Turns.new(),
  clients: Int = 0,  // How many have ever connected.
  is_transducer_taken: Bool = false,
  in_doubt: Set<Setting> = Set(),  // Each may have been sent a release that isn't saved.
}
  // Only the chart app's word makes any of these newer or different.
  claim every method except [report_boat, forget_boat] {
    @boat_report == old @boat_report and @boat_turns == old @boat_turns
  }

  claim every method except [report_current, forget_current] {
    @current_report == old @current_report and @current_turns == old @current_turns
  }

  claim every method { @started_at == old @started_at }
  claim every method except [arm, disarm] { @arm_turns == old @arm_turns }
  claim every method except [arm, disarm, permit_release] { @arm_order == old @arm_order }
  claim every method except [settle] {
    every setting: Setting {
      if (old @in_doubt).has(setting) { @in_doubt.has(setting) }
    }
  }

pub fn Deck.new_client(edit self) -> ClientId {
  @clients += 1
  ClientId(@clients)
}

// ## The boat and the current
//
// A word that's stale gives false. The one before it can't be trusted either, since this one may
// have been sent to correct it.

// This counts from now. From any earlier, the boat might be reckoned clear of a buoy too soon.
pub fn Deck.report_boat(edit self, boat: Boat, arrival: Arrival, now: MonotonicTime) -> Bool {
  claim result == ((old @boat_turns).is_latest(arrival) and now - arrival.earliest <= 2s)
  claim if result { @boat_report == Told { value: boat, at: now } } else { @boat_report is none }
  claim @boat_turns.has_noted(old @boat_turns, arrival.client, now)

  is_fresh = @boat_turns.speak(arrival, now) and now - arrival.earliest <= max_boat_wait
  @boat_report = if is_fresh { Told { value: boat, at: now } } else { none }
  is_fresh
}

pub fn Deck.forget_boat(edit self, arrival: Arrival, now: MonotonicTime) {
  claim @boat_report is none
  claim @boat_turns.has_noted(old @boat_turns, arrival.client, now)

  _ = @boat_turns.speak(arrival, now)
  @boat_report = none
}

// The boat as it is now, by dead reckoning from its last report.
pub fn Deck.boat(self, now: MonotonicTime) -> Boat {
  claim succeeds == (@boat_report is some(told) and now - told.at <= 30s)
  claim if succeeds {
    @boat_report is some(told) and result.is_reckoned_from(told.value, (now - told.at).ms())
  }

  report = if_fresh(@boat_report, boat_lifetime, now) else fail Refusal.boat_unknown
  report.value.after(now - report.at)
}

pub fn Deck.report_current(
  edit self,
  current: Velocity,
  arrival: Arrival,
  now: MonotonicTime,
) -> Bool {
  claim result == ((old @current_turns).is_latest(arrival) and now - arrival.earliest <= 30m)
  claim if result {
    @current_report == Told { value: current, at: arrival.earliest }
  } else {
    @current_report is none
  }

  claim @current_turns.has_noted(old @current_turns, arrival.client, now)

  is_fresh = @current_turns.speak(arrival, now) and now - arrival.earliest <= current_lifetime
  @current_report = if is_fresh { Told { value: current, at: arrival.earliest } } else { none }
  is_fresh
}

pub fn Deck.forget_current(edit self, arrival: Arrival, now: MonotonicTime) {
  claim @current_report is none
  claim @current_turns.has_noted(old @current_turns, arrival.client, now)

  _ = @current_turns.speak(arrival, now)
  @current_report = none
}

pub fn Deck.current(self, now: MonotonicTime) -> Velocity {
  claim succeeds == (@current_report is some(told) and now - told.at <= 30m)
  claim if succeeds { @current_report?.value == result }

  if_fresh(@current_report, current_lifetime, now)?.value else fail Refusal.current_unknown
}

// ## Arming

// Any other trap that was armed no longer is, even if this is stale and gives false.
pub fn Deck.arm(edit self, target: Target, arrival: Arrival, now: MonotonicTime) -> Bool {
  claim result == ((old @arm_turns).is_latest(arrival) and now - arrival.earliest <= 60s)
  claim if result {
    @arm_order == Told { value: target, at: arrival.earliest }
  } else {
    @arm_order is none
  }

  claim @arm_turns.has_noted(old @arm_turns, arrival.client, now)

  is_fresh = @arm_turns.speak(arrival, now) and now - arrival.earliest <= arm_lifetime
  @arm_order = if is_fresh { Told { value: target, at: arrival.earliest } } else { none }
  is_fresh
}

// This is safe however late it is.
pub fn Deck.disarm(edit self, arrival: Arrival, now: MonotonicTime) {
  claim @arm_order is none
  claim @arm_turns.has_noted(old @arm_turns, arrival.client, now)

  _ = @arm_turns.speak(arrival, now)
  @arm_order = none
}

// Leave to send a release to one trap. Only `Deck.permit_release` makes one.
pub type Permit {
  pub readonly id: TrapId,
  pub readonly setting: Setting,
  pub readonly boat_position: Point,
  pub readonly surfacing: Surfacing,
  pub readonly judged_at: MonotonicTime,
}

pub fn Deck.permit_release(
  edit self,
  id: TrapId,
  trap: Trap,
  arrival: Arrival,
  now: MonotonicTime,
) -> Permit {
  spec asked = Target { id, setting: trap.setting(id) }

  // It's for exactly the identifier and the setting that were armed in the last minute, and uses up
  // that arming.
  claim if succeeds {
    old @arm_order is some(order) and order.value == asked and now - order.at <= 60s
  }

  claim if succeeds { result.id == id and result.setting == trap.setting(id) }

  claim if succeeds { @arm_order is none and @in_doubt.has(result.setting) }
  claim if succeeds { result.judged_at == now and now - arrival.earliest <= 2s }

  claim if succeeds { trap.status is :set and safety.is_located(trap) }
  claim if succeeds {
    result.surfacing == buoy.forecast(trap.fix, trap.depth(), (old self).current(now))
      and safety.is_clear((old self).boat(now), result.surfacing)
  }

  // The buoy doesn't come up under the boat, going by the chart app's own words.
  claim if succeeds {
    old @boat_report is some(told) and keeps_off(told.value, (now - told.at).ms(), result.surfacing)
  }

  // A release that's armed, safe and prompt is permitted.
  claim if (old self).is_ready(asked, now) and trap.status is :set and safety.is_located(trap) {
    surfacing = buoy.forecast(trap.fix, trap.depth(), (old self).current(now))
    succeeds or safety.is_near((old self).boat(now), surfacing) or fails Refusal.too_late
  }

  // Only one that has waited is called too late, and only if there's no other reason to refuse it.
  claim if fails Refusal.too_late {
    now - arrival.earliest > 2s
      and (old self).is_ready(asked, now)
      and trap.status is :set
      and safety.is_located(trap)
      and safety.is_clear(
        (old self).boat(now),
        buoy.forecast(trap.fix, trap.depth(), (old self).current(now)),
      )
  }

  claim if fails { identical(self, old self) }

  trap.check_is_set()
  setting = trap.setting(id)
  armed = if_fresh(@arm_order, arm_lifetime, now)?.value
  if armed != some(Target { id, setting }) { fail Refusal.not_armed }
  boat = @boat(now)
  surfacing = safety.assess(trap, boat, @current(now))
  proof if @boat_report is some(told) {
    clear_keeps_off(boat, told.value, (now - told.at).ms(), surfacing)
  }

  // A line that would stop this release may be queued behind it.
  if now - arrival.earliest > max_release_wait { fail Refusal.too_late }

  @arm_order = none
  @in_doubt.add(setting)
  Permit { id, setting, boat_position: boat.position, surfacing, judged_at: now }
}

// This trap is armed, and the boat and the current have been given lately.
spec fn Deck.is_ready(self, target: Target, now: MonotonicTime) -> Bool {
  @arm_order is some(order)
    and order.value == target
    and now - order.at <= 60s
    and @boat_report is some(boat)
    and now - boat.at <= 30s
    and @current_report is some(current)
    and now - current.at <= 30m
}

// A boat that was reported `age` milliseconds ago, and has held its course, is 29.98 m from every
// spot where the buoy may surface, from now until a minute after it has.
spec fn keeps_off(reported: Boat, age: Int, surfacing: Surfacing) -> Bool {
  every spot: Point {
    every ms in 0..=surfacing.rise_time.ms() + 60_000 {
      if surfacing.area.holds(spot) { reported.is_away_at(spot, 2_998, age + ms) }
    }
  }
}

proof fn clear_keeps_off(reckoned: Boat, reported: Boat, age: Int, surfacing: Surfacing) {
  require reckoned.is_reckoned_from(reported, age), safety.is_clear(reckoned, surfacing)
  claim keeps_off(reported, age, surfacing)

  prove every spot: Point {
    every ms in 0..=surfacing.rise_time.ms() + 60_000 {
      if surfacing.area.holds(spot) { reported.is_away_at(spot, 2_998, age + ms) }
    }
  } by {
    away_as_reported(reckoned, reported, age, spot, 3_000, ms)
  }
}

// ## Releases in doubt
//
// A release goes out before its save has finished, and until then the saved trap is still set. If
// the save fails it may stay that way, and yet be found on the disk after a restart.

pub fn as_known(id: TrapId, saved: Trap) -> Trap {
  is_in_doubt = shared_state.read(SharedDeck, unit => unit.in_doubt.has(saved.setting(id)))
  if is_in_doubt { saved.in_doubt() } else { saved }
}

// The saved trap now says all that's known of this setting's latch.
pub fn Deck.settle(edit self, setting: Setting) {
  claim every other: Setting {
    @in_doubt.has(other) == (other != setting and (old @in_doubt).has(other))
  }

  @in_doubt.swap_remove(setting)
}

// ## Hauling

pub fn Deck.lookout(self, now: MonotonicTime) -> Lookout {
  claim result.now == now and result.started_at == @started_at
  claim if @boat_report is some(told) and now - told.at <= 30s {
    result.boat is some(position)
      and Boat { position, velocity: told.value.velocity }.is_reckoned_from(
        told.value,
        (now - told.at).ms(),
      )
  } else {
    result.boat is none
  }

  report = if_fresh(@boat_report, boat_lifetime, now)
  position = report.map(told => told.value.after(now - told.at).position)
  Lookout { now, started_at: @started_at, boat: position }
}

// ## The transducer

// The right to make sound. There's one at a time, or nobody could tell which call an echo answers.
pub unique type Transducer {} cleanup free_transducer()

pub fn take_transducer() -> Transducer {
  shared_state.change(SharedDeck, (deck, _) => {
    if deck.is_transducer_taken { fail Refusal.busy }
    deck.is_transducer_taken = true
  })

  Transducer {}
}

fn free_transducer() {
  shared_state.change(SharedDeck, (deck, _) => deck.is_transducer_taken = false)
}
