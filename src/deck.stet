// The unit on the boat's deck, which all connections share. None of this is saved, since it would
// be out of date after a restart.
import shared_state { SharedState }
import ./arrivals { Arrival, ClientId }
import ./boat { Boat, away_as_reported }
import ./buoy { Surfacing }
import ./chart { Point, Velocity }
import ./hauling { Lookout }
import ./latest { Latest, Subject, Told }
import ./refusal { Refusal }
import ./safety
import ./trap { Setting, Trap, TrapId }
import ./turns { Turns }

const max_release_wait = 2s

pub shared port SharedDeck = SharedState<Deck>

pub fn new() -> SharedState<Deck> { shared_state.new(Deck { started_at: Clock.monotonic() }) }

// These give `f` the deck and the present time. The clock is read once the deck is held, so that
// its times are in the same order as its changes.
pub inline fn change_now<R: Owned, E>(f: pure fn(edit Deck, MonotonicTime) -> R fails E) -> R {
  shared_state.change(SharedDeck, (unit, _) => f(edit unit, Clock.monotonic()))
}

pub inline fn read_now<R: Owned, E>(f: pure fn(Deck, MonotonicTime) -> R fails E) -> R {
  shared_state.read(SharedDeck, unit => f(unit, Clock.monotonic()))
}

pub spec fn is_now(at: MonotonicTime) -> Bool { last Clock.monotonic returned now and now == at }

// An ARM is for one identifier, and for the setting that had it then.
pub data Target { id: TrapId, setting: Setting }

pub type Deck {
  started_at: MonotonicTime,
  boat_report: Latest<Boat> = Latest.new(:boat),
  current_report: Latest<Velocity> = Latest.new(:current),
  arm_order: Latest<Target> = Latest.new(:arming),
  clients: Int = 0,  // How many have ever connected.
  is_transducer_taken: Bool = false,
  in_doubt: Set<Setting> = Set(),  // Each may have been sent a release that isn't saved.
}
  claim @boat_report.subject is :boat
  claim @current_report.subject is :current
  claim @arm_order.subject is :arming

  // Only the chart app's word makes any of these newer or different.
  claim every method except [tell, forget] {
    @boat_report == old @boat_report
      and @current_report == old @current_report
      and @arm_order.turns == old @arm_order.turns
  }

  claim every method except [tell, forget, permit_release] { @arm_order == old @arm_order }
  claim every method { @started_at == old @started_at }
  claim every method except [settle] {
    every setting: Setting {
      if (old @in_doubt).has(setting) { @in_doubt.has(setting) }
    }
  }

pub fn Deck.new_client(edit self) -> ClientId {
  @clients += 1
  ClientId(@clients)
}

// ## The chart app's words

pub type Word = boat(Boat) | current(Velocity) | arm(Target)

// Replaces the last word on this one's subject. If it's stale, that leaves none and gives false.
pub fn Deck.tell(edit self, word: Word, arrival: Arrival, now: MonotonicTime) -> Bool {
  spec subject = match word {
    :boat(_) => Subject.boat
    :current(_) => :current
    :arm(_) => :arming
  }

  spec longest_wait = match word {
    :boat(_) => 2s
    :current(_) => 30m
    :arm(_) => 60s
  }

  claim result
    == ((old self).turns(subject).is_latest(arrival) and now - arrival.earliest.at <= longest_wait)
  claim if result {
    match word {
      :boat(boat) => @boat_report.told == Told { value: boat, at: now }
      :current(current) => @current_report.told == Told { value: current, at: arrival.earliest.at }
      :arm(target) => @arm_order.told == Told { value: target, at: arrival.earliest.at }
    }
  } else {
    @has_no_word_on(subject)
  }

  claim @turns(subject).has_noted((old self).turns(subject), arrival.client, now)
  claim @differs_only_on(old self, subject)

  match word {
    :boat(boat) => @boat_report.tell(boat, arrival, now)
    :current(current) => @current_report.tell(current, arrival, now)
    :arm(target) => @arm_order.tell(target, arrival, now)
  }
}

pub fn Deck.forget(edit self, subject: Subject, client: ClientId, now: MonotonicTime) {
  claim @has_no_word_on(subject)
  claim @turns(subject).has_noted((old self).turns(subject), client, now)
  claim @differs_only_on(old self, subject)

  match subject {
    :boat => @boat_report.forget(client, now)
    :current => @current_report.forget(client, now)
    :arming => @arm_order.forget(client, now)
  }
}

pub fn forget(subject: Subject, client: ClientId) {
  claim before Deck.forget(_, _, _, at) { is_now(at) }

  change_now((unit, now) => unit.forget(subject, client, now))
}

spec fn Deck.turns(self, subject: Subject) -> Turns {
  match subject {
    :boat => @boat_report.turns
    :current => @current_report.turns
    :arming => @arm_order.turns
  }
}

spec fn Deck.has_no_word_on(self, subject: Subject) -> Bool {
  match subject {
    :boat => @boat_report.told is none
    :current => @current_report.told is none
    :arming => @arm_order.told is none
  }
}

spec fn Deck.differs_only_on(self, before: Deck, subject: Subject) -> Bool {
  (subject is :boat or @boat_report == before.boat_report)
    and (subject is :current or @current_report == before.current_report)
    and (subject is :arming or @arm_order == before.arm_order)
}

// The boat as it is now, by dead reckoning from its last report.
fn Deck.reckon_boat(self, now: MonotonicTime) -> Boat? {
  report = try @boat_report.if_fresh(now)
  report.value.after(now - report.at)
}

pub fn Deck.boat(self, now: MonotonicTime) -> Boat {
  claim succeeds == (@boat_report.told is some(told) and now - told.at <= 30s)
  claim if succeeds {
    @boat_report.told is some(told) and result.is_reckoned_from(told.value, (now - told.at).ms())
  }

  @reckon_boat(now) else fail Refusal.boat_unknown
}

pub fn Deck.current(self, now: MonotonicTime) -> Velocity {
  claim succeeds == (@current_report.told is some(told) and now - told.at <= 30m)
  claim if succeeds { @current_report.told?.value == result }

  @current_report.if_fresh(now)?.value else fail Refusal.current_unknown
}

// ## Releasing

// Leave to send a release to one trap. Only `Deck.permit_release` makes one.
pub type Permit {
  pub readonly id: TrapId,
  pub readonly setting: Setting,
  pub readonly boat_position: Point,
  pub readonly surfacing: Surfacing,
  pub readonly judged_at: MonotonicTime,
}

pub fn Deck.permit_release(
  edit self,
  id: TrapId,
  trap: Trap,
  arrival: Arrival,
  now: MonotonicTime,
) -> Permit {
  spec asked = Target { id, setting: trap.setting(id) }

  // It's for exactly the identifier and the setting that were armed in the last minute, and uses up
  // that arming.
  claim if succeeds {
    old @arm_order.told is some(order) and order.value == asked and now - order.at <= 60s
  }

  claim if succeeds { result.id == id and result.setting == trap.setting(id) }

  claim if succeeds { @arm_order.told is none and @in_doubt.has(result.setting) }
  claim if succeeds { result.judged_at == now and now - arrival.earliest.at <= 2s }

  claim if succeeds { trap.status is :set and safety.is_located(trap) }
  claim if succeeds {
    result.surfacing == buoy.forecast(trap.fix, trap.depth(), (old self).current(now))
      and safety.is_clear((old self).boat(now), result.surfacing)
  }

  // The buoy doesn't come up under the boat, going by the chart app's own words.
  claim if succeeds {
    old @boat_report.told is some(told)
      and keeps_off(told.value, (now - told.at).ms(), result.surfacing)
  }

  // A release that's armed, safe and prompt is permitted.
  claim if (old self).is_ready(asked, now) and trap.status is :set and safety.is_located(trap) {
    surfacing = buoy.forecast(trap.fix, trap.depth(), (old self).current(now))
    succeeds or safety.is_near((old self).boat(now), surfacing) or fails Refusal.too_late
  }

  // Only one that has waited is called too late, and only if there's no other reason to refuse it.
  claim if fails Refusal.too_late {
    now - arrival.earliest.at > 2s
      and (old self).is_ready(asked, now)
      and trap.status is :set
      and safety.is_located(trap)
      and safety.is_clear(
        (old self).boat(now),
        buoy.forecast(trap.fix, trap.depth(), (old self).current(now)),
      )
  }

  claim if fails { identical(self, old self) }

  trap.check_is_set()
  setting = trap.setting(id)
  armed = @arm_order.if_fresh(now)?.value
  if armed != some(Target { id, setting }) { fail Refusal.not_armed }
  boat = @boat(now)
  surfacing = safety.assess(trap, boat, @current(now))
  proof if @boat_report.told is some(told) {
    clear_keeps_off(boat, told.value, (now - told.at).ms(), surfacing)
  }

  // A line that would stop this release may be queued behind it.
  if now - arrival.earliest.at > max_release_wait { fail Refusal.too_late }

  @arm_order.use_up()
  @in_doubt.add(setting)
  Permit { id, setting, boat_position: boat.position, surfacing, judged_at: now }
}

// This trap is armed, and the boat and the current have been given lately.
spec fn Deck.is_ready(self, target: Target, now: MonotonicTime) -> Bool {
  @arm_order.told is some(order)
    and order.value == target
    and now - order.at <= 60s
    and @boat_report.told is some(boat)
    and now - boat.at <= 30s
    and @current_report.told is some(current)
    and now - current.at <= 30m
}

// A boat that was reported `age` milliseconds ago, and has held its course, is 29.98 m from every
// spot where the buoy may surface, from now until a minute after it has.
spec fn keeps_off(reported: Boat, age: Int, surfacing: Surfacing) -> Bool {
  every spot: Point {
    every ms in 0..=surfacing.rise_time.ms() + 60_000 {
      if surfacing.area.holds(spot) { reported.is_away_at(spot, 2_998, age + ms) }
    }
  }
}

proof fn clear_keeps_off(reckoned: Boat, reported: Boat, age: Int, surfacing: Surfacing) {
  require reckoned.is_reckoned_from(reported, age), safety.is_clear(reckoned, surfacing)
  claim keeps_off(reported, age, surfacing)

  prove every spot: Point {
    every ms in 0..=surfacing.rise_time.ms() + 60_000 {
      if surfacing.area.holds(spot) { reported.is_away_at(spot, 2_998, age + ms) }
    }
  } by {
    away_as_reported(reckoned, reported, age, spot, 3_000, ms)
  }
}

// ## Releases in doubt
//
// A release goes out before its save has finished, and until then the saved trap is still set. If
// the save fails it may stay that way, and yet be found on the disk after a restart.

pub fn is_in_doubt(setting: Setting) -> Bool {
  shared_state.read(SharedDeck, unit => unit.in_doubt.has(setting))
}

// The saved trap now says all that's known of this setting's latch.
pub fn Deck.settle(edit self, setting: Setting) {
  claim every other: Setting {
    @in_doubt.has(other) == (other != setting and (old @in_doubt).has(other))
  }

  @in_doubt.swap_remove(setting)
}

// ## Hauling

pub fn Deck.lookout(self, now: MonotonicTime) -> Lookout {
  claim result.now == now and result.started_at == @started_at
  claim if @boat_report.told is some(told) and now - told.at <= 30s {
    result.boat is some(position)
      and Boat { position, velocity: told.value.velocity }.is_reckoned_from(
        told.value,
        (now - told.at).ms(),
      )
  } else {
    result.boat is none
  }

  Lookout { now, started_at: @started_at, boat: @reckon_boat(now)?.position }
}

// ## The transducer

// The right to make sound. There's one at a time, or nobody could tell which call an echo answers.
pub unique type Transducer {} cleanup free_transducer()

pub fn take_transducer() -> Transducer {
  shared_state.change(SharedDeck, (deck, _) => {
    if deck.is_transducer_taken { fail Refusal.busy }
    deck.is_transducer_taken = true
  })

  Transducer {}
}

fn free_transducer() {
  shared_state.change(SharedDeck, (deck, _) => deck.is_transducer_taken = false)
}
