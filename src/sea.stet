// The simulation of what's under water: where a trap really lands, and how sound gets there and
// back. Chance comes in as arguments, so each rule here holds for any luck.
import server/store
import ./chart { Circle, Depth, Length, Point, metre }

// ## Traps

// A trap as it really is. The deck unit doesn't get to see its position.
pub type Gear {
  pub readonly position: Point,
  pub readonly depth: Depth,
  pub readonly is_open: Bool = false,  // Whether its latch has let the buoy go.
}

pub Gear is store.Row

// How far a sinking trap strays on one axis, in thousandths of its landing area's radius. At 700 on
// both axes, it's still inside the circle.
pub type Stray = Int where -700 <= it <= 700

pub data Scatter { east: Stray, north: Stray }

pub fn Scatter.draw() -> Scatter {
  Scatter { east: Random.below(1401) - 700, north: Random.below(1401) - 700 }
}

// Where a trap that's dropped here may come to rest.
pub fn landing_area(dropped_at: Point, depth: Depth) -> Circle {
  Circle { centre: dropped_at, radius: 30 * metre + depth / 2 }
}

pub fn sink(dropped_at: Point, depth: Depth, scatter: Scatter) -> Gear {
  claim landing_area(dropped_at, depth).holds(result.position) and result.depth == depth
  claim not result.is_open

  radius = landing_area(dropped_at, depth).radius
  Gear {
    position: dropped_at.moved(stray_by(scatter.east, radius), stray_by(scatter.north, radius)),
    depth,
  }
}

fn stray_by(stray: Stray, radius: Length) -> Int {
  claim 2 * result * result <= radius * radius

  distance = radius * stray / 1000
  prove 10 * distance.abs() <= 7 * radius
  distance
}

// ## Sound

pub const max_range = 3_000 * metre
const fade_distance = 1_500 * metre  // Over this last stretch of the range, sound fades to nothing.

pub const reply_delay = 250ms  // A trap lets the call's own echoes die down before it answers.

pub type Percent = Int where 0 <= it <= 100
pub type Roll = Int where 0 <= it <= 99
pub type SoundSpeed = Int where 1497 <= it <= 1503  // In metres a second.
pub type Jitter = Int where -500 <= it <= 500       // In microseconds.

// How many calls and replies are lost, even at close range.
pub data Noise { call_loss: Percent, reply_loss: Percent }

// One call from the boat, with all the luck that it and its reply will have.
pub data Call {
  from: Point,
  noise: Noise,
  call_roll: Roll,
  reply_roll: Roll,
  sound_speed: SoundSpeed,
  jitter: Jitter,
}

pub fn Call.draw(from: Point, noise: Noise) -> Call {
  Call {
    from,
    noise,
    call_roll: Random.below(100),
    reply_roll: Random.below(100),
    sound_speed: 1497 + Random.below(7),
    jitter: Random.below(1001) - 500,
  }
}

// A trap's reply, as the boat hears it.
pub data Echo { round_trip: Duration, is_open: Bool }

// The straight distance through the water, rounded down.
pub fn Gear.distance_from(self, boat: Point) -> Int {
  (boat.distance_squared(@position) + @depth * @depth).isqrt()
}

fn gets_through(distance: Int, loss: Percent, roll: Roll) -> Bool {
  strength = min(max_range - distance, fade_distance)
  roll * fade_distance < (100 - loss) * strength
}

fn Gear.hears(self, call: Call) -> Bool {
  gets_through(@distance_from(call.from), call.noise.call_loss, call.call_roll)
}

// The latch opens if the call gets here, whether or not the boat will hear the reply.
pub fn Gear.receive_release(edit self, call: Call) {
  if @hears(call) { @is_open = true }
}

// Returns none if the call or its reply is lost. The boat can't tell which.
pub fn Gear.echo(self, call: Call) -> Echo? {
  claim if result is some(echo) { could_take(echo.round_trip, @distance_from(call.from)) }
  claim if result is some(echo) { echo.is_open == @is_open }

  // Nothing is heard of a call or a reply that the noise drowns.
  claim if call.call_roll >= 100 - call.noise.call_loss { result is none }
  claim if call.reply_roll >= 100 - call.noise.reply_loss { result is none }

  distance = @distance_from(call.from)
  if not @hears(call) or not gets_through(distance, call.noise.reply_loss, call.reply_roll) {
    return none
  }

  Echo {
    round_trip: reply_delay + 1us * (travel_micros(distance, call.sound_speed) + call.jitter),
    is_open: @is_open,
  }
}

// Whether an echo from this far away could take this long, with any sound speed and jitter.
pub spec fn could_take(round_trip: Duration, distance: Int) -> Bool {
  travel = round_trip.micros() - reply_delay.micros()
  0 <= distance < max_range and (travel - 500) * 1497 <= distance * 20_000 < (travel + 501) * 1503
}

// How long sound takes to go this far and back.
fn travel_micros(distance: Length, speed: SoundSpeed) -> Int {
  claim result * 1497 <= distance * 20_000 < (result + 1) * 1503

  2 * distance * 1_000_000 / (speed * metre)
}
