// One trap, and what the deck unit knows about it.
import server/store
import ./chart { Circle, Depth, Point }
import ./logbook { Entry, Logbook }
import ./ranging { Range }
import ./refusal { Refusal }
import ./sea { Call, Echo, Gear, Scatter }
import ./search

// Older ranges are dropped, but the circle that they led to still limits each later search.
const max_ranges = 16

// Identifiers are compared exactly, so "a7", "A7" and "A07" are three different traps.
pub type TrapId = Text where is_identifier(it)

fn is_identifier(text: Str) -> Bool {
  1 <= text.size <= 32 and text.bytes.all(c => c is 'A'..='Z' | 'a'..='z' | '0'..='9' | '-')
}

// One stay of one trap in the water, which no other is equal to, whatever is renamed or set again.
// It has the identifier that the trap was set under, since the oldest traps' serial numbers are
// all 0.
pub data Setting { set_as: TrapId, serial: Size }

pub Setting is Ordered

// What the deck unit knows of a trap's latch.
pub type Status =
  | set          // The buoy is still held.
  | unconfirmed  // A release was sent, and the trap hasn't been heard since.
  | released     // The trap has said that it let the buoy go.

pub type Trap {
  gear: Gear,
  pub readonly status: Status = :set,
  pub readonly fix: Circle,        // Where the deck unit has worked out that it is.
  pub readonly answers: Size = 0,  // How many times it has been heard.
  ranges: List<Range> = [],        // The latest ones, oldest first.

  // A trap that was saved before any could be hauled has these defaults.
  pub readonly serial: Size = 0,
  pub readonly log: Logbook = Logbook.new(),
  pub readonly set_at: Moment? = none,

  set_as: TrapId? = none,  // The identifier that it was set under, once it has been renamed.
}
  // The trap really is inside the circle that's reported for it.
  claim @fix.holds(@gear.position)
  claim every range in @ranges { range.ring(@gear.depth).holds(@gear.position) }

  // The unit may not know what the latch has done, but it's never wrong about it.
  claim if @status is :set { not @gear.is_open }
  claim if @status is :released { @gear.is_open }

  // Nothing but a call's answer adds to the count or changes the circle.
  claim every method except [hear] { @answers == old @answers and @fix == old @fix }

  // Nothing but a release changes the latch.
  claim every method except [send_release] { @gear.is_open == old @gear.is_open }

  // A trap never moves, so it's still inside every circle that was ever reported for it.
  claim every method {
    @gear.position == old @gear.position and @gear.depth == old @gear.depth
  }

  claim every method {
    @serial == old @serial
      and @log == old @log
      and @set_at == old @set_at
      and @set_as == old @set_as
  }

pub Trap is store.Row

pub fn Trap.set(
  at: Point,
  depth: Depth,
  scatter: Scatter,
  serial: Size = 0,
  take log: Logbook = Logbook.new(),
  set_at: Moment? = none,
) -> Trap {
  claim result.answers == 0 and result.status is :set and result.depth() == depth
  claim result.fix == sea.landing_area(at, depth) and result.ranges.is_empty()
  claim result.serial == serial and result.log == old log and result.set_at == set_at

  Trap { gear: sea.sink(at, depth, scatter), fix: sea.landing_area(at, depth), serial, log, set_at }
}

// `id` is the identifier that it has now.
pub fn Trap.setting(self, id: TrapId) -> Setting {
  Setting { set_as: @set_as else id, serial: @serial }
}

// The same trap, to be kept under any identifier in place of `id`.
pub fn Trap.renamed_from(self, id: TrapId) -> Trap {
  claim every new_id: TrapId { result.setting(new_id) == @setting(id) }
  claim identical(result, Trap { ..self, set_as: result.set_as })

  Trap { ..self, set_as: @set_as else id }
}

// The deck unit knows this from the boat's sounder, when the trap is set.
pub fn Trap.depth(self) -> Depth { @gear.depth }

// Whether one change could lead here. It can't move a trap, close its latch, widen its circle or
// count more than one answer.
pub fn Trap.follows(self, earlier: Trap) -> Bool {
  @serial == earlier.serial
    and @log == earlier.log
    and @set_at == earlier.set_at
    and @set_as == earlier.set_as
    and @gear.position == earlier.gear.position
    and @gear.depth == earlier.gear.depth
    and (@gear.is_open or not earlier.gear.is_open)
    and @fix.radius <= earlier.fix.radius
    and 0 <= @answers - earlier.answers <= 1
}

pub fn Trap.echo(self, call: Call) -> Echo? { @gear.echo(call) }

// Learns what it can from the answer to a call, and returns the range. Silence teaches nothing.
pub fn Trap.hear(edit self, call: Call) -> Range? {
  claim (result is none) == ((old self).echo(call) is none)
  claim if result is none { identical(self, old self) }
  claim if result is not none {
    @answers == old @answers + 1 and @status == if @gear.is_open { :released } else { :set }
  }

  claim @fix.radius <= old @fix.radius and @gear == old @gear

  echo = try @gear.echo(call)
  range = ranging.measure(call.from, echo.round_trip)
  ranges = @ranges.last_items(max_ranges - 1) + [range]
  @fix = search.narrow(@fix, ranges.map(each => each.ring(@gear.depth)))
    else panic("the trap's own position fits every range")
  @ranges = ranges
  @answers += 1
  @status = if echo.is_open { :released } else { :set }
  range
}

pub fn Trap.check_is_set(self) {
  match @status {
    :set => {}
    :unconfirmed => fail Refusal.release_unconfirmed
    :released => fail Refusal.already_released
  }
}

pub fn Trap.check_is_released(self) {
  match @status {
    :set => fail Refusal.not_released
    :unconfirmed => fail Refusal.release_unconfirmed
    :released => {}
  }
}

// What goes in the log if it's hauled at this date.
pub fn Trap.log_entry(self, hauled_at: Moment) -> Entry {
  soak = @set_at.map(set_at => logbook.soak_seconds(set_at, hauled_at))
  Entry { setting: @log.hauls + 1, depth: @depth(), answers: @answers, fix: @fix, soak }
}

// What's known of it once a release is on its way.
pub fn Trap.in_doubt(take self) -> Trap {
  claim result.status is not :set and (result.status is :released) == (old @status is :released)

  Trap { ..self, status: if @status is :set { :unconfirmed } else { @status } }
}

pub fn Trap.send_release(edit self, call: Call) {
  claim succeeds == (old @status is :set)

  // A release is never sent to a trap that has already let go, and sending one confirms nothing.
  claim if succeeds { not old @gear.is_open and @status is :unconfirmed }
  claim if fails { identical(self, old self) }

  @check_is_set()
  @gear.receive_release(call)
  @status = :unconfirmed
}
