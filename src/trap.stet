// One trap, and what the deck unit knows about it.
import server/store
import ./chart { Circle, Depth, Point }
import ./ranging { Range }
import ./sea { Call, Echo, Gear, Scatter }
import ./search

// Older ranges are dropped, but the circle that they led to still limits each later search.
const max_ranges = 16

// Identifiers are compared exactly, so "a7", "A7" and "A07" are three different traps.
pub type TrapId = Text where is_identifier(it)

fn is_identifier(text: Str) -> Bool {
  1 <= text.size <= 32 and text.bytes.all(c => c is 'A'..='Z' | 'a'..='z' | '0'..='9' | '-')
}

pub type Trap {
  gear: Gear,
  pub readonly fix: Circle,        // Where the deck unit has worked out that it is.
  pub readonly answers: Size = 0,  // How many times it has been heard.
  ranges: List<Range> = [],        // The latest ones, oldest first.
}
  // The trap really is inside the circle that's reported for it.
  claim @fix.holds(@gear.position)
  claim every range in @ranges { range.ring(@gear.depth).holds(@gear.position) }

pub Trap is store.Row

pub fn Trap.set(at: Point, depth: Depth, scatter: Scatter) -> Trap {
  Trap { gear: sea.sink(at, depth, scatter), fix: sea.landing_area(at, depth) }
}

// The deck unit knows this from the boat's sounder, when the trap is set.
pub fn Trap.depth(self) -> Depth { @gear.depth }

pub fn Trap.echo(self, call: Call) -> Echo? { @gear.echo(call) }

// Learns what it can from the answer to a call, and returns the range. Silence teaches nothing.
pub fn Trap.hear(edit self, call: Call) -> Range? {
  claim (result is none) == ((old self).echo(call) is none)
  claim if result is none { identical(self, old self) }
  claim @fix.radius <= old @fix.radius

  echo = try @gear.echo(call)
  range = ranging.measure(call.from, echo.round_trip)
  ranges = @ranges.last_items(max_ranges - 1) + [range]
  @fix = search.narrow(@fix, ranges.map(each => each.ring(@gear.depth)))
    else panic("the trap's own position fits every range")
  @ranges = ranges
  @answers += 1
  range
}
