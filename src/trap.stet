// One trap, and what the deck unit knows about it.
import server/store
import ./chart { Circle, Depth, Point }
import ./sea { Call, Echo, Gear, Scatter }

// Identifiers are compared exactly, so "a7", "A7" and "A07" are three different traps.
pub type TrapId = Text where is_identifier(it)

fn is_identifier(text: Str) -> Bool {
  1 <= text.size <= 32 and text.bytes.all(c => c is 'A'..='Z' | 'a'..='z' | '0'..='9' | '-')
}

pub type Trap {
  gear: Gear,
  pub readonly fix: Circle,  // Where the deck unit has worked out that it is.
}
  // The trap really is inside the circle that's reported for it.
  claim @fix.holds(@gear.position)

pub Trap is store.Row

pub fn Trap.set(at: Point, depth: Depth, scatter: Scatter) -> Trap {
  Trap { gear: sea.sink(at, depth, scatter), fix: sea.landing_area(at, depth) }
}

// The deck unit knows this from the boat's sounder, when the trap is set.
pub fn Trap.depth(self) -> Depth { @gear.depth }

pub fn Trap.echo(self, call: Call) -> Echo? { @gear.echo(call) }
