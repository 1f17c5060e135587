// One trap, and what the deck unit knows about it.
import ./chart { Depth, Point }

// Identifiers are compared exactly, so "a7", "A7" and "A07" are three different traps.
pub type TrapId = Text where is_identifier(it)

fn is_identifier(text: Str) -> Bool {
  1 <= text.size <= 32 and text.bytes.all(c => c is 'A'..='Z' | 'a'..='z' | '0'..='9' | '-')
}

pub data Trap { dropped_at: Point, depth: Depth }
