// Turns the time that an echo took into a distance.
import ./chart { Length, Point, metre }
import ./sea

const assumed_sound_speed = 1_500 * metre  // The real speed varies a little.

// The measured distance from the boat to a trap, in a straight line through the water.
pub data Range { from: Point, distance: Length }

pub fn measure(from: Point, round_trip: Duration) -> Range {
  travel = round_trip - sea.reply_delay
  Range { from, distance: travel.micros() * assumed_sound_speed / 2_000_000 }
}
