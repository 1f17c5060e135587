// Turns the time that an echo took into a distance, and that into a ring on the chart.
import ./chart { Depth, Length, Point, metre }
import ./sea
import ./search { Ring }

const assumed_sound_speed = 1_500 * metre  // The real speed varies a little.

// The measured distance from the boat to a trap, in a straight line through the water.
pub data Range { from: Point, distance: Length }

pub fn measure(from: Point, round_trip: Duration) -> Range {
  // The tolerance covers any error that the sea can cause, and the rounding of the true distance.
  claim every distance: Int {
    if sea.could_take(round_trip, distance) {
      (result.distance - distance).abs() < result.tolerance()
    }
  }

  travel = round_trip - sea.reply_delay
  Range { from, distance: travel.micros() * assumed_sound_speed / 2_000_000 }
}

// How far off a range may be: a metre for timing, and a quarter of a percent for the speed of
// sound.
pub fn Range.tolerance(self) -> Length { 1 * metre + @distance / 400 }

// The places where a trap at this depth could give this range.
pub fn Range.ring(self, depth: Depth) -> Ring {
  claim every point: Point {
    if ((@from.distance_squared(point) + depth * depth).isqrt() - @distance).abs() < @tolerance() {
      result.holds(point)
    }
  }

  least = max(@distance - @tolerance(), 0)
  most = @distance + @tolerance()
  Ring {
    centre: @from,
    inner_squared: least * least - depth * depth,
    outer_squared: most * most - depth * depth,
  }
}
