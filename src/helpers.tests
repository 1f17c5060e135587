import ./chart { Point, metre }
import ./sea { Call, Noise }

// The point that's this many whole metres east and north.
pub fn at(east: Int, north: Int) -> Point { Point { east: east * metre, north: north * metre } }

// A call in quiet water, with perfect timing.
pub fn clear_call(from: Point) -> Call {
  noise = Noise { call_loss: 0, reply_loss: 0 }
  Call { from, noise, call_roll: 0, reply_roll: 0, sound_speed: 1500, jitter: 0 }
}
