// Where the boat is, and where it's heading.
import ./chart { Point, Velocity }

pub data Boat { position: Point, velocity: Velocity }

// Where the boat will be after holding its course and speed for a while.
pub fn Boat.after(self, time: Duration) -> Boat {
  east = @velocity.east * time.ms() / 1000
  north = @velocity.north * time.ms() / 1000
  Boat { position: @position.moved(east, north), velocity: @velocity }
}
