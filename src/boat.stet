// Where the boat is, and where it's heading.
import ./chart { Circle, Length, Point, Velocity }

pub data Boat { position: Point, velocity: Velocity }

// Where the boat will be after holding its course and speed for a while.
pub fn Boat.after(self, time: Duration) -> Boat {
  claim result.is_reckoned_from(self, time.ms())

  east = @velocity.east * time.ms() / 1000
  north = @velocity.north * time.ms() / 1000
  Boat { position: @position.moved(east, north), velocity: @velocity }
}

// Whether this is an earlier boat `ms` milliseconds on, to within a centimetre along each axis.
pub spec fn Boat.is_reckoned_from(self, earlier: Boat, ms: Int) -> Bool {
  east = 1000 * (@position.east - earlier.position.east) - earlier.velocity.east * ms
  north = 1000 * (@position.north - earlier.position.north) - earlier.velocity.north * ms
  @velocity == earlier.velocity and east.abs() < 1000 and north.abs() < 1000
}

// Whether the boat is at least `gap` from a point, `ms` milliseconds from now. Both sides are
// scaled by 1000, so that nothing is rounded.
pub spec fn Boat.is_away_at(self, point: Point, gap: Int, ms: Int) -> Bool {
  (east, north) = (@position.east - point.east, @position.north - point.north)
  squared_at(east, north, @velocity.east, @velocity.north, ms) >= 1_000_000 * gap * gap
}

pub spec fn Boat.comes_within(self, point: Point, gap: Int, last_ms: Int) -> Bool {
  any ms in 0..=last_ms { not @is_away_at(point, gap, ms) }
}

spec fn squared_at(east: Int, north: Int, east_speed: Int, north_speed: Int, ms: Int) -> Int {
  (x, y) = (1000 * east + east_speed * ms, 1000 * north + north_speed * ms)
  x * x + y * y
}

// Whether the boat stays at least `gap` from a point for all of this time, if it holds its course.
pub fn Boat.stays_away(self, point: Point, gap: Length, time: Duration) -> Bool {
  require 0s <= time <= 1h
  claim if result {
    every ms in 0..=time.ms() { @is_away_at(point, gap, ms) }
  }

  // It says no only to a boat that really comes close. One moves under 3 cm in a millisecond.
  claim if not result { @comes_within(point, gap + 3, time.ms()) }

  (east, north) = (i128(@position.east - point.east), i128(@position.north - point.north))
  (east_speed, north_speed) = (i128(@velocity.east), i128(@velocity.north))
  speed_squared = east_speed * east_speed + north_speed * north_speed
  closing = -(east * east_speed + north * north_speed)

  // It isn't getting any closer, so it's closest now.
  if closing <= 0 {
    prove if @is_away_at(point, gap + 3, 0) { east * east + north * north >= gap * gap }
    return east * east + north * north >= gap * gap
  }

  // It's still closing when the time is up, so it's closest then.
  if 1000 * closing >= speed_squared * time.ms() {
    prove every ms in 0..=time.ms() {
      if @is_away_at(point, gap, time.ms()) { @is_away_at(point, gap, ms) }
    } by {
      closest_at_end(east, north, east_speed, north_speed, ms, time.ms())
    }

    last_east = 1000 * east + east_speed * time.ms()
    last_north = 1000 * north + north_speed * time.ms()
    return last_east * last_east + last_north * last_north >= 1_000_000 * i128(gap * gap)
  }

  // It's closest as it passes the point, which is then `abeam / speed` away.
  abeam = east * north_speed - north * east_speed
  prove every ms in 0..=time.ms() {
    if abeam * abeam >= gap * gap * speed_squared { @is_away_at(point, gap, ms) }
  } by {
    closest_abeam(east, north, east_speed, north_speed, ms, gap)
  }

  spec passing_ms = 1000 * closing / speed_squared
  prove if abeam * abeam < gap * gap * speed_squared {
    not @is_away_at(point, gap + 3, passing_ms)
  } by {
    near_when_passing(east, north, east_speed, north_speed, passing_ms, gap)
  }

  abeam * abeam >= gap * gap * speed_squared
}

// Whether the boat stays at least `gap` from every point of an area for all of this time.
pub fn Boat.clears(self, area: Circle, gap: Length, time: Duration) -> Bool {
  claim every spot: Point {
    every ms in 0..=time.ms() {
      if result and area.holds(spot) { @is_away_at(spot, gap, ms) }
    }
  }

  claim if not result { @comes_within(area.centre, area.radius + gap + 3, time.ms()) }

  prove every spot: Point {
    every ms in 0..=time.ms() {
      if area.holds(spot) and @is_away_at(area.centre, area.radius + gap, ms) {
        @is_away_at(spot, gap, ms)
      }
    }
  } by {
    away_from_area(self, area, spot, gap, ms)
  }

  @stays_away(area.centre, area.radius + gap, time)
}

// ## Lemmas

// Rounding a reckoned position costs less than 2 cm.
pub proof fn away_as_reported(
  boat: Boat,
  reported: Boat,
  age: Int,
  spot: Point,
  gap: Int,
  ms: Int,
) {
  require gap >= 2, boat.is_reckoned_from(reported, age), boat.is_away_at(spot, gap, ms)
  claim reported.is_away_at(spot, gap - 2, age + ms)

  east = 1000 * (reported.position.east - spot.east) + reported.velocity.east * (age + ms)
  north = 1000 * (reported.position.north - spot.north) + reported.velocity.north * (age + ms)
  east_error = 1000 * (boat.position.east - reported.position.east) - reported.velocity.east * age
  north_error =
    1000 * (boat.position.north - reported.position.north) - reported.velocity.north * age
  chart.square_grows(east_error, 1000)
  chart.square_grows(north_error, 1000)
  if east * east + north * north < 1_000_000 * (gap - 2) * (gap - 2) {
    chart.triangle(east, north, 1000 * (gap - 2), east_error, north_error, 2000)
  }
}

proof fn away_from_area(boat: Boat, area: Circle, spot: Point, gap: Length, ms: Int) {
  require area.holds(spot), boat.is_away_at(area.centre, area.radius + gap, ms)
  claim boat.is_away_at(spot, gap, ms)

  east = 1000 * (boat.position.east - spot.east) + boat.velocity.east * ms
  north = 1000 * (boat.position.north - spot.north) + boat.velocity.north * ms
  if east * east + north * north < 1_000_000 * gap * gap {
    chart.triangle(
      east,
      north,
      1000 * gap,
      1000 * (spot.east - area.centre.east),
      1000 * (spot.north - area.centre.north),
      1000 * area.radius,
    )
  }
}

proof fn closest_at_end(
  east: Int,
  north: Int,
  east_speed: Int,
  north_speed: Int,
  ms: Int,
  end: Int,
) {
  spec speed_squared = east_speed * east_speed + north_speed * north_speed
  spec closing = -(east * east_speed + north * north_speed)

  require 0 <= ms <= end, 1000 * closing >= speed_squared * end

  claim squared_at(east, north, east_speed, north_speed, ms)
    >= squared_at(east, north, east_speed, north_speed, end)

  prove speed_squared * ms <= speed_squared * end

  // The difference is a product of two factors, and neither is negative.
  prove squared_at(east, north, east_speed, north_speed, ms)
      - squared_at(east, north, east_speed, north_speed, end)
    == (end - ms) * (2000 * closing - speed_squared * end - speed_squared * ms)
}

proof fn closest_abeam(
  east: Int,
  north: Int,
  east_speed: Int,
  north_speed: Int,
  ms: Int,
  gap: Int,
) {
  spec speed_squared = east_speed * east_speed + north_speed * north_speed
  spec abeam = east * north_speed - north * east_speed

  require speed_squared > 0, abeam * abeam >= gap * gap * speed_squared

  claim squared_at(east, north, east_speed, north_speed, ms) >= 1_000_000 * gap * gap

  pythagoras(east, north, east_speed, north_speed, ms)
  chart.square_grows(0, 1000 * (east * east_speed + north * north_speed) + speed_squared * ms)
}

proof fn near_when_passing(
  east: Int,
  north: Int,
  east_speed: Int,
  north_speed: Int,
  ms: Int,
  gap: Int,
) {
  spec speed_squared = east_speed * east_speed + north_speed * north_speed
  spec abeam = east * north_speed - north * east_speed
  spec along = 1000 * (east * east_speed + north * north_speed) + speed_squared * ms

  require east_speed.abs() <= 2_000, north_speed.abs() <= 2_000, gap >= 0
  require -speed_squared < along <= 0, abeam * abeam < gap * gap * speed_squared

  claim squared_at(east, north, east_speed, north_speed, ms) < 1_000_000 * (gap + 3) * (gap + 3)

  // It's less than a millisecond's travel short of its closest point, so little is along the
  // course.
  pythagoras(east, north, east_speed, north_speed, ms)
  squared = squared_at(east, north, east_speed, north_speed, ms)
  chart.square_grows(along, speed_squared)
  smaller_factor(squared, speed_squared + 1_000_000 * gap * gap, speed_squared)
}

// A squared distance is the sum of its parts along the course and across it.
proof fn pythagoras(east: Int, north: Int, east_speed: Int, north_speed: Int, ms: Int) {
  spec speed_squared = east_speed * east_speed + north_speed * north_speed
  spec abeam = east * north_speed - north * east_speed
  spec along = 1000 * (east * east_speed + north * north_speed) + speed_squared * ms

  claim squared_at(east, north, east_speed, north_speed, ms) * speed_squared
    == along * along + 1_000_000 * abeam * abeam
}

proof fn smaller_factor(a: Int, b: Int, factor: Int) {
  require factor > 0, a * factor < b * factor
  claim a < b
}
