// Parses a line into a request. README.md lists the commands.
import ./boat { Boat }
import ./chart { Coordinate, Depth, Point, Speed, Velocity }
import ./refusal { Refusal }
import ./trap { TrapId }

pub type Request =
  | boat(Boat)
  | current(Velocity)
  | set(id: TrapId, at: Point, depth: Depth)
  | ping(id: TrapId)
  | trap(id: TrapId)
  | traps(after: TrapId?)
  | buoy(id: TrapId)
  | arm(id: TrapId)
  | disarm
  | release(id: TrapId)
  | haul(id: TrapId)
  | aboard(after: TrapId?)
  | log(id: TrapId)
  | retire(id: TrapId)
  | rename(old_id: TrapId, new_id: TrapId)

type Hundredths = Decimal(2)

pub fn parse(line: [u8]) -> Request {
  // An identifier is taken exactly as it's written, so one trap is never mistaken for another.
  claim if succeeds and result is :arm(id) { has_words(line, "ARM", id) }
  claim if succeeds and result is :release(id) { has_words(line, "RELEASE", id) }
  claim if succeeds and result is :haul(id) { has_words(line, "HAUL", id) }
  claim if succeeds and result is :retire(id) { has_words(line, "RETIRE", id) }
  claim if succeeds and result is :rename(old_id, new_id) {
    line.utf8() is some(said)
      and said.words().remaining()[..] is [first, second, third]
      and first == "RENAME"
      and second == old_id
      and third == new_id
  }

  // A line that says DISARM is never refused or taken for anything else.
  claim if line.utf8() is some(said)
      and said.words().remaining()[..] is [only]
      and only == "DISARM" {
    succeeds and result is :disarm
  }

  text = line.utf8() else fail Refusal.unknown_command
  match text.words().list()[..] {
    ["BOAT", east, north, east_speed, north_speed] => :boat(Boat {
      position: parse_point(east, north),
      velocity: parse_velocity(east_speed, north_speed),
    })
    ["CURRENT", east, north] => :current(parse_velocity(east, north))
    ["SET", id, east, north, depth] =>
      :set(parse_id(id), parse_point(east, north), parse_depth(depth))
    ["PING", id] => :ping(parse_id(id))
    ["TRAP", id] => :trap(parse_id(id))
    ["TRAPS"] => :traps(none)
    ["TRAPS", after] => :traps(parse_id(after))
    ["BUOY", id] => :buoy(parse_id(id))
    ["ARM", id] => :arm(parse_id(id))
    ["DISARM"] => :disarm
    ["RELEASE", id] => :release(parse_id(id))
    ["HAUL", id] => :haul(parse_id(id))
    ["ABOARD"] => :aboard(none)
    ["ABOARD", after] => :aboard(parse_id(after))
    ["LOG", id] => :log(parse_id(id))
    ["RETIRE", id] => :retire(parse_id(id))
    ["RENAME", old_id, new_id] => :rename(parse_id(old_id), parse_id(new_id))
    [word, ..] if is_command(word) => fail Refusal.bad_arguments
    else => fail Refusal.unknown_command
  }
}

// Returns a line's first word, however malformed the rest is. That's empty if the line is blank.
pub fn first_word(line: [u8]) -> [u8] {
  claim if line.words().remaining()[..] is [first, ..] {
    result == first
  } else {
    result.is_empty()
  }

  line.words().first() else ""
}

spec fn has_words(line: [u8], command: Str, id: Str) -> Bool {
  line.utf8() is some(text)
    and text.words().remaining()[..] is [first, second]
    and first == command
    and second == id
}

pub fn is_command(word: [u8]) -> Bool {
  word is "BOAT" | "CURRENT" | "SET" | "PING" | "TRAP" | "TRAPS" | "BUOY" | "ARM" | "DISARM"
    | "RELEASE" | "HAUL" | "ABOARD" | "LOG" | "RETIRE" | "RENAME"
}

fn parse_id(word: Str) -> TrapId { TrapId.of(word) else fail Refusal.bad_arguments }

fn parse_point(east: Str, north: Str) -> Point {
  Point { east: parse_coordinate(east), north: parse_coordinate(north) }
}

fn parse_coordinate(word: Str) -> Coordinate {
  coordinate = parse_centimetres(word)
  if not -chart.max_coordinate <= coordinate <= chart.max_coordinate { fail Refusal.bad_arguments }
  coordinate
}

fn parse_velocity(east: Str, north: Str) -> Velocity {
  Velocity { east: parse_speed(east), north: parse_speed(north) }
}

fn parse_speed(word: Str) -> Speed {
  Speed.of(parse_centimetres(word)) else fail Refusal.bad_arguments
}

fn parse_depth(word: Str) -> Depth {
  Depth.of(parse_centimetres(word)) else fail Refusal.bad_arguments
}

// Reads a number of metres that has at most two decimal places.
fn parse_centimetres(word: Str) -> Int {
  metres = Hundredths.read(word) else fail Refusal.bad_arguments
  metres.units
}
