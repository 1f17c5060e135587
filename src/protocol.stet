// Parses a line into a request. README.md lists the commands.
import ./boat { Boat }
import ./chart { Coordinate, Depth, Point, Speed, Velocity }
import ./refusal { Refusal }
import ./trap { TrapId }

pub const max_line_size = 256  // Not counting its end.

table Command | word: Str {
  boat        | "BOAT"
  current     | "CURRENT"
  set         | "SET"
  ping        | "PING"
  trap        | "TRAP"
  traps       | "TRAPS"
  buoy        | "BUOY"
  arm         | "ARM"
  disarm      | "DISARM"
  release     | "RELEASE"
  haul        | "HAUL"
  aboard      | "ABOARD"
  log         | "LOG"
  retire      | "RETIRE"
  rename      | "RENAME"
}

pub type Request =
  | boat(Boat)
  | current(Velocity)
  | set(id: TrapId, at: Point, depth: Depth)
  | ping(id: TrapId)
  | trap(id: TrapId)
  | traps(after: TrapId?)
  | buoy(id: TrapId)
  | arm(id: TrapId)
  | disarm
  | release(id: TrapId)
  | haul(id: TrapId)
  | aboard(after: TrapId?)
  | log(id: TrapId)
  | retire(id: TrapId)
  | rename(old_id: TrapId, new_id: TrapId)

type Hundredths = Decimal(2)

pub fn parse(line: [u8]) -> Request {
  // An identifier is taken exactly as it's written, so one trap is never mistaken for another.
  claim if succeeds and result is :arm(id) { has_words(line, "ARM", id) }
  claim if succeeds and result is :release(id) { has_words(line, "RELEASE", id) }
  claim if succeeds and result is :haul(id) { has_words(line, "HAUL", id) }
  claim if succeeds and result is :retire(id) { has_words(line, "RETIRE", id) }
  claim if succeeds and result is :rename(old_id, new_id) {
    line.utf8() is some(said)
      and said.words().remaining()[..] is [first, second, third]
      and first == "RENAME"
      and second == old_id
      and third == new_id
  }

  // A line that says DISARM is never refused or taken for anything else.
  claim if line.utf8() is some(said)
      and said.words().remaining()[..] is [only]
      and only == "DISARM" {
    succeeds and result is :disarm
  }

  (command, words) = read_command(line) else fail Refusal.unknown_command
  arguments = words.list()
  match command {
    :boat => parse_boat(arguments)
    :current => parse_current(arguments)
    :set => parse_set(arguments)
    :ping => :ping(parse_one_id(arguments))
    :trap => :trap(parse_one_id(arguments))
    :traps => :traps(parse_optional_id(arguments))
    :buoy => :buoy(parse_one_id(arguments))
    :arm => :arm(parse_one_id(arguments))
    :disarm => if arguments.is_empty() { :disarm } else { fail Refusal.bad_arguments }
    :release => :release(parse_one_id(arguments))
    :haul => :haul(parse_one_id(arguments))
    :aboard => :aboard(parse_optional_id(arguments))
    :log => :log(parse_one_id(arguments))
    :retire => :retire(parse_one_id(arguments))
    :rename => parse_rename(arguments)
  }
}

// Whether a line, without its line feed, would get past `line_too_long` and `unknown_command`.
pub fn is_understood(line: [u8]) -> Bool {
  (line.strip_suffix("\r") else line).size <= max_line_size and read_command(line) is not none
}

// Returns a line's command, and the words after that.
fn read_command(line: [u8]) -> (Command, WordParts)? {
  var words = (try line.utf8()).words()
  command = try find_command(try words.next())
  (command, words)
}

fn find_command(word: [u8]) -> Command? {
  Command.all.first_where(command => command.word.bytes == word)
}

pub fn is_command(word: [u8]) -> Bool { find_command(word) is not none }

// Returns a line's first word, however malformed the rest is. That's empty if the line is blank.
pub fn first_word(line: [u8]) -> [u8] {
  claim if line.words().remaining()[..] is [first, ..] {
    result == first
  } else {
    result.is_empty()
  }

  line.words().first() else ""
}

spec fn has_words(line: [u8], command: Str, id: Str) -> Bool {
  line.utf8() is some(text)
    and text.words().remaining()[..] is [first, second]
    and first == command
    and second == id
}

fn parse_boat(arguments: [Str]) -> Request {
  [east, north, east_speed, north_speed] = arguments else fail Refusal.bad_arguments
  position = parse_point(east, north)
  :boat(Boat { position, velocity: parse_velocity(east_speed, north_speed) })
}

fn parse_current(arguments: [Str]) -> Request {
  [east, north] = arguments else fail Refusal.bad_arguments
  :current(parse_velocity(east, north))
}

fn parse_set(arguments: [Str]) -> Request {
  [id, east, north, depth] = arguments else fail Refusal.bad_arguments
  :set(parse_id(id), parse_point(east, north), parse_depth(depth))
}

fn parse_rename(arguments: [Str]) -> Request {
  [old_id, new_id] = arguments else fail Refusal.bad_arguments
  :rename(parse_id(old_id), parse_id(new_id))
}

fn parse_one_id(arguments: [Str]) -> TrapId {
  [id] = arguments else fail Refusal.bad_arguments
  parse_id(id)
}

fn parse_optional_id(arguments: [Str]) -> TrapId? {
  if arguments.is_empty() { none } else { parse_one_id(arguments) }
}

fn parse_id(word: Str) -> TrapId { TrapId.of(word) else fail Refusal.bad_arguments }

fn parse_point(east: Str, north: Str) -> Point {
  Point { east: parse_coordinate(east), north: parse_coordinate(north) }
}

fn parse_coordinate(word: Str) -> Coordinate {
  coordinate = parse_centimetres(word)
  if not -chart.max_coordinate <= coordinate <= chart.max_coordinate { fail Refusal.bad_arguments }
  coordinate
}

fn parse_velocity(east: Str, north: Str) -> Velocity {
  Velocity { east: parse_speed(east), north: parse_speed(north) }
}

fn parse_speed(word: Str) -> Speed {
  Speed.of(parse_centimetres(word)) else fail Refusal.bad_arguments
}

fn parse_depth(word: Str) -> Depth {
  Depth.of(parse_centimetres(word)) else fail Refusal.bad_arguments
}

// Reads a number of metres that has at most two decimal places.
fn parse_centimetres(word: Str) -> Int {
  metres = Hundredths.read(word) else fail Refusal.bad_arguments
  metres.units
}
