test "metres are read exactly, as centimetres" {
  expect parse("SET A-7 -12.5 10000000 30.25")
    == :set("A-7", Point { east: -1250, north: 1_000_000_000 }, 3025)
  expect parse("BOAT 1 2 -0.03 20") == :boat(Boat {
    position: Point { east: 100, north: 200 },
    velocity: Velocity { east: -3, north: 2000 },
  })
}

test "a malformed or out-of-range argument is refused" {
  line: Str = each(
    "BOAT 0 0",
    "BOAT 0 0 20.01 0",
    "BOAT 0 0 0 -20.01",
    "CURRENT 1",
    "CURRENT 21 0",
    "BUOY",
    "ARM A B",
    "DISARM A",
    "RELEASE",
    "RELEASE *",
    "HAUL",
    "HAUL A B",
    "HAUL *",
    "ABOARD A B",
    "ABOARD *",
    "LOG",
    "LOG A B",
    "LOG *",
    "RETIRE",
    "RETIRE A B",
    "RETIRE *",
    "RENAME",
    "RENAME * B",
    "RENAME A 123456789012345678901234567890123",
    "SET A 0 0",
    "SET A 0 0 30 1",
    "SET A* 0 0 30",
    "SET 123456789012345678901234567890123 0 0 30",
    "SET A 10000000.01 0 30",
    "SET A 0 -10000000.01 30",
    "SET A 99999999999999999999 0 30",
    "SET A 0.001 0 30",
    "SET A NaN 0 30",
    "SET A 0 0 0.99",
    "SET A 0 0 1000.01",
  )
  expect parse(line) fails :bad_arguments
}

test "anything else isn't a command" {
  expect parse(each("", "set A 0 0 30", "GET / HTTP/1.1")) fails :unknown_command
  expect parse([0xff]) fails :unknown_command
}

test is_understood {
  "TRAP"                               => true
  concat(["TRAPS".pad_end(256), "\r"]) => true
  "TRAPS".pad_end(257)                 => false
  ""                                   => false
  "disarm"                             => false
  concat(["TRAP ", [0xff]])            => false
}
