import ./chart { Depth, Point }
import ./helpers { at, located_trap }
import ./sea

// Reads a reply's `name=12.34` as 1234, by its digits alone.
fn hundredths(fields: Str, name: Str) -> Int {
  word = fields.words().first_where(word => word.starts_with("{name}=")) else panic("no such field")
  (whole, places) = word.trim_prefix("{name}=").cut('.')
  expect places?.size == 2
  "{whole}{places else ""}".to_int() else panic("not a number")
}

fn read_circle(fields: Str) -> Circle {
  centre = Point { east: hundredths(fields, "east"), north: hundredths(fields, "north") }
  Circle { centre, radius: hundredths(fields, "within") }
}

test "the chart is given exactly the circle that was forecast" (area: Circle, depth: Depth) {
  fields = buoy_fields("A7", Surfacing { area, rise_time: depth * 10ms })
  expect fields.starts_with("A7 ") and read_circle(fields) == area
  expect hundredths(fields, "rise") == depth
}

test "the chart is given exactly the circle that holds the trap" {
  trap = each(located_trap(), Trap.set(at(-7, 4_800_120), 4_555, sea.Scatter { east: 9, north: 0 }))
  fields = trap_fields("A7", trap)
  expect read_circle(fields) == trap.fix and hundredths(fields, "depth") == trap.depth()
}
