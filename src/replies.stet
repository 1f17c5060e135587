// Writes the fields of a reply. Lengths go out in metres.
import ./buoy { Surfacing }
import ./chart { Circle }
import ./logbook { Entry, Logbook }
import ./trap { Trap, TrapId }

pub type Metres = Decimal(2)

pub fn metres(centimetres: Int) -> Metres { Metres.units(centimetres) }

fn circle(area: Circle) -> Text {
  "east={metres(area.centre.east)} north={metres(area.centre.north)} within={metres(area.radius)}"
}

pub fn trap_fields(id: TrapId, trap: Trap) -> Text {
  "{id} state={trap.status.name} depth={metres(trap.depth())} pings={trap.answers} {circle(trap.fix)}"
}

pub fn aboard_fields(id: TrapId, log: Logbook) -> Text { "{id} state=aboard settings={log.hauls}" }

pub fn log_fields(id: TrapId, entry: Entry) -> Text {
  place = "depth={metres(entry.depth)} pings={entry.answers} {circle(entry.fix)}"
  soak = if entry.soak is some(seconds) { "{seconds}" } else { "unknown" }
  "{id} setting={entry.setting} {place} soak={soak}"
}

pub fn buoy_fields(id: TrapId, surfacing: Surfacing) -> Text {
  "{id} {circle(surfacing.area)} rise={surfacing.rise_time.float_seconds().to_fixed(2)}"
}

// A reply that has a count, and then a line for each item.
pub fn list<T>(items: [T], line: fn(T) -> Text) -> Text {
  claim result.starts_with("OK ")

  var reply = "OK {items.size}"
  for item in items { reply.add("\n{line(item)}") }

  reply
}
