// Where a trap has lain and for how long, which is kept from one setting to the next.
import server/store
import ./chart { Circle, Depth }

const max_entries = 10

// What was known of a setting when it was hauled.
pub data Entry {
  setting: Size,  // The first is 1.
  depth: Depth,
  answers: Size,
  fix: Circle,
  soak: Size?,  // In whole seconds. It's none if the date of the SET wasn't saved.
}

pub type Logbook {
  pub readonly hauls: Size = 0,
  pub readonly entries: List<Entry> = [],  // The latest ones, newest first.
}

pub Logbook is store.Row

pub fn Logbook.new() -> Logbook { Logbook {} }

pub fn Logbook.with_haul(self, entry: Entry) -> Logbook {
  claim result.hauls == @hauls + 1
  claim result.entries.size == min(@entries.size + 1, 10) and result.entries[0] == entry
  claim every i in 1..result.entries.size { result.entries[i] == @entries[i - 1] }

  Logbook { hauls: @hauls + 1, entries: [entry] + @entries.first_items(max_entries - 1) }
}

// The calendar may have been set back since the trap was set.
pub fn soak_seconds(set_at: Moment, hauled_at: Moment) -> Size {
  claim if hauled_at < set_at { result == 0 }
  claim if hauled_at >= set_at {
    result * 1_000_000 <= (hauled_at - set_at).micros() < (result + 1) * 1_000_000
  }

  max((hauled_at - set_at).seconds(), 0)
}
