// What's kept of a trap from one setting to the next.
import server/store

pub type Logbook { pub readonly hauls: Size = 0 }

pub Logbook is store.Row

pub fn Logbook.new() -> Logbook { Logbook {} }

pub fn Logbook.with_haul(self) -> Logbook {
  claim result.hauls == @hauls + 1

  Logbook { hauls: @hauls + 1 }
}
