// The unit on the boat's deck, which all connections share. None of this is saved, since it would
// be out of date after a restart.
import shared_state { SharedState }
import ./boat { Boat }
import ./refusal { Refusal }

const boat_lifetime = 30s

pub shared port SharedDeck = SharedState<Deck>

pub fn new() -> SharedState<Deck> { shared_state.new(Deck {}) }

// Something that the chart app said, and when.
data Told<T> { value: T, at: MonotonicTime }

// Returns what was said, unless it's older than `lifetime`.
fn if_fresh<T: Copy>(told: Told<T>?, lifetime: Duration, now: MonotonicTime) -> Told<T>? {
  if told is some(latest) and now - latest.at <= lifetime { latest } else { none }
}

pub type Deck { boat_report: Told<Boat>? = none }

pub fn Deck.report_boat(edit self, boat: Boat, now: MonotonicTime) {
  @boat_report = Told { value: boat, at: now }
}

// The boat as it is now, by dead reckoning from its last report.
pub fn Deck.boat(self, now: MonotonicTime) -> Boat {
  report = if_fresh(@boat_report, boat_lifetime, now) else fail Refusal.boat_unknown
  report.value.after(now - report.at)
}
