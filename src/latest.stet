// The chart app's latest word on one subject: the boat, the current or the arming.
import ./arrivals { Arrival, ClientId }
import ./turns { Turns }

// How the subjects differ. A word is stale if it may have waited for longer than `max_wait`, and is
// otherwise good for its `lifetime`.
//
// A BOAT counts from when it's run. From any earlier, the boat might be reckoned clear of a buoy
// too soon.
pub table Subject | max_wait: Duration | lifetime: Duration | counts_from: Start {
  boat            | 2s                 | 30s                | :run
  current         | 30m                | 30m                | :arrival
  arming          | 1m                 | 1m                 | :arrival
}

pub type Start = arrival | run

// Something that the chart app said, and the time that it counts from.
pub data Told<T> { value: T, at: MonotonicTime }

pub type Latest<T: Copy> {
  pub readonly subject: Subject,
  pub readonly told: Told<T>? = none,
  pub readonly turns: Turns = Turns.new(),
}

pub fn Latest.new<T: Copy>(subject: Subject) -> Latest<T> { Latest { subject } }

// Returns false if the word is stale. The one before it can't be trusted either, since this one may
// have been sent to correct it.
pub fn Latest.tell(edit self, take value: T, arrival: Arrival, now: MonotonicTime) -> Bool {
  is_fresh = @turns.speak(arrival, now) and now - arrival.earliest.at <= @subject.max_wait
  at = match @subject.counts_from {
    :arrival => arrival.earliest.at
    :run => now
  }

  @told = if is_fresh { Told { value, at } } else { none }
  is_fresh
}

// This is safe however late it is. It takes its turn, so an older word that's queued will be stale.
pub fn Latest.forget(edit self, client: ClientId, now: MonotonicTime) {
  @turns.note(client, now)
  @told = none
}

// Unlike `forget`, this isn't anyone's word, so it makes no other stale.
pub fn Latest.use_up(edit self) { @told = none }

// Returns what was said, unless that has outlived its lifetime.
pub fn Latest.if_fresh(self, now: MonotonicTime) -> Told<T>? {
  if @told is some(told) and now - told.at <= @subject.lifetime { told } else { none }
}
