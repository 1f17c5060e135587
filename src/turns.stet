// Whether a request is surely the latest word on its subject. One client's requests run in the
// order that they were sent, but one that's queued can be overtaken by another client's.
import ./arrivals { Arrival, ClientId }

// Who spoke last on one subject, such as where the boat is.
pub type Turns {
  last_client: ClientId? = none,
  last_at: MonotonicTime = MonotonicTime.distant_past(),
  others_at: MonotonicTime = MonotonicTime.distant_past(),  // when any other client last spoke
}

pub fn Turns.new() -> Turns { Turns {} }

// When a word from any client but this one was last run.
fn Turns.last_from_others(self, client: ClientId) -> MonotonicTime {
  if @last_client == client { @others_at } else { @last_at }
}

// Records a word that's being run.
pub fn Turns.note(edit self, client: ClientId, now: MonotonicTime) {
  claim @has_noted(old self, client, now)

  @others_at = @last_from_others(client)
  @last_client = client
  @last_at = now
}

// Notes a word, and returns false if another client's may have been sent after it.
pub fn Turns.speak(edit self, arrival: Arrival, now: MonotonicTime) -> Bool {
  claim result == (old self).is_latest(arrival)
  claim @has_noted(old self, arrival.client, now)

  @note(arrival.client, now)
  @others_at <= arrival.earliest.at
}

// No other client's word has been run since this one may have arrived.
pub spec fn Turns.is_latest(self, arrival: Arrival) -> Bool {
  @last_from_others(arrival.client) <= arrival.earliest.at
}

// This is `before`, with one more word. It counts against every client but its own.
pub spec fn Turns.has_noted(self, before: Turns, speaker: ClientId, at: MonotonicTime) -> Bool {
  every client: ClientId {
    @last_from_others(client)
      == if client == speaker { before.last_from_others(client) } else { at }
  }
}
