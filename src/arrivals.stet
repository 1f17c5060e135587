// The earliest that a request may have reached the unit. The unit can be held up at any point, so
// when it reads a line says nothing of when that came. All it knows is when it last saw none there.
import tasks
import server/listener

// How long the unit waits before it looks again. A request may be dated this much too early.
const watch_time = 50ms
const never_woken = tasks.Notify.new()

// Returns a time that the next request will come after, or none if some of it is here already.
pub fn catch_up(edit connection: listener.Connection) -> MonotonicTime? {
  // The clock is read first, since the unit may freeze between that and the look.
  claim before has_input(_) { Clock.monotonic called }
  claim if succeeds and result is not none { last has_input returned false }

  now = Clock.monotonic()
  if has_input(edit connection) { none } else { now }
}

// Waits for a request's first byte, and returns the earliest that it may have come. That's
// `caught_up_at` if it's here already.
pub fn wait_for_request(
  edit connection: listener.Connection,
  caught_up_at: MonotonicTime,
) -> MonotonicTime {
  idle_since = Clock.monotonic()
  var earliest = caught_up_at
  while catch_up(edit connection) is some(now) {
    if now - idle_since >= connection.idle_timeout { fail listener.EndReason.idle }
    earliest = now
    _ = connection.wait_for_input_or(never_woken, watch_time, () => false)
  }

  earliest
}

// Whether any of the next request has arrived. This doesn't wait.
fn has_input(edit connection: listener.Connection) -> Bool {
  if connection.buffered_size() == 0 { _ = connection.wait_for(never_woken, 0s, () => false) }
  connection.buffered_size() > 0
}
