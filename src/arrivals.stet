// The earliest that a request may have reached the unit. The unit can be held up at any point, so
// when it reads a line says nothing of when that came. All it knows is when it last saw none there.
import net
import tasks
import server/listener
import ./state { database }

// How long the unit waits before it looks again. A request may be dated this much too early.
const watch_time = 50ms

pub type ClientId = distinct Int

// How things stood just before the unit looked for a request or a connection: the time, and how
// many RENAMEs had been saved.
pub data Look { at: MonotonicTime, renames: Int }

fn Look.now() -> Look {
  Look { at: Clock.monotonic(), renames: database.state().renames.count() }
}

// Anything at all may have happened since this.
fn Look.before_start() -> Look { Look { at: MonotonicTime.distant_past(), renames: 0 } }

// Who sent a request, and the last look that didn't find it.
pub data Arrival { client: ClientId, earliest: Look }

// ## New connections
//
// One may wait in the system's queue, and then again in the listener's, before it's served.

const glance_time = 1ms  // No wait can be shorter.

// On a quiet unit, a new connection is dated about one `watch_time` ago at most. Twice that allows
// for timers that are late, so an older date means that the queue isn't being seen empty.
const max_quiet_age = 2 * watch_time

// This is long enough for a whole glance to start and time out, even if its timer is late.
const gap_time = 5 * glance_time

pub shared port SharedLobby = Lobby { note_empty, admit, leave }

pub type Lobby {
  empty_at: Look,                          // when the system's queue was last seen to be empty
  waiting: Map<net.ConnId, Look> = Map(),  // the earliest that each may have connected
}

// Call this before listening.
pub fn Lobby.new() -> Lobby { Lobby { empty_at: Look.now() } }

fn Lobby.note_empty(edit self, look: Look) { @empty_at = look }

fn Lobby.admit(edit self, socket: net.ConnId) {
  @waiting.retain((other, _) => Net.is_open(other))  // Those that are turned away aren't taken up.
  @waiting[socket] = @empty_at
}

// There's no telling when a connection came if it has been forgotten.
fn Lobby.leave(edit self, socket: net.ConnId) -> Look {
  @waiting.swap_remove(socket) else Look.before_start()
}

// Waits for the next connection, as `Net.accept` does.
pub fn accept(listening: net.Conn) -> Net.accept {
  loop {
    // Only a wait that times out shows that the queue was empty. The glance does that even if
    // clients connect too often for the longer wait to.
    for patience in [glance_time, watch_time] {
      now = Look.now()
      outcome = tasks.limit_waits(patience, () => Net.accept(listening))
      if outcome is :ok(socket) { SharedLobby.admit(socket.id()) }
      if outcome is not :timed_out or tasks.is_canceled() { return outcome }
      SharedLobby.note_empty(now)
    }
  }
}

// Returns the earliest that a new connection's first request may have come.
pub fn take_up(connection: listener.Connection) -> Look {
  earliest = SharedLobby.leave(connection.socket)

  // A client that connects again as soon as it has a reply leaves no time even for a glance, and
  // would soon seem to have waited for seconds. Holding its reply back makes a gap.
  if Clock.monotonic() - earliest.at > max_quiet_age { _ = tasks.sleep(gap_time) }
  earliest
}

// ## Requests

// The listener's timed waits also take a signal and a test that can end them early. Only input or
// the timeout should end ours, so they get a signal that's never sent and a test that's never true.
const never_woken = tasks.Notify.new()

// Returns a look that the next request will come after, or none if some of it is here already.
pub fn catch_up(edit connection: listener.Connection) -> Look? {
  // The clock is read first, since the unit may freeze between that and the look.
  claim before Net.peek(_) { Clock.monotonic called }
  claim if succeeds and result is not none {
    last Net.peek returned :quiet and connection.buffered_size() == 0
  }

  if connection.buffered_size() > 0 { return none }
  now = Look.now()

  // This fails if the connection is over. It doesn't promise to read all that has come.
  _ = connection.wait_for(never_woken, 0s, () => false)
  if connection.buffered_size() == 0 and Net.peek(connection.socket) is :quiet { now } else { none }
}

// Waits for a request's first byte, and returns the earliest that it may have come. That's
// `caught_up_at` if it's here already.
pub fn wait_for_request(edit connection: listener.Connection, caught_up_at: Look) -> Look {
  idle_since = Clock.monotonic()
  var earliest = caught_up_at
  while catch_up(edit connection) is some(now) {
    if now.at - idle_since >= connection.idle_timeout { fail listener.EndReason.idle }
    earliest = now
    _ = connection.wait_for_input_or(never_woken, watch_time, () => false)
  }

  earliest
}
