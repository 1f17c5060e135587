// The requests that send sound into the water, and wait for as long as it takes to come back.
import shared_state
import tasks
import server/rules
import ./buoy { Surfacing }
import ./deck { SharedDeck, Transducer }
import ./sea { Call, Noise }
import ./state { Contact, database }
import ./trap { TrapId }

const listening_time = 5s  // This is longer than an echo takes from the edge of the range.

// Returns none if no answer was heard.
pub fn ping(id: TrapId, noise: Noise) -> Contact? {
  transducer = deck.take_transducer()
  boat = shared_state.read(SharedDeck, unit => unit.boat(Clock.monotonic()))
  listen(transducer, id, Call.draw(boat.position, noise))
}

// A release that was sent. Even if it isn't confirmed, its buoy may be on the way up.
pub data Release { is_confirmed: Bool, surfacing: Surfacing }

pub fn release(id: TrapId, noise: Noise) -> Release {
  // Silence is never reported as a release.
  claim if succeeds and result.is_confirmed {
    any listen(id: heard) returned some(contact) {
      heard == id and contact.trap.status is :released
    }
  }

  transducer = deck.take_transducer()
  trap = database.state().trap(id)
  permit =
    shared_state.change(SharedDeck, (unit, _) => unit.permit_release(id, trap, Clock.monotonic()))
  call = Call.draw(permit.boat_position, noise)

  // The trap is saved as unconfirmed as the call goes out, so that's what a crash leaves behind.
  database.change(rules.no_caller(), (state, _) => state.send_release(permit, call))

  contact = listen(transducer, id, call)
  Release { is_confirmed: contact?.trap.status is some(:released), surfacing: permit.surfacing }
}

// Waits for the answer to a call, and saves what it shows.
fn listen(_transducer: Transducer, id: TrapId, call: Call) -> Contact? {
  echo = database.state().trap(id).echo(call)

  // If a shutdown cuts the wait short, the echo hasn't arrived.
  if tasks.sleep(echo?.round_trip else listening_time) is not :woke or echo is none { return none }
  database.change(rules.no_caller(), (state, _) => state.hear(id, call))
}
