// The requests that send sound into the water, and wait for as long as it takes to come back.
import shared_state
import tasks
import ./deck { SharedDeck, Transducer }
import ./ranging { Range }
import ./sea { Call, Echo, Noise }
import ./state { database }
import ./trap { TrapId }

const listening_time = 5s  // This is longer than an echo takes from the edge of the range.

// Returns none if no answer was heard.
pub fn ping(id: TrapId, noise: Noise) -> Range? {
  transducer = deck.take_transducer()
  boat = shared_state.read(SharedDeck, unit => unit.boat(Clock.monotonic()))
  echo = try listen(transducer, id, Call.draw(boat.position, noise))
  ranging.measure(boat.position, echo.round_trip)
}

fn listen(_transducer: Transducer, id: TrapId, call: Call) -> Echo? {
  echo = database.state().trap(id).echo(call)

  // If a shutdown cuts the wait short, the echo hasn't arrived.
  if tasks.sleep(echo?.round_trip else listening_time) is not :woke { return none }
  echo
}
