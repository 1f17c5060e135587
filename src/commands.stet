// Carries out each request, and returns its reply.
import shared_state
import server/rules
import ./acoustics
import ./buoy
import ./chart { Depth, Point }
import ./deck { Deck, SharedDeck }
import ./protocol { Request }
import ./replies
import ./sea { Noise, Scatter }
import ./state { database }
import ./trap { Trap, TrapId }

const traps_per_page = 100
const max_boat_wait = 2s  // A BOAT counts from when it's run, so this is how late it may be.

// `waited` is the longest that the request may have been queued behind others.
pub fn run(request: Request, waited: Duration, noise: Noise) -> Text {
  // RELEASED is only said in reply to a RELEASE, of the trap that it names, once that has said so.
  claim if succeeds and result.starts_with("RELEASED") {
    request is :release(id)
      and result.starts_with("RELEASED {id} ")
      and acoustics.was_heard_released(id)
  }

  // Only ARM arms and only RELEASE releases, each the trap that it names. DISARM always disarms.
  claim before Deck.arm(_, id, _) { request == :arm(id) }
  claim before acoustics.release(id, _) { request == :release(id) }
  claim acoustics.release.calls.size <= 1
  claim if succeeds and request is :arm(_) { Deck.arm called }
  claim if succeeds and request is :disarm { Deck.disarm called }

  // The unit is told just what the chart app said, and a BOAT that's late leaves the boat unknown.
  claim before Deck.report_current(_, current, _) { request == :current(current) }
  claim before Deck.report_boat(_, boat, _) { request == :boat(boat) and waited <= 2s }
  claim if succeeds and request is :current(_) { Deck.report_current called }
  claim if succeeds and request is :boat(_) {
    if waited <= 2s { Deck.report_boat called } else { Deck.forget_boat called }
  }

  match request {
    :boat(boat) if waited <= max_boat_wait => {
      shared_state.change(SharedDeck, (unit, _) => unit.report_boat(boat, Clock.monotonic()))
      "OK"
    }
    // The last position can't be trusted either, since this one may have been sent to correct it.
    :boat(_) => {
      shared_state.change(SharedDeck, (unit, _) => unit.forget_boat())
      "STALE"
    }
    :current(current) => {
      shared_state.change(SharedDeck, (unit, _) => unit.report_current(current, Clock.monotonic()))
      "OK"
    }
    :set(id, at, depth) => set_trap(id, at, depth)
    :ping(id) => {
      contact = acoustics.ping(id, noise) else return "SILENT {id}"
      "OK {replies.trap_fields(id, contact.trap)} range={replies.metres(contact.range.distance)}"
    }
    :trap(id) => "OK {replies.trap_fields(id, database.state().trap(id))}"
    :traps(after) => list_traps(after)
    :buoy(id) => forecast_buoy(id)
    :arm(id) => {
      database.state().trap(id).check_is_set()
      shared_state.change(SharedDeck, (unit, _) => unit.arm(id, Clock.monotonic()))
      "OK {id}"
    }
    :disarm => {
      shared_state.change(SharedDeck, (unit, _) => unit.disarm())
      "OK"
    }
    :release(id) => {
      release = acoustics.release(id, noise)
      verdict = if release.is_confirmed { "RELEASED" } else { "UNCONFIRMED" }
      "{verdict} {replies.buoy_fields(id, release.surfacing)}"
    }
  }
}

fn set_trap(id: TrapId, at: Point, depth: Depth) -> Text {
  trap = Trap.set(at, depth, Scatter.draw())
  database.change(rules.no_caller(), (state, _) => state.add_trap(id, trap))
  "OK"
}

fn list_traps(after: TrapId?) -> Text {
  claim result.starts_with("OK ")

  start: Str = if after is some(id) { id } else { "" }
  page = database.state().traps.all().after(start).limit(traps_per_page).to_list()
  var reply = "OK {page.size}"
  for (id, trap) in page { reply.add("\n{replies.trap_fields(id, trap)}") }

  reply
}

fn forecast_buoy(id: TrapId) -> Text {
  trap = database.state().trap(id)
  current = shared_state.read(SharedDeck, unit => unit.current(Clock.monotonic()))
  "OK {replies.buoy_fields(id, buoy.forecast(trap.fix, trap.depth(), current))}"
}
