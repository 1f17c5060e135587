// The requests that send sound into the water, and wait for as long as it takes to come back.
import error
import shared_state
import tasks
import server/rules
import server/saved_state
import ./arrivals { Arrival }
import ./buoy { Surfacing }
import ./deck { Deck, Permit, SharedDeck, Target, Transducer }
import ./sea { Call, Noise }
import ./state { Contact, State, database }
import ./trap { Setting, Trap, TrapId }

const listening_time = 5s  // This is longer than an echo takes from the edge of the range.
const permit_lifetime = 2s

// Returns none if no answer was heard.
pub fn ping(id: TrapId, noise: Noise) -> Contact? {
  // One ping is at most one answer, of this trap, and is ranged from where the boat is.
  claim listen.calls.size <= 1
  claim before listen(_, _, call) {
    any Deck.boat returned boat { call.from == boat.position }
  }

  // It's for the setting that's current when the call goes out.
  claim before listen(_, heard, _) { is_current(Target { id, setting: heard }) }

  transducer = deck.take_transducer()
  boat = deck.read_now((unit, now) => unit.boat(now))
  setting = database.state().trap(id).setting(id)
  listen(transducer, setting, Call.draw(boat.position, noise))
}

// A release that was sent. Even if it isn't confirmed, its buoy may be on the way up. `id` is
// what its trap is called now.
pub data Release { id: TrapId, is_confirmed: Bool, surfacing: Surfacing }

pub fn release(id: TrapId, arrival: Arrival, noise: Noise) -> Release {
  // Silence is never reported as a release.
  claim if succeeds and result.is_confirmed {
    any listen(setting: heard) returned some(contact) {
      was_sent_to(id, heard) and contact.id == result.id and contact.trap.status is :released
    }
  }

  claim if succeeds and result.is_confirmed { was_heard_released(id, result.id) }

  // What's judged is the saved trap of this identifier, with any doubt about an earlier release.
  claim before Deck.permit_release(_, asked, judged, _, _) {
    asked == id and was_loaded(id, judged)
  }

  // One release is sent, with the permit for this trap, and from where the boat was judged to be.
  claim send.calls.size <= 1 and listen.calls.size <= 1
  claim if succeeds { State.send_release returned _ }
  claim before State.send_release(_, permit, call, _) {
    permit.id == id and was_granted(permit) and call.from == permit.boat_position
  }

  // It was permitted within 2 s of when it may have been asked for.
  claim before State.send_release(_, permit, _, _) { permit.judged_at - arrival.earliest.at <= 2s }

  // What's listened for is the answer to that very call, in the setting that it was sent to.
  claim before listen(_, heard, call) {
    any send(permit, sent) returned _ {
      permit.id == id and permit.setting == heard and sent == call
    }
  }

  // The reply has the forecast that was judged safe.
  claim if succeeds {
    any Deck.permit_release returned permit { permit.surfacing == result.surfacing }
  }

  transducer = deck.take_transducer()
  permit = get_permit(id, arrival)
  call = Call.draw(permit.boat_position, noise)

  send(permit, call)
  contact = listen(transducer, permit.setting, call)
  Release {
    id: contact?.id else current_id(permit.setting),
    is_confirmed: contact?.trap.status is some(:released),
    surfacing: permit.surfacing,
  }
}

fn current_id(unconfirmed: Setting) -> TrapId {
  database.state().id_during(unconfirmed) else panic("only a released trap is hauled")
}

fn get_permit(id: TrapId, arrival: Arrival) -> Permit {
  // It's judged at the present time.
  claim before Deck.permit_release(_, _, _, _, at) { deck.is_now(at) }

  trap = database.state().trap(id)
  deck.change_now((unit, now) => unit.permit_release(id, trap, arrival, now))
}

// The trap is saved as unconfirmed as the call goes out, so that's what a crash leaves behind.
fn send(permit: Permit, call: Call) {
  claim saved_state.Database.change.calls.size <= 1

  database.change(rules.no_caller(), (state, _) => transmit(edit state, permit, call)) catch e {
    may_be_sent = e is error.Error(failure) and not failure.had_no_effect()
    if not may_be_sent { settle(permit.setting) }
    fail e
  }

  settle(permit.setting)
}

fn settle(setting: Setting) {
  shared_state.change(SharedDeck, (unit, _) => unit.settle(setting))
}

// On a slow disk a change can wait minutes for its turn, and the boat moves on meanwhile.
fn transmit(edit state: State, permit: Permit, call: Call) {
  // No release goes out more than 2 s after it was judged safe, and its buoy is timed from then.
  claim before State.send_release(_, sent, _, at) {
    last Clock.monotonic returned latest and latest == at and at - sent.judged_at <= 2s
  }

  now = Clock.monotonic()
  if now - permit.judged_at > permit_lifetime {
    fail error.new(503, "the disk held a release up for too long, so it wasn't sent")
  }

  state.send_release(permit, call, now)
}

// Waits for the answer to a call, and saves what it shows. There's none if the trap is hauled
// meanwhile.
fn listen(_transducer: Transducer, setting: Setting, call: Call) -> Contact? {
  // It reports only what this trap's answer to this call showed, and hears that just once.
  claim if succeeds and result is some(contact) { was_heard(setting, call, contact) }
  claim before State.hear(_, heard, heard_call) { heard == setting and heard_call == call }
  claim saved_state.Database.change.calls.size <= 1

  // Only an answer settles a release that's in doubt.
  claim before Deck.settle(_, settled) {
    settled == setting and any State.hear returned heard { heard is not none }
  }

  echo = database.state().echo(setting, call)

  // If a shutdown cuts the wait short, the echo hasn't arrived.
  if tasks.sleep(echo?.round_trip else listening_time) is not :woke or echo is none { return none }
  contact = try database.change(rules.no_caller(), (state, _) => state.hear(setting, call))
  settle(setting)
  contact
}

spec fn was_loaded(id: TrapId, trap: Trap) -> Bool {
  last saved_state.Database<State>.state returned saved
    and saved.trap_row(id) is some(row)
    and (identical(row, trap) or identical(row.in_doubt(), trap))
}

pub spec fn is_current(target: Target) -> Bool {
  last saved_state.Database<State>.state returned saved
    and saved.trap_row(target.id) is some(row)
    and row.setting(target.id) == target.setting
}

spec fn was_granted(permit: Permit) -> Bool {
  any Deck.permit_release returned granted { identical(granted, permit) }
}

spec fn was_heard(setting: Setting, call: Call, contact: Contact) -> Bool {
  any State.hear(_, heard, heard_call) returned some(found) {
    heard == setting and heard_call == call and identical(found, contact)
  }
}

// A release went to this setting, whose trap had this identifier at the time.
spec fn was_sent_to(id: TrapId, setting: Setting) -> Bool {
  any State.send_release(_, permit, _, _) returned _ {
    permit.id == id and permit.setting == setting
  }
}

// The trap whose release was sent as `sent_as` has answered, and said that its latch was open. Its
// identifier was then `heard_as`.
pub spec fn was_heard_released(sent_as: TrapId, heard_as: TrapId) -> Bool {
  any State.hear(_, heard, _) returned some(contact) {
    was_sent_to(sent_as, heard) and contact.id == heard_as and contact.trap.status is :released
  }
}
