// Carries out each request, and returns its reply.
import server/rules
import server/saved_state
import ./acoustics
import ./arrivals { Arrival, ClientId }
import ./buoy
import ./chart { Depth, Point }
import ./deck { Deck, Target, Word }
import ./hauling { Lookout }
import ./protocol { Request }
import ./replies
import ./sea { Noise, Scatter }
import ./state { State, database }
import ./trap { TrapId }

pub fn run(request: Request, arrival: Arrival, noise: Noise) -> Text {
  // RELEASED is only said in reply to a RELEASE, of the trap that it names, once that has said so.
  // The reply has the identifier that the trap had when it answered.
  claim if succeeds and result.starts_with("RELEASED") {
    request is :release(id) and any acoustics.release returned release {
      result.starts_with("RELEASED {release.id} ") and acoustics.was_heard_released(id, release.id)
    }
  }

  // The unit is told just what the chart app said, who said it and when. So only ARM arms, and only
  // the trap that it names, unless another client may have given that its identifier meanwhile.
  claim before Deck.tell(_, word, told, _) {
    told == arrival and match word {
      :boat(boat) => request == :boat(boat)
      :current(current) => request == :current(current)
      :arm(target) => request == :arm(target.id)
        and acoustics.is_current(target)
        and not was_overtaken(target.id, arrival)
    }
  }

  claim if succeeds and request is :boat(_) | :current(_) { Deck.tell called }
  claim if succeeds and request is :arm(id) {
    Deck.tell called or (was_overtaken(id, arrival) and Deck.forget called)
  }

  // DISARM always disarms, and no request forgets the boat or the current in this way.
  claim if succeeds and request is :disarm { Deck.forget called }
  claim before Deck.forget(_, subject, client, _) {
    subject is :arming and client == arrival.client
  }

  // Only RELEASE releases, and only the trap that it names.
  claim before acoustics.release(id, told, _) { request == :release(id) and told == arrival }
  claim acoustics.release.calls.size <= 1

  // No release goes out unless it was permitted within 2 s of when its RELEASE may have arrived.
  claim before State.send_release(_, permit, _, _) { permit.judged_at - arrival.earliest.at <= 2s }

  // Only HAUL takes a trap out of the water and only RETIRE forgets one, each the one that it
  // names.
  claim before State.haul(_, id, _, _) { request == :haul(id) }
  claim before State.retire(_, id, told) { request == :retire(id) and told == arrival }

  // Only RENAME changes an identifier, from the first that it names to the second.
  claim before State.rename(_, old_id, new_id, client) {
    request == :rename(old_id, new_id) and client == arrival.client
  }

  claim if succeeds and request is :rename(_, _) { State.rename returned _ }

  match request {
    :boat(boat) => report(:boat(boat), arrival)
    :current(current) => report(:current(current), arrival)
    :set(id, at, depth) => set_trap(id, at, depth)
    :ping(id) => ping_trap(id, noise)
    :trap(id) => describe_trap(id)
    :traps(after) => list_traps(after)
    :buoy(id) => forecast_buoy(id)
    :arm(id) => arm_trap(id, arrival)
    :disarm => disarm(arrival.client)
    :release(id) => release_trap(id, arrival, noise)
    :haul(id) => haul_trap(id)
    :aboard(after) => list_aboard(after)
    :log(id) => list_hauls(id)
    :retire(id) => retire_trap(id, arrival)
    :rename(old_id, new_id) => rename_trap(old_id, new_id, arrival.client)
  }
}

spec fn was_overtaken(id: TrapId, arrival: Arrival) -> Bool {
  last saved_state.Database<State>.state returned saved
    and saved.renames.may_have_given(id, arrival)
}

// ## The boat, the current and the arming

fn report(word: Word, arrival: Arrival) -> Text {
  if tell(word, arrival) { "OK" } else { "STALE" }
}

fn arm_trap(id: TrapId, arrival: Arrival) -> Text {
  state = database.state()
  trap = state.trap(id)
  trap.check_is_set()
  if state.renames.may_have_given(id, arrival) {
    deck.forget(:arming, arrival.client)
    return "STALE"
  }

  target = Target { id, setting: trap.setting(id) }
  if tell(:arm(target), arrival) { "OK {id}" } else { "STALE" }
}

fn disarm(client: ClientId) -> Text {
  deck.forget(:arming, client)
  "OK"
}

fn tell(word: Word, arrival: Arrival) -> Bool {
  claim before Deck.tell(_, _, _, at) { deck.is_now(at) }

  deck.change_now((unit, now) => unit.tell(word, arrival, now))
}

// ## Sound

fn ping_trap(id: TrapId, noise: Noise) -> Text {
  contact = acoustics.ping(id, noise) else return "SILENT {id}"
  fields = replies.trap_fields(contact.id, contact.trap)
  "OK {fields} range={replies.metres(contact.range.distance)}"
}

fn release_trap(id: TrapId, arrival: Arrival, noise: Noise) -> Text {
  release = acoustics.release(id, arrival, noise)
  verdict = if release.is_confirmed { "RELEASED" } else { "UNCONFIRMED" }
  "{verdict} {replies.buoy_fields(release.id, release.surfacing)}"
}

// ## Changing the chart

fn set_trap(id: TrapId, at: Point, depth: Depth) -> Text {
  scatter = Scatter.draw()
  date = Clock.now()
  database.change(rules.no_caller(), (state, _) => state.set_trap(id, at, depth, scatter, date))
  "OK"
}

// A HAUL is judged as things stand now, however long its change waits for its turn.
fn haul_trap(id: TrapId) -> Text {
  claim before State.haul(_, hauled, judged, _) {
    hauled == id and any Deck.lookout returned seen { seen == judged }
  }

  // The change asks this too, but it can't see a release that's permitted and still queued.
  database.state().trap(id).check_is_released()
  lookout = look_out()
  date = Clock.now()
  log = database.change(rules.no_caller(), (state, _) => state.haul(id, lookout, date))
  "OK {replies.aboard_fields(id, log)}"
}

fn look_out() -> Lookout {
  claim before Deck.lookout(_, at) { deck.is_now(at) }

  deck.read_now((unit, now) => unit.lookout(now))
}

fn retire_trap(id: TrapId, arrival: Arrival) -> Text {
  is_retired = database.change(rules.no_caller(), (state, _) => state.retire(id, arrival))
  if is_retired { "OK" } else { "STALE" }
}

fn rename_trap(old_id: TrapId, new_id: TrapId, client: ClientId) -> Text {
  database.change(rules.no_caller(), (state, _) => state.rename(old_id, new_id, client))
  "OK"
}

// ## Reading the chart

fn describe_trap(id: TrapId) -> Text {
  state = database.state()
  if state.aboard.get(id) is some(log) { return "OK {replies.aboard_fields(id, log)}" }
  "OK {replies.trap_fields(id, state.trap(id))}"
}

fn forecast_buoy(id: TrapId) -> Text {
  trap = database.state().trap(id)
  current = deck.read_now((unit, now) => unit.current(now))
  "OK {replies.buoy_fields(id, buoy.forecast(trap.fix, trap.depth(), current))}"
}

fn list_traps(after: TrapId?) -> Text {
  replies.list(database.state().traps_after(after), ((id, trap)) => replies.trap_fields(id, trap))
}

fn list_aboard(after: TrapId?) -> Text {
  replies.list(database.state().aboard_after(after), ((id, log)) => replies.aboard_fields(id, log))
}

fn list_hauls(id: TrapId) -> Text {
  replies.list(database.state().log(id).entries, entry => replies.log_fields(id, entry))
}
