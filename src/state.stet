// The traps, and the rules for changing them. They and their logs are saved to disk. `sent_at` and
// `renames` change along with them, but last only until the unit stops.
import server/saved_state
import server/store
import ./arrivals { Arrival, ClientId }
import ./chart { Depth, Point }
import ./deck { Permit }
import ./hauling { Lookout }
import ./logbook { Logbook }
import ./ranging { Range }
import ./refusal { Refusal }
import ./renames { Renames }
import ./sea { Call, Echo, Scatter }
import ./trap { Setting, Trap, TrapId }

const max_traps = 10_000
const traps_per_page = 100

data TrapIndexes { setting: store.Index<Setting> }

TrapIndexes is store.Indexes<TrapId, Trap> {
  fn add_keys(edit self, id: TrapId, trap: Trap) { @setting.add_unique(trap.setting(id)) }
}

pub type State {
  // In the water. It's private, since a row doesn't show a release that's in doubt.
  traps: store.Table<TrapId, Trap, store.InMemory, TrapIndexes> = store.Table(max_rows: max_traps),
  pub readonly aboard: store.Table<TrapId, Logbook> = store.Table(max_rows: max_traps),
  last_serial: Size = 0,

  // When each setting's last release was sent. The steady clock's readings mean nothing after a
  // restart, so these aren't saved.
  sent_at: store.Table<Setting, MonotonicTime, store.Unsaved> = store.Table(),

  pub readonly renames: Renames = Renames.new(),
}

pub State is store.Tables

pub const database = saved_state.Database<State>.new()

// ## Rules

pub State is saved_state.Stored {
  // This runs after every change, and nothing is saved if a rule is broken.
  fn rules(before: State, after: State, edit tx: saved_state.Tx) {
    kept_hauls = tx.keeps_rule(
      "only a released trap leaves the water, to go aboard",
      leaves_only_by_haul(before, after),
    )
    proved require kept_hauls

    kept_releases = tx.keeps_rule("a released trap stays released", stays_released(before, after))
    proved require kept_releases

    kept_traps = tx.keeps_rule("a trap stays the same trap", stays_the_same_trap(before, after))
    proved require kept_traps

    kept_settings = tx.keeps_rule("each setting starts afresh", starts_afresh(before, after))
    proved require kept_settings

    kept_logs = tx.keeps_rule("a trap that's set again keeps its log", keeps_its_log(before, after))
    proved require kept_logs

    kept_ids = tx.keeps_rule("no two traps have the same identifier", has_own_id(before, after))
    proved require kept_ids
  }
}

fn leaves_only_by_haul(before: State, after: State) -> Bool {
  all_leaving_water(before, after, (id, trap) => {
    trap.status is :released and after.aboard.get(id)?.hauls == trap.log.hauls + 1
  })
}

fn stays_released(before: State, after: State) -> Bool {
  after.traps.all_changes(before.traps, (_, old_trap, new_trap) => {
    old_trap?.status is not some(:released) or new_trap?.status is none | some(:released)
  })
}

// So what a release was judged on is still true when it's sent.
fn stays_the_same_trap(before: State, after: State) -> Bool {
  after.traps.all_changes(before.traps, (_, old_trap, new_trap) => {
    if old_trap is some(earlier) and new_trap is some(later) {
      later.follows(earlier)
    } else {
      true
    }
  })
}

// A setting starts from nothing, and what's held for an earlier one can't be taken for its own.
fn starts_afresh(before: State, after: State) -> Bool {
  after.last_serial >= before.last_serial and all_entering_water(before, after, (_, trap) => {
    before.last_serial < trap.serial <= after.last_serial
      and trap.status is :set
      and trap.answers == 0
  })
}

fn keeps_its_log(before: State, after: State) -> Bool {
  all_entering_water(before, after, (id, trap) => {
    trap.log == (before.aboard.get(id) else Logbook.new())
  })
}

// No identifier that one table gains is in the other.
fn has_own_id(before: State, after: State) -> Bool {
  after.traps.all_changes(before.traps, (id, old_trap, _) => {
    old_trap is not none or not after.aboard.has(id)
  })
    and after.aboard.all_changes(before.aboard, (id, old_log, _) => {
      old_log is not none or not after.traps.has(id)
    })
}

// These say whether `rule` holds of each trap that a change takes out of the water, or puts in. A
// RENAME removes one row and adds another, but its trap does neither.
inline fn all_leaving_water(before: State, after: State, rule: fn(TrapId, Trap) -> Bool) -> Bool {
  after.traps.all_changes(before.traps, (id, old_trap, new_trap) => match (old_trap, new_trap) {
    (some(trap), none) => rule(id, trap) or is_renamed(before, after, trap.setting(id))
    else => true
  })
}

inline fn all_entering_water(before: State, after: State, rule: fn(TrapId, Trap) -> Bool) -> Bool {
  after.traps.all_changes(before.traps, (id, old_trap, new_trap) => match (old_trap, new_trap) {
    (none, some(trap)) => rule(id, trap) or is_renamed(before, after, trap.setting(id))
    else => true
  })
}

// Whether this setting's trap is in the water in both, and differs only as a RENAME makes it.
fn is_renamed(before: State, after: State, setting: Setting) -> Bool {
  before.trap_during(setting) is some((old_id, earlier))
    and after.trap_during(setting) is some((_, later))
    and later == earlier.renamed_from(old_id)
}

// ## Reading
//
// Other modules can only look a trap up as it's known, so none can call it set while its release is
// in doubt.

fn show_doubt(id: TrapId, edit trap: Trap) {
  if deck.is_in_doubt(trap.setting(id)) { trap = trap.in_doubt() }
}

// Returns a trap that's in the water.
pub fn State.trap(self, id: TrapId) -> Trap {
  var trap = @saved_trap(id)
  show_doubt(id, edit trap)
  trap
}

pub fn State.traps_after(self, after: TrapId?) -> List<(TrapId, Trap)> {
  var page = @traps.all().after(after).limit(traps_per_page).to_list()
  for edit row in page { show_doubt(row.0, edit row.1) }

  page
}

pub fn State.aboard_after(self, after: TrapId?) -> List<(TrapId, Logbook)> {
  @aboard.all().after(after).limit(traps_per_page).to_list()
}

pub fn State.log(self, id: TrapId) -> Logbook { @aboard.get(id) else @saved_trap(id).log }

// The identifier that a setting's trap has now, if it's still in the water.
pub fn State.id_during(self, setting: Setting) -> TrapId? { @trap_during(setting)?.0 }

pub fn State.echo(self, setting: Setting, call: Call) -> Echo? {
  (_, trap) = try @trap_during(setting)
  trap.echo(call)
}

fn State.saved_trap(self, id: TrapId) -> Trap {
  @traps.get(id) else fail if @aboard.has(id) { Refusal.aboard } else { Refusal.unknown_trap }
}

// The same, for other modules' claims.
pub spec fn State.trap_row(self, id: TrapId) -> Trap? { @traps.row(id) }

// Returns a setting's trap and the identifier that it has now. That's none once the setting has
// ended, even if its identifier has been set again.
fn State.trap_during(self, setting: Setting) -> (TrapId, Trap)? {
  @traps.find(it => it.setting, setting)
}

fn State.has(self, id: TrapId) -> Bool { @traps.has(id) or @aboard.has(id) }

fn State.count(self) -> Int { @traps.size() + @aboard.size() }

// ## Changes

// An answer that was heard, and what's known of its trap as a result.
pub data Contact { id: TrapId, range: Range, trap: Trap }

pub fn State.hear(edit self, setting: Setting, call: Call) -> Contact? {
  // There's no contact without an echo, and it says "released" only if the echo did.
  claim if succeeds {
    if result is some(contact) {
      old @traps.get(contact.id) is some(trap)
        and trap.setting(contact.id) == setting
        and trap.echo(call) is some(echo)
        and echo.is_open == (contact.trap.status is :released)
    }
  }

  // The answer counts once, and for the trap that gave it. Silence changes nothing.
  claim identical(self, State { ..old self, traps: @traps })
  claim if succeeds {
    match result {
      some(contact) => @traps.differs_only_at(old @traps, contact.id)
        and old @traps.get(contact.id) is some(before)
        and @traps.get(contact.id) is some(after)
        and after.answers == before.answers + 1
        and identical(contact.trap, after)
      none => identical(self, old self)
    }
  }

  (id, found) = try @trap_during(setting)
  var trap = found
  range = try trap.hear(call)
  @traps.put(id, trap)
  Contact { id, range, trap }
}

pub fn State.set_trap(
  edit self,
  id: TrapId,
  at: Point,
  depth: Depth,
  scatter: Scatter,
  date: Moment,
) {
  // A trap that's aboard can always be set, and one that's in the water never can.
  claim (fails Refusal.trap_exists) == (old @traps).has(id)
  claim succeeds
    == (not (old @traps).has(id) and ((old @aboard).has(id) or (old self).count() < 10_000))
  claim if succeeds {
    @count() == (old self).count() + if (old @aboard).has(id) { 0 } else { 1 }
  }

  // It sinks as a new trap does, and nothing else changes.
  claim if succeeds {
    @traps.get(id) is some(trap)
      and trap.depth() == depth
      and trap.fix == sea.landing_area(at, depth)
      and trap.set_at == date
  }

  claim if fails { identical(self, old self) }
  claim @traps.differs_only_at(old @traps, id) and @aboard.differs_only_at(old @aboard, id)
  claim identical(@sent_at, old @sent_at)

  if @traps.has(id) { fail Refusal.trap_exists }
  if not @aboard.has(id) and @count() >= max_traps { fail Refusal.too_many_traps }
  log = @aboard.get(id) else Logbook.new()
  @aboard.remove(id)
  @last_serial += 1
  @traps.insert(id, Trap.set(at, depth, scatter, @last_serial, log, date))
}

pub fn State.send_release(edit self, permit: Permit, call: Call, now: MonotonicTime) {
  spec id = permit.id

  // It touches the permit's trap and no other, and only if that's in the setting that was judged
  // and has never let go.
  claim @traps.differs_only_at(old @traps, id) and identical(@aboard, old @aboard)
  claim succeeds
    == (old @traps.get(id) is some(before)
      and before.setting(id) == permit.setting
      and before.status is :set)
  claim if succeeds { @traps.get(id)?.status is some(:unconfirmed) }

  claim @sent_at.differs_only_at(old @sent_at, permit.setting)
  claim if succeeds { @sent_at.get(permit.setting) == now }

  var trap = @saved_trap(permit.id)
  if trap.setting(permit.id) != permit.setting { fail Refusal.not_armed }
  trap.send_release(call)
  @traps.put(permit.id, trap)
  @sent_at.put(permit.setting, now)
}

pub fn State.haul(edit self, id: TrapId, lookout: Lookout, date: Moment) -> Logbook {
  claim succeeds
    == (old @traps.get(id) is some(trap)
      and hauling.may_haul(trap, (old @sent_at).get(trap.setting(id)), lookout))
  claim if fails { identical(self, old self) }

  // The log gains what was known of that setting.
  claim if succeeds {
    old @traps.get(id) is some(trap)
      and result.hauls == trap.log.hauls + 1
      and result.entries.first() is some(entry)
      and entry.setting == result.hauls
      and (entry.depth, entry.answers, entry.fix) == (trap.depth(), trap.answers, trap.fix)
      and entry.soak == trap.set_at.map(set_at => logbook.soak_seconds(set_at, date))
      and result.entries.size == min(trap.log.entries.size + 1, 10)
      and every i in 1..result.entries.size { result.entries[i] == trap.log.entries[i - 1] }
  }

  // That trap goes aboard, and no other.
  claim if succeeds { not @traps.has(id) and @aboard.get(id) == result }
  claim @traps.differs_only_at(old @traps, id) and @aboard.differs_only_at(old @aboard, id)
  claim if succeeds {
    old @traps.get(id) is some(trap)
      and not @sent_at.has(trap.setting(id))
      and @sent_at.differs_only_at(old @sent_at, trap.setting(id))
  }

  hauled = @saved_trap(id)
  hauling.assess(hauled, @sent_at.get(hauled.setting(id)), lookout)
  log = hauled.log.with_haul(hauled.log_entry(date))
  @traps.remove(id)
  @sent_at.remove(hauled.setting(id))
  @aboard.put(id, log)
  log
}

// Returns false if the request is stale, since it may have been meant for another trap.
pub fn State.retire(edit self, id: TrapId, arrival: Arrival) -> Bool {
  // It forgets that trap and no other, and never one that's in the water.
  claim succeeds == ((old @aboard).has(id) and not (old @traps).has(id))
  claim if succeeds { result == not (old @renames).may_have_given(id, arrival) }
  claim if succeeds and result {
    not @aboard.has(id) and @count() == (old self).count() - 1
  } else {
    identical(self, old self)
  }

  claim @aboard.differs_only_at(old @aboard, id)
  claim identical(self, State { ..old self, aboard: @aboard })

  if @traps.has(id) { fail Refusal.not_aboard }
  if not @aboard.has(id) { fail Refusal.unknown_trap }
  if @renames.may_have_given(id, arrival) { return false }
  @aboard.remove(id)
  true
}

pub fn State.rename(edit self, old_id: TrapId, new_id: TrapId, client: ClientId) {
  spec was_known = (old @traps).has(old_id) or (old @aboard).has(old_id)
  spec was_taken = (old @traps).has(new_id) or (old @aboard).has(new_id)
  claim (fails Refusal.unknown_trap) == not was_known
  claim (fails Refusal.trap_exists) == (was_known and was_taken)
  claim succeeds == (was_known and not was_taken)
  claim if fails { identical(self, old self) }

  // It's the same trap, in the same place, and the old identifier is free.
  claim if succeeds {
    @traps.get(new_id) == (old @traps).get(old_id).map(trap => trap.renamed_from(old_id))
      and @aboard.get(new_id) == (old @aboard).get(old_id)
      and not @traps.has(old_id)
      and not @aboard.has(old_id)
  }

  // No trap or log is lost or doubled, and no buoy's rise is timed anew.
  claim @traps.size() == (old @traps).size() and @aboard.size() == (old @aboard).size()
  claim if succeeds { @log(new_id) == (old self).log(old_id) }
  claim identical(self, State { ..old self, traps: @traps, aboard: @aboard, renames: @renames })
  claim every other: TrapId {
    if other != old_id and other != new_id {
      @traps.get(other) == (old @traps).get(other)
        and @aboard.get(other) == (old @aboard).get(other)
    }
  }

  // Requests that are waiting can find out about it.
  claim if succeeds { Renames.note(_, client, new_id) returned _ }

  if not @has(old_id) { fail Refusal.unknown_trap }
  if @has(new_id) { fail Refusal.trap_exists }
  @renames.note(client, new_id)

  if @traps.get(old_id) is some(trap) {
    if @aboard.has(old_id) { panic("no two traps have the same identifier") }
    @traps.remove(old_id)
    @traps.insert(new_id, trap.renamed_from(old_id))
  }

  if @aboard.get(old_id) is some(log) {
    @aboard.remove(old_id)
    @aboard.insert(new_id, log)
  }
}
