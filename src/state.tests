import ./helpers { at, clear_call, located_trap, trap_pinged_from }
import ./sea { Scatter }

const no_scatter: Scatter = Scatter { east: 0, north: 0 }

fn unconfirmed_trap() -> Trap {
  var trap = located_trap()
  trap.send_release(clear_call(at(0, 100)))
  trap
}

fn one_haul() -> Logbook {
  Logbook.new().with_haul(located_trap().log_entry(Moment.epoch()))
}

fn pinged(take trap: Trap) -> Trap {
  _ = trap.hear(clear_call(at(0, 100)))
  trap
}

// Returns whether the rules allow this edit, starting from a State in which A7 has been released.
fn is_allowed(make_edit: fn(edit State)) -> Bool {
  is_allowed_from(pinged(unconfirmed_trap()), make_edit)
}

fn may_become(earlier: Trap, later: Trap) -> Bool {
  is_allowed_from(earlier, state => state.traps.put("A7", later))
}

fn is_allowed_from(trap: Trap, make_edit: fn(edit State)) -> Bool {
  var before = State {}
  before.traps.put("A7", trap)
  keeps_rules(before, make_edit)
}

fn is_allowed_after_haul(make_edit: fn(edit State)) -> Bool {
  var before = State {}
  before.aboard.put("A7", one_haul())
  keeps_rules(before, make_edit)
}

fn keeps_rules(before: State, make_edit: fn(edit State)) -> Bool {
  var after = copy before, tx = saved_state.fake_tx("", Moment.epoch())
  make_edit(edit after)
  saved_state.run_rules(before, after, edit tx)
  tx.broken_rule is none
}

test "no change can bring a released trap back, or forget it" {
  expect is_allowed(state => state.set_trap("A8", at(0, 0), 500, no_scatter, Moment.epoch()))
  expect not is_allowed(state => state.traps.put("A7", located_trap()))
  expect not is_allowed(state => state.traps.remove("A7"))
}

test "a trap can go aboard only once it's released" {
  (trap, is_released) =
    each((located_trap(), false), (unconfirmed_trap(), false), (pinged(unconfirmed_trap()), true))
  expect is_released == is_allowed_from(trap, state => {
    state.traps.remove("A7")
    state.aboard.put("A7", one_haul())
  })
}

test "no change can use a serial number again, or give a trap another" {
  expect not is_allowed(state => state.traps.put("A8", located_trap()))
  expect not is_allowed(state => state.traps.put("A8", Trap.set(at(0, 0), 500, no_scatter, 1)))
  expect not may_become(trap_pinged_from([]), Trap.set(at(0, 0), 10_000, no_scatter, 1))
}

test "a trap can't start a setting with an answer or a release, or while it's still aboard" {
  flaw = each("none", "answer", "release", "aboard")
  var trap = Trap.set(at(0, 0), 500, no_scatter, 1)
  if flaw == "answer" { trap = pinged(trap) }
  if flaw == "release" { trap.send_release(clear_call(at(0, 100))) }

  expect (flaw == "none") == is_allowed(state => {
    if flaw == "aboard" { state.aboard.put("A8", Logbook.new()) }
    state.last_serial = 1
    state.traps.put("A8", trap)
  })
}

test "no change can lose the log of a trap that's set again, or alter one that's in the water" {
  log = each(Logbook.new(), one_haul())
  expect (log == one_haul()) == is_allowed_after_haul(state => {
    state.aboard.remove("A7")
    state.last_serial = 1
    state.traps.put("A7", Trap.set(at(0, 0), 500, no_scatter, 1, log))
  })

  expect not may_become(trap_pinged_from([]), Trap.set(at(0, 0), 10_000, no_scatter, 0, one_haul()))
}

test "a trap may change its identifier, but nothing else along with it" {
  trap = each(trap_pinged_from([]), unconfirmed_trap(), pinged(unconfirmed_trap()))
  renamed = trap.renamed_from("A7")
  (moved, is_same) = each((renamed, true), (pinged(renamed), false), (trap, false))
  expect is_same == is_allowed_from(trap, state => {
    state.traps.remove("A7")
    state.traps.put("A17", moved)
  })
}

test "no change can give a trap in the water and one aboard the same identifier" {
  expect not is_allowed(state => state.aboard.put("A7", one_haul()))
  expect not is_allowed(state => {
    state.rename("A7", "A17", ClientId(1)) catch _ { panic("A17 is free") }
    state.aboard.put("A17", one_haul())
  })
}

test "an answer counts only for the setting that was called" {
  var state = State {}
  state.set_trap("A7", at(0, 0), 500, no_scatter, Moment.epoch())
  call = clear_call(at(0, 100))
  expect state.hear(Setting { set_as: "A7", serial: each(0, 2) }, call) is none
  expect state.hear(Setting { set_as: "A7", serial: 1 }, call)?.trap.answers == 1
}

test "a change may send a release, or count one answer" {
  expect may_become(located_trap(), unconfirmed_trap())
  expect may_become(located_trap(), pinged(located_trap()))
  expect may_become(unconfirmed_trap(), pinged(unconfirmed_trap()))
}

test "no change can close a latch, miscount answers, widen a circle or move a trap" {
  expect not may_become(unconfirmed_trap(), located_trap())
  expect not may_become(located_trap(), pinged(pinged(located_trap())))
  expect not may_become(pinged(located_trap()), located_trap())
  expect not may_become(located_trap(), trap_pinged_from(List.filled(4, at(200, 0))))
  expect not may_become(
    trap_pinged_from([]),
    Trap.set(at(0, 0), 10_000, Scatter { east: 1, north: 0 }),
  )
  expect not may_become(
    trap_pinged_from([]),
    Trap.set(at(0, 0), 9_000, Scatter { east: 0, north: 0 }),
  )
}
