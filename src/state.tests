import ./helpers { at, clear_call, located_trap }

// Returns whether the rules allow this edit, starting from a State in which A7 has been released.
fn is_allowed(make_edit: fn(edit State)) -> Bool {
  var released = located_trap()
  released.send_release(clear_call(at(0, 100)))
  _ = released.hear(clear_call(at(0, 100)))

  var before = State {}
  before.add_trap("A7", released)
  var after = copy before, tx = saved_state.fake_tx("", Moment.epoch())
  make_edit(edit after)
  saved_state.run_rules(before, after, edit tx)
  tx.broken_rule is none
}

test "no change can bring a released trap back, or forget it" {
  expect is_allowed(state => state.traps.put("A8", located_trap()))
  expect not is_allowed(state => state.traps.put("A7", located_trap()))
  expect not is_allowed(state => state.traps.remove("A7"))
}
