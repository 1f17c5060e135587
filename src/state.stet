// The traps, which are saved to disk.
import server/saved_state
import server/store
import ./ranging { Range }
import ./refusal { Refusal }
import ./sea { Call }
import ./trap { Trap, TrapId }

const max_traps = 10_000

pub type State { pub readonly traps: store.Table<TrapId, Trap> = store.Table(max_rows: max_traps) }

pub State is store.Tables

pub const database = saved_state.Database<State>.new()

pub State is saved_state.Stored {
  // This runs after every change, and nothing is saved if a rule is broken.
  fn rules(before: State, after: State, edit tx: saved_state.Tx) {
    none_removed = after.traps.all_changes(before.traps, (_, _, trap) => trap is not none)
    tx.guard_rule("a trap is never forgotten", none_removed)

    is_final = after.traps.all_changes(before.traps, (_, old_trap, new_trap) => {
      old_trap?.status is not some(:released) or new_trap?.status is some(:released)
    })

    tx.guard_rule("a released trap stays released", is_final)
  }
}

// An answer that was heard, and what's known of its trap as a result.
pub data Contact { range: Range, trap: Trap }

pub fn State.trap(self, id: TrapId) -> Trap { @traps.get(id) else fail Refusal.unknown_trap }

pub fn State.hear(edit self, id: TrapId, call: Call) -> Contact? {
  edit trap = @traps.get_to_edit(id) else fail Refusal.unknown_trap
  range = try trap.hear(call)
  Contact { range, trap }
}

pub fn State.add_trap(edit self, id: TrapId, take trap: Trap) {
  if @traps.has(id) { fail Refusal.trap_exists }
  if @traps.size() >= max_traps { fail Refusal.too_many_traps }
  @traps.insert(id, trap)
}
