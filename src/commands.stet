// Carries out each request, and returns its reply.
import server/rules
import ./protocol { Request }
import ./state { database }
import ./trap { Trap }

pub fn run(request: Request) -> Text {
  match request {
    :set(id, at, depth) => {
      trap = Trap { dropped_at: at, depth }
      database.change(rules.no_caller(), (state, _) => state.add_trap(id, trap))
      "OK"
    }
  }
}
