import tasks
import server/saved_state
import server/scenarios
import ./helpers { arrived }
import ./protocol

// Runs a line as soon as it's sent, in quiet water.
fn ask(line: Str) -> Text {
  run(protocol.parse(line), arrived(Clock.monotonic()), Noise { call_loss: 0, reply_loss: 0 })
}

test "a release whose wait is cut short before its echo is back is unconfirmed" with scenarios {
  scenarios.run(() => 0, autostart: false, () => {
    with saved_state.Store = database.open_in("data"), deck.SharedDeck = deck.new() {
      database.upkeep().run(() => {
        _ = ask("SET A7 0 0 60")
        for place in ["-200 0", "200 0", "0 200"] {
          _ = ask("BOAT {place} 0 0")
          _ = ask("PING A7")
        }

        // The echo takes about two seconds from here.
        for line in ["CURRENT 0 0", "BOAT 0 1300 0 0", "ARM A7"] { _ = ask(line) }
        expect tasks.limit_waits(1s, () => ask("RELEASE A7")).starts_with("UNCONFIRMED A7 ")
        expect ask("TRAP A7").starts_with("OK A7 state=unconfirmed depth=60.00 pings=3 ")
        expect ask("PING A7").starts_with("OK A7 state=released ")
      })
    }
  })
}
