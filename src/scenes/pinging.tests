// Pings, and the time that their sound takes.
import tasks
import server/scenarios { checkpoint, close, power_loss, send_sigterm, start, wait }
import ./steps { ask, ask_all, ask_on, field, flags, listen_on, queue, with_server }

with scenarios

// Returns the reply, and how many milliseconds longer it took than one that's sent at once. The
// difference leaves out the time that write_bytes spends waiting for more.
fn ask_timed(request: Str) -> (Text, Int) {
  first = checkpoint().at
  _ = ask("TRAPS")
  second = checkpoint().at
  reply = ask(request)
  (reply, (checkpoint().at - second) - (second - first))
}

test "a ping takes as long as sound does" {
  with_server(() => {
    ask_all(["SET A7 0 0 20", "BOAT 1200 0 0 0"])
    (reply, elapsed_ms) = ask_timed("PING A7")
    expect 1165.0 < field(reply, "range") < 1235.0
    expect (F64(elapsed_ms) - 250.0 - field(reply, "range") / 0.75).abs() < 5.0
  })
}

test "a trap that's out of range, or drowned out, is silent for five seconds" {
  with_server(() => {
    (east, call_loss, reply_loss) = each((3100, 0, 0), (0, 100, 0), (0, 0, 100))
    start(flags(call_loss, reply_loss))
    ask_all(["SET A7 0 0 20", "BOAT {east} 0 0 0"])
    (reply, elapsed_ms) = ask_timed("PING A7")
    expect reply == "SILENT A7" and 5000 <= elapsed_ms < 5005
  })
}

test "pings from around a trap narrow down its position, which is saved" {
  with_server(() => {
    ask_all(["SET A7 0 0 60", "BOAT -200 0 0 0", "PING A7", "BOAT 200 0 0 0", "PING A7"])
    ask_all(["BOAT 0 200 0 0"])
    reply = ask("PING A7")
    expect field(reply, "pings") == 3.0 and field(reply, "within") < 3.0

    power_loss()
    start([])
    expect ask_on("later", "TRAP A7") == reply.cut_text(" range=").0
  })
}

test "a ping needs a trap and a recent position" {
  with_server(() => {
    ask_all(["SET A7 0 0 20"])
    expect ask("PING A7") == "ERR boat_unknown"
    ask_all(["BOAT 0 0 0 0"])
    expect ask("PING A8") == "ERR unknown_trap"
    ask_all(["PING A7"])
    wait(30s)
    expect ask("PING A7") == "ERR boat_unknown"
  })
}

test "of three clients that ping at once, two are told that the unit is busy" {
  with_server(() => {
    ask_all(["SET A7 0 0 20", "BOAT 1000 0 0 0"])
    replies = simulate(only: [], () => tasks.map_index(3, i => ask_on("app-{i}", "PING A7")))
    expect replies.count(reply => reply == "ERR busy") == 2
    expect replies.count(reply => reply.starts_with("OK A7 ")) == 1
  })
}

test "a ping holds up no other command, and its client can leave without jamming the unit" {
  with_server(() => {
    ask_all(["SET A7 0 0 20", "BOAT 5000 0 0 0"])
    queue("PING A7", on: "leaver", patience: 1s)
    close("leaver")
    ask_all(["BOAT 0 0 0 0", "TRAP A7"])
    wait(4s)
    ask_all(["PING A7"])
  })
}

test "a reply isn't held back by a ping that's queued behind it" {
  with_server(() => {
    ask_all(["SET A7 0 0 20"])
    expect ask("BOAT 5000 0 0 0\nPING A7") == "OK"
    expect listen_on("chart", 5s) == "SILENT A7\n"
  })
}

test "a shutdown waits for a ping that has begun" {
  with_server(() => {
    ask_all(["SET A7 0 0 20", "BOAT 5000 0 0 0"])
    (reply, _) = tasks.all(
      () => ask("PING A7"),
      () => {
        wait(100ms)
        send_sigterm()
      },
    )
    expect reply == "SILENT A7"
  })
}
