// These tests run the real main on a simulated network, disk and clock.
import tasks
import server/scenarios { power_loss, set_disk_fault, start, write_bytes }

with scenarios

fn with_server(scenario: fn()) {
  scenarios.run(main, settings: ["--listen", "127.0.0.1:8090"], scenario)
}

// Sends a request on the named connection, which stays open. Returns the reply, which is empty if
// there wasn't one.
fn ask_on(connection: Str, request: Str) -> Text {
  write_bytes(connection, "{request}\n", 10s).bytes().utf8_lossy().trim_end()
}

fn ask(request: Str) -> Text { ask_on("chart", request) }

// ## Setting traps

test "a new trap is somewhere around where it was dropped" {
  with_server(() => {
    expect ask("SET A7 -0.5 4800120.25 60") == "OK"
    expect ask("TRAP A7") == "OK A7 depth=60.00 east=-0.50 north=4800120.25 within=60.00"
    expect ask("TRAP A") == "ERR unknown_trap"
  })
}

test "traps are listed by identifier, 100 at a time" {
  with_server(() => {
    expect ask("TRAPS") == "OK 0"
    for number in 100..=200 { expect ask("SET T{number} 0 0 60") == "OK" }

    page = ask("TRAPS")
    lines = page.lines()
    expect lines[0] == "OK 100" and lines.size == 101
    for i in 0..100 { expect lines[1 + i].starts_with("T{100 + i} ") }
    expect ask("TRAPS T199") == "OK 1\n{ask("TRAP T200").trim_prefix("OK ")}"
  })
}

test "a trap's identifier stays taken through a power failure" {
  with_server(() => {
    expect ask("SET A7 0 0 60") == "OK"
    power_loss()
    start([])
    expect ask_on("later", "SET A7 5 5 60") == "ERR trap_exists"
    expect ask_on("later", "SET a7 5 5 60") == "OK"
  })
}

test "of two clients that set the same identifier at once, one succeeds" {
  with_server(() => {
    replies = simulate(only: [], () => tasks.map_index(2, i => ask_on("app-{i}", "SET A7 0 0 60")))
    expect replies.sorted() == ["ERR trap_exists", "OK"]
  })
}

test "a trap that can't be saved is reported as a fault" {
  with_server(() => {
    set_disk_fault(:full)
    expect ask("SET A7 0 0 60") == "FAULT storage"
    set_disk_fault(:ok)
    expect ask("SET A7 0 0 60") == "OK"
  })
}

test "a line that isn't a command closes the connection, and the lines after it aren't run" {
  with_server(() => {
    reply = write_bytes("stranger", "HELLO\nSET A7 0 0 60\n", 1s)
    expect reply.bytes() == "ERR unknown_command\n" and reply.is_closed()
    expect ask_on("rambler", "x".repeat(300)) == "ERR line_too_long"
    expect ask("SET A7 0 0") == "ERR bad_arguments"
    expect ask("SET A7 0 0 60") == "OK"
  })
}
