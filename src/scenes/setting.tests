// Setting traps, listing them and setting them again.
import tasks
import server/scenarios { power_loss, set_disk_fault, start, wait }
import ./steps {
  ask, ask_all, ask_on, begin_distant_ping, field, haul_it, listen_on, locate, queue,
  release_and_come_alongside, set_distant_traps, survey, with_server,
}

with scenarios

test "a new trap is somewhere around where it was dropped" {
  with_server(() => {
    expect ask("SET A7 -0.5 4800120.25 60") == "OK"
    expect ask("TRAP A7")
      == "OK A7 state=set depth=60.00 pings=0 east=-0.50 north=4800120.25 within=60.00"
    expect ask("TRAP A") == "ERR unknown_trap"
  })
}

test "traps are listed by identifier, 100 at a time" {
  with_server(() => {
    expect ask("TRAPS") == "OK 0"
    for number in 100..=200 { expect ask("SET T{number} 0 0 60") == "OK" }

    page = ask("TRAPS")
    lines = page.lines()
    expect lines[0] == "OK 100" and lines.size == 101
    for i in 0..100 { expect lines[1 + i].starts_with("T{100 + i} ") }
    expect ask("TRAPS T199") == "OK 1\n{ask("TRAP T200").trim_prefix("OK ")}"
  })
}

test "a list is in the order of its identifiers' bytes, and can start after one that's no trap's" {
  with_server(() => {
    for id in ["a1", "A9", "RELEASED", "A10", "7", "A-1"] { ask_all(["SET {id} 0 0 5"]) }

    lines = ["7", "A-1", "A10", "A9", "RELEASED", "a1"].map(id => {
      "{id} state=set depth=5.00 pings=0 east=0.00 north=0.00 within=32.50"
    })

    expect ask("TRAPS") == "OK 6\n{lines.join("\n")}"
    expect ask("TRAPS A5") == "OK 3\n{lines[3..].join("\n")}"
    expect ask("TRAPS z") == "OK 0"
  })
}

test "a trap's identifier stays taken through a power failure" {
  with_server(() => {
    expect ask("SET A7 0 0 60") == "OK"
    power_loss()
    start([])
    expect ask_on("later", "SET A7 5 5 60") == "ERR trap_exists"
    expect ask_on("later", "SET a7 5 5 60") == "OK"
  })
}

test "of two clients that set the same identifier at once, one succeeds" {
  with_server(() => {
    replies = simulate(only: [], () => tasks.map_index(2, i => ask_on("app-{i}", "SET A7 0 0 60")))
    expect replies.sorted() == ["ERR trap_exists", "OK"]
  })
}

test "a trap that can't be saved is reported as a fault" {
  with_server(() => {
    set_disk_fault(:full)
    expect ask("SET A7 0 0 60") == "FAULT storage"
    set_disk_fault(:ok)
    expect ask("SET A7 0 0 60") == "OK"
  })
}

// ## Setting a trap again

test "a trap that's set again starts afresh, and is released once more" {
  with_server(() => {
    locate()
    haul_it()
    expect ask("SET A7 1000 0 8") == "OK" and ask("ABOARD") == "OK 0"
    expect ask("TRAP A7")
      == "OK A7 state=set depth=8.00 pings=0 east=1000.00 north=0.00 within=34.00"
    expect ask("RELEASE A7") == "ERR not_armed" and ask("HAUL A7") == "ERR not_released"
    ask_all(["ARM A7"])
    expect ask("RELEASE A7") == "ERR position_uncertain"

    survey(east: 1000)
    expect ask("RELEASE A7").starts_with("RELEASED A7 ")
    expect ask("RELEASE A7") == "ERR already_released"
    expect ask("SET A7 0 0 5") == "ERR trap_exists"

    ask_all(["BOAT 1000 0 0 0"])
    expect ask("HAUL A7") == "ERR still_rising"
    wait(8s)
    expect ask("HAUL A7") == "OK A7 state=aboard settings=2"

    log = ask("LOG A7")
    [count, second, first] = log.lines()[..] else panic("there should be two hauls")
    expect count == "OK 2"
    expect second.starts_with("A7 setting=2 depth=8.00 pings=4 ") and field(second, "soak") >= 8.0
    expect first.starts_with("A7 setting=1 depth=5.00 pings=4 ") and field(first, "soak") >= 5.0
  })
}

test "a ping that's under way says nothing of the trap's next setting" {
  with_server(() => {
    locate()
    release_and_come_alongside()
    begin_distant_ping()
    ask_all(["BOAT 0 0 0 0", "HAUL A7"])
    if each(false, true) { ask_all(["RETIRE A7"]) }
    ask_all(["SET A7 0 0 5"])
    expect listen_on("pinger", 5s) == "SILENT A7\n"
    expect ask("TRAP A7").starts_with("OK A7 state=set depth=5.00 pings=0 ")
  })
}

test "a request that was queued during one setting is about the one that's current when it's run" {
  with_server(() => {
    locate()
    release_and_come_alongside()
    set_distant_traps()
    queue("PING FAR\nARM A7", on: "helm")
    ask_all(["HAUL A7", "SET A7 0 0 5"])
    wait(5s)
    expect listen_on("helm", 1s) == "SILENT FAR\nOK A7\n"
    expect ask("RELEASE A7") == "ERR position_uncertain"
  })
}
