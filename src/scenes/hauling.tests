// Hauling a trap, and what's known of it once it's aboard.
import tasks
import server/scenarios { power_loss, set_disk_fault, wait }
import ./steps {
  SyncMs, ask, ask_all, ask_on, begin_distant_ping, field, haul_it, listen_on, locate, queue,
  release_and_come_alongside, release_it, restart, stand_off_and_arm, state_of, survey, verdicts,
  whereabouts, with_server,
}

with scenarios

fn stop_east_of(id: Str, metres: F64) {
  trap = ask("TRAP {id}")
  ask_all(["BOAT {(field(trap, "east") + metres).to_fixed(2)} {field(trap, "north")} 0 0"])
}

test "a trap is hauled once it's released, its buoy is up and the boat is near" {
  with_server(() => {
    locate()
    expect ask("HAUL a7") == "ERR unknown_trap"
    expect ask("HAUL A7") == "ERR not_released" and ask("LOG A7") == "OK 0"
    release_it()
    expect ask("HAUL A7") == "ERR still_rising"
    wait(5s)
    expect ask("HAUL A7") == "ERR too_far"
    stop_east_of("A7", 105.01)
    expect ask("HAUL A7") == "ERR too_far"
    stop_east_of("A7", 105.0)
    expect ask("HAUL A7") == "OK A7 state=aboard settings=1"
    expect ask("HAUL A7") == "ERR aboard"
  })
}

test "a haul goes by where the boat has got to, and needs to know that last of all" {
  with_server(() => {
    locate()
    release_it()
    expect ask("BOAT") == "ERR bad_arguments" and ask("HAUL A7") == "ERR still_rising"
    wait(5s)
    expect ask("HAUL A7") == "ERR boat_unknown"
    ask_all(["BOAT 0 0 0 0"])
    wait(30s)
    expect ask("HAUL A7") == "ERR boat_unknown"

    ask_all(["BOAT 0 300 0 -20"])
    expect ask("HAUL A7") == "ERR too_far"
    wait(14s)
    ask_all(["HAUL A7"])
  })
}

test "a haul isn't held up by another connection's ping, and leaves another trap armed" {
  with_server(() => {
    ask_all(["SET FAR 9000 0 5"])
    for id in ["A7", "B7"] { locate(id) }
    release_it()
    ask_all(["ARM B7", "BOAT 0 0 0 0"])
    wait(5s)

    queue("PING FAR", on: "helm", patience: 1s)
    expect ask("HAUL A7") == "OK A7 state=aboard settings=1"
    expect listen_on("helm", 5s) == "SILENT FAR\n"
    ask_all(["BOAT 0 300 0 0"])
    expect ask("RELEASE B7").starts_with("RELEASED B7 ")
  })
}

test "a trap that's aboard is off the chart, and can't be pinged, armed or released" {
  with_server(() => {
    locate()
    haul_it()
    ask_all(["SET B7 500 0 60", "ARM B7"])
    expect ask("TRAP A7") == "OK A7 state=aboard settings=1"
    expect ask("TRAPS") == "OK 1\n{ask("TRAP B7").trim_prefix("OK ")}"
    expect ask("ABOARD") == "OK 1\nA7 state=aboard settings=1"
    for word in ["PING", "BUOY", "RELEASE", "ARM"] { expect ask("{word} A7") == "ERR aboard" }
    expect ask("RELEASE B7") == "ERR not_armed"

    // A PING asks for the boat before the trap, and a BUOY asks for the current after it.
    restart()
    expect ask("PING A7") == "ERR boat_unknown" and ask("BUOY A7") == "ERR aboard"
  })
}

test "the traps aboard are listed 100 at a time, and take up none of the chart's pages" {
  set_time_limit(120s)
  with_server(() => {
    expect ask("ABOARD") == "OK 0"
    ids = ["A7"] + List.filled_by(150, i => "T{(i + 1).zero_pad(3)}")
    for id in ids {
      locate(id)
      haul_it(id)
    }

    ask_all(["SET Z1 0 0 5"])
    expect ask("TRAPS") == "OK 1\n{ask("TRAP Z1").trim_prefix("OK ")}"
    lines = ids.map(id => "{id} state=aboard settings=1")
    expect ask("ABOARD") == "OK 100\n{lines[..100].join("\n")}"
    expect ask("ABOARD T099") == "OK 51\n{lines[100..].join("\n")}"
    expect ask("ABOARD T150") == "OK 0"
  })
}

test "a ping that's under way when its trap is hauled is silent" {
  with_server(() => {
    locate()
    release_and_come_alongside()
    begin_distant_ping()
    ask_all(["BOAT 0 0 0 0", "HAUL A7"])
    (line, shown) =
      each(("TRAPS", "OK A7 state=aboard settings=1"), ("RETIRE A7", "ERR unknown_trap"))
    ask_all([line])
    expect listen_on("pinger", 5s) == "SILENT A7\n"
    expect ask("TRAP A7") == shown
  })
}

test "the deepest trap is hauled in a corner of the chart, and not from the opposite one" {
  (id, edge) = ("Z".repeat(32), 10_000_000)
  with_server(() => {
    ask_all(["SET {id} {edge} {edge} 1000", "CURRENT 20 20"])
    for (west, south) in [(1_000, 0), (0, 1_000), (0, 0), (700, 700)] {
      ask_all(["BOAT {edge - west} {edge - south} 0 0"])
      while ask("PING {id}") == "SILENT {id}" { ask_all(["BOAT {edge - west} {edge - south} 0 0"]) }
    }

    ask_all(["BOAT {edge} {edge} 0 0"])
    release_it(id)
    wait(1_000s)
    ask_all(["BOAT {-edge} {-edge} -20 -20"])
    wait(29s)
    expect ask("HAUL {id}") == "ERR too_far"
    ask_all(["BOAT {edge} {edge} 0 0", "HAUL {id}"])
    expect ask("LOG {id}").starts_with("OK 1\n{id} setting=1 depth=1000.00 pings=5 ")
  })
}

// ## The buoy's rise

test "after a restart, a buoy's rise counts from the restart" {
  with_server(() => {
    locate()
    restart(reply_loss: 100)
    stand_off_and_arm()
    expect ask("RELEASE A7").starts_with("UNCONFIRMED A7 ")
    expect ask("HAUL A7") == "ERR release_unconfirmed"

    restart()
    ask_all(["BOAT 0 0 0 0"])
    expect ask("PING A7").contains(" state=released ") and ask("HAUL A7") == "ERR still_rising"
    wait(5s)
    expect ask("HAUL A7") == "OK A7 state=aboard settings=1"

    log = ask("LOG A7")
    power_loss()
    restart()
    expect ask("TRAP A7") == "OK A7 state=aboard settings=1"
    expect ask("LOG A7") == log and log.starts_with("OK 1\nA7 setting=1 ")
  })
}

test "a buoy's rise counts from its last release, whatever is pinged or the date does" {
  with_server(() => {
    locate()
    ask_all(["BOAT 0 4000 0 0", "ARM A7"])
    expect ask("RELEASE A7").starts_with("UNCONFIRMED A7 ")
    ask_all(["BOAT 0 300 0 0", "PING A7", "ARM A7"])

    queue("RELEASE A7")
    scenarios.move_clock(each(-1h, 1h))
    expect ask_on("helm", "BOAT 0 0 0 0") == "OK"
    wait(4s)
    expect ask_on("helm", "PING A7").contains(" state=released ")
    expect ask_on("helm", "HAUL A7") == "ERR still_rising"
    wait(300ms)
    expect ask_on("helm", "HAUL A7") == "OK A7 state=aboard settings=1"
  })
}

test "a disk that fails doesn't make the unit forget that a buoy is rising" {
  with_server(() => {
    locate(depth: 60)
    wait(2m)
    stand_off_and_arm()
    expect ask("RELEASE A7").starts_with("RELEASED A7 ")

    set_disk_fault(each(:full, :error))
    expect ask("SET B2 0 0 60") == "FAULT storage"
    set_disk_fault(:ok)
    wait(20s)
    ask_all(["BOAT 0 0 0 0", "SET C3 0 0 60"])
    expect ask("HAUL A7") == "ERR still_rising"
  })
}

// ## The log
//
// From a SET to its HAUL, the steps of these tests take about 8.5 s.

test "the log has the last ten hauls, newest first, as the chart showed each" {
  with_server(() => {
    expect ask("LOG A7") == "ERR unknown_trap"
    var lines = List<Text>()
    for setting in 1..=11 {
      locate()
      expect ask("LOG A7") == (["OK {lines.size}"] + lines).join("\n")

      release_and_come_alongside()
      shown = ask("TRAP A7").trim_prefix("OK A7 state=released ")
      expect ask("HAUL A7") == "OK A7 state=aboard settings={setting}"
      lines = ["A7 setting={setting} {shown} soak=8"] + lines.first_items(9)
      expect ask("LOG A7") == (["OK {lines.size}"] + lines).join("\n")
    }

    expect lines.size == 10 and lines[9].starts_with("A7 setting=2 ")
  })
}

test "a soak goes by the calendar, even while the unit is off, and is never below 0" {
  with_server(() => {
    (time_off, soak) = each((72h, 259_208.0), (-1h, 0.0))
    locate()
    power_loss()
    scenarios.move_clock(time_off)
    restart()
    ask_all(["BOAT 0 300 0 0", "CURRENT 0 0"])
    haul_it()
    expect field(ask("LOG A7"), "soak") == soak
  })
}

// ## Retiring

test "a retired trap's identifier is like one that was never used, even after a power cut" {
  with_server(() => {
    expect ask("RETIRE A7") == "ERR unknown_trap"
    locate()
    expect ask("RETIRE A7") == "ERR not_aboard"
    release_and_come_alongside()
    expect ask("RETIRE A7") == "ERR not_aboard"
    ask_all(["HAUL A7"])
    expect ask("RETIRE A7") == "OK"

    power_loss()
    restart()
    for word in ["TRAP", "LOG", "HAUL", "RETIRE"] { expect ask("{word} A7") == "ERR unknown_trap" }
    expect ask("ABOARD") == "OK 0"

    locate()
    expect ask("LOG A7") == "OK 0"
    haul_it()
    expect ask("TRAP A7") == "OK A7 state=aboard settings=1"
  })
}

// ## Races and failures

test "of three clients that haul, set again or retire at once, one does" {
  (line, winner, loser) = each(
    ("HAUL A7", "OK A7 state=aboard settings=1", "ERR aboard"),
    ("SET A7 0 0 5", "OK", "ERR trap_exists"),
    ("RETIRE A7", "OK", "ERR unknown_trap"),
  )
  with_server(() => {
    locate()
    release_and_come_alongside()
    if line != "HAUL A7" { ask_all(["HAUL A7"]) }
    replies = simulate(only: [], () => tasks.map_index(3, i => ask_on("app-{i}", line)))
    expect replies.sorted() == [loser, loser, winner]
  })
}

test "a RETIRE that races with a SET never takes a trap off the chart" {
  with_server(() => {
    locate()
    haul_it()
    (set, retired) = simulate(
      only: [],
      () => tasks.all(() => ask_on("bow", "SET A7 0 0 5"), () => ask_on("stern", "RETIRE A7")),
    )

    expect set == "OK" and state_of("A7") == "set" and ask("ABOARD") == "OK 0"
    expect (retired, ask("LOG A7").cut('\n').0) is ("OK", "OK 0") | ("ERR not_aboard", "OK 1")
  })
}

type HaulMs = Int where 0 <= it <= 2_500

test "on any disk, an answer that crosses a haul is either logged or silent" (
  delay: HaulMs,
  sync: SyncMs,
) {
  with_server(() => {
    locate()
    release_and_come_alongside()
    begin_distant_ping()
    ask_all(["BOAT 0 0 0 0"])
    set_disk_fault(:slow(sync * 1ms))
    wait(delay * 1ms)
    expect verdicts("HAUL A7\nSET A7 0 0 5\n", 2) == ["OK", "OK"]

    reply = listen_on("pinger", 10s)
    expect reply == "SILENT A7\n" or reply.starts_with("OK A7 state=released depth=5.00 pings=5 ")
    expect field(ask("LOG A7"), "pings") == if reply == "SILENT A7\n" { 4.0 } else { 5.0 }
    expect ask("TRAP A7").starts_with("OK A7 state=set depth=5.00 pings=0 ")
  })
}

test "a haul, a new setting or a retirement that can't be saved is a fault, and can be sent again" {
  with_server(() => {
    locate()
    for line in ["HAUL A7", "SET A7 0 0 5", "RETIRE A7"] {
      if line == "HAUL A7" { release_and_come_alongside() }
      if line == "RETIRE A7" {
        survey()
        haul_it()
      }

      before = [ask("TRAP A7"), ask("LOG A7")]
      set_disk_fault(:full)
      expect ask(line) == "FAULT storage" and [ask("TRAP A7"), ask("LOG A7")] == before
      set_disk_fault(:ok)
      ask_all([line])
    }
  })
}

test "whatever fails, a haul, a new setting or a retirement happens whole or not at all" {
  (line, done) = each(
    ("HAUL A7", "OK 0, OK 1, OK 1"),
    ("SET A7 0 0 5", "OK 1, OK 0, OK 1"),
    ("RETIRE A7", "OK 0, OK 0, ERR unknown_trap"),
  )
  with_server(() => {
    locate()
    release_and_come_alongside()
    if line != "HAUL A7" { ask_all(["HAUL A7"]) }
    before = whereabouts()
    reply = simulate(() => ask_on("deckhand", line))

    restart()
    after = whereabouts()
    expect match reply.cut(' ').0 {
      "OK" => after == done
      "FAULT" | "" => after == done or after == before
      else => false
    }
  })
}
