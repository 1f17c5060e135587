// Requests that are run some time after they came: behind others, through a freeze, or on a
// connection that's slow to be taken up.
import net
import tasks
import server/scenarios { close, set_disk_fault, wait, write_bytes }
import ../main
import ./steps {
  Slip, ask, ask_all, ask_on, boat_over_buoy, field, flags, freeze, listen_on, locate,
  locate_and_arm, queue, set_distant_traps, state_of, verdicts, with_server,
}

with scenarios

// ## Ways to hold a line up

type Holdup = nothing | echoes | slow_save | late_end(cut: Cut) | frozen | not_taken_up
type Cut = Int where 1 <= it <= 14
type Seconds = Int where 1 <= it <= 25
type IdleMs = Int where 0 <= it <= 4_000

// Sends a line of 15 bytes that can't be run for about this long, and returns its verdict.
fn hold_up(line: Str, holdup: Holdup, seconds: Seconds) -> Text {
  replies = match holdup {
    :nothing => verdicts(line, 1)
    :echoes => verdicts("PING A7\n".repeat(seconds) + line, seconds + 1)  // 0.8 to 0.9 s each
    :slow_save => {
      set_disk_fault(:slow(seconds * 1s))
      verdicts("SET B2 0 0 20\n{line}", 2)
    }
    :late_end(cut) => {
      _ = write_bytes("chart", line.bytes[..cut], seconds * 1s)
      verdicts(line[cut..], 1)
    }
    :frozen => {
      freeze(seconds * 1s)
      verdicts(line, 1)
    }
    :not_taken_up => {
      close("chart")
      freeze(seconds * 1s)
      verdicts(line, 1)
    }
  }

  replies[replies.size - 1]
}

// ## A BOAT or an ARM that waits

test "after a stale BOAT, the one before it isn't used either, until a fresh one is given" {
  with_server(() => {
    set_distant_traps()
    locate_and_arm()
    queue("PING FAR")
    expect verdicts("{boat_over_buoy()}\nRELEASE A7\n", 3)
      == ["SILENT", "STALE", "ERR boat_unknown"]

    ask_all(["BOAT 0 300 0 0"])
    expect ask("RELEASE A7").starts_with("RELEASED A7 ")
  })
}

test "a BOAT may wait for two seconds, counting all that's ahead of it" {
  with_server(() => {
    ask_all(["SET A7 0 0 20", "BOAT 450 0 0 0"])
    wait(10s)  // Time that the connection spends idle doesn't count.

    // Each of these pings takes from 0.8 to 0.9 s.
    expect verdicts("PING A7\nBOAT 450 0 0 0\n".repeat(3), 6)
      == ["OK", "OK", "OK", "OK", "OK", "STALE"]
  })
}

test "a BOAT that was queued behind a slow save is stale too" {
  with_server(() => {
    set_disk_fault(:slow(3s))
    expect verdicts("SET A7 0 0 20\nBOAT 0 0 0 0\n", 2) == ["OK", "STALE"]
  })
}

test "a BOAT that came while the unit was frozen isn't taken as fresh" {
  with_server(() => {
    locate_and_arm()
    freeze(40s)
    expect verdicts("BOAT 0 300 0 0\nRELEASE A7\n", 2) == ["STALE", "ERR boat_unknown"]
  })
}

test "a freeze doesn't count the time that a connection was idle before it" {
  with_server(() => {
    ask_all(["TRAPS"])
    wait(10s)
    freeze(1.4s)
    expect ask("BOAT 0 0 0 0") == "OK"
  })
}

test "whatever holds a BOAT up, it's stale after three seconds and fresh after one" (
  holdup: Holdup,
  seconds: Seconds,
  idle: IdleMs,
) {
  with_server(() => {
    ask_all(["SET A7 0 0 20", "BOAT 450 0 0 0"])
    wait(idle * 1ms)

    verdict = hold_up("BOAT 450 0 0 0\n", holdup, seconds)
    if holdup is :nothing or seconds == 1 {
      expect verdict == "OK"
    } else if seconds >= 3 {
      expect verdict == "STALE"
    }

    set_disk_fault(:ok)
    expect ask("BOAT 450 0 0 0") == "OK"
  })
}

test "the time that an ARM spends queued comes out of its minute" {
  with_server(() => {
    set_distant_traps()
    locate_and_arm()
    (delay, verdict) = each((54s, "RELEASED A7 "), (55s, "ERR not_armed"))
    expect verdicts("PING FAR\nARM A7\n", 2) == ["SILENT", "OK"]
    wait(delay)
    ask_all(["BOAT 0 300 0 0"])
    expect ask("RELEASE A7").starts_with(verdict)
  })
}

// ## A RELEASE that waits

test "a RELEASE behind a silent ping is too late, sends nothing and keeps the arming" {
  with_server(() => {
    set_distant_traps()
    locate_and_arm()
    expect verdicts("PING FAR\nRELEASE A7\n", 2) == ["SILENT", "ERR too_late"]
    expect ask("TRAP A7").starts_with("OK A7 state=set depth=60.00 pings=3 ")
    expect ask("RELEASE A7").starts_with("RELEASED A7 ")
  })
}

test "a RELEASE behind a silent ping doesn't go out ahead of my DISARM, or my new position" {
  with_server(() => {
    set_distant_traps()
    locate_and_arm()
    (line, verdict) = each(("DISARM", "OK"), (boat_over_buoy(), "STALE"))
    queue("PING FAR\nRELEASE A7", patience: 500ms)
    expect verdicts("{line}\n", 3) == ["SILENT", "ERR too_late", verdict]
  })
}

test "a RELEASE behind a short ping goes out, even if a DISARM is behind it or I hang up" {
  with_server(() => {
    locate_and_arm()
    queue("PING A7\nRELEASE A7")
    match each("wait", "disarm", "hang up") {
      "wait" => expect verdicts("", 2) == ["OK", "RELEASED"]
      "disarm" => expect verdicts("DISARM\n", 3) == ["OK", "RELEASED", "OK"]
      else => close("chart")
    }

    wait(2s)
    expect ask_on("helm", "TRAP A7").contains(" state=released ")
  })
}

test "a RELEASE on a new connection to a frozen unit is too late, and a later one isn't" {
  with_server(() => {
    locate_and_arm()
    freeze(4s)
    expect ask_on("helm", "RELEASE A7") == "ERR too_late" and state_of("A7") == "set"
    wait(3s)
    expect ask_on("bow", "RELEASE A7").starts_with("RELEASED A7 ")
  })
}

test "every other refusal comes before too_late" {
  with_server(() => {
    set_distant_traps()
    locate_and_arm()
    (before, id, refusal) = each(
      ("TRAPS", "B9", "unknown_trap"),
      ("DISARM", "A7", "not_armed"),
      ("BOAT", "A7", "boat_unknown"),
      ("CURRENT", "A7", "current_unknown"),
      ("ARM FAR", "FAR", "position_uncertain"),
      (boat_over_buoy(), "A7", "under_boat"),
      ("RELEASE A7", "A7", "already_released"),
      ("PING FAR", "A7", "busy"),
    )
    _ = write_bytes("chart", "RELEASE {id}", 3s)
    queue(before, on: "helm", patience: 2s)
    expect verdicts("\n", 1) == ["ERR {refusal}"]
  })
}

test "whatever holds a RELEASE up, it's too late after three seconds and in time after one" (
  cut: Cut,
  seconds: Seconds,
  idle: IdleMs,
) {
  holdup = each(Holdup.nothing, :echoes, :slow_save, :late_end(cut), :frozen, :not_taken_up)
  with_server(() => {
    locate_and_arm()
    ask_all(["BOAT 450 0 0 0"])
    wait(idle * 1ms)

    verdict = hold_up("RELEASE     A7\n", holdup, seconds)
    if holdup is :nothing or seconds == 1 {
      expect verdict == "RELEASED"
    } else if seconds >= 3 {
      expect verdict == "ERR too_late" and state_of("A7") == "set"
    }
  })
}

// ## Words that cross

test "a BOAT that was queued behind a ping can't hide that the boat is now over the buoy" {
  with_server(() => {
    set_distant_traps()
    locate_and_arm()
    queue("PING FAR\nBOAT 0 300 0 0\nRELEASE A7")
    expect ask_on("helm", boat_over_buoy()) == "OK"
    expect verdicts("", 3) == ["SILENT", "STALE", "ERR boat_unknown"]
    expect state_of("A7") == "set"
  })
}

test "a BOAT whose end comes late can't hide that the boat is now over the buoy" {
  with_server(() => {
    locate_and_arm()
    _ = write_bytes("chart", "BOAT 0 300 0 ", 20s)
    expect ask_on("helm", boat_over_buoy()) == "OK"
    expect verdicts("0\nRELEASE A7\n", 2) == ["STALE", "ERR boat_unknown"]
  })
}

test "a queued ARM doesn't undo a later DISARM, or the arming of another trap" {
  with_server(() => {
    set_distant_traps()
    locate_and_arm()
    queue("PING MID\nARM A7\nRELEASE A7")
    expect ask_on("helm", each("DISARM", "ARM FAR")).starts_with("OK")
    expect verdicts("", 3) == ["OK", "STALE", "ERR not_armed"]
  })
}

test "a queued CURRENT can't hide that the buoy would now drift under the boat" {
  with_server(() => {
    set_distant_traps()
    locate_and_arm()
    queue("PING MID\nCURRENT 0.5 0\nRELEASE A7")
    buoy = ask_on("helm", "BUOY A7")
    expect ask_on("helm", "CURRENT 0 {((300.0 - field(buoy, "north")) / 60.0).to_fixed(2)}") == "OK"
    expect verdicts("", 3) == ["OK", "STALE", "ERR current_unknown"]
  })
}

test "a BOAT that was queued for under two seconds can't hide that the boat has turned" {
  with_server(() => {
    set_distant_traps()
    locate_and_arm()
    queue("PING MID\nBOAT 0 300 0 0\nRELEASE A7")
    expect ask_on("helm", "BOAT {field(ask_on("helm", "BUOY A7"), "east")} 300 0 -4") == "OK"
    expect verdicts("", 3) == ["OK", "STALE", "ERR boat_unknown"]
  })
}

test "an ARM or a BOAT that came during a short freeze doesn't undo a later word" {
  with_server(() => {
    locate_and_arm()
    over_buoy = boat_over_buoy()  // This opens the helm's connection.
    (earlier, later) = each(("ARM A7", "DISARM"), ("BOAT 0 300 0 0", over_buoy))
    freeze(450ms)
    queue("TRAP A7", on: each("chart", "helm"), patience: 200ms)
    queue(earlier, on: "helm", patience: 200ms)
    queue(later, patience: 200ms)
    for connection in ["chart", "helm"] { _ = listen_on(connection, 1s) }

    if later == "DISARM" {
      expect ask("RELEASE A7") == "ERR not_armed"
    } else {
      expect ask("RELEASE A7") is "ERR under_boat" | "ERR boat_unknown"
    }
  })
}

// The buoy comes up under the boat if that's downstream in a tide, or over the trap in slack water.
type Word =
  | boat(is_downstream: Bool)
  | current(is_tide: Bool)
  | arm(is_a7: Bool)
  | disarm
  | refused(Slip)

fn Word.subject(self) -> Int {
  match self {
    :boat(_) => 0
    :current(_) => 1
    :arm(_) | :disarm => 2
    :refused(slip) => slip.subject
  }
}

fn Word.line(self, trap: Str) -> Text {
  match self {
    :boat(is_downstream) => {
      east = field(trap, "east") + if is_downstream { 120.0 } else { 0.0 }
      "BOAT {east.to_fixed(2)} {field(trap, "north")} 0 0"
    }
    :current(is_tide) => if is_tide { "CURRENT 2 0" } else { "CURRENT 0 0" }
    :arm(is_a7) => if is_a7 { "ARM A7" } else { "ARM FAR" }
    :disarm => "DISARM"
    :refused(slip) => slip.line
  }
}

type Words = List<(Word, Bool)> where it.size <= 6  // Each is true if it's sent from the helm.

test "a release goes by the words that were sent last, whichever were run last" (words: Words) {
  set_time_limit(120s)
  with_server(() => {
    set_distant_traps()
    locate_and_arm()
    trap = ask("TRAP A7")
    var latest = [Word.boat(false), :current(true), :arm(true)]
    for word in latest { ask_all([word.line(trap)]) }

    queue("PING MID")
    for (word, is_helm) in words {
      latest[word.subject()] = word
      if is_helm {
        reply = ask_on("helm", word.line(trap))
        expect reply.starts_with(if word is :refused(_) { "ERR" } else { "OK" })
      } else {
        queue(word.line(trap))
      }
    }

    queued = words.count(((_, is_helm)) => not is_helm)
    is_released = verdicts("RELEASE A7\n", queued + 2).last() == "RELEASED"
    is_wanted = not latest.any(word => word is :refused(_))
      and latest[2] == :arm(true)
      and (latest[0] == :boat(true)) != (latest[1] == :current(true))
    if not is_wanted { expect not is_released and state_of("A7") == "set" }

    // The unit has no doubts unless both clients spoke of the same thing.
    is_crossed = words.any(a => words.any(b => a.0.subject() == b.0.subject() and a.1 != b.1))
    if not is_crossed { expect is_released == is_wanted }
  })
}

// The last two connect with their first word.
table Caller | connection: Str {
  chart      | "chart"
  helm       | "helm"
  newcomer   | "newcomer"
  latecomer  | "latecomer"
}

type GapMs = Int where 1 <= it <= 300
type FreezeMs = Int where 0 <= it <= 3_000

// A word, and the time until the next. It may follow a request that has no bearing on it.
data Saying { word: Word, caller: Caller, follows_request: Bool, gap: GapMs }
type Sayings = List<Saying> where it.size <= 8

test "through a freeze of any length, no word replaces one that came after it" (
  sayings: Sayings,
  frozen: FreezeMs,
) {
  set_time_limit(120s)
  with_server(() => {
    set_distant_traps()
    locate_and_arm()
    trap = ask("TRAP A7")
    var latest = [Word.boat(false), :current(true), :arm(true)]
    for word in latest { ask_all([word.line(trap)]) }
    _ = ask_on("helm", "TRAPS")

    freeze(frozen * 1ms)
    for saying in sayings {
      latest[saying.word.subject()] = saying.word
      lines = "{if saying.follows_request { "TRAPS\n" } else { "" }}{saying.word.line(trap)}"
      queue(lines, on: saying.caller.connection, patience: saying.gap * 1ms)
    }

    wait(frozen * 1ms)
    for caller in Caller.all { _ = listen_on(caller.connection, 1s) }

    // What the unit goes by is the last word on each subject, or else nothing.
    buoy = ask("BUOY A7")
    if buoy != "ERR current_unknown" {
      expect latest[1] == :current(field(buoy, "east") > field(trap, "east") + 60.0)
    }

    ping = ask("PING A7")
    if ping != "ERR boat_unknown" { expect latest[0] == :boat(field(ping, "range") > 100.0) }

    ask_all(["BOAT 0 300 0 0", "CURRENT 0 0"])
    if ask("RELEASE A7") != "ERR not_armed" { expect latest[2] == :arm(true) }
  })
}

// ## Prompt words aren't taken for late ones

test "clients that take turns, and wait for their replies, are never stale" {
  with_server(() => {
    ask_all(["SET A7 0 0 60"])
    for line in ["BOAT 0 0 0 0", "CURRENT 0 0", "ARM A7"] {
      for client in ["chart", "helm", "chart", "helm"] {
        expect ask_on(client, line).starts_with("OK")
      }
    }
  })
}

test "a client that connects for each request is served as any other" (idle: IdleMs) {
  with_server(() => {
    locate()
    wait(idle * 1ms)
    for number, line in List.filled(5, "BOAT 0 300 0 0") + ["CURRENT 0 0", "ARM A7"] {
      wait(400ms)
      expect ask_on("app-{number}", line).starts_with("OK")
    }

    expect ask_on("helm", "RELEASE A7").starts_with("RELEASED A7 ")
  })
}

// Holds the unit still after each write, for long enough that the client's next request is in.
type PauseAfterWrites {}

PauseAfterWrites is Net {
  fn write(self, c: net.Conn, bytes: [u8]) -> Net.write {
    outcome = Net.write(c, bytes)
    _ = tasks.sleep(150ms)
    outcome
  }

  // This has the listener use `write` instead.
  fn write_some(self, _c: net.Conn, _bytes: [u8]) -> Net.write_some { :secured }

  forward listen,
    listen_as,
    accept,
    connect,
    connect_public,
    read,
    read_some,
    peek,
    write_pieces,
    write_counted,
    wait_for_any,
    wait_for_close,
    bytes_written,
    unacked_bytes,
    peer_key,
    shutdown,
    close,
    reset_on_close,
    is_open,
    cancel_on_close,
    cancel_holder,
    keep_open,
    attach_to_task
}

fn main_with_pauses() -> u8 {
  with Net = PauseAfterWrites {} { main.main() }
}

test "a client that sends its next request the instant that it has a reply isn't queuing" {
  scenarios.run(main_with_pauses, settings: flags(), () => {
    set_distant_traps()
    locate_and_arm()
    expect ask("PING FAR") == "SILENT FAR"
    expect ask("RELEASE A7").starts_with("RELEASED A7 ")
  })
}
