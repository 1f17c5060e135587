// Releases that meet a power failure, a shutdown or a bad disk.
import tasks
import server/scenarios { checkpoint, power_loss, send_sigterm, set_disk_fault, wait, write_bytes }
import ./steps {
  SyncMs, ask, ask_all, ask_on, boat_over_buoy, let_the_store_fall_behind, listen_on, locate,
  locate_and_arm, queue, release_it, restart, stand_off_and_arm, state_of, verdicts, with_server,
}

with scenarios

// ## The unit stops

test "a power failure while the unit listens leaves the release unconfirmed" {
  with_server(() => {
    locate_and_arm()
    expect write_bytes("chart", "RELEASE A7\n", 100ms).bytes().is_empty()
    power_loss()
    restart()
    expect state_of("A7") == "unconfirmed"
    ask_all(["BOAT 0 300 0 0", "PING A7"])
    expect state_of("A7") == "released"
  })
}

test "a shutdown that runs out of time before the echo is back leaves the release unconfirmed" {
  with_server(() => {
    locate_and_arm()
    ask_all(["BOAT 0 1300 0 0"])  // The echo takes about two seconds from here.

    // A shutdown gives a request 9.4 s, and saving this release takes all but one of them.
    set_disk_fault(:slow(8.5s))
    queue("RELEASE A7")
    set_disk_fault(:ok)
    since = checkpoint()
    (reply, _) = tasks.all(() => write_bytes("chart", "", 30s), () => send_sigterm())
    expect reply.bytes().is_empty()

    // By then the store refuses every change, which would hide an attempt to save the answer.
    expect not since.was_logged("can't save a change")

    restart()
    expect state_of("A7") == "unconfirmed"
    ask_all(["BOAT 0 300 0 0", "PING A7"])
    expect state_of("A7") == "released"
  })
}

// ## A slow disk

test "on a slow disk, a release isn't reported until it's saved" {
  with_server(() => {
    locate_and_arm()
    set_disk_fault(:slow(8s))
    expect ask("RELEASE A7") == ""
    expect listen_on("chart", 30s).starts_with("RELEASED A7 ")

    set_disk_fault(:ok)
    power_loss()
    restart()
    expect state_of("A7") == "released"
  })
}

test "a DISARM that's too late isn't followed by a report that the trap is still set" {
  with_server(() => {
    locate_and_arm()
    set_disk_fault(:slow(8s))
    queue("RELEASE A7")
    expect ask_on("helm", "DISARM") == "OK"
    expect ask_on("helm", "TRAP A7").starts_with("OK A7 state=unconfirmed ")
    expect verdicts("", 1) == ["RELEASED"]
  })
}

// Every request whose reply shows whether A7 is set, and how it says so.
table Question | line: Str    | if_set: Str {
  trap         | "TRAP A7"    | "A7 state=set "
  traps        | "TRAPS"      | "A7 state=set "
  arm          | "ARM A7"     | "OK A7"
  ping         | "PING A7"    | "A7 state=set "
  release      | "RELEASE A7" | "ERR not_armed"
  haul         | "HAUL A7"    | "ERR not_released"
}

type Questions = List<Question> where it.size <= 8

test "once a release has gone out, no reply says that its trap is set" (
  questions: Questions,
  sync: SyncMs,
) {
  with_server(() => {
    ask_all(["SET B2 0 0 60"])
    locate_and_arm()
    set_disk_fault(:slow(sync * 1ms))
    queue("RELEASE A7")
    for question in questions {
      expect not ask_on("helm", question.line).contains(question.if_set)
    }

    expect ask_on("helm", "TRAP B2").starts_with("OK B2 state=set ")
    expect verdicts("", 1) == ["RELEASED"]
  })
}

test "a release that the store holds up isn't sent after the boat has moved over it" {
  with_server(() => {
    locate(depth: 60)
    let_the_store_fall_behind()
    stand_off_and_arm()
    queue("RELEASE A7")
    expect ask_on("helm", boat_over_buoy()) == "OK"
    expect listen_on("chart", 5m) == "FAULT storage\n"
    expect state_of("A7") == "set"

    set_disk_fault(:ok)
    ask_all(["BOAT 0 300 0 0"])
    expect ask("PING A7").contains(" state=set ")
  })
}

test "a HAUL doesn't say that a trap is set while the store holds its release up" {
  with_server(() => {
    locate(depth: 60)
    let_the_store_fall_behind()
    stand_off_and_arm()
    queue("RELEASE A7")
    expect ask_on("helm", "HAUL A7") == "ERR release_unconfirmed"
  })
}

// ## A disk that fails

test "a release that can't be saved is a fault, and uses up the arming" {
  with_server(() => {
    locate_and_arm()
    set_disk_fault(:full)
    expect ask("RELEASE A7") == "FAULT storage" and state_of("A7") == "set"

    set_disk_fault(:ok)
    expect ask("PING A7").contains(" state=set ")
    expect ask("RELEASE A7") == "ERR not_armed"
  })
}

// Lets this many writes, syncs and truncations through, and fails the next `failures`. A sync that
// fails may have saved its data all the same.
fn break_disk(successes: Int, failures: Int) {
  scenarios.main_host().edit_disk(disk => {
    disk.failing_changes = [successes] + List.filled(failures - 1, 0)
    disk.false_sync_failures = failures
  })
}

fn mend_disk() {
  scenarios.main_host().edit_disk(disk => disk.failing_changes.clear())
}

test "a release that the disk can neither sync nor take back is unconfirmed" {
  with_server(() => {
    locate_and_arm()
    break_disk(successes: 1, failures: 1_000)
    expect ask("RELEASE A7") == "FAULT storage"
    for connection in ["chart", "helm"] {
      expect ask_on(connection, "TRAP A7").starts_with("OK A7 state=unconfirmed ")
      expect ask_on(connection, "TRAPS").contains("\nA7 state=unconfirmed ")
      for word in ["ARM", "HAUL", "RELEASE"] {
        expect ask_on(connection, "{word} A7") == "ERR release_unconfirmed"
      }
    }

    expect ask("PING A7") == "FAULT storage" and state_of("A7") == "unconfirmed"
    scenarios.kill()
    mend_disk()
    restart()
    ask_all(["BOAT 0 300 0 0"])
    expect ask("PING A7").starts_with("OK A7 state=released ")
  })
}

test "once the disk is sound, only its own trap's answer settles a release that got a fault" {
  with_server(() => {
    locate("B7", depth: 60)
    locate_and_arm()
    break_disk(successes: 1, failures: 1_000)
    expect ask("RELEASE A7") == "FAULT storage"
    mend_disk()
    wait(10s)

    ask_all(["PING B7", "RENAME A7 A17", "ARM B7"])
    expect ask("RELEASE B7").starts_with("RELEASED B7 ")
    ask_all(["BOAT 0 4000 0 0"])
    expect ask("PING A17") == "SILENT A17" and state_of("A17") == "unconfirmed"

    ask_all(["BOAT 0 300 0 0"])
    expect ask("PING A17").starts_with("OK A17 state=set ") and state_of("A17") == "set"
    release_it("A17")
  })
}

test "however the disk fails, no reply says that a trap is set if it turns out to have let go" {
  set_time_limit(120s)
  (successes, failures, delay) = (each(0..=3), each(1, 2, 3, 1_000), each(0s, 10s))
  with_server(() => {
    locate_and_arm()
    break_disk(successes, failures)
    _ = ask("RELEASE A7")
    wait(delay)
    said_set = Question.all.filter(question => {
      ask_all(["DISARM"])  // so that no second release goes out
      ask_on("helm", question.line).contains(question.if_set)
    })

    scenarios.kill()
    mend_disk()
    restart()
    ask_all(["BOAT 0 300 0 0", "PING A7"])
    if state_of("A7") != "set" { expect said_set == [] }
  })
}

// This runs many times, each with a different fault inside `simulate`: a crash, a power loss, a
// full disk or a failed sync, at each write and sync in turn.
test "whatever fails, what the unit says of a release agrees with what the trap says later" {
  with_server(() => {
    locate_and_arm()
    reply = simulate(() => ask_on("releaser", "RELEASE A7"))

    restart()
    recorded = state_of("A7")
    ask_all(["BOAT 0 300 0 0", "PING A7"])
    truth = state_of("A7")
    expect recorded == truth or recorded == "unconfirmed"
    expect match reply.cut(' ').0 {
      "RELEASED" => recorded == "released"
      "FAULT" | "" => true  // These promise nothing.
      else => false         // The water is quiet and the release is safe, so nothing else is right.
    }

    expect ask("ARM A7") == if truth == "set" { "OK A7" } else { "ERR already_released" }
  })
}
