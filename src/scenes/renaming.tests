// Renaming a trap, whatever else is happening to it.
import tasks
import server/scenarios { checkpoint, power_loss, set_disk_fault, wait, write_bytes }
import ./steps {
  ask, ask_all, ask_on, begin_distant_ping, field, haul_it, listen_on, locate, next_replies,
  pass_identifier_on, queue, release_and_come_alongside, restart, set_distant_traps,
  stand_off_and_arm, state_of, verdicts, whereabouts, with_server,
}

with scenarios

test "a renamed trap has its new identifier, and the old one is free" {
  with_server(() => {
    ask_all(["SET A7 0 0 60"])
    expect ask("RENAME A7 A17") == "OK"
    expect ask("TRAP A17")
      == "OK A17 state=set depth=60.00 pings=0 east=0.00 north=0.00 within=60.00"
    expect ask("TRAP A7") == "ERR unknown_trap" and ask("LOG A7") == "ERR unknown_trap"
    expect ask("SET A17 0 0 5") == "ERR trap_exists"
    expect ask("SET A7 500 0 10") == "OK"
  })
}

test "a renamed trap keeps its pings and its circle, and its soak runs from its SET" {
  with_server(() => {
    locate()
    wait(3s)
    shown = ask("TRAP A7").trim_prefix("OK A7 ")
    expect ask("RENAME A7 A17") == "OK"
    expect ask("TRAP A17") == "OK A17 {shown}" and field(shown, "pings") == 3.0

    expect ask("ARM A17") == "OK A17"
    expect ask("RELEASE A17").starts_with("RELEASED A17 ")
    wait(5s)
    ask_all(["BOAT 0 0 0 0"])
    expect ask("HAUL A17") == "OK A17 state=aboard settings=1"
    log = ask("LOG A17")
    expect log.starts_with("OK 1\nA17 setting=1 depth=5.00 pings=4 ") and field(log, "soak") == 11.0
  })
}

test "a renamed trap keeps its log, whether it's aboard or has been set again" {
  with_server(() => {
    locate()
    haul_it()
    haul = ask("LOG A7").trim_prefix("OK 1\nA7 ")
    expect ask("RENAME A7 A17") == "OK"
    expect ask("ABOARD") == "OK 1\nA17 state=aboard settings=1"
    expect ask("LOG A17") == "OK 1\nA17 {haul}"

    ask_all(["SET A17 0 0 5", "RENAME A17 A18"])
    expect ask("LOG A18") == "OK 1\nA18 {haul}" and ask("ABOARD") == "OK 0"
  })
}

test "each reason to refuse a RENAME is given, and changes nothing" {
  with_server(() => {
    locate()
    haul_it()
    ask_all(["SET B7 500 0 60"])
    lists = [ask("TRAPS"), ask("ABOARD")]
    for ids in ["B7 A7", "A7 B7", "B7 B7", "A7 A7"] {
      expect ask("RENAME {ids}") == "ERR trap_exists"
    }

    for ids in ["C7 B7", "C7 C7", "b7 C7"] { expect ask("RENAME {ids}") == "ERR unknown_trap" }
    for ids in ["B7", "B7 C7 D7", "B7 C_7"] { expect ask("RENAME {ids}") == "ERR bad_arguments" }
    expect [ask("TRAPS"), ask("ABOARD")] == lists
    expect ask("RENAME B7 b7") == "OK"
  })
}

test "renamed traps are listed in their new order, even after a power cut" {
  with_server(() => {
    ask_all(["SET A1 0 0 10", "SET B1 0 0 20", "SET C1 0 0 30"])
    expect ask("RENAME A1 D1") == "OK" and ask("RENAME C1 A1") == "OK"
    listed = ask("TRAPS")
    expect listed.lines().map(line => copy line.cut_text(" pings=").0) == [
      "OK 3",
      "A1 state=set depth=30.00",
      "B1 state=set depth=20.00",
      "D1 state=set depth=10.00",
    ]

    power_loss()
    restart()
    expect ask("TRAPS") == listed
  })
}

// ## A trap that's being called

test "an answer that's on its way counts for its own trap, and has that trap's new identifier" {
  with_server(() => {
    for id in ["A7", "B7"] { locate(id) }
    other = ask("TRAP B7").trim_prefix("OK B7 ")
    begin_distant_ping()
    pass_identifier_on()

    reply = listen_on("pinger", 5s)
    expect reply.starts_with("OK A17 state=set depth=5.00 pings=4 ")
    expect ask("TRAP A17") == reply.cut_text(" range=").0 and ask("TRAP A7") == "OK A7 {other}"
  })
}

test "a PING that's still queued goes to whichever trap has its identifier when it's run" {
  with_server(() => {
    ask_all(["SET FAR 9000 0 5", "SET A7 0 0 10", "SET B7 0 0 20", "BOAT 0 300 0 0"])
    queue("PING FAR\nPING A7", on: "helm", patience: 1s)
    pass_identifier_on()

    replies = next_replies("", 2, on: "helm")
    expect replies[0] == "SILENT FAR"
    expect replies[1].starts_with("OK A7 state=set depth=20.00 pings=1 ")
    expect field(ask("TRAP A17"), "pings") == 0.0
  })
}

test "a release that's under way is reported and recorded under its trap's new identifier" {
  with_server(() => {
    (reply_loss, verdict, state) =
      each((0, "RELEASED", "released"), (100, "UNCONFIRMED", "unconfirmed"))
    for id in ["A7", "B7"] { locate(id) }
    restart(reply_loss: reply_loss)
    ask_all(["CURRENT 0 0", "BOAT 0 1300 0 0", "ARM A7"])
    forecast = ask("BUOY A7").trim_prefix("OK A7 ")
    expect write_bytes("helm", "RELEASE A7\n", 500ms).bytes().is_empty()
    pass_identifier_on()
    expect state_of("A17") == "unconfirmed" and state_of("A7") == "set"

    expect listen_on("helm", 5s) == "{verdict} A17 {forecast}\n"
    expect state_of("A17") == state and state_of("A7") == "set"
  })
}

test "an arming passes neither to its trap's new identifier, nor to the trap that takes the old" {
  with_server(() => {
    for id in ["A7", "B7"] { locate(id) }
    ask_all(["ARM A7", "RENAME A7 A17"])
    expect ask("RELEASE A17") == "ERR not_armed" and ask("RELEASE A7") == "ERR unknown_trap"
    ask_all(["RENAME B7 A7"])
    expect ask("RELEASE A7") == "ERR not_armed"

    ask_all(["RENAME A7 B7", "RENAME A17 A7"])
    expect ask("RELEASE A7").starts_with("RELEASED A7 ") and state_of("B7") == "set"
  })
}

test "a RENAME doesn't restart or shorten a buoy's rise, or let it be released twice" {
  with_server(() => {
    for id in ["A7", "B7"] { locate(id) }
    haul_it("B7")
    ask_all(["BOAT 0 300 0 0", "ARM A7"])
    sent_at = checkpoint().at
    expect ask("RELEASE A7").starts_with("RELEASED A7 ")
    wait(2s)
    pass_identifier_on()
    expect ask("ARM A17") == "ERR already_released"

    ask_all(["BOAT 0 0 0 0"])
    wait((sent_at + 4_800 - checkpoint().at) * 1ms)
    expect ask("HAUL A17") == "ERR still_rising"
    wait(200ms)
    expect ask("HAUL A17") == "OK A17 state=aboard settings=1"
  })
}

// ## Races and failures

test "of two clients that want the same trap or the same identifier at once, one gets it" {
  (rival, loser, traps) = each(
    ("RENAME A7 C7", "ERR unknown_trap", 2),
    ("RENAME B7 A17", "ERR trap_exists", 2),
    ("SET A17 0 0 5", "ERR trap_exists", 3),
  )
  with_server(() => {
    ask_all(["SET A7 0 0 5", "SET B7 0 0 5"])
    (first, second) = simulate(
      only: [],
      () => tasks.all(() => ask_on("bow", "RENAME A7 A17"), () => ask_on("stern", rival)),
    )

    expect [first, second].sorted() == [loser, "OK"]
    expect ask("TRAPS").starts_with("OK {if first == "OK" { 2 } else { traps }}\n")
  })
}

test "a RENAME that races with a HAUL leaves one trap, with its haul logged if that was accepted" {
  with_server(() => {
    locate()
    release_and_come_alongside()
    (renamed, hauled) = simulate(
      only: [],
      () => tasks.all(() => ask_on("bow", "RENAME A7 A17"), () => ask_on("stern", "HAUL A7")),
    )

    expect renamed == "OK" and ask("TRAP A7") == "ERR unknown_trap"
    expect (hauled, whereabouts("A17")) is ("OK A7 state=aboard settings=1", "OK 0, OK 1, OK 1")
      | ("ERR unknown_trap", "OK 1, OK 0, OK 0")
  })
}

test "a RELEASE isn't sent once a RENAME has overtaken it" {
  with_server(() => {
    for id in ["A7", "B7"] { locate(id) }
    ask_all(["ARM A7"])
    set_disk_fault(:slow(500ms))
    (line, refusal) = each(("TRAPS", "ERR unknown_trap"), ("RENAME B7 A7", "ERR not_armed"))
    queue("RENAME A7 A17", on: "bow")
    queue(line, on: "stern")
    expect ask("RELEASE A7") == refusal and state_of("A17") == "set"

    set_disk_fault(:ok)
    wait(2s)
    for id in ["A17", if line == "TRAPS" { "B7" } else { "A7" }] {
      expect ask("PING {id}").starts_with("OK {id} state=set ")
    }
  })
}

test "no reply calls a trap set under a passing identifier while its release is being saved" {
  with_server(() => {
    locate()
    ask_all(["ARM A7"])
    set_disk_fault(:slow(1s))
    queue("RENAME A7 A17", on: "bow", patience: 500ms)
    queue("RENAME A17 A7", on: "stern")
    queue("RELEASE A7")

    // The first RENAME is saved half a second before the rest.
    expect listen_on("bow", 1s) == "OK\n"
    expect ask_on("helm", "TRAP A17").starts_with("OK A17 state=unconfirmed ")
    expect verdicts("", 1) == ["RELEASED"]
  })
}

test "a RENAME that can't be saved is a fault, and can be sent again" {
  with_server(() => {
    locate(depth: 60)
    wait(2m)
    stand_off_and_arm()
    expect ask("RELEASE A7").starts_with("RELEASED A7 ")

    listed = ask("TRAPS")
    set_disk_fault(:full)
    expect ask("RENAME A7 A17") == "FAULT storage" and ask("TRAPS") == listed
    set_disk_fault(:ok)
    expect ask("HAUL A7") == "ERR still_rising"
    expect ask("RENAME A7 A17") == "OK" and ask("HAUL A17") == "ERR still_rising"
  })
}

test "whatever fails, a RENAME leaves one trap, with its log" {
  is_set_again = each(false, true)
  with_server(() => {
    locate()
    haul_it()
    if is_set_again { ask_all(["SET A7 0 0 5"]) }
    before = [ask("TRAPS"), ask("ABOARD"), ask("LOG A7")]
    reply = simulate(() => ask_on("deckhand", "RENAME A7 A17"))

    restart()
    id = if ask("TRAP A7") == "ERR unknown_trap" { "A17" } else { "A7" }
    expect [ask("TRAPS"), ask("ABOARD"), ask("LOG {id}")] == before.map(it => it.replace("A7", id))
    expect reply is "FAULT storage" | "" or (reply == "OK" and id == "A17")
  })
}

// ## An ARM or a RETIRE that a RENAME overtakes

// A7 and B7 are located, or else hauled, and a ping of FAR takes five seconds.
fn prepare_two_traps(are_hauled: Bool) {
  set_distant_traps()
  for id in ["A7", "B7"] {
    locate(id)
    if are_hauled { haul_it(id) }
  }
}

test "a connection's own RENAME doesn't make its ARM stale" {
  with_server(() => {
    locate()
    expect verdicts("RENAME A7 A17\nARM A17\nRELEASE A17\n", 3) == ["OK", "OK", "RELEASED"]
  })
}

test "a waiting ARM doesn't arm the trap that took its identifier, and can be sent again" {
  with_server(() => {
    prepare_two_traps(are_hauled: false)
    queue("PING FAR\nARM A7", on: "helm", patience: 1s)
    pass_identifier_on()
    expect next_replies("", 2, on: "helm") == ["SILENT FAR", "STALE"]
    for id in ["A7", "A17"] { expect ask("RELEASE {id}") == "ERR not_armed" }
    expect ask_on("helm", "ARM A7") == "OK A7"
  })
}

test "a waiting RETIRE doesn't forget the trap that took its identifier, and can be sent again" {
  with_server(() => {
    prepare_two_traps(are_hauled: true)
    queue("PING FAR\nRETIRE A7", on: "helm", patience: 1s)
    pass_identifier_on()
    expect next_replies("", 2, on: "helm") == ["SILENT FAR", "STALE"]
    expect ask("ABOARD") == "OK 2\nA17 state=aboard settings=1\nA7 state=aboard settings=1"
    for id in ["A7", "A17"] { expect ask("LOG {id}").starts_with("OK 1\n") }
    expect ask_on("helm", "RETIRE A7") == "OK"
  })
}

table Name | id: Str {
  a7       | "A7"
  b7       | "B7"
  c7       | "C7"
}

type Renames = List<(Name, Name)> where it.size <= 6

// Returns whether the unit should allow it.
fn rename_in(edit names: Set<Name>, from: Name, to: Name) -> Bool {
  if not names.has(from) or names.has(to) { return false }
  names.swap_remove(from)
  names.add(to)
}

test "a waiting ARM or RETIRE is stale just if another connection gave its identifier to a trap" (
  others: Renames,
  own: Renames,
) {
  set_time_limit(120s)
  (word, name) = (each("ARM", "RETIRE"), each(Name.all))
  with_server(() => {
    prepare_two_traps(are_hauled: word == "RETIRE")
    if word == "ARM" { ask_all(["ARM A7"]) }
    lines = own.map(((from, to)) => "RENAME {from.id} {to.id}\n").join("")
    queue("PING FAR\n{lines}{word} {name.id}", on: "helm", patience: 1s)

    var names = Set.of([Name.a7, :b7]), was_given = false
    for (from, to) in others {
      is_done = rename_in(edit names, from, to)
      expect (ask("RENAME {from.id} {to.id}") == "OK") == is_done
      if is_done and to == name { was_given = true }
    }

    for (from, to) in own { _ = rename_in(edit names, from, to) }
    reply = next_replies("", own.size + 2, on: "helm")[own.size + 1]
    is_taken = names.has(name) and not was_given
    if is_taken {
      expect reply == if word == "ARM" { "OK {name.id}" } else { "OK" }
    } else {
      expect reply == if names.has(name) { "STALE" } else { "ERR unknown_trap" }
    }

    if word == "RETIRE" {
      expect ask("ABOARD").starts_with(if is_taken { "OK 1\n" } else { "OK 2\n" })
    } else {
      for each in names {
        is_armed = ask("RELEASE {each.id}") != "ERR not_armed"
        expect is_armed == (is_taken and each == name)
      }
    }
  })
}

test "an ARM or a RETIRE that comes while a RENAME is being saved doesn't take the renamed trap" {
  (word, delay) = (each("ARM", "RETIRE"), each(100ms, 900ms))
  with_server(() => {
    prepare_two_traps(are_hauled: word == "RETIRE")
    ask_all(["RENAME A7 A17"])
    set_disk_fault(:slow(1s))
    queue("RENAME B7 A7", patience: delay)
    if word == "ARM" {
      queue("PING FAR\nARM A7", on: "helm", patience: 1s)
      expect next_replies("", 2, on: "helm") == ["SILENT FAR", "STALE"]
    } else {
      expect ask_on("helm", "RETIRE A7") == "STALE"
    }
  })
}
