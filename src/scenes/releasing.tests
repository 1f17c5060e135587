// Forecasting, arming and releasing.
import tasks
import server/scenarios { wait }
import ./steps {
  ask, ask_all, ask_on, field, locate, locate_and_arm, release_it, restart, stand_off_and_arm,
  state_of, with_server,
}

with scenarios

test "a buoy's forecast follows the current, for 30 minutes after that's given" {
  with_server(() => {
    ask_all(["SET A7 0 0 60"])
    expect ask("BUOY A7") == "ERR current_unknown"
    ask_all(["CURRENT 0.3 -0.4"])
    expect ask("BUOY A7") == "OK A7 east=18.00 north=-24.00 within=66.00 rise=60.00"
    expect ask("BUOY A8") == "ERR unknown_trap"
    wait(29m, jumps: 10)
    ask_all(["BUOY A7"])
    wait(1m)
    expect ask("BUOY A7") == "ERR current_unknown"
  })
}

test "a buoy's forecast follows the latest current, even once it has been released" {
  with_server(() => {
    locate()
    release_it()
    ask_all(["CURRENT 3 -4"])
    (trap, buoy) = (ask("TRAP A7"), ask("BUOY A7"))
    expect buoy.ends_with(" rise=5.00")
    for (name, more) in [("east", "15.00"), ("north", "-20.00"), ("within", "5.00")] {
      expect (field(buoy, name) - field(trap, name)).to_fixed(2) == more
    }
  })
}

test "only a trap that exists can be armed" {
  with_server(() => {
    ask_all(["SET A7 0 0 60"])
    expect ask("ARM a7") == "ERR unknown_trap"
    expect ask("ARM A7") == "OK A7"
    expect ask("DISARM") == "OK"
  })
}

test "the armed trap is released once, and the one beside it stays down" {
  with_server(() => {
    for id in ["A7", "a7"] { locate(id, depth: 60) }
    stand_off_and_arm()
    expect ask("RELEASE a7") == "ERR not_armed"

    forecast = ask("BUOY A7").trim_prefix("OK ")
    expect ask("RELEASE A7") == "RELEASED {forecast}"
    expect ask("RELEASE A7") == "ERR already_released"
    expect ask("ARM A7") == "ERR already_released"

    expect ask("PING A7").contains(" state=released ")
    expect ask("PING a7").contains(" state=set ")
  })
}

test "each reason to refuse a release is given, and sends nothing" {
  with_server(() => {
    ask_all(["SET A7 0 0 60"])
    expect ask("RELEASE A8") == "ERR unknown_trap"
    expect ask("RELEASE A7") == "ERR not_armed"
    ask_all(["ARM A7"])
    expect ask("RELEASE A7") == "ERR boat_unknown"
    ask_all(["BOAT -200 0 0 0"])
    expect ask("RELEASE A7") == "ERR current_unknown"
    ask_all(["CURRENT 0.5 0", "PING A7", "PING A7", "PING A7"])
    expect ask("RELEASE A7") == "ERR position_uncertain"

    ask_all(["BOAT 200 0 0 0", "PING A7", "BOAT 0 200 0 0", "PING A7"])
    buoy = ask("BUOY A7")
    ask_all(["BOAT {field(buoy, "east")} {field(buoy, "north")} 0 0"])
    expect ask("RELEASE A7") == "ERR under_boat"
    ask_all(["BOAT {field(buoy, "east")} 300 0 -4"])
    expect ask("RELEASE A7") == "ERR under_boat"
    ask_all(["BOAT 0 300 0 0", "DISARM"])
    expect ask("RELEASE A7") == "ERR not_armed"

    expect ask("PING A7").contains(" state=set ")
  })
}

test "after a lost reply, a release is unconfirmed until a ping shows that it worked" {
  with_server(() => {
    locate(depth: 60)
    restart(reply_loss: 100)
    stand_off_and_arm()
    expect ask("RELEASE A7") == "UNCONFIRMED {ask("BUOY A7").trim_prefix("OK ")}"
    expect ask("PING A7") == "SILENT A7" and state_of("A7") == "unconfirmed"
    expect ask("ARM A7") == "ERR release_unconfirmed"
    expect ask("RELEASE A7") == "ERR release_unconfirmed"

    restart()
    ask_all(["BOAT 0 300 0 0", "PING A7"])
    expect state_of("A7") == "released"
  })
}

test "after a lost call, a ping shows that the trap is still set, and it can be tried again" {
  with_server(() => {
    locate_and_arm()
    ask_all(["BOAT 0 4000 0 0"])
    expect ask("RELEASE A7").starts_with("UNCONFIRMED A7 ")

    ask_all(["BOAT 0 300 0 0", "PING A7"])
    expect state_of("A7") == "set" and ask("RELEASE A7") == "ERR not_armed"
    ask_all(["ARM A7"])
    expect ask("RELEASE A7").starts_with("RELEASED A7 ")
  })
}

test "an arming lasts for a minute from its ARM" {
  with_server(() => {
    locate_and_arm()
    (delay, verdict) = each((59s, "RELEASED A7 "), (60s, "ERR not_armed"))
    wait(delay)
    ask_all(["BOAT 0 300 0 0"])
    expect ask("RELEASE A7").starts_with(verdict)
  })
}

test "a restart disarms the unit" {
  with_server(() => {
    locate_and_arm()
    restart()
    expect ask("RELEASE A7") == "ERR not_armed"
  })
}

// ## Races

test "of three clients that release at once, one does" {
  with_server(() => {
    locate_and_arm()
    replies = simulate(only: [], () => tasks.map_index(3, i => ask_on("app-{i}", "RELEASE A7")))
    expect replies.count(reply => reply.starts_with("RELEASED A7 ")) == 1
    expect replies.count(reply => reply == "ERR busy") == 2
  })
}

test "a release that races with the arming of another trap never lets that one go" {
  with_server(() => {
    for id in ["A7", "B2"] { locate(id, depth: 60) }
    stand_off_and_arm()
    (reply, _) = simulate(
      only: [],
      () => tasks.all(() => ask_on("bow", "RELEASE A7"), () => ask_on("stern", "ARM B2")),
    )

    ask_all(["PING A7", "PING B2"])
    expect state_of("B2") == "set"
    expect reply.starts_with("RELEASED A7 ") or reply == "ERR not_armed"
    expect state_of("A7") == if reply == "ERR not_armed" { "set" } else { "released" }
  })
}
