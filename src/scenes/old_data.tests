// Opening the traps that earlier versions saved.
import server/scenarios { power_loss, wait }
import ../main
import ./steps {
  ask, ask_all, begin_distant_ping, flags, haul_it, listen_on, pass_identifier_on, restart,
  state_of,
}

with scenarios

// The program wrote this before it could haul, as it set, located and released A7.
const old_journal: [u8] = embed "../../test/fixtures/before_hauling.journal"

test "a trap that was saved before there were logs is in its first setting, of unknown soak" {
  scenarios.run(main.main, settings: flags(), files: [("data/state.1", old_journal)], () => {
    shown = "depth=5.00 pings=4 east=3.54 north=19.22 within=2.12"
    expect ask("TRAP A7") == "OK A7 state=released {shown}"
    expect ask("HAUL A7") == "ERR still_rising"
    wait(5s)
    begin_distant_ping()
    ask_all(["BOAT 0 0 0 0"])
    expect ask("HAUL A7") == "OK A7 state=aboard settings=1"
    expect ask("LOG A7") == "OK 1\nA7 setting=1 {shown} soak=unknown"

    // Its setting had no serial number, and isn't mistaken for the first that has one.
    ask_all(["SET A7 0 0 5"])
    expect listen_on("pinger", 5s) == "SILENT A7\n"
  })
}

// A7 and B7 were set and located before settings had serial numbers. The last version without
// RENAME then set and hauled C7.
const mixed_journal: [u8] = embed "../../test/fixtures/before_renaming.journal"

test "traps that earlier versions saved are renamed, and are never taken for each other" {
  scenarios.run(main.main, settings: flags(), files: [("data/state.1", mixed_journal)], () => {
    ask_all(["CURRENT 0 0", "ARM A7"])
    begin_distant_ping()
    pass_identifier_on()
    ask_all(["RENAME C7 B7"])
    expect listen_on("pinger", 5s).starts_with("OK A17 state=set depth=5.00 pings=4 ")
    expect ask("RELEASE A7") == "ERR not_armed"

    power_loss()
    restart()
    expect ask("TRAP A7") == "OK A7 state=set depth=5.00 pings=3 east=77.56 north=-6.41 within=2.06"
    expect ask("LOG B7")
      == "OK 1\nB7 setting=1 depth=5.00 pings=4 east=0.35 north=10.21 within=2.02 soak=7"

    ask_all(["CURRENT 0 0", "BOAT 0 300 0 0"])
    haul_it("A17")
    expect ask("LOG A17").ends_with(" soak=unknown") and state_of("A7") == "set"
  })
}
