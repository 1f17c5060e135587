// What a line takes back if it isn't carried out.
import server/scenarios { close, wait, write_bytes }
import ./steps {
  ask, ask_all, ask_on, locate, locate_and_arm, queue, set_distant_traps, verdicts, with_server,
}

with scenarios

// ## Lines that are refused

test "a refused BOAT leaves the boat unknown until a good one comes" {
  with_server(() => {
    locate_and_arm()
    expect ask("BOAT 0.125 0 0 0") == "ERR bad_arguments"
    expect ask("RELEASE A7") == "ERR boat_unknown"
    expect ask("PING A7") == "ERR boat_unknown"

    ask_all(["BOAT 0 300 0 0"])
    expect ask("RELEASE A7").starts_with("RELEASED A7 ")
  })
}

test "a refused CURRENT leaves the current unknown until a good one comes" {
  with_server(() => {
    locate_and_arm()
    expect ask("CURRENT 0 21") == "ERR bad_arguments"
    expect ask("BUOY A7") == "ERR current_unknown"
    expect ask("RELEASE A7") == "ERR current_unknown"

    ask_all(["PING A7", "CURRENT 0 0"])
    expect ask("RELEASE A7").starts_with("RELEASED A7 ")
  })
}

test "a refused BOAT or CURRENT makes an earlier one that's still queued stale" {
  with_server(() => {
    (queued, refused, verdict) = each(
      ("BOAT 0 300 0 0", "BOAT 0.125 0 0 0", "ERR boat_unknown"),
      ("CURRENT 0 0", "CURRENT 0 21", "ERR current_unknown"),
    )
    set_distant_traps()
    locate_and_arm()
    queue("PING MID\n{queued}\nRELEASE A7")
    expect ask_on("helm", refused) == "ERR bad_arguments"
    expect verdicts("", 3) == ["OK", "STALE", verdict]
  })
}

test "a refused ARM or DISARM leaves no trap armed, and a refused PING doesn't" {
  with_server(() => {
    locate_and_arm()
    for (line, reply) in [
      ("DISARM A7", "ERR bad_arguments"),
      ("ARM a7", "ERR unknown_trap"),
      ("ARM", "ERR bad_arguments"),
    ] {
      expect ask(line) == reply
      expect ask("RELEASE A7") == "ERR not_armed"
      ask_all(["ARM A7"])
    }

    expect ask("PING") == "ERR bad_arguments"
    expect ask("RELEASE A7").starts_with("RELEASED A7 ")
  })
}

test "an ARM of a trap that isn't set leaves no trap armed" {
  with_server(() => {
    (north, verdict, refusal) = each(
      (300, "RELEASED B2 ", "ERR already_released"),
      (4000, "UNCONFIRMED B2 ", "ERR release_unconfirmed"),
    )
    locate("B2", depth: 60)
    locate_and_arm()
    ask_all(["BOAT 0 {north} 0 0", "ARM B2"])
    expect ask("RELEASE B2").starts_with(verdict)

    ask_all(["BOAT 0 300 0 0", "ARM A7"])
    expect ask("ARM B2") == refusal
    expect ask("RELEASE A7") == "ERR not_armed"
  })
}

test "a refused DISARM makes an earlier ARM that's still queued stale" {
  with_server(() => {
    set_distant_traps()
    locate_and_arm()
    queue("PING FAR\nARM A7\nRELEASE A7", patience: 500ms)
    expect ask_on("helm", "DISARM A7") == "ERR bad_arguments"
    expect verdicts("", 3) == ["SILENT", "STALE", "ERR not_armed"]
  })
}

// Each command, and what a RELEASE gets once a line that begins with it has been refused.
table Command | word: Str | afterward: Str {
  boat        | "BOAT"    | "ERR boat_unknown"
  current     | "CURRENT" | "ERR current_unknown"
  arm         | "ARM"     | "ERR not_armed"
  disarm      | "DISARM"  | "ERR not_armed"
  set         | "SET"     | "RELEASED"
  ping        | "PING"    | "RELEASED"
  trap        | "TRAP"    | "RELEASED"
  traps       | "TRAPS"   | "RELEASED"
  buoy        | "BUOY"    | "RELEASED"
  release     | "RELEASE" | "RELEASED"
  haul        | "HAUL"    | "RELEASED"
  aboard      | "ABOARD"  | "RELEASED"
  log         | "LOG"     | "RELEASED"
  retire      | "RETIRE"  | "RELEASED"
  rename      | "RENAME"  | "RELEASED"
}

table Argument | bytes: [u8] {
  zero         | "0"
  too_fine     | "0.125"
  too_fast     | "21"
  unknown_trap | "a7"
  symbol       | "*"
  command      | "DISARM"
}

type Arguments = List<Argument> where it.size <= 5

test "a refused line takes back the last word on its own subject, and on no other" (
  arguments: Arguments,
  is_indented: Bool,
) {
  command = each(Command.all)
  with_server(() => {
    locate_and_arm()
    var line = concat([if is_indented { " \t" } else { "" }, command.word])
    for argument in arguments { line += concat([" ", argument.bytes]) }
    if not write_bytes("helm", concat([line, "\n"]), 10s).bytes().starts_with("ERR") { return }

    expect verdicts("RELEASE A7\n", 1) == [command.afterward]
    repair = match command {
      :boat => "BOAT 0 300 0 0"
      :current => "CURRENT 0 0"
      :arm | :disarm => "ARM A7"
      else => return
    }

    ask_all([repair])
    expect verdicts("RELEASE A7\n", 1) == ["RELEASED"]
  })
}

// ## Lines that aren't understood

test "an ARM that's too long to read leaves no trap armed" {
  with_server(() => {
    locate_and_arm()
    expect ask_on("helm", "ARM {"B".repeat(300)}") == "ERR line_too_long"
    expect ask("RELEASE A7") == "ERR not_armed"
  })
}

test "a mistyped DISARM leaves no trap armed, and keeps the boat and the current" {
  with_server(() => {
    locate_and_arm()
    lines: List<Text> = [
      "disarm",
      "",
      "DISRAM",
      "DISARM;",
      "\u{feff}DISARM",
      "DISARM\u{a0}",
      "x".repeat(300),
    ]
    for number, line in lines {
      reply = write_bytes("typist-{number}", "{line}\n", 1s)
      reason = if line.size > 256 { "line_too_long" } else { "unknown_command" }
      expect reply.bytes().utf8_lossy() == "ERR {reason}\n" and reply.is_closed()
      expect ask("RELEASE A7") == "ERR not_armed"
      wait(1s)
      expect ask("ARM A7") == "OK A7"
    }

    expect ask("RELEASE A7").starts_with("RELEASED A7 ")
  })
}

type Garble = List<u8> where it.size <= 8

test "any line that the unit can't make out is a DISARM, even for an ARM that's still queued" (
  before: Garble,
  after: Garble,
  command: Command?,
  is_padded: Bool,
) {
  is_arm_queued = each(false, true)
  with_server(() => {
    set_distant_traps()
    locate_and_arm()
    if is_arm_queued { queue("PING FAR\nARM A7") }
    padding = if is_padded { " ".repeat(257) } else { "" }
    line = concat([before, command?.word else "", after, padding]).replace("\n", "")
    reply = write_bytes("helm", concat([line, "\n"]), 1s).bytes()
    if reply != "ERR unknown_command\n" and reply != "ERR line_too_long\n" { return }

    if is_arm_queued { expect verdicts("", 2) == ["SILENT", "STALE"] }
    expect ask("RELEASE A7") == "ERR not_armed"
  })
}

test "a client that speaks another protocol takes back nothing but the arming, if it gets a reply" {
  with_server(() => {
    locate_and_arm()
    greeting: Str = each("HELLO", "", "disarm", "DISARMED", "POST / HTTP/1.1\r\nHost: deck\r\n\r")
    reply = write_bytes("stranger", "{greeting}\nDISARM\nBOAT\n", 1s)
    expect reply.is_closed() and reply.bytes().is_empty() == greeting.starts_with("POST")
    if not reply.bytes().is_empty() {
      expect ask("RELEASE A7") == "ERR not_armed"
      ask_all(["ARM A7"])
    }

    expect ask("RELEASE A7").starts_with("RELEASED A7 ")
  })
}

// ## Lines that are left behind

test "a DISARM that's still queued when its client hangs up leaves no trap armed" {
  with_server(() => {
    locate_and_arm()
    queue("PING A7\nPING A7\nDISARM", on: "helm")
    close("helm")
    wait(5s)
    expect ask("RELEASE A7") == "ERR not_armed"
  })
}

test "a mistyped DISARM that's still queued when its client hangs up leaves no trap armed" {
  with_server(() => {
    locate_and_arm()
    line = each(
      concat(["disarm"]),
      concat([""]),
      concat(["TRAP ", [0xff]]),
      concat(["TRAP", " ".repeat(300)]),
    )
    queue(concat(["PING A7\nPING A7\nTRAPS\n", line]), on: "helm")
    close("helm")
    wait(5s)
    expect ask("RELEASE A7") == "ERR not_armed"
  })
}

// Every way that a line can reach the unit, and have its connection closed without being run.
type Mishap = not_text | too_long | unfinished | abandoned | stranded

test "a line that closes or loses its connection takes back its own subject, and no other" {
  (command, mishap) = (each(Command.all), each(Mishap.all))
  with_server(() => {
    locate_and_arm()
    bytes = match mishap {
      :not_text => concat([command.word, " ", [0xff], "\n"])
      :too_long => concat([command.word, " 0".repeat(200), "\n"])
      :unfinished | :abandoned => concat([command.word, " 0"])
      :stranded => concat(["PING A7\nPING A7\nTRAPS\n", command.word, " 0\n"])
    }

    _ = write_bytes("helm", bytes, 100ms)
    if mishap is :abandoned | :stranded { close("helm") }
    if mishap is :unfinished {
      wait(28s)
      ask_all(["BOAT 0 300 0 0"])
    }

    wait(3s)
    if mishap is :not_text | :too_long {
      // These also count as a DISARM, whatever their subject.
      expect ask("RELEASE A7") == "ERR not_armed"
      if command is not :arm | :disarm { ask_all(["ARM A7"]) }
    }

    expect verdicts("RELEASE A7\n", 1) == [command.afterward]
  })
}

test "the lines that are left behind count up to the first that isn't a command" {
  (lines, is_armed, afterward) = each(
    ("TRAP {"x".repeat(300)}\nBOAT", false, "ERR boat_unknown"),
    ("{"x".repeat(300)}\nBOAT", false, "RELEASED"),
    ("PING A7\nPING A7\nTRAPS\nHELLO\nBOAT", false, "RELEASED"),
    ("PING A7\nPING A7\nTRAPS\n{"TRAPS".pad_end(257)}\r\nBOAT", false, "ERR boat_unknown"),
    ("PING A7\nPING A7\nTRAPS\n{"TRAPS".pad_end(256)}\r\nBOAT", true, "ERR boat_unknown"),
    ("PING A7\nPING A7\nTRAPS\nCURRENT\ndisarm", true, "ERR current_unknown"),
  )
  with_server(() => {
    locate_and_arm()
    _ = write_bytes("helm", lines, 100ms)
    close("helm")
    wait(5s)
    if not is_armed {
      expect ask("RELEASE A7") == "ERR not_armed"
      ask_all(["ARM A7"])
    }

    expect verdicts("RELEASE A7\n", 1) == [afterward]
  })
}
