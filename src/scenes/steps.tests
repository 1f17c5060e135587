// The steps that scenes share. A scene runs the real main on a simulated network, disk and clock.
import server/scenarios { close, set_disk_fault, start, wait, write_bytes, write_bytes_until }
import ../main

pub fn flags(call_loss: Int = 0, reply_loss: Int = 0) -> List<Text> {
  ["--listen", "127.0.0.1:8090", "--call-loss", "{call_loss}", "--reply-loss", "{reply_loss}"]
}

// The water is quiet, unless a test starts the server again with other flags.
pub fn with_server(scenario: fn()) { scenarios.run(main.main, settings: flags(), scenario) }

// ## Talking

// Sends a request on the named connection, which stays open. Returns the reply, which is empty if
// there wasn't one.
pub fn ask_on(connection: Str, request: Str) -> Text {
  write_bytes(connection, "{request}\n", 10s).bytes().utf8_lossy().trim_end()
}

pub fn ask(request: Str) -> Text { ask_on("chart", request) }

pub fn ask_all(requests: [Str]) {
  for request in requests { expect ask(request).starts_with("OK") }
}

// Sends lines, and goes on after `patience` if there's no reply. One that does come is dropped.
pub fn queue(lines: [u8], on: Str = "chart", patience: Duration = 100ms) {
  _ = write_bytes(on, concat([lines, "\n"]), patience)
}

// Returns whatever a connection is sent next, if that comes in time.
pub fn listen_on(connection: Str, patience: Duration) -> Text {
  write_bytes(connection, "", patience).bytes().utf8_lossy()
}

// Sends any more text, and returns the next `count` replies.
pub fn next_replies(more: Str, count: Int, on: Str = "chart") -> List<Text> {
  replies = write_bytes_until(on, more, 1m, reply => reply.bytes().count(b => b == '\n') >= count)
  replies.bytes().utf8_lossy().lines().map(line => copy line)
}

// The same, with only the first word of each reply that isn't a refusal.
pub fn verdicts(more: Str, count: Int) -> List<Text> {
  next_replies(more, count).map(line => {
    if line.starts_with("ERR") { copy line } else { copy line.cut(' ').0 }
  })
}

// ## Reading the chart

// Returns the number in a reply's `name=number`.
pub fn field(reply: Str, name: Str) -> F64 {
  word = reply.words().first_where(word => word.starts_with("{name}=")) else panic("no such field")
  word.trim_prefix("{name}=").to_float() else panic("not a number")
}

pub fn state_of(id: Str) -> Text {
  ask("TRAP {id}").words().get(2)?.trim_prefix("state=") else panic("no such trap")
}

// Where the unit has its one trap, and how many hauls are in its log.
pub fn whereabouts(id: Str = "A7") -> Text {
  ["TRAPS", "ABOARD", "LOG {id}"].map(line => copy ask(line).cut('\n').0).join(", ")
}

// ## Working traps

// Sets a trap east of the origin, or at it, and surveys it in slack water.
pub fn locate(id: Str = "A7", depth: Int = 5, east: Int = 0) {
  ask_all(["SET {id} {east} 0 {depth}", "CURRENT 0 0"])
  survey(id, east)
}

// Pings a trap from three sides, and stands off 300 m to the north.
pub fn survey(id: Str = "A7", east: Int = 0) {
  for place in ["{east - 200} 0", "{east + 200} 0", "{east} 200"] {
    ask_all(["BOAT {place} 0 0", "PING {id}"])
  }

  ask_all(["BOAT {east} 300 0 0"])
}

// Says all that a release of A7 needs, once that's located.
pub fn stand_off_and_arm() { ask_all(["BOAT 0 300 0 0", "CURRENT 0.5 0", "ARM A7"]) }

// Leaves A7 ready to be released, in 60 m of water.
pub fn locate_and_arm() {
  locate(depth: 60)
  stand_off_and_arm()
}

// A ping of either holds up the requests behind it. MID's echo takes under 1.9 s however the trap
// strays, which is too short to make them late. FAR is silent for five seconds.
pub fn set_distant_traps() { ask_all(["SET MID 1100 300 20", "SET FAR 9000 0 60"]) }

pub fn release_it(id: Str = "A7") {
  ask_all(["ARM {id}"])
  expect ask("RELEASE {id}").starts_with("RELEASED {id} ")
}

pub fn release_and_come_alongside(id: Str = "A7") {
  release_it(id)
  wait(5s)
  ask_all(["BOAT 0 0 0 0"])
}

pub fn haul_it(id: Str = "A7") {
  release_and_come_alongside(id)
  ask_all(["HAUL {id}"])
}

// Returns the BOAT that stops where this trap's buoy should surface.
pub fn boat_over_buoy(id: Str = "A7", connection: Str = "helm") -> Text {
  buoy = ask_on(connection, "BUOY {id}")
  "BOAT {field(buoy, "east")} {field(buoy, "north")} 0 0"
}

// Pings A7 on the connection "pinger". The echo takes about two seconds, and half a second of that
// has passed on return.
pub fn begin_distant_ping() {
  ask_all(["BOAT 0 1300 0 0"])
  expect write_bytes("pinger", "PING A7\n", 500ms).bytes().is_empty()
}

// A7 becomes A17, and B7 takes its place.
pub fn pass_identifier_on() {
  expect verdicts("RENAME A7 A17\nRENAME B7 A7\n", 2) == ["OK", "OK"]
}

// ## Mishaps

pub fn restart(call_loss: Int = 0, reply_loss: Int = 0) {
  close("chart")
  start(flags(call_loss, reply_loss))
}

// Stops the server for a while, as a machine that's short of memory or stuck on its disk does.
pub fn freeze(time: Duration) { scenarios.main_host().pause(time) }

// By the end of this, the store is so far behind its disk that new changes have to queue.
pub fn let_the_store_fall_behind() {
  set_disk_fault(:slow(8s))
  queue("SET B2 0 0 60", on: "setter")
  wait(70s)
}

// ## Inputs that several subjects draw

// A word that's refused, and what it's about: the boat (0), the current (1) or the arming (2).
pub table Slip | line: Str          | subject: Int {
  boat         | "BOAT 0.125 0 0 0" | 0
  current      | "CURRENT 0 21"     | 1
  arm          | "ARM B9"           | 2
  disarm       | "DISARM A7"        | 2
}

pub type SyncMs = Int where 1 <= it <= 2_000
