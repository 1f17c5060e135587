// These tests run the real main on a simulated network, disk and clock.
import tasks
import server/scenarios { checkpoint, power_loss, send_sigterm, set_disk_fault, wait, write_bytes }
import ./scenes/steps {
  Slip, ask, ask_all, ask_on, begin_distant_ping, boat_over_buoy, field, haul_it, listen_on, locate,
  next_replies, pass_identifier_on, queue, release_and_come_alongside, restart, set_distant_traps,
  stand_off_and_arm, state_of, survey, verdicts, whereabouts, with_server,
}

with scenarios

// ## Setting traps

test "a line that isn't a command closes the connection, and the lines after it aren't run" {
  with_server(() => {
    reply = write_bytes("stranger", "HELLO\nSET A7 0 0 60\n", 1s)
    expect reply.bytes() == "ERR unknown_command\n" and reply.is_closed()
    expect ask_on("rambler", "x".repeat(300)) == "ERR line_too_long"
    expect ask("SET A7 0 0") == "ERR bad_arguments"
    expect ask("SET A7 0 0 60") == "OK"
  })
}

test "a connection is closed after 30 minutes of silence, or 30 seconds in the middle of a line" {
  with_server(() => {
    (start_of_line, limit) = each(("", 30m), ("TRA", 30s))
    ask_all(["TRAPS"])
    expect not write_bytes("chart", start_of_line, limit - 1s).is_closed()
    expect write_bytes("chart", "", 2s).is_closed()
  })
}

test "a shutdown doesn't wait for a connection that's idle" {
  with_server(() => {
    ask_all(["TRAPS"])
    wait(5s)
    before = checkpoint().at
    send_sigterm()
    expect checkpoint().at - before < 500
  })
}

// ## Renaming

test "a renamed trap has its new identifier, and the old one is free" {
  with_server(() => {
    ask_all(["SET A7 0 0 60"])
    expect ask("RENAME A7 A17") == "OK"
    expect ask("TRAP A17")
      == "OK A17 state=set depth=60.00 pings=0 east=0.00 north=0.00 within=60.00"
    expect ask("TRAP A7") == "ERR unknown_trap" and ask("LOG A7") == "ERR unknown_trap"
    expect ask("SET A17 0 0 5") == "ERR trap_exists"
    expect ask("SET A7 500 0 10") == "OK"
  })
}

test "a renamed trap keeps its pings and its circle, and its soak runs from its SET" {
  with_server(() => {
    locate()
    wait(3s)
    shown = ask("TRAP A7").trim_prefix("OK A7 ")
    expect ask("RENAME A7 A17") == "OK"
    expect ask("TRAP A17") == "OK A17 {shown}" and field(shown, "pings") == 3.0

    expect ask("ARM A17") == "OK A17"
    expect ask("RELEASE A17").starts_with("RELEASED A17 ")
    wait(5s)
    ask_all(["BOAT 0 0 0 0"])
    expect ask("HAUL A17") == "OK A17 state=aboard settings=1"
    log = ask("LOG A17")
    expect log.starts_with("OK 1\nA17 setting=1 depth=5.00 pings=4 ") and field(log, "soak") == 11.0
  })
}

test "a renamed trap keeps its log, whether it's aboard or has been set again" {
  with_server(() => {
    locate()
    haul_it()
    haul = ask("LOG A7").trim_prefix("OK 1\nA7 ")
    expect ask("RENAME A7 A17") == "OK"
    expect ask("ABOARD") == "OK 1\nA17 state=aboard settings=1"
    expect ask("LOG A17") == "OK 1\nA17 {haul}"

    ask_all(["SET A17 0 0 5", "RENAME A17 A18"])
    expect ask("LOG A18") == "OK 1\nA18 {haul}" and ask("ABOARD") == "OK 0"
  })
}

test "each reason to refuse a RENAME is given, and changes nothing" {
  with_server(() => {
    locate()
    haul_it()
    ask_all(["SET B7 500 0 60"])
    lists = [ask("TRAPS"), ask("ABOARD")]
    for ids in ["B7 A7", "A7 B7", "B7 B7", "A7 A7"] {
      expect ask("RENAME {ids}") == "ERR trap_exists"
    }

    for ids in ["C7 B7", "C7 C7", "b7 C7"] { expect ask("RENAME {ids}") == "ERR unknown_trap" }
    for ids in ["B7", "B7 C7 D7", "B7 C_7"] { expect ask("RENAME {ids}") == "ERR bad_arguments" }
    expect [ask("TRAPS"), ask("ABOARD")] == lists
    expect ask("RENAME B7 b7") == "OK"
  })
}

test "renamed traps are listed in their new order, even after a power cut" {
  with_server(() => {
    ask_all(["SET A1 0 0 10", "SET B1 0 0 20", "SET C1 0 0 30"])
    expect ask("RENAME A1 D1") == "OK" and ask("RENAME C1 A1") == "OK"
    listed = ask("TRAPS")
    expect listed.lines().map(line => copy line.cut_text(" pings=").0) == [
      "OK 3",
      "A1 state=set depth=30.00",
      "B1 state=set depth=20.00",
      "D1 state=set depth=10.00",
    ]

    power_loss()
    restart()
    expect ask("TRAPS") == listed
  })
}

// ## Renaming a trap that's being called

test "an answer that's on its way counts for its own trap, and has that trap's new identifier" {
  with_server(() => {
    for id in ["A7", "B7"] { locate(id) }
    other = ask("TRAP B7").trim_prefix("OK B7 ")
    begin_distant_ping()
    pass_identifier_on()

    reply = listen_on("pinger", 5s)
    expect reply.starts_with("OK A17 state=set depth=5.00 pings=4 ")
    expect ask("TRAP A17") == reply.cut_text(" range=").0 and ask("TRAP A7") == "OK A7 {other}"
  })
}

test "a release that's under way is reported and recorded under its trap's new identifier" {
  with_server(() => {
    (reply_loss, verdict, state) =
      each((0, "RELEASED", "released"), (100, "UNCONFIRMED", "unconfirmed"))
    for id in ["A7", "B7"] { locate(id) }
    restart(reply_loss: reply_loss)
    ask_all(["CURRENT 0 0", "BOAT 0 1300 0 0", "ARM A7"])
    forecast = ask("BUOY A7").trim_prefix("OK A7 ")
    expect write_bytes("helm", "RELEASE A7\n", 500ms).bytes().is_empty()
    pass_identifier_on()
    expect state_of("A17") == "unconfirmed" and state_of("A7") == "set"

    expect listen_on("helm", 5s) == "{verdict} A17 {forecast}\n"
    expect state_of("A17") == state and state_of("A7") == "set"
  })
}

test "an arming passes neither to its trap's new identifier, nor to the trap that takes the old" {
  with_server(() => {
    for id in ["A7", "B7"] { locate(id) }
    ask_all(["ARM A7", "RENAME A7 A17"])
    expect ask("RELEASE A17") == "ERR not_armed" and ask("RELEASE A7") == "ERR unknown_trap"
    ask_all(["RENAME B7 A7"])
    expect ask("RELEASE A7") == "ERR not_armed"

    ask_all(["RENAME A7 B7", "RENAME A17 A7"])
    expect ask("RELEASE A7").starts_with("RELEASED A7 ") and state_of("B7") == "set"
  })
}

test "a RENAME doesn't restart or shorten a buoy's rise, or let it be released twice" {
  with_server(() => {
    for id in ["A7", "B7"] { locate(id) }
    haul_it("B7")
    ask_all(["BOAT 0 300 0 0", "ARM A7"])
    sent_at = checkpoint().at
    expect ask("RELEASE A7").starts_with("RELEASED A7 ")
    wait(2s)
    pass_identifier_on()
    expect ask("ARM A17") == "ERR already_released"

    ask_all(["BOAT 0 0 0 0"])
    wait((sent_at + 4_800 - checkpoint().at) * 1ms)
    expect ask("HAUL A17") == "ERR still_rising"
    wait(200ms)
    expect ask("HAUL A17") == "OK A17 state=aboard settings=1"
  })
}

test "a connection's own RENAME doesn't make its ARM stale" {
  with_server(() => {
    locate()
    expect verdicts("RENAME A7 A17\nARM A17\nRELEASE A17\n", 3) == ["OK", "OK", "RELEASED"]
  })
}

// ## Renames that race or fail

test "of two clients that want the same trap or the same identifier at once, one gets it" {
  (rival, loser, traps) = each(
    ("RENAME A7 C7", "ERR unknown_trap", 2),
    ("RENAME B7 A17", "ERR trap_exists", 2),
    ("SET A17 0 0 5", "ERR trap_exists", 3),
  )
  with_server(() => {
    ask_all(["SET A7 0 0 5", "SET B7 0 0 5"])
    (first, second) = simulate(
      only: [],
      () => tasks.all(() => ask_on("bow", "RENAME A7 A17"), () => ask_on("stern", rival)),
    )

    expect [first, second].sorted() == [loser, "OK"]
    expect ask("TRAPS").starts_with("OK {if first == "OK" { 2 } else { traps }}\n")
  })
}

test "a RENAME that races with a HAUL leaves one trap, with its haul logged if that was accepted" {
  with_server(() => {
    locate()
    release_and_come_alongside()
    (renamed, hauled) = simulate(
      only: [],
      () => tasks.all(() => ask_on("bow", "RENAME A7 A17"), () => ask_on("stern", "HAUL A7")),
    )

    expect renamed == "OK" and ask("TRAP A7") == "ERR unknown_trap"
    expect (hauled, whereabouts("A17")) is ("OK A7 state=aboard settings=1", "OK 0, OK 1, OK 1")
      | ("ERR unknown_trap", "OK 1, OK 0, OK 0")
  })
}

test "a RELEASE isn't sent once a RENAME has overtaken it" {
  with_server(() => {
    for id in ["A7", "B7"] { locate(id) }
    ask_all(["ARM A7"])
    set_disk_fault(:slow(500ms))
    (line, refusal) = each(("TRAPS", "ERR unknown_trap"), ("RENAME B7 A7", "ERR not_armed"))
    queue("RENAME A7 A17", on: "bow")
    queue(line, on: "stern")
    expect ask("RELEASE A7") == refusal and state_of("A17") == "set"

    set_disk_fault(:ok)
    wait(2s)
    for id in ["A17", if line == "TRAPS" { "B7" } else { "A7" }] {
      expect ask("PING {id}").starts_with("OK {id} state=set ")
    }
  })
}

test "no reply calls a trap set under a passing identifier while its release is being saved" {
  with_server(() => {
    locate()
    ask_all(["ARM A7"])
    set_disk_fault(:slow(1s))
    queue("RENAME A7 A17", on: "bow", patience: 500ms)
    queue("RENAME A17 A7", on: "stern")
    queue("RELEASE A7")

    // The first RENAME is saved half a second before the rest.
    expect listen_on("bow", 1s) == "OK\n"
    expect ask_on("helm", "TRAP A17").starts_with("OK A17 state=unconfirmed ")
    expect verdicts("", 1) == ["RELEASED"]
  })
}

test "a RENAME that can't be saved is a fault, and can be sent again" {
  with_server(() => {
    locate(depth: 60)
    wait(2m)
    stand_off_and_arm()
    expect ask("RELEASE A7").starts_with("RELEASED A7 ")

    listed = ask("TRAPS")
    set_disk_fault(:full)
    expect ask("RENAME A7 A17") == "FAULT storage" and ask("TRAPS") == listed
    set_disk_fault(:ok)
    expect ask("HAUL A7") == "ERR still_rising"
    expect ask("RENAME A7 A17") == "OK" and ask("HAUL A17") == "ERR still_rising"
  })
}

test "whatever fails, a RENAME leaves one trap, with its log" {
  is_set_again = each(false, true)
  with_server(() => {
    locate()
    haul_it()
    if is_set_again { ask_all(["SET A7 0 0 5"]) }
    before = [ask("TRAPS"), ask("ABOARD"), ask("LOG A7")]
    reply = simulate(() => ask_on("deckhand", "RENAME A7 A17"))

    restart()
    id = if ask("TRAP A7") == "ERR unknown_trap" { "A17" } else { "A7" }
    expect [ask("TRAPS"), ask("ABOARD"), ask("LOG {id}")] == before.map(it => it.replace("A7", id))
    expect reply is "FAULT storage" | "" or (reply == "OK" and id == "A17")
  })
}

// ## An ARM or a RETIRE that a RENAME overtakes

// A7 and B7 are located, or else hauled, and a ping of FAR takes five seconds.
fn prepare_two_traps(are_hauled: Bool) {
  set_distant_traps()
  for id in ["A7", "B7"] {
    locate(id)
    if are_hauled { haul_it(id) }
  }
}

test "a waiting ARM doesn't arm the trap that took its identifier, and can be sent again" {
  with_server(() => {
    prepare_two_traps(are_hauled: false)
    queue("PING FAR\nARM A7", on: "helm", patience: 1s)
    pass_identifier_on()
    expect next_replies("", 2, on: "helm") == ["SILENT FAR", "STALE"]
    for id in ["A7", "A17"] { expect ask("RELEASE {id}") == "ERR not_armed" }
    expect ask_on("helm", "ARM A7") == "OK A7"
  })
}

test "a waiting RETIRE doesn't forget the trap that took its identifier, and can be sent again" {
  with_server(() => {
    prepare_two_traps(are_hauled: true)
    queue("PING FAR\nRETIRE A7", on: "helm", patience: 1s)
    pass_identifier_on()
    expect next_replies("", 2, on: "helm") == ["SILENT FAR", "STALE"]
    expect ask("ABOARD") == "OK 2\nA17 state=aboard settings=1\nA7 state=aboard settings=1"
    for id in ["A7", "A17"] { expect ask("LOG {id}").starts_with("OK 1\n") }
    expect ask_on("helm", "RETIRE A7") == "OK"
  })
}

table Name | id: Str {
  a7       | "A7"
  b7       | "B7"
  c7       | "C7"
}

type Renames = List<(Name, Name)> where it.size <= 6

// Returns whether the unit should allow it.
fn rename_in(edit names: Set<Name>, from: Name, to: Name) -> Bool {
  if not names.has(from) or names.has(to) { return false }
  names.swap_remove(from)
  names.add(to)
}

test "a waiting ARM or RETIRE is stale just if another connection gave its identifier to a trap" (
  others: Renames,
  own: Renames,
) {
  set_time_limit(120s)
  (word, name) = (each("ARM", "RETIRE"), each(Name.all))
  with_server(() => {
    prepare_two_traps(are_hauled: word == "RETIRE")
    if word == "ARM" { ask_all(["ARM A7"]) }
    lines = own.map(((from, to)) => "RENAME {from.id} {to.id}\n").join("")
    queue("PING FAR\n{lines}{word} {name.id}", on: "helm", patience: 1s)

    var names = Set.of([Name.a7, :b7]), was_given = false
    for (from, to) in others {
      is_done = rename_in(edit names, from, to)
      expect (ask("RENAME {from.id} {to.id}") == "OK") == is_done
      if is_done and to == name { was_given = true }
    }

    for (from, to) in own { _ = rename_in(edit names, from, to) }
    reply = next_replies("", own.size + 2, on: "helm")[own.size + 1]
    is_taken = names.has(name) and not was_given
    if is_taken {
      expect reply == if word == "ARM" { "OK {name.id}" } else { "OK" }
    } else {
      expect reply == if names.has(name) { "STALE" } else { "ERR unknown_trap" }
    }

    if word == "RETIRE" {
      expect ask("ABOARD").starts_with(if is_taken { "OK 1\n" } else { "OK 2\n" })
    } else {
      for each in names {
        is_armed = ask("RELEASE {each.id}") != "ERR not_armed"
        expect is_armed == (is_taken and each == name)
      }
    }
  })
}

test "an ARM or a RETIRE that comes while a RENAME is being saved doesn't take the renamed trap" {
  (word, delay) = (each("ARM", "RETIRE"), each(100ms, 900ms))
  with_server(() => {
    prepare_two_traps(are_hauled: word == "RETIRE")
    ask_all(["RENAME A7 A17"])
    set_disk_fault(:slow(1s))
    queue("RENAME B7 A7", patience: delay)
    if word == "ARM" {
      queue("PING FAR\nARM A7", on: "helm", patience: 1s)
      expect next_replies("", 2, on: "helm") == ["SILENT FAR", "STALE"]
    } else {
      expect ask_on("helm", "RETIRE A7") == "STALE"
    }
  })
}

// ## Against a model

// Two traps are located, 600 m apart. The third is out of range, so it never is.
table Pot | dropped_at: Int {
  west    | 0
  east    | 600
  far     | 9000
}

table Tag | id: Str {
  upper   | "A7"
  lower   | "a7"
  padded  | "A07"
  spare   | "A17"
}

type Place = clear | over_west | over_east | out_of_range
type Water = quiet | loses_calls | loses_replies

type Action =
  | arm(Pot)
  | disarm
  | release(Pot)
  | arm_and_release(Pot)  // Without this, few runs would get as far as sending one.
  | late_release(Pot)
  | ping(Pot)
  | haul(Pot)
  | recover(Pot)  // All the steps from arming to hauling, with one HAUL that's too soon.
  | set(Pot)
  | retire(Pot)
  | turn_around(Pot, retires: Bool)  // It's recovered and set again.
  | rename(Pot, Tag)
  | arm_and_rename(Pot, Tag, goes_back: Bool)  // A RELEASE follows.
  | refused(Slip)
  | sail(Place)
  | pause(is_long: Bool)
  | power_cut(Water, tells_current: Bool)

type Actions = List<Action> where it.size <= 14

// What README.md says that the unit does. Times are in milliseconds.
type Model {
  water: Water = :quiet,
  boat: (Place, Int)? = none,
  tags: [Tag; 3] = [:upper, :lower, :padded],  // A retired pot's is one that's free.
  arming: (Pot, Int, Tag)? = none,
  has_current: Bool = true,
  is_open: [Bool; 3] = [false; 3],
  states: List<Text> = ["set", "set", "set"],
  answers: [Int; 3] = [3, 3, 0],
  rising_since: [Int; 3] = [0; 3],
  logs: List<List<Int>> = [[], [], []],  // How many answers each haul had, oldest first.
}

fn Model.id(self, pot: Pot) -> Text { @tags[Int(pot)].id }

fn Model.absence(self, pot: Pot) -> Text? {
  match @states[Int(pot)][..] {
    "aboard" => "ERR aboard"
    "retired" => "ERR unknown_trap"
    else => none
  }
}

fn Model.place(self, now: Int) -> Place? {
  if @boat is some((place, since)) and now - since <= 30_000 { place } else { none }
}

fn Model.state_refusal(self, pot: Pot) -> Text? {
  match @states[Int(pot)][..] {
    "released" => "ERR already_released"
    "unconfirmed" => "ERR release_unconfirmed"
    else => @absence(pot)
  }
}

fn Model.reaches(self, pot: Pot, place: Place) -> Bool {
  pot != :far and place != :out_of_range and @water != :loses_calls
}

// Returns whether the trap's answer is heard.
fn Model.listen(edit self, pot: Pot, place: Place) -> Bool {
  if not @reaches(pot, place) or @water == :loses_replies { return false }
  @answers[Int(pot)] += 1
  @states[Int(pot)] = if @is_open[Int(pot)] { "released" } else { "set" }
  true
}

// Each of these returns how the reply should begin.
fn Model.arm(edit self, pot: Pot, now: Int) -> Text {
  @arming = none
  if @state_refusal(pot) is some(refusal) { return refusal }
  @arming = (pot, now, @tags[Int(pot)])
  "OK {@id(pot)}"
}

fn Model.ping(edit self, pot: Pot, now: Int) -> Text {
  place = @place(now) else return "ERR boat_unknown"
  if @absence(pot) is some(refusal) { return refusal }
  if @listen(pot, place) { "OK {@id(pot)} " } else { "SILENT {@id(pot)}" }
}

fn Model.release(edit self, pot: Pot, now: Int, is_late: Bool = false) -> Text {
  if @state_refusal(pot) is some(refusal) { return refusal }
  some((armed, since, tag)) = @arming else return "ERR not_armed"
  if armed != pot or tag != @tags[Int(pot)] or now - since > 60_000 { return "ERR not_armed" }
  place = @place(now) else return "ERR boat_unknown"
  if not @has_current { return "ERR current_unknown" }
  if pot == :far { return "ERR position_uncertain" }
  if (pot, place) is (:west, :over_west) | (:east, :over_east) { return "ERR under_boat" }
  if is_late { return "ERR too_late" }

  @arming = none
  @states[Int(pot)] = "unconfirmed"
  @is_open[Int(pot)] = @reaches(pot, place)
  @rising_since[Int(pot)] = now
  if @listen(pot, place) { "RELEASED {@id(pot)} " } else { "UNCONFIRMED {@id(pot)} " }
}

fn Model.haul(edit self, pot: Pot, now: Int) -> Text {
  at = Int(pot)
  if @absence(pot) is some(refusal) { return refusal }
  if @states[at] == "set" { return "ERR not_released" }
  if @states[at] == "unconfirmed" { return "ERR release_unconfirmed" }
  if now - @rising_since[at] < 60_000 { return "ERR still_rising" }
  place = @place(now) else return "ERR boat_unknown"
  if (pot, place) is not (:west, :over_west) | (:east, :over_east) { return "ERR too_far" }

  @states[at] = "aboard"
  @logs[at].push(@answers[at])
  "OK {@id(pot)} state=aboard settings={@logs[at].size}"
}

fn Model.set(edit self, pot: Pot) -> Text {
  if @absence(pot) is none { return "ERR trap_exists" }
  @states[Int(pot)] = "set"
  @is_open[Int(pot)] = false
  @answers[Int(pot)] = 0
  "OK"
}

fn Model.retire(edit self, pot: Pot) -> Text {
  if @absence(pot) is none { return "ERR not_aboard" }
  if @states[Int(pot)] == "retired" { return "ERR unknown_trap" }
  @states[Int(pot)] = "retired"
  @logs[Int(pot)].clear()
  "OK"
}

fn Model.rename(edit self, pot: Pot, tag: Tag) -> Text {
  if @states[Int(pot)] == "retired" { return "ERR unknown_trap" }
  if @tags.find(tag) is some(holder) {
    if @states[holder] != "retired" { return "ERR trap_exists" }
    @tags[holder] = @tags[Int(pot)]
  }

  @tags[Int(pot)] = tag
  "OK"
}

// The time of the next request. If that's too close to call for a deadline, this waits it out.
fn Model.now(self) -> Int {
  deadlines = [@boat.map(boat => boat.1 + 30_000), @arming.map(arming => arming.1 + 60_000)]
    + @rising_since.map(since => some(since + 60_000))
  while deadlines.any(due => due is some(at) and (checkpoint().at - at).abs() < 50) { wait(100ms) }
  checkpoint().at
}

fn expect_reply(request: Str, start: Str) { expect ask(request).first_bytes(start.size) == start }

// Takes the action on both the model and the server. `boats` has the BOAT line for each place.
fn Model.play(edit self, action: Action, edit boats: List<Text>) {
  now = @now()
  match action {
    :arm(pot) => expect_reply("ARM {@id(pot)}", @arm(pot, now))
    :disarm => {
      @arming = none
      ask_all(["DISARM"])
    }
    :release(pot) => expect_reply("RELEASE {@id(pot)}", @release(pot, now))
    :arm_and_release(pot) => {
      @play(:arm(pot), edit boats)
      @play(:release(pot), edit boats)
    }
    :late_release(pot) => {
      @play(:arm(pot), edit boats)
      _ = write_bytes("chart", "RELEASE {@id(pot)}", 3s)  // The end of its line is held up.
      expect_reply("", @release(pot, @now(), is_late: true))
    }
    :ping(pot) => expect_reply("PING {@id(pot)}", @ping(pot, now))
    :haul(pot) => expect_reply("HAUL {@id(pot)}", @haul(pot, now))
    :recover(pot) => {
      alongside = Action.sail(if pot == :west { :over_west } else { :over_east })
      for step in [
        Action.sail(:clear),
        :arm_and_release(pot),
        :pause(true),
        alongside,
        :haul(pot),
        :pause(false),
        :haul(pot),
      ] {
        @play(step, edit boats)
      }
    }
    :set(pot) => {
      reply = @set(pot)
      expect_reply("SET {@id(pot)} {pot.dropped_at} 0 60", reply)
      if reply == "OK" { @locate_again(pot, edit boats) }
    }
    :retire(pot) => expect_reply("RETIRE {@id(pot)}", @retire(pot))
    :turn_around(pot, retires) => {
      @play(:recover(pot), edit boats)
      if retires { @play(:retire(pot), edit boats) }
      @play(:set(pot), edit boats)
    }
    :rename(pot, tag) => expect_reply("RENAME {@id(pot)} {tag.id}", @rename(pot, tag))
    :arm_and_rename(pot, tag, goes_back) => {
      armed_as = @tags[Int(pot)]
      @play(:arm(pot), edit boats)
      @play(:rename(pot, tag), edit boats)
      if goes_back { @play(:rename(pot, armed_as), edit boats) }
      @play(:release(pot), edit boats)
    }
    :refused(slip) => {
      match slip {
        :boat => @boat = none
        :current => @has_current = false
        :arm | :disarm => @arming = none
      }

      expect_reply(slip.line, "ERR ")
    }
    :sail(place) => {
      @boat = (place, now)
      ask_all([boats[Int(place)]])
    }
    :pause(is_long) => wait(if is_long { 45s } else { 20s })
    :power_cut(water, tells_current) => {
      power_loss()
      restart(
        call_loss: if water == :loses_calls { 100 } else { 0 },
        reply_loss: if water == :loses_replies { 100 } else { 0 },
      )
      self = Model { ..self, water, boat: none, arming: none, has_current: tells_current }
      @rising_since = [checkpoint().at; 3]
      if tells_current {
        ask_all(["CURRENT 0.5 0"])
        @play(:sail(:clear), edit boats)
      }
    }
  }
}

// The model knows no geometry, so a trap that's set again is located at once, in quiet water.
fn Model.locate_again(edit self, pot: Pot, edit boats: List<Text>) {
  @expect_same_traps()
  if @water != :quiet or not @has_current { @play(:power_cut(:quiet, true), edit boats) }
  survey(@id(pot), pot.dropped_at)
  @answers[Int(pot)] = 3
  boats[Int(if pot == :west { Place.over_west } else { :over_east })] =
    boat_over_buoy(@id(pot), "chart")
  @play(:sail(:clear), edit boats)
}

fn Model.expect_same_traps(self) {
  (listed, aboard) = (ask("TRAPS"), ask("ABOARD"))
  expect listed.lines().size == 1 + Pot.all.count(pot => @absence(pot) is none)
  expect aboard.lines().size == 1 + @states.count(state => state == "aboard")
  for pot in Pot.all {
    at = Int(pot)
    if @absence(pot) is none {
      expect listed.contains("\n{@id(pot)} state={@states[at]} depth=60.00 pings={@answers[at]} ")
    } else if @states[at] == "aboard" {
      expect aboard.contains("\n{@id(pot)} state=aboard settings={@logs[at].size}")
    }
  }
}

fn Model.expect_same_log(self, pot: Pot) {
  log = ask("LOG {@id(pot)}")
  hauls = @logs[Int(pot)]
  lines = log.lines()
  is_retired = @states[Int(pot)] == "retired"
  expect lines[0] == if is_retired { "ERR unknown_trap" } else { "OK {min(hauls.size, 10)}" }
  for age, answers in hauls.last_items(10).reversed() {
    expect lines[1 + age].starts_with(
      "{@id(pot)} setting={hauls.size - age} depth=60.00 pings={answers} "
    )
  }
}

test "the unit agrees with a plain model, through lost sound, waits and power cuts" (
  actions: Actions,
) {
  set_time_limit(120s)
  with_server(() => {
    locate(depth: 60)
    locate("a7", depth: 60, east: 600)
    ask_all(["SET A07 9000 0 60", "CURRENT 0.5 0"])
    var boats: List<Text> = [
      "BOAT 300 300 0 0",
      boat_over_buoy("A7"),
      boat_over_buoy("a7"),
      "BOAT 0 5000 0 0",
    ]

    var model = Model {}
    model.play(:sail(:clear), edit boats)
    for action in actions {
      model.play(action, edit boats)
      model.expect_same_traps()
    }

    // In quiet water, each trap says what its latch has really done.
    for action in [Action.power_cut(:quiet, true), :ping(:west), :ping(:east)] {
      model.play(action, edit boats)
    }

    model.expect_same_traps()
    for pot in Pot.all { model.expect_same_log(pot) }
  })
}
