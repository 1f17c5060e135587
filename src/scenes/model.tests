// Generated runs of the whole server, against a plain model that shares none of its code.
import server/scenarios { checkpoint, power_loss, wait, write_bytes }
import ./steps { Slip, ask, ask_all, boat_over_buoy, locate, restart, survey, with_server }

with scenarios

// Two traps are located, 600 m apart. The third is out of range, so it never is.
table Pot | dropped_at: Int {
  west    | 0
  east    | 600
  far     | 9000
}

table Tag | id: Str {
  upper   | "A7"
  lower   | "a7"
  padded  | "A07"
  spare   | "A17"
}

type Place = clear | over_west | over_east | out_of_range
type Water = quiet | loses_calls | loses_replies

type Action =
  | arm(Pot)
  | disarm
  | release(Pot)
  | arm_and_release(Pot)  // Without this, few runs would get as far as sending one.
  | late_release(Pot)
  | ping(Pot)
  | haul(Pot)
  | recover(Pot)  // All the steps from arming to hauling, with one HAUL that's too soon.
  | set(Pot)
  | retire(Pot)
  | turn_around(Pot, retires: Bool)  // It's recovered and set again.
  | rename(Pot, Tag)
  | arm_and_rename(Pot, Tag, goes_back: Bool)  // A RELEASE follows.
  | refused(Slip)
  | sail(Place)
  | pause(is_long: Bool)
  | power_cut(Water, tells_current: Bool)

type Actions = List<Action> where it.size <= 14

// What README.md says that the unit does. Times are in milliseconds.
type Model {
  water: Water = :quiet,
  boat: (Place, Int)? = none,
  tags: [Tag; 3] = [:upper, :lower, :padded],  // A retired pot's is one that's free.
  arming: (Pot, Int, Tag)? = none,
  has_current: Bool = true,
  is_open: [Bool; 3] = [false; 3],
  states: List<Text> = ["set", "set", "set"],
  answers: [Int; 3] = [3, 3, 0],
  rising_since: [Int; 3] = [0; 3],
  logs: List<List<Int>> = [[], [], []],  // How many answers each haul had, oldest first.
}

fn Model.id(self, pot: Pot) -> Text { @tags[Int(pot)].id }

fn Model.absence(self, pot: Pot) -> Text? {
  match @states[Int(pot)][..] {
    "aboard" => "ERR aboard"
    "retired" => "ERR unknown_trap"
    else => none
  }
}

fn Model.place(self, now: Int) -> Place? {
  if @boat is some((place, since)) and now - since <= 30_000 { place } else { none }
}

fn Model.state_refusal(self, pot: Pot) -> Text? {
  match @states[Int(pot)][..] {
    "released" => "ERR already_released"
    "unconfirmed" => "ERR release_unconfirmed"
    else => @absence(pot)
  }
}

fn Model.reaches(self, pot: Pot, place: Place) -> Bool {
  pot != :far and place != :out_of_range and @water != :loses_calls
}

// Returns whether the trap's answer is heard.
fn Model.listen(edit self, pot: Pot, place: Place) -> Bool {
  if not @reaches(pot, place) or @water == :loses_replies { return false }
  @answers[Int(pot)] += 1
  @states[Int(pot)] = if @is_open[Int(pot)] { "released" } else { "set" }
  true
}

// Each of these returns how the reply should begin.
fn Model.arm(edit self, pot: Pot, now: Int) -> Text {
  @arming = none
  if @state_refusal(pot) is some(refusal) { return refusal }
  @arming = (pot, now, @tags[Int(pot)])
  "OK {@id(pot)}"
}

fn Model.ping(edit self, pot: Pot, now: Int) -> Text {
  place = @place(now) else return "ERR boat_unknown"
  if @absence(pot) is some(refusal) { return refusal }
  if @listen(pot, place) { "OK {@id(pot)} " } else { "SILENT {@id(pot)}" }
}

fn Model.release(edit self, pot: Pot, now: Int, is_late: Bool = false) -> Text {
  if @state_refusal(pot) is some(refusal) { return refusal }
  some((armed, since, tag)) = @arming else return "ERR not_armed"
  if armed != pot or tag != @tags[Int(pot)] or now - since > 60_000 { return "ERR not_armed" }
  place = @place(now) else return "ERR boat_unknown"
  if not @has_current { return "ERR current_unknown" }
  if pot == :far { return "ERR position_uncertain" }
  if (pot, place) is (:west, :over_west) | (:east, :over_east) { return "ERR under_boat" }
  if is_late { return "ERR too_late" }

  @arming = none
  @states[Int(pot)] = "unconfirmed"
  @is_open[Int(pot)] = @reaches(pot, place)
  @rising_since[Int(pot)] = now
  if @listen(pot, place) { "RELEASED {@id(pot)} " } else { "UNCONFIRMED {@id(pot)} " }
}

fn Model.haul(edit self, pot: Pot, now: Int) -> Text {
  at = Int(pot)
  if @absence(pot) is some(refusal) { return refusal }
  if @states[at] == "set" { return "ERR not_released" }
  if @states[at] == "unconfirmed" { return "ERR release_unconfirmed" }
  if now - @rising_since[at] < 60_000 { return "ERR still_rising" }
  place = @place(now) else return "ERR boat_unknown"
  if (pot, place) is not (:west, :over_west) | (:east, :over_east) { return "ERR too_far" }

  @states[at] = "aboard"
  @logs[at].push(@answers[at])
  "OK {@id(pot)} state=aboard settings={@logs[at].size}"
}

fn Model.set(edit self, pot: Pot) -> Text {
  if @absence(pot) is none { return "ERR trap_exists" }
  @states[Int(pot)] = "set"
  @is_open[Int(pot)] = false
  @answers[Int(pot)] = 0
  "OK"
}

fn Model.retire(edit self, pot: Pot) -> Text {
  if @absence(pot) is none { return "ERR not_aboard" }
  if @states[Int(pot)] == "retired" { return "ERR unknown_trap" }
  @states[Int(pot)] = "retired"
  @logs[Int(pot)].clear()
  "OK"
}

fn Model.rename(edit self, pot: Pot, tag: Tag) -> Text {
  if @states[Int(pot)] == "retired" { return "ERR unknown_trap" }
  if @tags.find(tag) is some(holder) {
    if @states[holder] != "retired" { return "ERR trap_exists" }
    @tags[holder] = @tags[Int(pot)]
  }

  @tags[Int(pot)] = tag
  "OK"
}

// The time of the next request. If that's too close to call for a deadline, this waits it out.
fn Model.now(self) -> Int {
  deadlines = [@boat.map(boat => boat.1 + 30_000), @arming.map(arming => arming.1 + 60_000)]
    + @rising_since.map(since => some(since + 60_000))
  while deadlines.any(due => due is some(at) and (checkpoint().at - at).abs() < 50) { wait(100ms) }
  checkpoint().at
}

fn expect_reply(request: Str, start: Str) { expect ask(request).first_bytes(start.size) == start }

// Takes the action on both the model and the server. `boats` has the BOAT line for each place.
fn Model.play(edit self, action: Action, edit boats: List<Text>) {
  now = @now()
  match action {
    :arm(pot) => expect_reply("ARM {@id(pot)}", @arm(pot, now))
    :disarm => {
      @arming = none
      ask_all(["DISARM"])
    }
    :release(pot) => expect_reply("RELEASE {@id(pot)}", @release(pot, now))
    :arm_and_release(pot) => {
      @play(:arm(pot), edit boats)
      @play(:release(pot), edit boats)
    }
    :late_release(pot) => {
      @play(:arm(pot), edit boats)
      _ = write_bytes("chart", "RELEASE {@id(pot)}", 3s)  // The end of its line is held up.
      expect_reply("", @release(pot, @now(), is_late: true))
    }
    :ping(pot) => expect_reply("PING {@id(pot)}", @ping(pot, now))
    :haul(pot) => expect_reply("HAUL {@id(pot)}", @haul(pot, now))
    :recover(pot) => {
      alongside = Action.sail(if pot == :west { :over_west } else { :over_east })
      for step in [
        Action.sail(:clear),
        :arm_and_release(pot),
        :pause(true),
        alongside,
        :haul(pot),
        :pause(false),
        :haul(pot),
      ] {
        @play(step, edit boats)
      }
    }
    :set(pot) => {
      reply = @set(pot)
      expect_reply("SET {@id(pot)} {pot.dropped_at} 0 60", reply)
      if reply == "OK" { @locate_again(pot, edit boats) }
    }
    :retire(pot) => expect_reply("RETIRE {@id(pot)}", @retire(pot))
    :turn_around(pot, retires) => {
      @play(:recover(pot), edit boats)
      if retires { @play(:retire(pot), edit boats) }
      @play(:set(pot), edit boats)
    }
    :rename(pot, tag) => expect_reply("RENAME {@id(pot)} {tag.id}", @rename(pot, tag))
    :arm_and_rename(pot, tag, goes_back) => {
      armed_as = @tags[Int(pot)]
      @play(:arm(pot), edit boats)
      @play(:rename(pot, tag), edit boats)
      if goes_back { @play(:rename(pot, armed_as), edit boats) }
      @play(:release(pot), edit boats)
    }
    :refused(slip) => {
      match slip {
        :boat => @boat = none
        :current => @has_current = false
        :arm | :disarm => @arming = none
      }

      expect_reply(slip.line, "ERR ")
    }
    :sail(place) => {
      @boat = (place, now)
      ask_all([boats[Int(place)]])
    }
    :pause(is_long) => wait(if is_long { 45s } else { 20s })
    :power_cut(water, tells_current) => {
      power_loss()
      restart(
        call_loss: if water == :loses_calls { 100 } else { 0 },
        reply_loss: if water == :loses_replies { 100 } else { 0 },
      )
      self = Model { ..self, water, boat: none, arming: none, has_current: tells_current }
      @rising_since = [checkpoint().at; 3]
      if tells_current {
        ask_all(["CURRENT 0.5 0"])
        @play(:sail(:clear), edit boats)
      }
    }
  }
}

// The model knows no geometry, so a trap that's set again is located at once, in quiet water.
fn Model.locate_again(edit self, pot: Pot, edit boats: List<Text>) {
  @expect_same_traps()
  if @water != :quiet or not @has_current { @play(:power_cut(:quiet, true), edit boats) }
  survey(@id(pot), pot.dropped_at)
  @answers[Int(pot)] = 3
  boats[Int(if pot == :west { Place.over_west } else { :over_east })] =
    boat_over_buoy(@id(pot), "chart")
  @play(:sail(:clear), edit boats)
}

fn Model.expect_same_traps(self) {
  (listed, aboard) = (ask("TRAPS"), ask("ABOARD"))
  expect listed.lines().size == 1 + Pot.all.count(pot => @absence(pot) is none)
  expect aboard.lines().size == 1 + @states.count(state => state == "aboard")
  for pot in Pot.all {
    at = Int(pot)
    if @absence(pot) is none {
      expect listed.contains("\n{@id(pot)} state={@states[at]} depth=60.00 pings={@answers[at]} ")
    } else if @states[at] == "aboard" {
      expect aboard.contains("\n{@id(pot)} state=aboard settings={@logs[at].size}")
    }
  }
}

fn Model.expect_same_log(self, pot: Pot) {
  log = ask("LOG {@id(pot)}")
  hauls = @logs[Int(pot)]
  lines = log.lines()
  is_retired = @states[Int(pot)] == "retired"
  expect lines[0] == if is_retired { "ERR unknown_trap" } else { "OK {min(hauls.size, 10)}" }
  for age, answers in hauls.last_items(10).reversed() {
    expect lines[1 + age].starts_with(
      "{@id(pot)} setting={hauls.size - age} depth=60.00 pings={answers} "
    )
  }
}

test "the unit agrees with a plain model, through lost sound, waits and power cuts" (
  actions: Actions,
) {
  set_time_limit(120s)
  with_server(() => {
    locate(depth: 60)
    locate("a7", depth: 60, east: 600)
    ask_all(["SET A07 9000 0 60", "CURRENT 0.5 0"])
    var boats: List<Text> = [
      "BOAT 300 300 0 0",
      boat_over_buoy("A7"),
      boat_over_buoy("a7"),
      "BOAT 0 5000 0 0",
    ]

    var model = Model {}
    model.play(:sail(:clear), edit boats)
    for action in actions {
      model.play(action, edit boats)
      model.expect_same_traps()
    }

    // In quiet water, each trap says what its latch has really done.
    for action in [Action.power_cut(:quiet, true), :ping(:west), :ping(:east)] {
      model.play(action, edit boats)
    }

    model.expect_same_traps()
    for pot in Pot.all { model.expect_same_log(pot) }
  })
}
