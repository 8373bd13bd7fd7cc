// A school morning with scripted devices that drop off and come back, while staff advance, undo,
// load schedules and change the time, the date changes and the power fails. Every view that they
// hear is checked against a plain model.
import clock { FakeClock }
import fake_net
import json
import random
import sim
import system { FakeDisk, FakeEnv }
import tasks
import test_peers { PeerEvent, Step, with_peers }
import unix { FakeProcess }
import server/saved_state

const port = 8090
const staff_token = "staff-token-0123456789"
const student_token = "student-token-0123456789"

with fake_net,
  Clock = FakeClock.new(),
  Process = FakeProcess.new(),
  Fs, Disk, FileInfo, FileControl = FakeDisk.new(),
  Env = FakeEnv {
    vars: Map.of_pairs([
      ("STAFF_TOKENS", "lee:{staff_token}"),
      ("STUDENT_TOKENS", "sam:{student_token}"),
    ]),
  }

const tablets: List<Text> = ["teacher", "aide"]
const devices: List<Text> = ["sam", "kit", "ana"]

// Someone acts this often. No warning then appears or expires within a few milliseconds of an
// action, so there's one right answer at every check.
const turn_ms = 350
const max_turns = 40  // in one run of the server, which is too few for anyone to need to ping

// A step's first warning is due `soon_ms` before its end, and its second a second before.
table Timetable | step_count: Size | planned_ms: Int | soon_ms: Int {
  usual         | 4                | 4_000           | 3_000
  rainy         | 2                | 4_000           | 4_000
  free          | 2                | 0               | 2_000
}

fn Timetable.json(self, index: Int) -> Text {
  step = `{"name":"step #","picture":"#.png",`
    + "\"seconds\":{@planned_ms / 1_000},\"warnings\":["
    + "\{\"seconds_before\":{@soon_ms / 1_000},\"text\":\"soon #\"},"
    + `{"seconds_before":1,"text":"now #"}]}`
  steps = List.filled_by(@step_count, i => step.replace("#", "{@name} {i}"))
  "\{\"steps\":[{steps.join(",")}],\"index\":{index}}"
}

// ## The model

data Showing {
  revision: Int,
  index: Int,
  count: Int,
  name: Text,
  picture: Text,
  warning: Text?,
  is_paused: Bool?,  // none for a step with no timer
}

// Times count from the start of the morning, by a clock that's always right.
type Model {
  revision: Int = 0,
  timetable: Timetable = :usual,
  index: Int = 0,
  given_ms: Int? = none,  // the time left as the revision began, if the step has an end
  is_paused: Bool = false,
  end_set_in: Int = 0,  // the latest revision that wasn't a pause, a resume or an undo
  started_ms: Int = 0,  // This is moved earlier if the date says that more time has passed.
  shown_ms: Int = 0,
  step_shown_ms: Int = 0,
  started_by_date_ms: Int = 0,  // This moves whenever the date does.
  resume_from_ms: Int = 0,      // the revision's time at the latest save
  // The warnings that were skipped, came before a pause or an advance that was undone, or were
  // showing when the power failed.
  withheld: List<Text> = [],
  // If an advance began this revision, this holds the class as it would be without that press.
  unpressed: List<Model> = [],
}

fn Model.begin_revision(edit self, given_ms: Int?, now_ms: Int) {
  @revision += 1
  @given_ms = given_ms
  @started_ms = now_ms
  @shown_ms = now_ms
  @started_by_date_ms = now_ms
  @resume_from_ms = 0
  @unpressed = []
}

fn Model.begin(edit self, timetable: Timetable, index: Int, now_ms: Int) {
  self = Model { revision: @revision, timetable, index, step_shown_ms: now_ms }
  @begin_revision(if timetable.planned_ms > 0 { timetable.planned_ms } else { none }, now_ms)
  @end_set_in = @revision
}

fn Model.press(edit self, now_ms: Int) {
  if now_ms - @step_shown_ms >= 1_000 and @index < @timetable.step_count - 1 {
    var earlier = Model { ..self, resume_from_ms: now_ms - @started_ms, unpressed: [] }
    if @showing(now_ms).warning is some(warning) { earlier.withheld.push(warning) }
    @begin(@timetable, @index + 1, now_ms)
    @unpressed = [earlier]
  }
}

fn Model.undo(edit self, now_ms: Int) {
  earlier = @unpressed.first() else return
  if now_ms - @step_shown_ms < 1_000 { return }
  self = Model {
    ..earlier,
    revision: @revision + 1,
    shown_ms: now_ms,
    step_shown_ms: now_ms,
    resume_from_ms: now_ms - earlier.started_ms,
  }
}

fn Model.left_ms(self, now_ms: Int) -> Int? {
  if @is_paused { @given_ms } else { max((try @given_ms) - (now_ms - @started_ms), 0) }
}

// The step's warnings that are for more than this long before its end.
fn Model.warnings_over(self, ms: Int) -> List<Text> {
  warnings: List<(Text, Int)> = [("soon", @timetable.soon_ms), ("now", 1_000)]
  warnings.filter(it => it.1 > ms).map(it => "{it.0} {@timetable.name} {@index}")
}

fn Model.move_end(edit self, left_ms: Int, now_ms: Int) {
  @begin_revision(left_ms, now_ms)
  @end_set_in = @revision
  @withheld = @warnings_over(left_ms)
}

type TimeCommand = end_in | extend | pause | resume

fn Model.change_time(edit self, command: TimeCommand, seconds: Int, now_ms: Int) {
  if now_ms - @shown_ms < 1_000 { return }
  if command is :end_in {
    @is_paused = false
    return @move_end(seconds * 1_000, now_ms)
  }

  left_ms = @left_ms(now_ms) else return
  if command is :extend { return @move_end(left_ms + seconds * 1_000, now_ms) }
  if @is_paused == (command is :pause) { return }
  if command is :pause { @withheld.append(@warnings_over(left_ms - 1)) }
  @is_paused = command is :pause
  @begin_revision(left_ms, now_ms)
}

fn Model.save(edit self, at_ms: Int) {
  @resume_from_ms = at_ms - @started_ms
  for edit earlier in @unpressed { earlier.resume_from_ms = at_ms - earlier.started_ms }
}

// Whether the timer has moved since a save that was 15 seconds ago or more.
fn Model.is_due_a_save(self, now_ms: Int) -> Bool {
  saved_ms = @started_ms + @resume_from_ms
  now_ms - saved_ms >= 15_000 and @left_ms(now_ms) != @left_ms(saved_ms)
}

fn Model.save_if_due(edit self, now_ms: Int) {
  if @is_due_a_save(now_ms) or @unpressed.any(it => it.is_due_a_save(now_ms)) { @save(now_ms) }
}

// Notes what appeared or expired in the turn that has just passed.
fn Model.finish_turn(edit self, now_ms: Int) {
  for at_ms in now_ms - turn_ms + 50..=now_ms by 50 {
    if @showing(at_ms) != @showing(at_ms - 1) { @save(at_ms) }
  }

  @save_if_due(now_ms)
}

fn Model.move_date(edit self, by_ms: Int, now_ms: Int) {
  for edit earlier in @unpressed {
    earlier.started_by_date_ms -= by_ms
    earlier.started_ms = min(earlier.started_ms, earlier.started_by_date_ms)
  }

  before = @showing(now_ms)
  @started_by_date_ms -= by_ms
  @started_ms = min(@started_ms, @started_by_date_ms)
  if @showing(now_ms) != before { @save(now_ms) }
  @save_if_due(now_ms)
}

fn Model.restart(edit self, stopped_ms: Int, date_moved_ms: Int, now_ms: Int) {
  if @showing(stopped_ms).warning is some(warning) { @withheld.push(warning) }
  for edit earlier in @unpressed {
    earlier.started_by_date_ms -= date_moved_ms
    earlier.started_ms = min(now_ms - earlier.resume_from_ms, earlier.started_by_date_ms)
  }

  @started_by_date_ms -= date_moved_ms
  @started_ms = min(now_ms - @resume_from_ms, @started_by_date_ms)
  @shown_ms = now_ms
  @step_shown_ms = now_ms
  if @showing(now_ms).warning is not none { @save(now_ms) }
  @save_if_due(now_ms)
}

fn Model.showing(self, now_ms: Int) -> Showing {
  step = "{@timetable.name} {@index}"
  warning: Text? = match @left_ms(now_ms) {
    some(1..=1_000) => "now {step}"
    some(left_ms) if 1_000 < left_ms <= @timetable.soon_ms => "soon {step}"
    else => none
  }

  Showing {
    revision: @revision,
    index: @index,
    count: @timetable.step_count,
    name: "step {step}",
    picture: "{step}.png",
    warning: if @is_paused or (warning is some(text) and @withheld.has(text)) {
      none
    } else {
      warning
    },
    is_paused: if @given_ms is none { none } else { @is_paused },
  }
}

// ## The people and their devices

// A device that's out of range keeps its connection, but nothing reaches it.
type Link = online | offline | out_of_range

type Morning {
  rng: random.Rng,
  model: Model = Model {},
  run: Int = 0,  // how often the server has restarted
  run_started_ms: Int = 0,
  turns: Int = 0,  // in this run
  // The run and the revision that each warning was heard in, by its text and when its end was set.
  heard_in: Map<(Int, Text), (Int, Int)> = Map(),
  links: Map<Text, Link> = Map(),
  screens: Map<Text, Showing> = Map(),  // Connecting clears one.
}

fn act(peer: Str, action: test_peers.Action) -> Step { Step { peer, action } }
fn say(peer: Str, line: Str) -> Step { act(peer, :send(copy "{line}\n".bytes)) }

fn Morning.connect(edit self, peer: Str) -> List<Step> {
  @links[peer] = :online
  _ = @screens.swap_remove(peer)
  sign_in = if tablets.has(peer) { "staff {staff_token}" } else { "student {student_token}" }
  [act(peer, :dial(port)), say(peer, sign_in)]
}

fn Morning.move_device(edit self, device: Str) -> List<Step> {
  match @links.get(device) else :offline {
    :offline => @connect(device)
    :out_of_range => {
      @links[device] = :online
      [act(device, :limit_reads(1 << 20, 1))]
    }
    :online if @rng.below(2) == 0 => {
      @links[device] = :out_of_range
      [act(device, :limit_reads(0, 1))]
    }
    :online => {
      @links[device] = :offline
      [act(device, if @rng.below(2) == 0 { :close } else { :reset })]
    }
  }
}

// Checks every screen that's online, and then has someone act, unless the power is about to fail.
fn Morning.take_turn(edit self, now_ms: Int, turn_count: Int) -> List<Step> {
  @model.finish_turn(now_ms)
  for peer, link in @links {
    if link is :online { expect @screens.get(peer) == @model.showing(now_ms) }
  }

  @turns += 1
  if @turns == turn_count { return [act("clock", :kill)] }
  if @model.revision == 0 { return @connect("teacher") + @load(:usual, 0, now_ms) }
  if tablets.first_where(tablet => not @links.has(tablet)) is some(tablet) {
    return @connect(tablet)
  }

  // Staff mostly try an undo when there's an advance to take back.
  if @rng.below(if @model.unpressed.is_empty() { 40 } else { 4 }) == 0 { return @undo(now_ms) }

  match @rng.below(32) {
    0..=2 => @press(now_ms)
    3 => {
      timetable = Timetable.all[@rng.below(Timetable.all.size)]
      @load(timetable, @rng.below(timetable.step_count), now_ms)
    }
    4 | 5 => @move_date(now_ms)
    6..=13 => @change_time(now_ms)
    else => @move_device(devices[@rng.below(devices.size)])
  }
}

// One tablet presses advance, or both do.
fn Morning.press(edit self, now_ms: Int) -> List<Step> {
  line = "advance {@model.revision}"
  @model.press(now_ms)
  tablets[@rng.below(2)..].map(tablet => say(tablet, line))
}

// One tablet sends an undo, or both do.
fn Morning.undo(edit self, now_ms: Int) -> List<Step> {
  line = "undo {@model.revision}"
  @model.undo(now_ms)
  tablets[@rng.below(2)..].map(tablet => say(tablet, line))
}

// Whether extending by this much would have a warning appear or expire just as a later turn begins.
fn Model.ties_with_turn(self, seconds: Int, now_ms: Int) -> Bool {
  left_ms = (@left_ms(now_ms) else 0) + seconds * 1_000
  [@timetable.soon_ms, 1_000, 0].any(ms => left_ms > ms and (left_ms - ms) % turn_ms == 0)
}

// One tablet sends a change of time, or both do.
fn Morning.change_time(edit self, now_ms: Int) -> List<Step> {
  command = TimeCommand.all[@rng.below(TimeCommand.all.size)]
  choices =
    [1, 2, 3, 4].filter(it => command is not :extend or not @model.ties_with_turn(it, now_ms))
  seconds = choices[@rng.below(choices.size)]
  line = "{command.name} {@model.revision}"
    + if command is :end_in | :extend { " {seconds}" } else { "" }
  @model.change_time(command, seconds, now_ms)
  tablets[@rng.below(2)..].map(tablet => say(tablet, line))
}

fn Morning.load(edit self, timetable: Timetable, index: Int, now_ms: Int) -> List<Step> {
  line = "load {@model.revision} {timetable.json(index)}"
  @model.begin(timetable, index, now_ms)
  [say("teacher", line)]
}

// The date is set back or put right, or it jumps a little, as it does after the machine sleeps. The
// ping has the server notice at once, where it would otherwise take up to a second.
fn Morning.move_date(edit self, now_ms: Int) -> List<Step> {
  by_ms = [-3_600_000, 3_600_000, turn_ms, 4 * turn_ms][@rng.below(4)]
  Clock.ms += by_ms
  @model.move_date(by_ms, now_ms)
  [say("teacher", "ping")]
}

fn Morning.read_view(edit self, event: PeerEvent, view: json.Node) -> List<Step> {
  step = view.at("step")
  warning = view.at("warning")
  showing = Showing {
    revision: view.at("revision").int(),
    index: step.at("index").int(),
    count: step.at("count").int(),
    name: step.at("name").text(),
    picture: step.at("picture").text(),
    warning: warning.at("text").as_text(),
    is_paused: view.at("timer").at("paused").as_bool(),
  }

  expect 0 <= showing.index < showing.count

  // A device that was out of range may read an old step or timer on its way to the current one. But
  // a connection's first view arrives as it's sent, as a tablet's do, and a warning is never late.
  now_ms = @run_started_ms + event.at_ms
  is_prompt = not @screens.has(event.peer) or tablets.has(event.peer)
  if is_prompt or showing.warning is not none { expect showing == @model.showing(now_ms) }
  if is_prompt {
    expect view.at("timer").at("ms_left").as_int() == @model.left_ms(now_ms)
  }

  @screens[event.peer] = showing
  text = showing.warning else return []

  // Whatever the model says, no warning is heard both before and after a restart, a pause or an
  // undo, unless the end has moved.
  heard_now = (@run, showing.revision)
  expect @heard_in.get_or_insert((@model.end_set_in, text), heard_now) == heard_now
  [say(event.peer, "seen {showing.revision} {warning.at("index").int()}")]
}

fn Morning.hear(
  edit self,
  event: PeerEvent,
  edit received: List<u8>,
  turn_count: Int,
) -> List<Step> {
  match event.kind {
    :timer => @take_turn(@run_started_ms + event.at_ms, turn_count)
    :reset if @turns == turn_count => []  // The server has stopped.
    :reset => {
      expect devices.has(event.peer)  // A tablet confirms every warning, so it's never reset.
      @connect(event.peer)
    }
    :bytes => {
      var answers = List<Step>()
      while test_peers.read_line(edit received) is some(line) {
        view = line.strip_prefix("view ") else continue
        answers.append(@read_view(event, json.parse(view).root()) catch e { panic("{e}") })
      }

      answers
    }
    :opened | :ended | :refused => []
  }
}

// ## The test

fn is_index_in_schedule() -> Bool {
  state.read(room => 0 <= (room.plan?.index else 0) < (room.plan?.steps.size else 1))
}

fn serve() {
  run(net.listen("127.0.0.1", port), Access.from_env()) catch e { panic("{e}") }
}

// Runs the server until the power fails, after `turn_count` turns.
fn Morning.run_server(edit self, turn_count: Int) {
  clock = test_peers.Client {
    name: "clock",
    steps: List.filled(turn_count, Step { after_ms: turn_ms, action: :wake }),
  }

  outcome = always(
    is_index_in_schedule,
    () => with_peers(
      Duration.from_ms((turn_count + 1) * turn_ms),
      [],
      [clock],
      (event, received) => @hear(event, edit received, turn_count),
      serve,
    ),
  )
  expect outcome.unfinished_steps.is_empty() and @turns == turn_count
  expect state.read(room => room.plan?.index) == @model.index
}

// The server is down for a few turns, and the date may be set back, by as much as that or by more.
fn Morning.plan_restart(edit self) {
  stopped_ms = @run_started_ms + @turns * turn_ms
  down_ms = (1 + @rng.below(6)) * turn_ms
  date_moved_ms = [0, -down_ms, -down_ms - 3 * turn_ms, -3_600_000][@rng.below(4)]
  Clock.ms += date_moved_ms
  @model.restart(stopped_ms, date_moved_ms, stopped_ms + down_ms)
  @run += 1
  @run_started_ms = stopped_ms + down_ms
  @turns = 0
  @links.clear()
}

test "devices that come and go show the current step, and never an old warning" (seed: u32) {
  sim.set_max_delay(0ms)
  fake_net.Network.set_faults(fake_net.no_faults)
  var morning = Morning { rng: random.new(seed) }
  first_start = Clock.monotonic() + 1s  // This leaves time to open the store.
  for turn_count in [max_turns, 4 + morning.rng.below(8), max_turns / 2] {
    with saved_state.Store = state.database.open_in("data") {
      _ = tasks.sleep(first_start + Duration.from_ms(morning.run_started_ms) - Clock.monotonic())
      morning.run_server(turn_count)
    }

    Disk.restart(0)  // Whatever wasn't synced is lost.
    morning.plan_restart()
  }
}
