// A rule that allows too much is proved too, so each one is shown changes that it has to refuse.
import server/saved_state { fake_tx, run_rules }
import ./classroom { Progress }
import ./countdown
import ./protocol

const nine_o_clock = Moment.epoch() + 9h

// A room that has had `load_count` loads of a schedule whose two steps are both called `name`.
fn room_with(
  load_count: Int = 1,
  name: Str = "Art",
  index: Int = 1,
  started_at: Moment = nine_o_clock,
  elapsed: Duration = 0s,
) -> Classroom {
  step = "\{\"name\":\"{name}\",\"picture\":\"art.png\"}"
  plan = protocol.parse_plan("\{\"steps\":[{step},{step}],\"index\":{index}}")
  var room = Classroom.new()
  for revision in 0..load_count { room.load(revision, plan, started_at) }
  room.saved(elapsed)
}

fn Classroom.saved(take self, elapsed: Duration, if_undone: Duration = 0s) -> Classroom {
  var room = self
  room.record_progress(Progress { revision: room.revision, elapsed, if_undone })
  room
}

fn Classroom.ending_in(take self, seconds: countdown.GivenSeconds) -> Classroom {
  var room = self
  room.adjust(room.revision, :end_in(seconds), 0s, 1s, nine_o_clock)
  room
}

fn Classroom.advanced(take self, elapsed: Duration = 10s) -> Classroom {
  var room = self
  room.advance(room.revision, elapsed, 1s, nine_o_clock)
  room
}

fn Classroom.undone(take self) -> Classroom {
  var room = self
  room.undo(room.revision, 20s, 1s)
  room
}

fn broken_rule(was: Classroom, room: Classroom) -> Text? {
  var tx = fake_tx("", nine_o_clock)
  run_rules(State { classroom: was }, State { classroom: room }, edit tx)
  (try tx.broken_rule).text()
}

test "a save may record progress, or begin any step of any schedule" {
  was = room_with(elapsed: 5s)
  room = each(was, room_with(elapsed: 6s), room_with(2, "Gym", 0, nine_o_clock - 1h))
  expect broken_rule(was, room) is none
}

test "a save can't take the revision back, or skip one" {
  expect broken_rule(room_with(2), room_with(each(0, 1, 4)))
    == "the revision stays the same or goes up by one"
}

test "a save can't change the schedule, the step or its start under the same revision" {
  room = each(room_with(name: "Gym"), room_with(index: 0), room_with(started_at: nine_o_clock + 1s))
  expect broken_rule(room_with(), room) == "within a revision, only the saved times change"
}

test "a save can't rewind a step's time, or the time that an undo would carry on" {
  rule = "within a revision, neither its time nor the time that an undo would carry on goes back"
  expect broken_rule(room_with(elapsed: 5s), room_with(elapsed: 4s)) == rule

  advanced = room_with(index: 0).advanced()
  expect broken_rule(advanced, advanced.saved(0s, 30s)) is none
  expect broken_rule(advanced.saved(0s, 31s), advanced.saved(0s, 30s)) == rule
}

test "a save can't begin a revision with time already run, except by an undo" {
  was = room_with(index: 0, elapsed: 5s)
  expect broken_rule(was, room_with(2, elapsed: 5s)) == "a load begins its step afresh"
  expect broken_rule(was, was.ending_in(60).saved(5s))
    == "a change of time counts from zero, and leaves the schedule and the step alone"
  expect broken_rule(was, each(was.advanced().saved(5s), was.advanced().saved(0s, 30s)))
    == "an advance begins the next step afresh, and keeps the timing that it ends"
}

test "a save may change the step's time, but only with the revision" {
  was = room_with().ending_in(60)
  expect broken_rule(room_with(), was) is none
  expect broken_rule(was, each(room_with().ending_in(61), room_with(2)))
    == "within a revision, only the saved times change"
}

test "a save can't change the time along with the schedule or the step" {
  room = each(room_with(name: "Gym"), room_with(index: 0)).ending_in(60)
  expect broken_rule(room_with(), room)
    == "a change of time counts from zero, and leaves the schedule and the step alone"
}

test "a save may advance one step, if it keeps the timing that it ends" {
  was = room_with(2, index: 0, elapsed: 5s)
  expect broken_rule(was, was.advanced()) is none
  other = each(
    room_with(2, name: "Gym", index: 0),
    room_with(2, index: 0, started_at: nine_o_clock + 1s),
    room_with(index: 0).ending_in(60),
  )
  rule = "an advance begins the next step afresh, and keeps the timing that it ends"
  expect broken_rule(was, other.advanced()) == rule
  expect broken_rule(was, room_with(2, index: 0).advanced(4s)) == rule
  expect broken_rule(room_with(2), was.advanced()) == rule
}

test "a save can't change what an advance kept" {
  was = room_with(index: 0).advanced()
  expect broken_rule(was, each(room_with(index: 0).advanced(11s), room_with(2)))
    == "within a revision, only the saved times change"
}

test "a save may undo an advance, but only to the step and the timing that it ended" {
  was = room_with(index: 0).ending_in(60).advanced()
  expect broken_rule(was, was.undone()) is none
  other = each(
    room_with(name: "Gym", index: 0).ending_in(60).advanced(),
    room_with(index: 0).ending_in(61).advanced(),
    room_with(index: 0).ending_in(60).advanced(9s),
  )
  rule = "an undo goes back one step, and carries on the timing that the advance kept"
  expect broken_rule(was, other.undone()) == rule
  expect broken_rule(room_with(3), was.undone()) == rule
  expect broken_rule(was.saved(0s, 30s), was.undone()) == rule
}
