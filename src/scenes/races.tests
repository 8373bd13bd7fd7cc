// Commands from several tablets at the same time.
import concurrency_check { Call, Timing }
import tasks
import unix { FakeProcess, Process }
import server/scenarios { wait }
import ./helpers/days { begin_day, begin_day_at_recess, begin_paused_day }
import ./helpers/freezer { Freezer, Freezes }
import ./helpers/lesson { Lesson, with_watched_lesson }
import ./helpers/schedules { lesson_plan, morning, morning_from, undo_plan }
import ./helpers/server {
  join_as_staff, join_as_student, press, receive, reply_to, send, staff_token, with_server,
}
import ./helpers/views { circle, ms_left_in, play, recess, save_ms, snack, timer, view }

with scenarios, Process = FakeProcess.new(), Freezer = Freezes.new()

// How long a tablet may wait before it sends.
const timing = Timing { gaps: [0s, 0s, 1ms, 150ms] }

// Whether a press gets its reply from a class that takes one press at a time. The class is on the
// step numbered `current`, of three, and each has been shown for long enough.
fn fits_one_at_a_time(edit current: Int, call: Call<Int, Text>) -> Bool {
  if call.request != current { return call.result == "refused stale" }
  if current == 3 { return call.result == "refused last_step" }
  current += 1
  call.result == "ok {current}"
}

test "simultaneous presses have a sequential explanation, and move one step" {
  with_server(() => {
    begin_day(morning)
    tablets = ["teacher", "aide-1", "aide-2"]
    for tablet in tablets[1..] { _ = join_as_staff(tablet) }

    var calls = List<List<Call<Int, Text>>>()
    simulate(only: [], () => {
      for revision in 1..=3 {
        wait(1s)
        calls.push(tasks.map(tablets, tablet => {
          concurrency_check.call(revision, timing, seen => press(tablet, seen))
        }))

        expect join_as_student("sam-{revision}")
          == if revision == 1 { view(2, snack) } else { view(3, recess) }
      }
    })

    history = concurrency_check.merge(calls)
    expect concurrency_check.find_violation(1, history, fits_one_at_a_time) is none
  })
}

// What a tablet asks for while it shows `revision`: to load the morning at a step, or else to
// advance.
data Request { revision: Int, load_at: Int? }

data Place { revision: Int = 1, index: Int = 0 }

fn make_request(tablet: Str, request: Request) -> Text {
  index = request.load_at else return press(tablet, request.revision)
  reply_to(tablet, "load {request.revision} {morning_from(index)}")
}

fn fits_place(edit place: Place, call: Call<Request, Text>) -> Bool {
  if call.request.revision != place.revision { return call.result == "refused stale" }
  index = call.request.load_at else (place.index + 1)
  if index == 3 { return call.result == "refused last_step" }
  place = Place { revision: place.revision + 1, index }
  call.result == "ok {place.revision}"
}

test "when loads race presses, just one takes effect, and devices show the winner's step" {
  with_server(() => {
    begin_day(morning)
    plans: List<(Text, Int?)> = [
      ("aide-1", none),
      ("teacher", 0),
      ("aide-2", none),
      ("therapist", 2),
    ]
    for (tablet, _) in plans {
      if tablet != "teacher" { _ = join_as_staff(tablet) }
    }

    var calls = List<List<Call<Request, Text>>>(), place = Place {}
    simulate(only: [], () => {
      for revision in 1..=3 {
        wait(1s)
        round = tasks.map(plans, ((tablet, load_at)) => {
          concurrency_check.call(
            Request { revision, load_at },
            timing,
            it => make_request(tablet, it),
          )
        })

        winners = round.filter(call => call.result == "ok {revision + 1}")
        expect winners.size == 1 and fits_place(edit place, winners[0])
        expect join_as_student("sam-{revision}")
          == view(revision + 1, [circle, snack, recess][place.index])
        calls.push(round)
      }
    })

    history = concurrency_check.merge(calls)
    expect history.all(call => call.result is not none)
    expect concurrency_check.find_violation(Place {}, history, fits_place) is none
  })
}

test "a press that arrives just after a load doesn't move the new schedule" {
  with_server(() => {
    begin_day(morning)
    wait(1s)
    expect send("teacher", "load 1 {morning}\nadvance 1\nadvance 2\n")
      == "ok 2\nrefused stale\nrefused too_soon\n" + view(2, circle)
  })
}

test "a load that arrives just after a press doesn't undo it" {
  with_server(() => {
    begin_day(morning)
    wait(1s)
    expect send("teacher", "advance 1\nload 1 {morning}\n")
      == "ok 2\nrefused stale\n" + view(2, snack)
  })
}

test "when changes of time race, just one takes effect, even if each tablet sends its own again" {
  with_server(() => {
    // Each tablet is named for its command, and listed with the timer that it sets if it wins.
    kept_ms = begin_paused_day()
    rivals: List<(Text, Int, Bool)> = [
      ("extend 2 60", kept_ms + 60_000, true),
      ("extend 2 90", kept_ms + 90_000, true),
      ("end_in 2 200", 200_000, false),
      ("resume 2", kept_ms, false),
    ]
    for (command, _, _) in rivals { _ = join_as_staff(command) }

    race = Lesson()
    calls = simulate(only: [], () => tasks.map(rivals, ((command, _, _)) => {
      concurrency_check.call(command, timing, it => reply_to(it, it))
    }))

    race_ms = race.elapsed_ms()
    winner = calls.find_where(call => call.result == "ok 3") else panic("none was accepted")
    expect calls.count(call => call.result == "refused stale") == 3
    wait(2s)
    for (command, _, _) in rivals { expect reply_to(command, command) == "refused stale" }

    (_, set_ms, is_paused) = rivals[winner]
    heard = receive("sam")
    if is_paused {
      expect heard == view(3, circle, timer(set_ms, paused: true))
    } else {
      ms_left = ms_left_in(heard)
      expect heard == view(3, circle, timer(ms_left)) and set_ms - race_ms <= ms_left <= set_ms
    }
  })
}

test "when undos race each other and a load, one takes effect, even if each is sent again" {
  with_server(() => {
    begin_day_at_recess()
    rivals: List<(Text, Text)> = [
      ("aide-1", "undo 3"),
      ("aide-2", "undo 3"),
      ("teacher", each("undo 3", "load 3 {morning}")),
    ]
    for (tablet, _) in rivals[..2] { _ = join_as_staff(tablet) }

    calls = simulate(only: [], () => tasks.map(rivals, ((tablet, command)) => {
      concurrency_check.call(command, timing, it => reply_to(tablet, it))
    }))

    winner = calls.first_where(call => call.result == "ok 4") else panic("none was accepted")
    expect calls.count(call => call.result == "refused stale") == 2
    wait(2s)
    for (tablet, _) in rivals {
      expect reply_to(tablet, "undo 3\nundo 4") == "refused stale\nrefused nothing_to_undo"
    }

    expect receive("sam") == view(4, if winner.request == "undo 3" { snack } else { circle })
  })
}

test "two presses that arrive together move one step" {
  with_server(() => {
    begin_day(morning)
    wait(1s)
    expect send("teacher", "advance 1\nadvance 2\n") == "ok 2\nrefused too_soon\n" + view(2, snack)
  })
}

test "two tablets that extend together add the time once, and don't hold up an advance" {
  with_watched_lesson(lesson_plan, lesson => {
    lesson.run_until(100s)
    replies = tasks.map(["teacher", "aide"], it => reply_to(it, "staff {staff_token}\nextend 1 60"))
    expect replies.sorted() == ["ok 2", "refused stale"]
    expect lesson.command(100.5s, "extend 2 60\nadvance 1\nadvance 2")
      == "refused too_soon\nrefused stale\nok 3"
    expect lesson.views_by(101s) == [view(2, circle, timer(560_000 - save_ms)), view(3, play)]
  })
}

test "two tablets that undo together go back once, and the second on each side of it takes no press" {
  with_watched_lesson(undo_plan, lesson => {
    expect lesson.command(100s, "advance 1") == "ok 2"
    expect lesson.command(100.5s, "undo 2") == "refused too_soon"
    lesson.run_until(105s)
    replies = tasks.map(["teacher", "aide"], it => reply_to(it, "staff {staff_token}\nundo 2"))
    expect replies.sorted() == ["ok 3", "refused stale"]
    expect lesson.command(105.5s, "advance 3\npause 3\nadvance 1\nundo 3")
      == "refused too_soon\nrefused too_soon\nrefused stale\nrefused nothing_to_undo"
    expect lesson.views_by(106s) == [view(2, play), view(3, circle, timer(495_000 - save_ms))]
  })
}
