// Data folders that earlier builds wrote. old_folders/ has one for each layout that saved/ records
// as 0001 to 0004. Each build loaded `short_plan` in a scene, and was killed at 130 s. Its files
// are kept without the zeros that it had reserved at their ends.
import unix { FakeProcess, Process }
import server/scenarios { checkpoint, kill, move_clock, start, write_file }
import ./helpers/freezer { Freezer, Freezes }
import ./helpers/lesson { Lesson }
import ./helpers/server { join_as_student, with_punctual_server }
import ./helpers/views { circle_of_two, play_of_two, timer, view }

with scenarios, Process = FakeProcess.new(), Freezer = Freezes.new()

const old_files = embed "old_folders/"

// The date at which each of those builds loaded its schedule.
const loaded_at_ms = 1_803_891_601_000

// This build is started on the folder at 140 s, and "sam" is connected.
fn with_old_folder(folder: Str, scenario: fn(edit Lesson)) {
  with_punctual_server(() => {
    kill()
    for (path, contents) in old_files {
      write_file("data/{path.strip_prefix("{folder}/") else continue}", contents)
    }

    move_clock(Duration.from_ms(loaded_at_ms - checkpoint().at))
    var lesson = Lesson()
    lesson.wait_until(140s)
    start([])
    _ = join_as_student("sam")
    scenario(edit lesson)
  })
}

test "a folder from before staff could change the time opens with the same step and time" {
  with_old_folder("layout_1", lesson => {
    expect lesson.view_on_joining(145s) == view(1, circle_of_two, timer(455_000))
    expect lesson.command(150s, "undo 1") == "refused nothing_to_undo"
  })
}

// Staff had sent `end_in 1 200` at 100 s.
test "a folder from before staff could undo opens with the end that they gave" {
  with_old_folder("layout_2", lesson => {
    expect lesson.view_on_joining(145s) == view(2, circle_of_two, timer(155_000))
    expect lesson.command(150s, "undo 2") == "refused nothing_to_undo"
  })
}

// Staff had sent `end_in 1 200` at 100 s and `advance 2` at 110 s.
test "an advance that an earlier build saved can be undone" {
  with_old_folder(each("layout_3", "layout_4"), lesson => {
    expect lesson.view_on_joining(141s) == view(3, play_of_two)
    if each(true, false) { lesson.restart_at(145s) }
    expect lesson.command(150s, "undo 3") == "ok 4"
    expect lesson.view_on_joining(155s) == view(4, circle_of_two, timer(145_000))
  })
}
