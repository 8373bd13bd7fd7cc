// The views that the scenes expect, and what they read from one.
import json

// How long the simulated disk takes to save. A view that waits for a save has that much less left.
pub const save_ms = 2

// How long a server has been running when it hears the first device after a restart.
pub const first_join_ms = 59

pub const empty_view = `view {"revision":0}` + "\n"

// The line for a view, as in `view(1, circle, timer(5_000), warning(0, "Snack soon", 2_000))`.
pub fn view(revision: Int, step_json: Str, timer_json: Str = "", warning_json: Str = "") -> Text {
  members = [step_json, warning_json, timer_json].filter(it => it != "").join(",")
  "view \{\"revision\":{revision},{members}}\n"
}

fn step(index: Int, count: Int, name: Str) -> Text {
  "\"step\":\{\"index\":{index},\"count\":{count},"
    + "\"name\":\"{name}\",\"picture\":\"{name.lower_ascii()}.png\"}"
}

pub const circle = step(0, 3, "Circle")

// These follow Circle in a morning.
pub const snack = step(1, 3, "Snack")
pub const recess = step(2, 3, "Recess")

// These follow it in a lesson.
pub const play = step(1, 3, "Play")
pub const late_snack = step(2, 3, "Snack")

// These are the steps of `short_plan`.
pub const circle_of_two = step(0, 2, "Circle")
pub const play_of_two = step(1, 2, "Play")

pub fn timer(ms_left: Int, paused: Bool = false) -> Text {
  "\"timer\":\{\"ms_left\":{ms_left},\"paused\":{paused}}"
}

pub fn warning(index: Int, text: Str, ms_left: Int) -> Text {
  "\"warning\":\{\"index\":{index},\"text\":\"{text}\",\"ms_left\":{ms_left}}"
}

pub fn ms_left_in(line: Str) -> Int {
  json.parse(line.trim_prefix("view ")).at("timer").at("ms_left").int()
}

pub fn warning_text_in(line: Str) -> Text? {
  json.parse(line.trim_prefix("view ")).at("warning").at("text").as_text()
}
