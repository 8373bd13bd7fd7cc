// The views that the scenes expect, and what they read from one.
import json

pub const circle = `"step":{"index":0,"count":3,"name":"Circle","picture":"circle.png"}`
pub const snack = `"step":{"index":1,"count":3,"name":"Snack","picture":"snack.png"}`
pub const recess = `"step":{"index":2,"count":3,"name":"Recess","picture":"recess.png"}`
pub const play = `"step":{"index":1,"count":3,"name":"Play","picture":"play.png"}`

// How long the simulated disk takes to save that a warning is about to be shown.
pub const save_ms = 2

// How long a server has been running when it hears the first device after a restart.
pub const first_join_ms = 59

pub const empty_view = `view {"revision":0}` + "\n"

// The line that shows these members of a view.
pub fn view(revision: Int, members: Str) -> Text { "view \{\"revision\":{revision},{members}}\n" }

pub fn timer(ms_left: Int, paused: Bool = false) -> Text {
  "\"timer\":\{\"ms_left\":{ms_left},\"paused\":{paused}}"
}

pub fn warning(index: Int, text: Str, ms_left: Int) -> Text {
  "\"warning\":\{\"index\":{index},\"text\":\"{text}\",\"ms_left\":{ms_left}}"
}

// Circle with no warning, and this much of its time left.
pub fn circle_view(ms_left: Int, revision: Int = 1) -> Text {
  view(revision, "{circle},{timer(ms_left)}")
}

pub fn ms_left_in(line: Str) -> Int {
  json.parse(line.trim_prefix("view ")).at("timer").at("ms_left").int()
}
