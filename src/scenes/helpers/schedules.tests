// The schedules that the scenes load.

pub const morning = `{"steps":[`
  + `{"name":"Circle","picture":"circle.png"},`
  + `{"name":"Snack","picture":"snack.png"},`
  + `{"name":"Recess","picture":"recess.png"}]}`

pub fn morning_from(index: Int) -> Text { morning.replace("]}", "],\"index\":{index}}") }

// Circle has a warning from its 2nd second to its 5th, and another from then to its 8th.
pub const timed_morning = morning.replace(
  `"circle.png"`,
  `"circle.png","seconds":8,"warnings":[`
    + `{"seconds_before":6,"text":"Snack soon"},{"seconds_before":3,"text":"Tidy up"}]`,
)

// What it should warn of, this far into its first step.
pub table timed_morning_warning(seconds: Int) -> Str? {
  2..=4 => "Snack soon"
  5..=7 => "Tidy up"
  else  => none
}

pub const lesson_plan =
  `{"steps":[{"name":"Circle","picture":"circle.png","seconds":600,"warnings":[`
    + `{"seconds_before":120,"text":"Two minutes"},{"seconds_before":60,"text":"One minute"}]},`
    + `{"name":"Play","picture":"play.png","warnings":[{"seconds_before":60,"text":"Tidy up"}]},`
    + `{"name":"Snack","picture":"snack.png","seconds":300}]}`

pub const undo_plan = lesson_plan.replace(
  `"seconds":300`,
  `"seconds":300,"warnings":[{"seconds_before":290,"text":"Wash hands"}]`,
)

pub fn timed_play_plan(seconds: Int) -> Text {
  undo_plan.replace(`"play.png"`, "\"play.png\",\"seconds\":{seconds}")
}

// The same Circle, and then a Play with no planned length or warnings.
pub const short_plan =
  `{"steps":[{"name":"Circle","picture":"circle.png","seconds":600,"warnings":[`
    + `{"seconds_before":120,"text":"Two minutes"},{"seconds_before":60,"text":"One minute"}]},`
    + `{"name":"Play","picture":"play.png"}]}`
