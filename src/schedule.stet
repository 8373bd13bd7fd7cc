// A schedule's steps, as staff write them, and when their warnings are due. A time in milliseconds
// counts from the start of the step's countdown.
import ./countdown { Countdown }

const warning_lifetime_ms = 30_000

// The spec gives no sizes. These are generous, and keep every message small.
const max_steps = 200
const max_warnings = 10
const max_seconds = 24 * 60 * 60
const max_label_size = 200
const max_picture_size = 1_000

pub type Label = Text where 1 <= it.size <= max_label_size

// A name or an address that devices know how to show.
pub type Picture = Text where 1 <= it.size <= max_picture_size

pub type Seconds = Int where 0 <= it <= max_seconds

// This is due `seconds_before` the end of its step.
pub data Warning { seconds_before: Seconds, text: Label }

pub type Warnings = List<Warning> where it.size <= max_warnings

// `seconds` is the step's planned length, or 0 if it has none. Its warnings then wait until staff
// give it an end.
pub data Step { name: Label, picture: Picture, seconds: Seconds = 0, warnings: Warnings = [] }
  where warnings.all(warning => {
    warning.seconds_before >= 1 and (seconds == 0 or warning.seconds_before <= seconds)
  }), "each warning's seconds_before has to be from 1 to the step's seconds, if it has any",
    every i in 0..warnings.size {
      every j in 0..i { warnings[j].seconds_before > warnings[i].seconds_before }
    }, "warnings have to be listed earliest first, at different times"

pub type Steps = List<Step> where 1 <= it.size <= max_steps

pub fn Step.planned_countdown(self) -> Countdown? {
  if @seconds == 0 { none } else { Countdown { from_ms: @seconds * 1_000 } }
}

fn Warning.due_ms(self, countdown: Countdown) -> Int { countdown.reaches_ms(@seconds_before) }

// A warning as a device shows it. `index` is its place among the step's warnings.
pub data DueWarning { index: Size, text: Label, ms_left: Int }

// Whether a warning should be showing: this countdown ran down to it less than 30 seconds ago, no
// later one has come due, and the step's time hasn't run out.
pub spec fn Step.is_showing(self, countdown: Countdown, index: Int, elapsed_ms: Int) -> Bool {
  if not 0 <= index < @warnings.size { return false }
  ms_to_go = countdown.from_ms - elapsed_ms
  announced_ms = @warnings[index].seconds_before * 1_000
  if countdown.is_paused or (countdown.is_continued and announced_ms == countdown.from_ms) {
    return false
  }

  0 < ms_to_go <= announced_ms <= countdown.from_ms
    and announced_ms - ms_to_go < 30_000
    and every later in index + 1..@warnings.size {
      ms_to_go > @warnings[later].seconds_before * 1_000
    }
}

pub fn Step.warning_at(self, countdown: Countdown, elapsed_ms: Int) -> DueWarning? {
  claim every index in 0..@warnings.size {
    @is_showing(countdown, index, elapsed_ms) == (result is some(due) and due.index == index)
  }

  claim if result is some(due) {
    due.index < @warnings.size and due.text == @warnings[due.index].text
  }

  // A device that shows it for `ms_left` takes it down just as it expires.
  claim if result is some(due) {
    due.ms_left > 0
      and @is_showing(countdown, due.index, elapsed_ms + due.ms_left - 1)
      and not @is_showing(countdown, due.index, elapsed_ms + due.ms_left)
  }

  index = try @warnings.find_last_where(warning => warning.due_ms(countdown) <= elapsed_ms)
  warning = @warnings[index]
  if not countdown.gives_warning(warning.seconds_before) { return none }
  next_ms = if index + 1 < @warnings.size {
    @warnings[index + 1].due_ms(countdown)
  } else {
    countdown.from_ms
  }

  expires_ms = min(warning.due_ms(countdown) + warning_lifetime_ms, next_ms)
  if elapsed_ms >= expires_ms { return none }
  DueWarning { index, text: warning.text, ms_left: expires_ms - elapsed_ms }
}

// Once a warning has been taken down, no device is given it again, whenever it connects.
pub proof fn expired_warning_never_returns(
  step: Step,
  countdown: Countdown,
  shown_ms: Int,
  gone_ms: Int,
  later_ms: Int,
) {
  require shown_ms <= gone_ms <= later_ms

  claim if step.warning_at(countdown, shown_ms) is some(shown)
      and step.warning_at(countdown, gone_ms)?.index != shown.index {
    step.warning_at(countdown, later_ms)?.index != shown.index
  }
}

spec fn Step.shows_the_same(self, countdown: Countdown, first_ms: Int, second_ms: Int) -> Bool {
  every index in 0..@warnings.size {
    @is_showing(countdown, index, first_ms) == @is_showing(countdown, index, second_ms)
  }
}

// Whether a server that sleeps for `wait_ms`, or for good if that's none, misses no warning's start
// or end, and doesn't wake for nothing.
pub spec fn Step.changes_next_in(
  self,
  countdown: Countdown,
  elapsed_ms: Int,
  wait_ms: Int?,
) -> Bool {
  match wait_ms {
    some(ms) => ms > 0
      and not @shows_the_same(countdown, elapsed_ms, elapsed_ms + ms)
      and every later_ms in elapsed_ms..elapsed_ms + ms {
        @shows_the_same(countdown, elapsed_ms, later_ms)
      }
    none => every later_ms: Int {
      if later_ms >= elapsed_ms { @shows_the_same(countdown, elapsed_ms, later_ms) }
    }
  }
}

// How long until a warning appears or expires, if one ever will.
pub fn Step.ms_until_change(self, countdown: Countdown, elapsed_ms: Int) -> Int? {
  claim @changes_next_in(countdown, elapsed_ms, result)

  if @warning_at(countdown, elapsed_ms) is some(due) { return due.ms_left }
  next = try @warnings.first_where(warning => {
    countdown.gives_warning(warning.seconds_before) and warning.due_ms(countdown) > elapsed_ms
  })

  next.due_ms(countdown) - elapsed_ms
}
