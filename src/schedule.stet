// A schedule's steps, as staff write them, and when their warnings are due. A time in milliseconds
// counts from the start of the step.

const warning_lifetime_ms = 30_000

// The spec gives no sizes. These are generous, and keep every message small.
const max_steps = 200
const max_warnings = 10
const max_seconds = 24 * 60 * 60
const max_label_size = 200
const max_picture_size = 1_000

pub type Label = Text where 1 <= it.size <= max_label_size

// A name or an address that devices know how to show.
pub type Picture = Text where 1 <= it.size <= max_picture_size

pub type Seconds = Int where 0 <= it <= max_seconds

// This is due `seconds_before` the planned end of its step.
pub data Warning { seconds_before: Seconds, text: Label }

pub type Warnings = List<Warning> where it.size <= max_warnings

// `seconds` is the step's planned length, which only its warnings depend on.
pub data Step { name: Label, picture: Picture, seconds: Seconds = 0, warnings: Warnings = [] }
  where warnings.all(warning => 1 <= warning.seconds_before <= seconds),
    "each warning's seconds_before has to be from 1 to the step's seconds",
    every i in 0..warnings.size {
      every j in 0..i { warnings[j].seconds_before > warnings[i].seconds_before }
    }, "warnings have to be listed earliest first, at different times"

pub type Steps = List<Step> where 1 <= it.size <= max_steps

fn Step.due_ms(self, warning: Warning) -> Int { (@seconds - warning.seconds_before) * 1_000 }

// A warning as a device shows it. `index` is its place among the step's warnings.
pub data DueWarning { index: Size, text: Label, ms_left: Int }

// Whether a warning should be showing: it came due less than 30 seconds ago, no later one has come
// due, and the step's planned time hasn't run out.
pub spec fn Step.is_showing(self, index: Int, elapsed_ms: Int) -> Bool {
  if not 0 <= index < @warnings.size { return false }
  ms_to_go = @seconds * 1_000 - elapsed_ms
  announced_ms = @warnings[index].seconds_before * 1_000
  0 < ms_to_go <= announced_ms
    and announced_ms - ms_to_go < 30_000
    and every later in index + 1..@warnings.size {
      ms_to_go > @warnings[later].seconds_before * 1_000
    }
}

pub fn Step.warning_at(self, elapsed_ms: Int) -> DueWarning? {
  claim every index in 0..@warnings.size {
    @is_showing(index, elapsed_ms) == (result is some(due) and due.index == index)
  }

  claim if result is some(due) {
    due.index < @warnings.size and due.text == @warnings[due.index].text
  }

  // A device that shows it for `ms_left` takes it down just as it expires.
  claim if result is some(due) {
    due.ms_left > 0
      and @is_showing(due.index, elapsed_ms + due.ms_left - 1)
      and not @is_showing(due.index, elapsed_ms + due.ms_left)
  }

  index = try @warnings.find_last_where(warning => @due_ms(warning) <= elapsed_ms)
  warning = @warnings[index]
  next_ms = if index + 1 < @warnings.size {
    @due_ms(@warnings[index + 1])
  } else {
    @seconds * 1_000
  }

  expires_ms = min(@due_ms(warning) + warning_lifetime_ms, next_ms)
  if elapsed_ms >= expires_ms { return none }
  DueWarning { index, text: warning.text, ms_left: expires_ms - elapsed_ms }
}

// Once a warning has been taken down, no device is given it again, whenever it connects.
pub proof fn expired_warning_never_returns(step: Step, shown_ms: Int, gone_ms: Int, later_ms: Int) {
  require shown_ms <= gone_ms <= later_ms

  claim if step.warning_at(shown_ms) is some(shown)
      and step.warning_at(gone_ms)?.index != shown.index {
    step.warning_at(later_ms)?.index != shown.index
  }
}

spec fn Step.shows_the_same(self, first_ms: Int, second_ms: Int) -> Bool {
  every index in 0..@warnings.size {
    @is_showing(index, first_ms) == @is_showing(index, second_ms)
  }
}

// Whether a server that sleeps for `wait_ms`, or for good if that's none, misses no warning's start
// or end, and doesn't wake for nothing.
pub spec fn Step.changes_next_in(self, elapsed_ms: Int, wait_ms: Int?) -> Bool {
  match wait_ms {
    some(ms) => ms > 0
      and not @shows_the_same(elapsed_ms, elapsed_ms + ms)
      and every later_ms in elapsed_ms..elapsed_ms + ms { @shows_the_same(elapsed_ms, later_ms) }
    none => every later_ms: Int {
      if later_ms >= elapsed_ms { @shows_the_same(elapsed_ms, later_ms) }
    }
  }
}

// How long until a warning appears or expires, if one ever will.
pub fn Step.ms_until_change(self, elapsed_ms: Int) -> Int? {
  claim @changes_next_in(elapsed_ms, result)

  if @warning_at(elapsed_ms) is some(due) { return due.ms_left }
  next = try @warnings.first_where(warning => @due_ms(warning) > elapsed_ms)
  @due_ms(next) - elapsed_ms
}
