// What one device has been sent, and what to do when the view changes.
//
// TCP holds on to what it couldn't deliver. If a device drops off the network just as it's sent a
// warning, the warning arrives whenever the device comes back, however late. So devices confirm
// each warning, and if one is over before it's confirmed, the connection is reset to discard it.
import ./classroom { View }

// A warning is known by the revision that gave it, and its place among its step's warnings.
pub data WarningId { revision: Int, index: Int }

pub type Screen {
  pub readonly shown: View? = none,
  pub readonly unconfirmed: WarningId? = none,  // a warning that may still be on its way
}

pub fn Screen.new() -> Screen { Screen {} }

pub type Update = up_to_date | send | reset

pub fn warning_in(view: View) -> WarningId? {
  WarningId { revision: view.revision, index: (try view.warning).index }
}

// Whether a warning that's over may still be on its way to the device.
fn Screen.needs_reset(self, view: View) -> Bool {
  claim result
    == (@unconfirmed is some(sent)
      and (sent.revision != view.revision or view.warning?.index != sent.index))

  @unconfirmed is not none and @unconfirmed != warning_in(view)
}

// Decides how to bring the device up to date, and records that as done.
pub fn Screen.update(edit self, view: View) -> Update {
  spec is_over = old @unconfirmed is some(sent)
    and (sent.revision != view.revision or view.warning?.index != sent.index)
  spec has_view = old @shown is some(shown)
    and shown.revision == view.revision
    and shown.warning?.index == view.warning?.index

  // No connection is left open with an old warning on its way, and none is reset for less.
  claim (result is :reset) == is_over
  claim (result is :send) == (not is_over and not has_view)
  claim if result is :send { @shown == view } else { identical(self, old self) }
  claim if result is :send and view.warning is some(due) {
    @unconfirmed == WarningId { revision: view.revision, index: due.index }
  }

  claim if result is :send and view.warning is none { @unconfirmed is none }

  if @needs_reset(view) { return :reset }
  current = warning_in(view)
  if @shown is some(shown) and shown.revision == view.revision and warning_in(shown) == current {
    return :up_to_date
  }

  @shown = view
  @unconfirmed = current
  :send
}

pub fn Screen.confirm(edit self, warning: WarningId) {
  claim @unconfirmed == if old @unconfirmed == warning { none } else { old @unconfirmed }

  if @unconfirmed == warning { @unconfirmed = none }
}
