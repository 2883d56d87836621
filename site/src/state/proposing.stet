// What a date's proposal and a year's have in common. A `period` is that date or year, in words.
import widgets/toasts

pub data Progress { period: Text = "", percent: Int = 0 }

pub fn say_canceled(period: Str) {
  toasts.show("The proposal for {period} was canceled, and none of it was kept.")
}

// This stays until it's dismissed, since the planner may be in another tab.
pub fn say_overtaken(period: Str) {
  toasts.show(
    "The farm changed while {period} was being proposed, so none of that proposal was kept.",
    kind: :warning,
    duration: 0s,
  )
}
