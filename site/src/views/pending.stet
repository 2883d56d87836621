// How a year's figures are written, when they may not have caught up with a change.
import ../rules/wording { energy, hours_and_minutes }

// This stands in for a figure that hasn't caught up. The rows stay, so a field keeps the focus.
pub const pending = "…"
pub const catching_up = "The year’s figures are catching up…"

pub fn minutes_text(minutes: Int?) -> Text {
  minutes.map(it => "{it.with_commas()} min") else pending
}

pub fn hours_text(minutes: Int?) -> Text { minutes.map(it => hours_and_minutes(it)) else pending }

pub fn energy_text(amount: Int?) -> Text { amount.map(it => energy(it)) else pending }
