// Using the panel beside the plan, and reading what it says.
import test_tabs { BrowserTab, css, wait }
import ./browsing { enter }

pub fn flicker_minutes(tab: BrowserTab) -> List<Int> {
  tab.texts(css(".homes .minutes"))
    .map(text => text.strip_suffix(" min")?.to_int() else panic("not minutes"))
}

pub fn figures(tab: BrowserTab) -> List<Text> { tab.texts(css(".summary dd")) }

// Presses Propose stops, and waits for it to end.
pub fn propose(tab: BrowserTab) {
  tab.click("Propose stops")
  wait(100ms)
  while tab.attribute(css(".buttons .primary"), "aria-busy") == "true" { wait(100ms) }
}

pub fn is_working(tab: BrowserTab) -> Bool { tab.count(css("progress")) > 0 }

// Presses a proposal's button, and waits until it's under way. In a test, each step takes 10 ms.
pub fn start(tab: BrowserTab, button: Str) {
  tab.click(button)
  wait(55ms)
  expect is_working(tab)
}

pub fn finish(tab: BrowserTab) {
  wait(1s)
  expect not is_working(tab)
}

pub const all_clear: List<Text> = [
  "No planned date is over an allowance",
  "No date without stops is over",
  "No home is over a yearly allowance",
]

// The warning's three lines, once it has caught up.
pub fn warnings(tab: BrowserTab) -> List<Text> {
  wait(300ms)
  tab.texts(css(".over-dates .lines span:not(:first-child)"))
}

pub fn open_list(tab: BrowserTab) {
  wait(300ms)
  tab.click(css(".over-dates"))
}

pub fn listed(tab: BrowserTab, kind: Str = "planned") -> List<Text> {
  open_list(tab)
  rows = tab.texts(css(".{kind}-over li"))
  tab.click("Close")
  rows
}

pub fn show_year(tab: BrowserTab) { tab.click(css("[role=tab]:last-child")) }

pub fn allow_hours(tab: BrowserTab, home: Str, hours: Str) {
  enter(tab, "Hours a year allowed at {home}", hours)
}

// These three wait for the year's figures to catch up.
pub fn home_rows(tab: BrowserTab) -> List<Text> { caught_up(tab, ".year-homes tbody tr") }

pub fn turbine_rows(tab: BrowserTab) -> List<Text> { caught_up(tab, ".year-turbines tbody tr") }

pub fn totals(tab: BrowserTab) -> List<Text> { caught_up(tab, ".year-figures dd") }

fn caught_up(tab: BrowserTab, selector: Str) -> List<Text> {
  wait(400ms)
  tab.texts(css(selector))
}

pub fn lies_between(tab: BrowserTab, target: Str, top: F64, bottom: F64) -> Bool {
  box = tab.bounding_box(target)
  top <= box.y and box.y + box.height <= bottom
}

// Whether it shows in the panel, above the details.
pub fn is_uncovered(tab: BrowserTab, target: Str) -> Bool {
  lies_between(tab, target, tab.bounding_box(css(".panel")).y, tab.bounding_box(css("#details")).y)
}
