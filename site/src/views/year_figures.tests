import test_tabs { BrowserTab, css, open_tab }
import ./summary { enter }

with test_tabs

pub fn show_year(tab: BrowserTab) { tab.click(css("[role=tab]:last-child")) }

pub fn allow_hours(tab: BrowserTab, home: Str, hours: Str) {
  enter(tab, "Hours a year allowed at {home}", hours)
}

const beck = "Hours a year allowed at Beck Cottage"

test "a yearly allowance that makes no sense is refused, and blank takes it away" {
  tab = open_tab("/")
  show_year(tab)
  expect tab.value(beck) == ""
  allow_hours(tab, "Beck Cottage", "65")
  saved = tab.stored(:local, "farm")
  for text in ["-1", "1.5", "8785", "x"] {
    allow_hours(tab, "Beck Cottage", text)
    tab.press("tab")
    expect tab.value(beck) == "65" and tab.stored(:local, "farm") == saved
  }

  allow_hours(tab, "Beck Cottage", each("", " "))
  expect tab.stored(:local, "farm")?.contains("yearly_hours") == false
  tab.click("Undo")
  expect tab.value(beck) == "65" and tab.stored(:local, "farm") == saved
}
