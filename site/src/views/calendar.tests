import test_tabs { BrowserTab, css, open_tab, wait }
import ../testing/browsing { enter }
import ../testing/panel { figures, flicker_minutes, propose }
import ../testing/stage { piece }

with test_tabs

// The minutes come from NOAA's solar equations, which differ from the page's by 0.005°. On February
// 9 and 11 a ray misses a blade's tip by under 4 cm, so those dates can't be compared to the
// minute.
test "each date has its own shadows and its own stops" {
  tab = open_tab("/")
  propose(tab)
  for _ in 0..2 { tab.click("Next day") }
  expect tab.value("Date") == "2027-02-12" and figures(tab)[0] == "0 kWh"
  expect flicker_minutes(tab) == [48, 52, 62, 44, 46]
  tab.type("Day of the year", "355")
  expect tab.value("Date") == "2027-12-21" and flicker_minutes(tab) == [0, 45, 83, 86, 0]
  enter(tab, "Date", "2027-06-21")
  expect tab.is_visible("No shadow reaches a home on this date")
  enter(tab, "Date", "2027-02-10")
  expect figures(tab)[0] == "5,022 kWh"
}

test "Undo goes back to the date that it changes" {
  tab = open_tab("/")
  propose(tab)
  tab.click("Previous day")
  expect tab.value("Date") == "2027-02-09"
  tab.click("Undo")
  expect tab.value("Date") == "2027-02-10" and figures(tab)[0] == "413 kWh"
}

test "a date that's cleared, or far away, does no harm" {
  tab = open_tab("/")
  enter(tab, "Date", "")
  expect flicker_minutes(tab) == [28, 50, 76, 43, 45]
  enter(tab, "Date", "9999-12-31")
  tab.click("Next day")
  wait(1s)
  expect tab.value("Date") == "9999-12-31"
}

fn bar_height(tab: BrowserTab, kind: Str, day: Int) -> F64 {
  tab.attribute(css(".year .{kind}[x='{day}']"), "height")?.to_float() else panic("no bar")
}

test "the year's chart shows the winter's flicker, and follows the layout" {
  tab = open_tab("/")
  wait(1s)
  expect (bar_height(tab, "over", 0) / bar_height(tab, "shaded", 0)).is_near(136.0 / 201.0, 0.001)
  expect bar_height(tab, "shaded", 170) == 0.0 and tab.attribute(css(".planned"), "x") == "39"

  // This is where T1's shadow falls on a summer morning.
  tab.focus(piece("Heather Lea"))
  enter(tab, "North, m", "-300")
  wait(1s)
  expect bar_height(tab, "shaded", 170) > 0.0
}

test "a date can be typed a digit at a time" {
  tab = open_tab("/")
  tab.focus("Date")
  for digit in "01042028".chars { tab.press("{digit}") }
  expect tab.value("Date") == "2028-01-04" and tab.attribute("Day of the year", "max") == "366"
}

test "Redo goes back to the date that it changes" {
  tab = open_tab("/")
  propose(tab)
  for step in ["Previous day", "Undo", "Redo"] { tab.click(step) }
  expect tab.value("Date") == "2027-02-10" and figures(tab)[0] == "5,022 kWh"
}

test "a proposal is for the date on which it was asked for" {
  tab = open_tab("/")
  for step in ["Next day", "Add a stop to T3", "Previous day"] { tab.click(step) }
  for key in ["p", "]"] { tab.press(key) }
  wait(100ms)
  expect tab.value("Date") == "2027-02-11" and figures(tab)[3] == "1 stop, 0 locked"
  tab.press("[")
  expect figures(tab)[0] == "5,022 kWh"
}

test "whenever the date moves, a proposal, its Undo and its Redo are each on their own date" {
  set_time_limit(120s)
  tab = open_tab("/")
  moves_after = each(0..3)
  for step, key in ["p", "ctrl+z", "ctrl+shift+z", "ctrl+z"] {
    tab.press(key)
    if step > 0 {
      expect tab.value("Date") == "2027-02-10"
      expect figures(tab)[0] == if key == "ctrl+z" { "413 kWh" } else { "5,022 kWh" }
    }

    if step == moves_after { tab.press("]") }
    wait(100ms)
  }
}
